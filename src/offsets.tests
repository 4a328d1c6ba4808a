import random
import ./helpers { random_readings }
import ./plain

fn fit_of(by_month: [Readings]) -> List<Fitted> {
  var overlaps = Overlaps(by_month[0].size)
  for month in by_month { overlaps.add(month) }
  overlaps.fit()
}

test "two missions differ by their mean difference in the months that they share" {
  expect fit_of([[10.0, 13.0], [20.0, 27.0], [none, 500.0]])
    == [Fitted { chain: 0, offset_mm: 0.0 }, Fitted { chain: 0, offset_mm: 5.0 }]
}

test "a later mission can join two chains, and one that shares no month is a chain by itself" {
  fitted = fit_of([[1.0, none, none, 4.0], [none, 20.0, none, 10.0], [none, none, 7.0, none]])
  expect fitted.map(own => (own.chain, own.offset_mm)) == [(0, 0.0), (0, 13.0), (2, 0.0), (0, 3.0)]
}

test "ties that disagree around a loop share the difference" {
  fitted = fit_of([[0.0, 0.0, none], [none, 0.0, 0.0], [0.0, none, 3.0]])
  expect fitted.map(own => own.offset_mm) == [0.0, 1.0, 2.0]
}

test "a long overlap with a large offset doesn't blur a brief one" {
  var by_month: List<Readings> = [[0.0, 0.1, none]]
  by_month.grow_by(120_000, [none, 0.1, 9999.9])
  expect fit_of(by_month)[1].offset_mm.is_near(0.1, 1e-11)
}

// At the least sum of squares, no change to one height or one offset can lower it. So the misfits
// add up to nothing in each month, and for each mission.
test "any readings' offsets are the best, and their chains are the plain ones" (seed: Int) {
  var rng = random.new(seed)
  by_month = random_readings(12, edit rng)
  fitted = fit_of(by_month)
  expect fitted.map(own => own.chain) == plain.chains(by_month)

  var misfits = List.filled(fitted.size, 0.0)
  for month in by_month {
    corrected = List.filled_by(month.size, at => month[at].map(mm => mm - fitted[at].offset_mm))
    known = corrected.filter_map(slot => slot)
    for place, slot in corrected {
      if slot is some(mm) { misfits[place] += mm - known.sum() / F64(known.size) }
    }
  }

  expect misfits.all(misfit => misfit.is_near(0.0, 1e-9))
}
