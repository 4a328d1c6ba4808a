import math
import random
import ./basics { Span }
import ./helpers { random_fleet, span }
import ./plain

fn mission(from: Str, to: Str, offset_mm: missions.Offset) -> Mission {
  Mission { name: "from {from}", flight: span(from, to), offset_mm }
}

fn first_trial() -> Trial { Trial { seed: 1, purpose: :scenario, number: 1 } }

// The record's error in each month of the first half of 2000, while the sea does as it likes.
fn errors(fleet: [Mission]) -> List<F64?> {
  sea = [3.0, -1.0, 4.0, 1.0, -5.0, 9.0]
  observations = observe(fleet, span("2000-01", "2000-06").months(), sea, first_trial())
  List.filled_by(6, at => observations[at].height.map(height => height - sea[at]))
}

test "overlaps carry the first mission's level through its successors" {
  fleet = [
    mission("2000-01", "2000-03", 2.0),
    mission("2000-02", "2000-04", 30.0),
    mission("2000-04", "2000-06", -7.0),
  ]
  expect errors(fleet) == [2.0, 2.0, 2.0, 2.0, 2.0, 2.0]
}

test "a tied mission keeps its correction while two newer ones measure beside it" {
  fleet = [
    mission("2000-01", "2000-02", 2.0),
    mission("2000-02", "2000-04", 30.0),
    mission("2000-03", "2000-04", -7.0),
    mission("2000-03", "2000-06", 11.0),
  ]
  expect errors(fleet) == [2.0, 2.0, 2.0, 2.0, 2.0, 2.0]
}

test "a gap stays empty, and the offset after it stays in the record" {
  fleet = [mission("2000-01", "2000-02", 2.0), mission("2000-05", "2000-06", 30.0)]
  expect errors(fleet) == [2.0, 2.0, none, none, 30.0, 30.0]
}

test "missions that only meet end to end aren't tied" {
  fleet = [mission("2000-01", "2000-03", 2.0), mission("2000-04", "2000-06", 30.0)]
  expect errors(fleet) == [2.0, 2.0, 2.0, 30.0, 30.0, 30.0]
}

test "a newer mission fills an outage for as long as it flies" {
  old_one = Mission { ..mission("2000-01", "2000-06", 2.0), outages: [span("2000-03", "2000-05")] }
  expect errors([old_one, mission("2000-02", "2000-04", 30.0)]) == [2.0, 2.0, 2.0, 2.0, none, 2.0]
}

test "a mission that starts late is tied to one that's listed after it" {
  late = Mission { ..mission("2000-02", "2000-05", 30.0), outages: [span("2000-02", "2000-03")] }
  fleet = [mission("2000-01", "2000-03", 2.0), late, mission("2000-02", "2000-06", -7.0)]
  expect errors(fleet) == [2.0, 2.0, 2.0, 2.0, 2.0, 2.0]
}

test "of two that start measuring together, the one that's listed first is older" {
  late = Mission { ..mission("2000-01", "2000-04", 30.0), outages: [span("2000-01", "2000-02")] }
  expect errors([late, mission("2000-03", "2000-06", -7.0)]) == [none, none, 30.0, 30.0, 30.0, 30.0]
}

test "a mission that never measures plays no part" {
  dud = Mission { ..mission("2000-01", "2000-06", 500.0), outages: [span("2000-01", "2000-06")] }
  fleet = [dud, mission("2000-02", "2000-03", 2.0), mission("2000-03", "2000-05", 30.0)]
  expect errors(fleet) == [none, 2.0, 2.0, 2.0, 2.0, none]
}

test "a mission that starts in an older one's outage keeps its offset in those months" {
  old_one = Mission { ..mission("2000-01", "2000-05", 2.0), outages: [span("2000-02", "2000-03")] }
  expect errors([old_one, mission("2000-03", "2000-06", 30.0)]) == [2.0, none, 30.0, 2.0, 2.0, 2.0]
}

test "a successor is corrected by its mean excess over the shared months" {
  var ties = [Tie {}, Tie {}]
  expect splice(edit ties, [10.0, 13.0], [0, 1]) == 10.0
  expect splice(edit ties, [20.0, 27.0], [0, 1]) == 20.0
  expect splice(edit ties, [none, 40.0], [0, 1]) == 35.0
  expect splice(edit ties, [none, 50.0], [0, 1]) == 45.0
}

test "an offset is drawn once in a trial, and noise every month" {
  fleet = [Mission { ..mission("2000-01", "2000-02", 5.0), offset_spread_mm: 3.0, noise_mm: 2.0 }]
  var firsts = List<F64>(), seconds = List<F64>()
  for number in 1..=10_000 {
    seen = observe(fleet, fleet[0].flight.months(), [0.0, 0.0], Trial { ..first_trial(), number })
    firsts.push((seen[0].height else panic("it's measuring")) - 5.0)
    seconds.push((seen[1].height else panic("it's measuring")) - 5.0)
  }

  expect (firsts.sum() / 1e4).is_near(0.0, 0.15)
  expect (math.dot(firsts, firsts) / 1e4).is_near(9.0 + 4.0, 0.7)
  expect (math.dot(firsts, seconds) / 1e4).is_near(9.0, 0.7)
}

test "the record's errors are the trial's own, whatever it's drawn for" {
  fleet = [Mission { ..mission("2000-01", "2000-01", 0.0), offset_spread_mm: 3.0, noise_mm: 2.0 }]
  drawn = Trial { seed: each(1, 2), purpose: each(trial.Purpose.all), number: each(1, 2) }
  var own = missions.instruments(fleet, drawn)
  expect observe(fleet, fleet[0].flight.months(), [0.0], drawn)[0].height == own[0].measure(0.0)
}

type MonthIndex = Int where 0 <= it < 24

test "cutting a record short changes none of its months" (
  flights: List<(MonthIndex, MonthIndex)>,
  cut: MonthIndex,
) {
  months = span("2000-01", "2001-12").months()
  fleet = flights.sorted_by(((a, b)) => min(a, b)).map(((a, b)) => Mission {
    ..mission("{months[min(a, b)]}", "{months[max(a, b)]}", 0.0),
    offset_spread_mm: 20.0,
    noise_mm: 2.0,
  })

  sea = List.filled_by(24, at => F64(at * at))
  whole = observe(fleet, months, sea, first_trial())
  expect observe(fleet, months[..cut], sea[..cut], first_trial()) == whole[..cut]
}

test "any fleet's record matches the plain rule" (seed: Int) {
  var rng = random.new(seed)
  period = each(crowded_year(), span("2000-01", "2004-12"))
  sea = List.filled_by(period.size(), _ => 20.0 * rng.normal())
  seen = observe(random_fleet(period, edit rng), period.months(), sea, first_trial())
  expect seen.map(month => month.height) == plain.joined(seen.map(month => month.readings))
}

test "without noise, no offset puts a step in the record while flights overlap" (seed: Int) {
  var rng = random.new(seed)
  period = span("2000-01", "2004-12")
  fleet =
    random_fleet(period, edit rng).map(flown => Mission { ..flown, outages: [], noise_mm: 0.0 })
  months = period.months()
  sea = List.filled_by(60, _ => 20.0 * rng.normal())
  seen = observe(fleet, months, sea, first_trial())
  for at in 1..60 {
    if not fleet.any(flown => flown.flight.has(months[at - 1]) and flown.flight.has(months[at])) {
      continue
    }

    (some(before), some(after)) = (seen[at - 1].height, seen[at].height) else panic("it's flying")
    expect (after - before).is_near(sea[at] - sea[at - 1], 1e-9)
  }
}

// Within a single year, missions often start together or overlap for just a month.
fn crowded_year() -> Span { span("2000-01", "2000-12") }

fn noiseless_fleet(period: Span, edit rng: random.Rng) -> List<Mission> {
  random_fleet(period, edit rng)
    .map(flown => Mission { ..flown, offset_spread_mm: 0.0, noise_mm: 0.0 })
}

// The same measured months, with each mission launched in the first of its own. Those that start
// together keep their order, and those that never measure are left out.
fn relaunched(fleet: [Mission]) -> List<Mission> {
  started = fleet.filter_map(flown => {
    from = try flown.flight.months().first_where(month => flown.is_measuring(month))
    Mission {
      ..flown,
      flight: Span { from, to: flown.flight.to },
      outages: flown.outages.filter(outage => outage.from > from),
    }
  })

  started.sorted_by(flown => flown.flight.from)
}

test "a late start gives the same heights as a later launch or as outages" (seed: Int) {
  var rng = random.new(seed)
  period = each(crowded_year(), span("2000-01", "2004-12"))
  fleet = noiseless_fleet(period, edit rng)
  sea = List.filled_by(period.size(), _ => 20.0 * rng.normal())
  expect observe(fleet, period.months(), sea, first_trial()).map(seen => seen.height)
    == observe(relaunched(fleet), period.months(), sea, first_trial()).map(seen => seen.height)
}

test "outages put no step in the record if each mission starts beside an older one" (seed: Int) {
  var rng = random.new(seed)
  period = each(crowded_year(), span("2000-01", "2004-12"))
  drawn = noiseless_fleet(period, edit rng)
  var tied = List<Mission>()
  for flown in relaunched(drawn) {
    if tied.is_empty() or tied.any(older => older.is_measuring(flown.flight.from)) {
      tied.push(flown)
    }
  }

  fleet = drawn.filter(flown => tied.any(kept => kept.name == flown.name))
  sea = List.filled_by(period.size(), _ => 20.0 * rng.normal())
  for at, seen in observe(fleet, period.months(), sea, first_trial()) {
    if seen.height is some(height) { expect (height - sea[at]).is_near(tied[0].offset_mm, 1e-9) }
  }
}
