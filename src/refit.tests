import random
import ./helpers { random_readings, random_relay, random_season }
import ./plain

fn accelerations(by_month: [Readings]) -> List<fit.Acceleration> {
  each_length(by_month[0].size, by_month, :monthly_heights).map(own => own.acceleration())
}

// Each mission reads a sea that speeds up by 0.5 mm/yr² in its own months, with a large offset.
fn schedule(months: Size, measured: [List<Size>]) -> List<Readings> {
  List.filled_by(months, at => List.filled_by(measured.size, place => {
    years = F64(at) / 12.0
    height = 3.0 * years + 0.25 * years * years
    if measured[place].has(at) { some(height + 1000.0 * F64(place)) } else { none }
  }))
}

fn lengths(by_month: [Readings]) -> List<(Size, Size)> {
  each_length(by_month[0].size, by_month, :monthly_heights)
    .map(own => (own.length.years, own.length.measured_months))
}

test "a length needs three months in one chain, and a shared month counts once" {
  expect lengths(schedule(12, [[0, 1], [5, 6], [9, 11]])).is_empty()
  expect lengths(schedule(12, [[0, 1], [0, 1], [0, 1]])).is_empty()
  expect lengths(schedule(12, [[0, 1], [1, 2]])) == [(1, 3)]
  expect lengths(schedule(35, [[0, 1, 20], [5, 6, 20]])) == [(2, 5)]
}

test "no step between chains bends the parabola, even if they take turns" {
  expect accelerations(schedule(24, [[0, 2, 4, 14], [1, 3, 5, 13], [20, 23]])) == [0.5, 0.5]
}

test "chains that are thousands of years apart still fit" {
  by_month = schedule(120_000, [[0], [60_000, 119_000], [119_000, 119_999]])
  expect accelerations(by_month) == [0.5]
}

// The unknowns that best fit these equations, each of which has its factors and then its value.
fn least_squares(equations: [List<F64>]) -> List<F64> {
  count = equations[0].size - 1
  var normal = List.filled_by(count, row => List.filled_by(count + 1, column => {
    equations.sum(equation => equation[row] * equation[column])
  }))

  for pivot in 0..count {
    if normal[pivot][pivot] < 1e-9 { continue }  // This unknown is free, and is left at 0.
    for row in 0..count {
      if row == pivot { continue }
      factor = normal[row][pivot] / normal[pivot][pivot]
      for column in 0..=count { normal[row][column] -= factor * normal[pivot][column] }
    }
  }

  List.filled_by(count, at => if normal[at][at] < 1e-9 {
    0.0
  } else {
    normal[at][count] / normal[at][at]
  })
}

fn only(chosen: Size, count: Size) -> List<F64> {
  List.filled_by(count, at => if at == chosen { 1.0 } else { 0.0 })
}

// README.md's rule, as two whole systems of equations. It's none if no chain has three points.
fn plain_acceleration(by_month: [Readings], basis: Basis) -> F64? {
  chain_of = plain.chains_by_month(by_month)
  if not plain.has_long_chain(chain_of, basis) { return none }

  mission_count = by_month[0].size
  var readings = List<List<F64>>()
  for at, month in by_month {
    for place, slot in month {
      if slot is some(mm) {
        readings.push(only(at, by_month.size) + only(place, mission_count) + [mm])
      }
    }
  }

  heights = least_squares(readings)
  curve = plain.points(chain_of, basis).map(months => {
    chain = chain_of[months[0]] else panic("it's measured")
    years = F64(months.sum()) / F64(months.size) / 12.0
    only(chain, mission_count)
      + [years, years * years, months.sum(at => heights[at]) / F64(months.size)]
  })

  2.0 * least_squares(curve)[mission_count + 1]
}

fn expect_plain_fits(by_month: [Readings], basis: Basis) {
  found = each_length(by_month[0].size, by_month, basis)
  for years in 1..=by_month.size / 12 {
    own = by_month[..12 * years]
    got = found.first_where(one => one.length.years == years) else {
      expect plain_acceleration(own, basis) is none
      continue
    }

    expected = plain_acceleration(own, basis) else panic("no chain has three points")
    expect fit.float(got.acceleration()).is_near(expected, 1e-7 * (1.0 + expected.abs()))
    expect got.length.measured_months == own.count(month => month.any(slot => slot is not none))
    expect got.length.points == plain.points(plain.chains_by_month(own), basis).size
  }
}

test "each length matches a plain fit of just its own months" (seed: Int) {
  var rng = random.new(seed)
  expect_plain_fits(random_readings(36, edit rng), :monthly_heights)
}

test "each length's means match a plain fit of just its own months" (seed: Int) {
  var rng = random.new(seed)
  expect_plain_fits(each(random_readings(60, edit rng), random_relay(60, edit rng)), :yearly_means)
}

test "a margin covers the worst errors in the sea, by the bound that its weights give" (seed: Int) {
  var rng = random.new(seed)
  by_month = random_readings(12, edit rng)
  [own] = each_length(by_month[0].size, by_month, :monthly_heights) else return
  weights = List.filled_by(12, moved => {
    nudge = only(moved, 12)
    plain_acceleration(
      List.filled_by(12, at => by_month[at].map(slot => slot.map(_ => nudge[at]))),
      :monthly_heights,
    ) else panic("it has the same months")
  })

  margin = fit.float(own.margin(1.0))
  squares = weights.sum(weight => weight * weight)

  // The worst errors can meet the margin exactly, and the plain fit's weights are themselves
  // rounded.
  expect weights.sum(weight => weight.abs()) <= margin * (1.0 + 1e-9)
  expect margin.is_near((F64(own.length.measured_months) * squares).sqrt(), 1e-7 * margin)
}

test "the worst errors meet the margin exactly if every month has the same weight" {
  var by_month = schedule(12, [[]])
  for (at, error_mm) in [(0, 1.0), (1, -1.0), (3, -1.0), (4, 1.0)] { by_month[at] = [error_mm] }
  [own] = each_length(1, by_month, :monthly_heights) else panic("it has one year")
  expect own.acceleration() == 192
  expect 192 <= own.margin(1.0) <= 192.000000001
}

// Each length's years and number of means.
fn means(by_month: [Readings]) -> List<(Size, Size)> {
  each_length(by_month[0].size, by_month, :yearly_means)
    .map(own => (own.length.years, own.length.points))
}

fn months(from: Size, to: Size) -> List<Size> { List.filled_by(to - from + 1, at => from + at) }

test "a length needs three means in one chain, and a mean needs 11 months in one chain" {
  expect means(schedule(48, [months(0, 23), months(24, 47)])).is_empty()
  expect means(schedule(48, [months(0, 33), months(34, 47)])).is_empty()
  expect means(schedule(48, [months(0, 34), months(35, 47)])) == [(3, 3), (4, 4)]
  expect means(schedule(48, [months(0, 29), months(29, 45)])) == [(3, 3), (4, 3)]
}

test "a month counts once toward a mean, however many missions share it" {
  sharing = each(1..=12)
  expect means(schedule(36, List.filled(sharing, months(0, 34)))) == [(3, 3)]
  expect means(schedule(36, List.filled(sharing, months(0, 33)))).is_empty()
}

test "a year gets a mean once a later month links its chains" {
  expect means(schedule(72, [months(0, 41) + [60], months(42, 60)]))
    == [(3, 3), (4, 3), (5, 4), (6, 5)]
}

test "at most an eleventh of a seasonal swing gets into the means, whatever the chains" (
  seed: Int,
) {
  var rng = random.new(seed)
  season = random_season(edit rng)
  flown = random_relay(96, edit rng)
  by_month = List.filled_by(96, at => flown[at].map(slot => slot.map(_ => season[at % 12])))
  for own in each_length(by_month[0].size, by_month, :yearly_means) {
    expect own.acceleration().abs() <= own.margin(1.0 / 11.0)
  }
}

test "neither an offset nor a later month changes a length's means" (seed: Int) {
  var rng = random.new(seed)
  by_month = random_relay(96, edit rng)
  offsets_mm = by_month[0].map(_ => F64(rng.between(-10_000, 10_000)))
  shifted = by_month.map(month => {
    List.filled_by(month.size, place => month[place].map(mm => mm + offsets_mm[place]))
  })

  for own in each_length(offsets_mm.size, by_month, :yearly_means) {
    alone = each_length(offsets_mm.size, shifted[..12 * own.length.years], :yearly_means).last()
      else panic("it has the same months")
    expect alone.length == own.length
    expect (alone.acceleration() - own.acceleration()).abs() <= 0.000000001
  }
}

test "a margin for means covers the worst errors in the sea" (seed: Int) {
  var rng = random.new(seed)
  by_month = random_relay(60, edit rng)
  own = each_length(by_month[0].size, by_month, :yearly_means).last() else return

  // A mean moves furthest when all of its months do.
  weights = plain.points(plain.chains_by_month(by_month), :yearly_means).map(moved => {
    nudged = List.filled_by(60, at => {
      by_month[at].map(slot => slot.map(_ => if moved.has(at) { 1.0 } else { 0.0 }))
    })

    plain_acceleration(nudged, :yearly_means) else panic("it has the same months")
  })

  margin = fit.float(own.margin(1.0))
  squares = weights.sum(weight => weight * weight)
  expect margin.is_near((F64(weights.size) * squares).sqrt(), 1e-7 * margin)
}

test "a steady rise's means stay within the margin, even bunched thousands of years late" {
  rate = each(3.0, 1000.0)
  measured: [List<Size>; 2] = [months(119_965, 119_980), months(119_980, 119_998)]
  by_month: List<Readings> = List.filled_by(120_000, at => List.filled_by(2, place => {
    height = rate * F64(at) / 12.0 + 10_000.0 * F64(place)
    if measured[place].has(at) { some(height) } else { none }
  }))

  [own] = each_length(2, by_month, :yearly_means) else panic("only the last has three means")
  expect own.acceleration().abs() <= own.margin(1e-6)
}
