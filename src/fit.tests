import random
import ./helpers { random_relay, random_season }

// The acceleration at each of a record's lengths.
pub fn accelerations(heights: [F64?], basis: Basis) -> List<Acceleration> {
  each_length(heights, basis).map(own => own.acceleration())
}

// The margin at each of a record's lengths, which depends only on the months that are measured.
pub fn margins(is_measured: [Bool], error_mm: F64, basis: Basis) -> List<Margin> {
  heights = is_measured.map(has_height => if has_height { some(0.0) } else { none })
  each_length(heights, basis).map(own => own.margin(error_mm))
}

fn curve(months: Size, start: F64, rate: F64, acceleration: F64) -> List<F64?> {
  List.filled_by(months, at => {
    years = F64(at) / 12.0
    some(start + rate * years + acceleration * years * years / 2.0)
  })
}

test "a parabola's acceleration is found at each whole year" {
  expect accelerations(curve(47, 120.0, 3.3, 0.084), :monthly_heights) == [0.084, 0.084, 0.084]
  expect accelerations(curve(12, 0.0, 0.0, -2.0), :monthly_heights) == [-2.0]
  expect accelerations(curve(11, 0.0, 0.0, -2.0), :monthly_heights).is_empty()
}

test "a steady rise has no acceleration" (start: i8, rate: i8) {
  expect accelerations(curve(1200, F64(start) * 10.1, F64(rate) / 7.0, 0.0), :monthly_heights)
    .all(found => found == 0)
}

test "a length needs three heights" {
  var heights = curve(48, 5.0, 1.0, 0.5)
  for at in 2..30 { heights[at] = none }
  expect lengths(heights.map(height => height is not none), :monthly_heights) == [
    Length { years: 3, measured_months: 8, points: 8 },
    Length { years: 4, measured_months: 20, points: 20 },
  ]
  expect accelerations(heights, :monthly_heights) == [0.5, 0.5]
  expect accelerations(List.filled(24, none), :monthly_heights).is_empty()
}

test "heights that are bunched thousands of years apart still fit" {
  var heights = curve(120_000, 100.0, 2.0, 0.001)
  for at in 1..119_998 { heights[at] = none }
  expect accelerations(heights, :monthly_heights) == [0.001]
}

// Solves the normal equations exactly, by Cramer's rule. Time is in months here.
fn exact_acceleration(heights: [i8?]) -> F64 {
  var t: [i128; 5] = [0; 5], y: [i128; 3] = [0; 3]
  for at, slot in heights {
    height = slot else continue
    for power in 0..5 { t[power] += at.pow(power) }
    for power in 0..3 { y[power] += at.pow(power) * Int(height) }
  }

  minors = [t[1] * t[3] - t[2] * t[2], t[1] * t[2] - t[0] * t[3], t[0] * t[2] - t[1] * t[1]]
  above = minors[0] * y[0] + minors[1] * y[1] + minors[2] * y[2]
  below = minors[0] * t[2] + minors[1] * t[3] + minors[2] * t[4]
  2.0 * 144.0 * F64(above) / F64(below)
}

test "each length matches an exact fit of just its own months" (heights: [i8?; 48]) {
  found = accelerations(heights.map(slot => slot.map(height => F64(height))), :monthly_heights)
  expected = [12, 24, 36, 48]
    .filter(months => heights[..months].count(slot => slot is not none) >= 3)
    .map(months => exact_acceleration(heights[..months]))
  expect found.size == expected.size
  for at, acceleration in found { expect float(acceleration).is_near(expected[at], 1e-7) }
}

test "three measured months are enough, and two aren't" {
  expect lengths(List.filled_by(12, at => at < 3), :monthly_heights)
    == [Length { years: 1, measured_months: 3, points: 3 }]
  expect lengths(List.filled_by(12, at => at < 2), :monthly_heights).is_empty()
}

test "an acceleration is rounded to the nearest billionth" {
  expect accelerations(curve(120, 0.0, 0.0, 0.0123456786), :monthly_heights)[9] == 0.012345679
  expect accelerations(curve(120, 0.0, 0.0, -0.0123456786), :monthly_heights)[9] == -0.012345679
}

test "a margin covers the worst errors, by the bound that its exact weights give" (
  is_measured: [Bool; 48],
) {
  found = margins(is_measured, 1.0, :monthly_heights)
  expect found.size == lengths(is_measured, :monthly_heights).size
  for at, length in lengths(is_measured, :monthly_heights) {
    // The fit is linear, so the worst errors each push it the same way.
    own = is_measured[..length.years * 12]
    var worst = 0.0, squares = 0.0
    for moved in 0..own.size {
      nudged: List<i8?> = List.filled_by(own.size, month => {
        if own[month] {
          some(i8(if month == moved { 1 } else { 0 }))
        } else {
          none
        }
      })

      weight = exact_acceleration(nudged)
      worst += weight.abs()
      squares += weight * weight
    }

    expect worst <= float(found[at]) + 1e-9
    expect float(found[at]).is_near((F64(length.measured_months) * squares).sqrt(), 1e-7)
  }
}

test "yearly means find a parabola's acceleration under any seasonal swing" (swing: [i8; 12]) {
  heights = curve(71, 120.0, 3.3, 0.084)
  swung = List.filled_by(71, at => heights[at].map(mm => mm + F64(swing[at % 12])))
  expect accelerations(swung, :yearly_means) == [0.084, 0.084, 0.084]
}

test "at most an eleventh of a seasonal swing gets into the means, whatever's missing" (seed: Int) {
  var rng = random.new(seed)
  season = random_season(edit rng)
  is_measured = random_relay(96, edit rng).map(month => month.any(slot => slot is not none))
  heights = List.filled_by(96, at => if is_measured[at] { some(season[at % 12]) } else { none })
  allowed = margins(is_measured, 1.0 / 11.0, :yearly_means)
  for at, found in accelerations(heights, :yearly_means) { expect found.abs() <= allowed[at] }
}

test "a length needs three means, and a year with under 11 heights has none" {
  is_measured = List.filled_by(83, at => at < 22 or at == 35 or (at >= 37 and at != 66))
  expect lengths(is_measured, :yearly_means) == [
    Length { years: 5, measured_months: 46, points: 3 },
    Length { years: 6, measured_months: 57, points: 4 },
  ]
  expect lengths(List.filled(35, true), :yearly_means).is_empty()
}

test "a steady rise's means have no acceleration, whichever months are missing" (
  seed: Int,
  rate: i8,
) {
  var rng = random.new(seed)
  is_measured = random_relay(60, edit rng).map(month => month.any(slot => slot is not none))
  steady = curve(60, 40.0, F64(rate), 0.0)
  heights = List.filled_by(60, at => if is_measured[at] { steady[at] } else { none })
  expect accelerations(heights, :yearly_means).all(found => found == 0)
}

// The time and height of each year's mean, for the years that have one.
fn plain_means(heights: [F64?]) -> List<(F64, F64)> {
  points = List.filled_by(heights.size, at => heights[at].map(mm => (F64(at) / 12.0, mm)))
  points.chunks(12).filter_map(year => {
    own = year.filter_map(slot => slot)
    if own.size < 11 { return none }
    (own.sum(point => point.0) / F64(own.size), own.sum(point => point.1) / F64(own.size))
  })
}

// By Cramer's rule, with every point counting equally.
fn plain_acceleration(points: [(F64, F64)]) -> F64 {
  t = List.filled_by(5, power => points.sum(point => point.0.powi(power)))
  y = List.filled_by(3, power => points.sum(point => point.0.powi(power) * point.1))
  minors = [t[1] * t[3] - t[2] * t[2], t[1] * t[2] - t[0] * t[3], t[0] * t[2] - t[1] * t[1]]
  above = minors[0] * y[0] + minors[1] * y[1] + minors[2] * y[2]
  2.0 * above / (minors[0] * t[2] + minors[1] * t[3] + minors[2] * t[4])
}

test "each length's means give a plain fit's acceleration, and its weights' margin" (seed: Int) {
  var rng = random.new(seed)
  one_in = rng.between(2, 30)
  heights = List.filled_by(77, _ => if rng.below(one_in) == 0 { none } else { some(rng.normal()) })
  found = accelerations(heights, :yearly_means)
  allowed = margins(heights.map(height => height is not none), 1.0, :yearly_means)
  by_length =
    List.filled_by(6, at => plain_means(heights[..12 * (at + 1)])).filter(means => means.size >= 3)
  expect found.size == by_length.size and allowed.size == by_length.size
  for at, means in by_length {
    expect float(found[at]).is_near(plain_acceleration(means), 1e-7)

    weights = means.map(moved => {
      plain_acceleration(means.map(mean => (mean.0, if mean == moved { 1.0 } else { 0.0 })))
    })

    squares = weights.sum(weight => weight * weight)
    expect float(allowed[at]).is_near((F64(means.size) * squares).sqrt(), 1e-7)
  }
}
