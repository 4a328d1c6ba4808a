fn curve(months: Size, start: F64, rate: F64, acceleration: F64) -> List<F64?> {
  List.filled_by(months, at => {
    years = F64(at) / 12.0
    some(start + rate * years + acceleration * years * years / 2.0)
  })
}

test "a parabola's acceleration is found at each whole year" {
  expect accelerations(curve(47, 120.0, 3.3, 0.084)) == [0.084, 0.084, 0.084]
  expect accelerations(curve(12, 0.0, 0.0, -2.0)) == [-2.0]
  expect accelerations(curve(11, 0.0, 0.0, -2.0)).is_empty()
}

test "a steady rise has no acceleration" (start: i8, rate: i8) {
  expect accelerations(curve(1200, F64(start) * 10.1, F64(rate) / 7.0, 0.0))
    .all(found => found == 0)
}

test "a length needs three heights" {
  var heights = curve(48, 5.0, 1.0, 0.5)
  for at in 2..30 { heights[at] = none }
  expect lengths(heights.map(height => height is not none))
    == [Length { years: 3, measured_months: 8 }, Length { years: 4, measured_months: 20 }]
  expect accelerations(heights) == [0.5, 0.5]
  expect accelerations(List.filled(24, none)).is_empty()
}

test "heights that are bunched thousands of years apart still fit" {
  var heights = curve(120_000, 100.0, 2.0, 0.001)
  for at in 1..119_998 { heights[at] = none }
  expect accelerations(heights) == [0.001]
}

// Solves the normal equations exactly, by Cramer's rule. Time is in months here.
fn exact_acceleration(heights: [i8?]) -> F64 {
  var t: [i128; 5] = [0; 5], y: [i128; 3] = [0; 3]
  for at, slot in heights {
    height = slot else continue
    for power in 0..5 { t[power] += at.pow(power) }
    for power in 0..3 { y[power] += at.pow(power) * Int(height) }
  }

  minors = [t[1] * t[3] - t[2] * t[2], t[1] * t[2] - t[0] * t[3], t[0] * t[2] - t[1] * t[1]]
  above = minors[0] * y[0] + minors[1] * y[1] + minors[2] * y[2]
  below = minors[0] * t[2] + minors[1] * t[3] + minors[2] * t[4]
  2.0 * 144.0 * F64(above) / F64(below)
}

test "each length matches an exact fit of just its own months" (heights: [i8?; 48]) {
  found = accelerations(heights.map(slot => slot.map(height => F64(height))))
  expected = [12, 24, 36, 48]
    .filter(months => heights[..months].count(slot => slot is not none) >= 3)
    .map(months => exact_acceleration(heights[..months]))
  expect found.size == expected.size
  for at, acceleration in found { expect float(acceleration).is_near(expected[at], 1e-7) }
}

test "three measured months are enough, and two aren't" {
  expect lengths(List.filled_by(12, at => at < 3)) == [Length { years: 1, measured_months: 3 }]
  expect lengths(List.filled_by(12, at => at < 2)).is_empty()
}

test "an acceleration is rounded to the nearest billionth" {
  expect accelerations(curve(120, 0.0, 0.0, 0.0123456786))[9] == 0.012345679
  expect accelerations(curve(120, 0.0, 0.0, -0.0123456786))[9] == -0.012345679
}

test "a margin covers the worst errors, by the bound that its exact weights give" (
  is_measured: [Bool; 48],
) {
  found = margins(is_measured, 1.0)
  expect found.size == lengths(is_measured).size
  for at, length in lengths(is_measured) {
    // The fit is linear, so the worst errors each push it the same way.
    own = is_measured[..length.years * 12]
    var worst = 0.0, squares = 0.0
    for moved in 0..own.size {
      nudged: List<i8?> = List.filled_by(own.size, month => {
        if own[month] {
          some(i8(if month == moved { 1 } else { 0 }))
        } else {
          none
        }
      })

      weight = exact_acceleration(nudged)
      worst += weight.abs()
      squares += weight * weight
    }

    expect worst <= float(found[at]) + 1e-9
    expect float(found[at]).is_near((F64(length.measured_months) * squares).sqrt(), 1e-7)
  }
}
