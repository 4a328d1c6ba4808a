// Fits a parabola to a record by least squares, to find its acceleration.
import ./amounts { TooLarge }

// In millimetres per year per year. It's rounded, so that a float's last bits can't pass for one.
pub type Acceleration = Decimal(9)

pub fn float(acceleration: Acceleration) -> F64 { F64(acceleration.units) / 1e9 }

// A record's first so many years, and how many of those months have a height.
pub data Length { years: Size, measured_months: Size }

// The whole numbers of years at which a record has the three heights that a parabola needs.
pub fn lengths(is_measured: [Bool]) -> List<Length> {
  // Each length says how many of its own months are measured, and that's enough for a fit.
  claim every length in result {
    length.years * 12 <= is_measured.size
      and length.measured_months == measured_in(is_measured, length.years)
      and length.measured_months >= 3
  }

  // They're in order, and none is missing.
  claim every at in 1..result.size { result[at].years == result[at - 1].years + 1 }
  claim every years in 1..=is_measured.size / 12 {
    if measured_in(is_measured, years) >= 3 {
      any length in result { length.years == years }
    }
  }

  var found = List<Length>(), measured_months = 0
  for at, has_height in is_measured {
    if has_height { measured_months += 1 }
    if at % 12 == 11 and measured_months >= 3 {
      found.push(Length { years: at / 12 + 1, measured_months })
    }
  }

  found
}

spec fn measured_in(is_measured: [Bool], years: Int) -> Int {
  is_measured[..(years * 12).clamp(0, is_measured.size)].count(has_height => has_height)
}

// The record's acceleration at each of its `lengths`. Empty months are skipped.
pub fn accelerations(heights: [F64?]) -> List<Acceleration> {
  // Each is worked out from its own years' heights, and no later ones.
  spec all = lengths(heights.map(height => height is not none))
  claim if succeeds {
    result.size == all.size and are_own_fits(result, all, heights)
  }

  var parabola = Parabola {}, found = List<Acceleration>()
  for done, length in lengths(heights.map(height => height is not none)) {
    // The lengths so far are fitted, and the parabola has seen just the last one's months.
    invariant found.size == done and are_own_fits(found, all, heights)
    invariant parabola.months_seen == if done == 0 { 0 } else { all[done - 1].years * 12 }
    invariant parabola.months_seen <= heights.size
      and identical(parabola, parabola_of(heights[..parabola.months_seen]))

    for at in parabola.months_seen..length.years * 12 {
      invariant parabola.months_seen == at and identical(parabola, parabola_of(heights[..at]))

      parabola.add(heights[at])
    }

    found.push(parabola.acceleration())
  }

  found
}

spec fn are_own_fits(found: [Acceleration], all: [Length], heights: [F64?]) -> Bool {
  every at in 0..found.size {
    at < all.size
      and all[at].years * 12 <= heights.size
      and parabola_of(heights[..all[at].years * 12]).acceleration() returns own
      and found[at] == own
  }
}

// Accelerations that differ by no more than this can't be told apart.
pub type Margin = Acceleration where it >= 0

// At each of a record's `lengths`, the most that its acceleration can move if no height moves by
// more than `error_mm`.
pub fn margins(is_measured: [Bool], error_mm: F64) -> List<Margin> {
  var parabola = Parabola {}, found = List<Margin>()
  for length in lengths(is_measured) {
    for at in parabola.months_seen..length.years * 12 {
      parabola.add(if is_measured[at] { some(0.0) } else { none })
    }

    found.push(parabola.margin(length, error_mm))
  }

  found
}

// The triangle R of a QR factorization of the rows [1, t, t², height]. Unlike sums of powers, it
// stays accurate when the heights are bunched far apart.
pub type Parabola { triangle: [[F64; 4]; 3] = [[0.0; 4]; 3], months_seen: Size = 0 }

pub fn Parabola.new() -> Parabola { Parabola {} }

// The parabola that has seen these months and no others.
spec fn parabola_of(heights: [F64?]) -> Parabola {
  if heights.is_empty() { return Parabola {} }
  parabola_of(heights[..heights.size - 1]).plus(heights[heights.size - 1])
}

// `add` in a form that a claim can call.
fn Parabola.plus(self, height: F64?) -> Parabola {
  var next = copy self
  next.add(height)
  next
}

// Adds the next month. If its weight is shared `among` several heights, this one gets its share.
pub fn Parabola.add(edit self, height: F64?, among: Size = 1) {
  years = F64(@months_seen) / 12.0
  @months_seen += 1
  known = height else return
  scale = 1.0 / F64(among).sqrt()
  @rotate_in([scale, scale * years, scale * years * years, scale * known])
}

// Adds all of the other's heights, less an offset.
pub fn Parabola.include(edit self, other: Parabola, offset_mm: F64) {
  for row in other.triangle {
    @rotate_in([row[0], row[1], row[2], row[3] - offset_mm * row[0]])
  }
}

// Adds all of the other's heights, and lets them have a level of their own. That level can always
// meet the first row exactly, so only the other two say anything about the curve.
pub fn Parabola.include_at_own_level(edit self, other: Parabola) {
  for row in other.triangle[1..] { @rotate_in(row) }
}

fn Parabola.rotate_in(edit self, take row: [F64; 4]) {
  for pivot in 0..3 {
    if row[pivot] == 0.0 { continue }
    edit kept = @triangle[pivot]
    radius = (kept[pivot] * kept[pivot] + row[pivot] * row[pivot]).sqrt()
    cos = kept[pivot] / radius
    sin = row[pivot] / radius
    for column in pivot..4 {
      before = kept[column]
      kept[column] = cos * before + sin * row[column]
      row[column] = cos * row[column] - sin * before
    }
  }
}

// Twice the coefficient of t².
pub fn Parabola.acceleration(self) -> Acceleration {
  exact = 2.0 * @triangle[2][3] / @triangle[2][2]
  Acceleration.units((exact * 1e9).round().to_int() else fail TooLarge {})
}

// The most that the acceleration can move if no month's height moves by more than `error_mm`.
pub fn Parabola.margin(self, length: Length, error_mm: F64) -> Margin {
  // Rotating the errors keeps their root sum of squares, so no more than that reaches the t² row.
  most = 2.0 * error_mm * F64(length.measured_months).sqrt() / @triangle[2][2]
  Acceleration.units((most * 1e9).ceil().to_int() else panic("the error is tiny"))
}
