// Fits a parabola to a record by least squares, to find its acceleration.
import ./amounts { TooLarge }

// In millimetres per year per year. It's rounded, so that a float's last bits can't pass for one.
pub type Acceleration = Decimal(9)

pub fn float(acceleration: Acceleration) -> F64 { F64(acceleration.units) / 1e9 }

// A record's first so many years, and how many of those months have a height.
pub data Length { years: Size, measured_months: Size }

// The whole numbers of years at which a record has the three heights that a parabola needs.
pub fn lengths(is_measured: [Bool]) -> List<Length> {
  // Each length says how many of its own months are measured, and that's enough for a fit.
  claim every length in result {
    length.years * 12 <= is_measured.size
      and length.measured_months == measured_in(is_measured, length.years)
      and length.measured_months >= 3
  }

  // They're in order, and none is missing.
  claim every at in 1..result.size { result[at].years == result[at - 1].years + 1 }
  claim every years in 1..=is_measured.size / 12 {
    if measured_in(is_measured, years) >= 3 {
      any length in result { length.years == years }
    }
  }

  var found = List<Length>(), measured_months = 0
  for at, has_height in is_measured {
    if has_height { measured_months += 1 }
    if at % 12 == 11 and measured_months >= 3 {
      found.push(Length { years: at / 12 + 1, measured_months })
    }
  }

  found
}

spec fn measured_in(is_measured: [Bool], years: Int) -> Int {
  is_measured[..(years * 12).clamp(0, is_measured.size)].count(has_height => has_height)
}

// The record's acceleration at each of its `lengths`. Empty months are skipped.
pub fn accelerations(heights: [F64?]) -> List<Acceleration> {
  var parabola = Parabola {}, found = List<Acceleration>()
  for length in lengths(heights.map(height => height is not none)) {
    for at in parabola.months_seen..length.years * 12 { parabola.add(heights[at]) }
    found.push(parabola.acceleration())
  }

  found
}

// The triangle R of a QR factorization of the rows [1, t, t², height]. Unlike sums of powers, it
// stays accurate when the heights are bunched far apart.
type Parabola { triangle: [[F64; 4]; 3] = [[0.0; 4]; 3], months_seen: Size = 0 }

// Rotates the next month's row into the triangle.
fn Parabola.add(edit self, height: F64?) {
  years = F64(@months_seen) / 12.0
  @months_seen += 1
  var row = [1.0, years, years * years, height else return]
  for pivot in 0..3 {
    if row[pivot] == 0.0 { continue }
    edit kept = @triangle[pivot]
    radius = (kept[pivot] * kept[pivot] + row[pivot] * row[pivot]).sqrt()
    cos = kept[pivot] / radius
    sin = row[pivot] / radius
    for column in pivot..4 {
      before = kept[column]
      kept[column] = cos * before + sin * row[column]
      row[column] = cos * row[column] - sin * before
    }
  }
}

// Twice the coefficient of t².
fn Parabola.acceleration(self) -> Acceleration {
  exact = 2.0 * @triangle[2][3] / @triangle[2][2]
  Acceleration.units((exact * 1e9).round().to_int() else fail TooLarge {})
}
