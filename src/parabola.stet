// Finds the parabola that best fits some weighted points, by least squares.

// The triangle R of a QR factorization of the rows [1, t, t², height]. Unlike sums of powers, it
// stays accurate when the points are bunched far apart.
pub type Parabola { triangle: [[F64; 4]; 3] = [[0.0; 4]; 3] }

pub fn Parabola.new() -> Parabola { Parabola {} }

// Adds a point, with a weight of 1 / `among`.
pub fn Parabola.add_point(edit self, years: F64, mm: F64, among: F64 = 1.0) {
  scale = 1.0 / among.sqrt()
  @rotate_in([scale, scale * years, scale * years * years, scale * mm])
}

// Adds all of the other's points, less an offset.
pub fn Parabola.include(edit self, other: Parabola, offset_mm: F64) {
  for row in other.triangle {
    @rotate_in([row[0], row[1], row[2], row[3] - offset_mm * row[0]])
  }
}

// Adds all of the other's points, and lets them have a level of their own. That level can always
// meet the first row exactly, so only the other two say anything about the curve.
pub fn Parabola.include_at_own_level(edit self, other: Parabola) {
  for row in other.triangle[1..] { @rotate_in(row) }
}

fn Parabola.rotate_in(edit self, take row: [F64; 4]) {
  for pivot in 0..3 {
    if row[pivot] == 0.0 { continue }
    edit kept = @triangle[pivot]
    radius = (kept[pivot] * kept[pivot] + row[pivot] * row[pivot]).sqrt()
    cos = kept[pivot] / radius
    sin = row[pivot] / radius
    for column in pivot..4 {
      before = kept[column]
      kept[column] = cos * before + sin * row[column]
      row[column] = cos * row[column] - sin * before
    }
  }
}

// Twice the coefficient of t².
pub fn Parabola.second_derivative(self) -> F64 { 2.0 * @triangle[2][3] / @triangle[2][2] }

// The most that the second derivative can move if none of so many points moves by more than
// `error_mm`. Rotating the errors keeps their root sum of squares, so no more than that reaches the
// t² row.
pub fn Parabola.largest_shift(self, points: Size, error_mm: F64) -> F64 {
  2.0 * error_mm * F64(points).sqrt() / @triangle[2][2]
}
