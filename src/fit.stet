// Fits a parabola to a record by least squares, to find its acceleration.
import ./amounts { TooLarge }
import ./parabola { Parabola }

// In millimetres per year per year. It's rounded, so that a float's last bits can't pass for one.
pub type Acceleration = Decimal(9)

pub fn float(acceleration: Acceleration) -> F64 { F64(acceleration.units) / 1e9 }

// Accelerations that differ by no more than this can't be told apart.
pub type Margin = Acceleration where it >= 0

// The points that a parabola is fitted to.
pub type Basis = monthly_heights | yearly_means

// A record's first so many years, how many of those months have a height, and how many points the
// parabola is fitted to.
pub data Length { years: Size, measured_months: Size, points: Size }

// The parabola that best fits one length of a record.
pub data Fit { length: Length, parabola: Parabola }

pub fn Fit.acceleration(self) -> Acceleration {
  Acceleration.units((@parabola.second_derivative() * 1e9).round().to_int() else fail TooLarge {})
}

// The most that the acceleration can move if no month's height moves by more than `error_mm`. No
// point moves by more then, even if it's a mean.
pub fn Fit.margin(self, error_mm: F64) -> Margin {
  most = @parabola.largest_shift(@length.points, error_mm)
  Acceleration.units((most * 1e9).ceil().to_int() else panic("the error is tiny"))
}

// A year needs this many measured months to have a mean. Fewer would leave a seasonal swing in it.
pub const months_for_mean = 11

// The whole numbers of years at which a record has the three points that a parabola needs.
pub fn lengths(is_measured: [Bool], basis: Basis) -> List<Length> {
  // Each length says how many of its own months are measured, and it has enough points for a fit.
  claim every length in result {
    length.years * 12 <= is_measured.size
      and length.measured_months == measured_in(is_measured, length.years)
      and length.points == points_in(is_measured, length.years, basis)
      and length.points >= 3
  }

  // They're in order, and none is missing.
  claim every at in 1..result.size { result[at].years == result[at - 1].years + 1 }
  claim every years in 1..=is_measured.size / 12 {
    if points_in(is_measured, years, basis) >= 3 {
      any length in result { length.years == years }
    }
  }

  var found = List<Length>(), measured_months = 0, means = 0
  for year in 0..is_measured.size / 12 {
    invariant measured_months == measured_in(is_measured, year)
    invariant means == points_in(is_measured, year, :yearly_means)

    // The lengths so far are the years up to this one, from the first that had enough points.
    invariant every at, length in found {
      length.years == year - found.size + at + 1
        and length.measured_months == measured_in(is_measured, length.years)
        and length.points == points_in(is_measured, length.years, basis)
        and length.points >= 3
    }

    invariant every years in 0..=year - found.size { points_in(is_measured, years, basis) < 3 }

    months = is_measured[year * 12..][..12].count(has_height => has_height)
    measured_months += months
    if months >= months_for_mean { means += 1 }
    points = match basis {
      :monthly_heights => measured_months
      :yearly_means => means
    }

    if points >= 3 {
      found.push(Length { years: year + 1, measured_months, points })
    }
  }

  found
}

spec fn measured_in(is_measured: [Bool], years: Int) -> Int {
  is_measured[..(years * 12).clamp(0, is_measured.size)].count(has_height => has_height)
}

// A year has a mean if it adds at least 11 measured months to the record.
spec fn points_in(is_measured: [Bool], years: Int, basis: Basis) -> Int {
  if basis is :monthly_heights { return measured_in(is_measured, years) }
  range_list(0, years).count(year => {
    measured_in(is_measured, year + 1) - measured_in(is_measured, year) >= 11
  })
}

// The fit at each of the record's `lengths`. Empty months are skipped.
pub fn each_length(heights: [F64?], basis: Basis) -> List<Fit> {
  // Each is worked out from its own years' heights, and no later ones.
  spec all = lengths(heights.map(height => height is not none), basis)
  claim result.map(own => own.length) == all
  claim every own in result { is_own_fit(own, heights, basis) }

  var tally = Tally { basis }, years_seen = 0, found = List<Fit>()
  for done, length in lengths(heights.map(height => height is not none), basis) {
    // The lengths so far are fitted, and the tally has seen just the last one's months.
    invariant found.map(own => own.length) == all[..done]
    invariant years_seen == if done == 0 { 0 } else { all[done - 1].years }
    invariant years_seen * 12 <= heights.size
      and identical(tally, tally_of(heights[..years_seen * 12], basis))

    for year in years_seen..length.years {
      invariant identical(tally, tally_of(heights[..year * 12], basis))

      tally.add_year(heights[year * 12..][..12])
    }

    years_seen = length.years
    found.push(Fit { length, parabola: tally.parabola })
  }

  found
}

spec fn is_own_fit(own: Fit, heights: [F64?], basis: Basis) -> Bool {
  months = own.length.years * 12
  months <= heights.size and identical(own.parabola, tally_of(heights[..months], basis).parabola)
}

// The tally that has seen these whole years and no others.
spec fn tally_of(heights: [F64?], basis: Basis) -> Tally {
  if heights.size < 12 { return Tally { basis } }
  last = heights.size - 12
  tally_of(heights[..last], basis).plus(heights[last..][..12])
}

// `add_year` in a form that a claim can call.
fn Tally.plus(self, year: [F64?]) -> Tally {
  var next = copy self
  next.add_year(year)
  next
}

// What's been fitted so far.
type Tally { basis: Basis, parabola: Parabola = Parabola.new(), months_seen: Size = 0 }

fn Tally.add_year(edit self, year: [F64?]) {
  match @basis {
    :monthly_heights => for at, slot in year {
      if slot is some(mm) { @parabola.add_point(years_in(@months_seen + at), mm) }
    }
    :yearly_means => {
      var mean = Mean {}
      for at, slot in year {
        if slot is some(mm) { mean.add(@months_seen + at, mm) }
      }

      if mean.months >= F64(months_for_mean) { @parabola.add_point(mean.years(), mean.mm()) }
    }
  }

  @months_seen += year.size
}

// A point's time is in years since the record began.
pub fn years_in(months: Size) -> F64 { F64(months) / 12.0 }

// The mean of some months' heights. It stands at their mean time, and not at the middle of their
// year, so that the means of a steady rise lie on its line whichever months are missing.
pub data Mean { months: F64 = 0.0, total_years: F64 = 0.0, total_mm: F64 = 0.0 }

// `month` counts from the record's start. If it's shared `among` several heights, this one counts
// for its share.
pub fn Mean.add(edit self, month: Size, mm: F64, among: Size = 1) {
  share = 1.0 / F64(among)
  @months += share
  @total_years += share * F64(month) / 12.0
  @total_mm += share * mm
}

// Adds all of the other's heights, less an offset.
pub fn Mean.include(edit self, other: Mean, offset_mm: F64) {
  @months += other.months
  @total_years += other.total_years
  @total_mm += other.total_mm - offset_mm * other.months
}

pub fn Mean.years(self) -> F64 { @total_years / @months }

pub fn Mean.mm(self) -> F64 { @total_mm / @months }
