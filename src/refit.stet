// The fit for `fit_offsets`. Each length finds its own offsets and heights, and then a parabola
// with a level for each chain.
//
// A month's best height is the mean of its readings, less their offsets. So fitting the heights is
// the same as fitting those readings, each weighted by its share of its month. Each mission keeps a
// parabola for its own readings, and a length only has to shift and combine those.
//
// A yearly mean is a weighted mean of readings too, so it's shared out in the same way.
import ./fit { Basis, Fit, Length, Mean, months_for_mean, years_in }
import ./offsets { Fitted, Overlaps }
import ./parabola { Parabola }
import ./record { Readings }

// The fit at each whole year by which some chain has three points.
pub fn each_length(mission_count: Size, by_month: [Readings], basis: Basis) -> List<Fit> {
  // Each is worked out from its own years' readings, and no later ones.
  claim every own in result { is_own_fit(own, mission_count, by_month, basis) }

  var tally = Tally(mission_count, basis), found = List<Fit>()
  for year in 0..by_month.size / 12 {
    invariant identical(tally, tally_of(mission_count, by_month[..year * 12], basis))
    invariant every own in found { is_own_fit(own, mission_count, by_month, basis) }

    tally.add_year(by_month[year * 12..][..12])
    if tally.fit(year + 1) is some(own) { found.push(own) }
  }

  found
}

spec fn is_own_fit(own: Fit, mission_count: Size, by_month: [Readings], basis: Basis) -> Bool {
  years = own.length.years
  years * 12 <= by_month.size
    and identical(tally_of(mission_count, by_month[..years * 12], basis).fit(years), some(own))
}

// The tally that has seen these whole years and no others.
spec fn tally_of(mission_count: Size, by_month: [Readings], basis: Basis) -> Tally {
  if by_month.size < 12 { return Tally(mission_count, basis) }
  last = by_month.size - 12
  tally_of(mission_count, by_month[..last], basis).plus(by_month[last..][..12])
}

// `add_year` in a form that a claim can call.
fn Tally.plus(self, year: [Readings]) -> Tally {
  var next = copy self
  next.add_year(year)
  next
}

// What's been read so far.
type Tally {
  basis: Basis,
  overlaps: Overlaps,
  points: Points,
  fitted: List<Fitted> = [],
  months_seen: Size = 0,
  measured_months: Size = 0,

  // The years that several chains measure in. A later month may yet link them, and so give the year
  // a mean or add to it. They're kept out of `points`, and each length averages them afresh.
  split_years: List<List<Part>> = [],
}

fn Tally.new(mission_count: Size, basis: Basis) -> Tally {
  points = Points {
    parabolas: List.filled(mission_count, Parabola.new()),
    counts: List.filled(mission_count, Size(0)),
  }

  Tally { basis, overlaps: Overlaps(mission_count), points }
}

fn Tally.add_year(edit self, year: [Readings]) {
  for month in year { @overlaps.add(month) }
  @fitted = @overlaps.fit()
  match @basis {
    :monthly_heights => for at, month in year {
      @points.add_month(month, years_in(@months_seen + at))
    }
    :yearly_means => {
      parts = parts_of(year, @months_seen)
      if parts.all(part => @fitted[part.place].chain == @fitted[parts[0].place].chain) {
        @points.add_mean(parts, @fitted)
      } else {
        @split_years.push(parts)
      }
    }
  }

  @months_seen += year.size
  @measured_months += year.count(month => month.any(slot => slot is not none))
}

fn Tally.fit(self, years: Size) -> Fit? {
  var points = copy @points
  for parts in @split_years { points.add_mean(parts, @fitted) }

  var chains = List.filled(@fitted.size, Parabola.new()), counts = List.filled(@fitted.size, 0)
  for place, fitted in @fitted {
    chains[fitted.chain].include(points.parabolas[place], fitted.offset_mm)
    counts[fitted.chain] += points.counts[place]
  }

  if not counts.any(count => count >= 3) { return none }

  var parabola = Parabola.new()
  for chain in chains { parabola.include_at_own_level(chain) }
  length = Length { years, measured_months: @measured_months, points: counts.sum() }
  Fit { length, parabola }
}

// One mission's readings in a year, each weighted by its share of its month.
data Part {
  place: Size,  // the mission's, in the list
  mean: Mean,
  months: Size = 0,  // a month is counted once, for the first of its missions
}

// There's one for each mission that measures in the year.
fn parts_of(year: [Readings], first_month: Size) -> List<Part> {
  var parts = List.filled_by(year[0].size, place => Part { place, mean: Mean {} })
  for at, month in year {
    sharing = month.count(slot => slot is not none)
    for place, slot in month {
      if slot is some(mm) { parts[place].mean.add(first_month + at, mm, among: sharing) }
    }

    if month.find_where(slot => slot is not none) is some(first) { parts[first].months += 1 }
  }

  parts.filter(part => part.mean.months > 0.0)
}

// Each mission's shares of the points that are fitted, with its offset still in them.
type Points {
  parabolas: List<Parabola>,
  counts: List<Size>,  // a point is counted once, for the first of its missions
}

fn Points.add_month(edit self, month: Readings, years: F64) {
  sharing = month.count(slot => slot is not none)
  for place, slot in month {
    if slot is some(mm) { @parabolas[place].add_point(years, mm, among: F64(sharing)) }
  }

  if month.find_where(slot => slot is not none) is some(first) { @counts[first] += 1 }
}

// Adds one year's mean, if a chain has enough of its months. No two can, as chains share no month.
fn Points.add_mean(edit self, parts: [Part], fitted: [Fitted]) {
  for _, own in parts.group_by(part => fitted[part.place].chain) {
    if own.sum(part => part.months) < months_for_mean { continue }

    var whole = Mean {}
    for part in own { whole.include(part.mean, fitted[part.place].offset_mm) }

    // Each mission takes the whole mean as it would read it, which a later length shifts if it
    // finds other offsets. Their own means would fit the same, but lose digits in a steep, late
    // rise.
    for part in own {
      mm = whole.mm() + fitted[part.place].offset_mm
      @parabolas[part.place].add_point(whole.years(), mm, among: whole.months / part.mean.months)
    }

    @counts[own[0].place] += 1
  }
}
