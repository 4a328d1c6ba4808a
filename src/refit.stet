// The fit for `fit_offsets`. Each length finds its own offsets and heights, and then a parabola
// with a level for each chain.
//
// A month's best height is the mean of its readings, less their offsets. So fitting the heights is
// the same as fitting those readings, each weighted by its share of its month. Each mission keeps a
// parabola for its own readings, and a length only has to shift and combine those.
import ./fit { Length, Parabola }
import ./offsets { Overlaps }
import ./record { Readings }

pub data Fit { length: Length, parabola: Parabola }

// The fit at each whole year by which some chain has three measured months.
pub fn each_length(missions: Size, by_month: [Readings]) -> List<Fit> {
  // Each is worked out from its own years' readings, and no later ones.
  claim every own in result { is_own_fit(own, missions, by_month) }

  var tally = Tally(missions), found = List<Fit>()
  for at, month in by_month {
    invariant identical(tally, tally_of(missions, by_month[..at]))
    invariant every own in found { is_own_fit(own, missions, by_month) }

    tally.add(month)
    if at % 12 == 11 and tally.fit(at / 12 + 1) is some(own) { found.push(own) }
  }

  found
}

spec fn is_own_fit(own: Fit, missions: Size, by_month: [Readings]) -> Bool {
  years = own.length.years
  years * 12 <= by_month.size
    and identical(tally_of(missions, by_month[..years * 12]).fit(years), some(own))
}

// The tally that has seen these months and no others.
spec fn tally_of(missions: Size, by_month: [Readings]) -> Tally {
  if by_month.is_empty() { return Tally(missions) }
  tally_of(missions, by_month[..by_month.size - 1]).plus(by_month[by_month.size - 1])
}

// `add` in a form that a claim can call.
fn Tally.plus(self, month: Readings) -> Tally {
  var next = copy self
  next.add(month)
  next
}

// What's been read so far. Each list has a place for each mission.
type Tally {
  overlaps: Overlaps,
  parabolas: List<Parabola>,
  months: List<Size>,  // a month is counted once, for the first of its missions
}

fn Tally.new(missions: Size) -> Tally {
  Tally {
    overlaps: Overlaps(missions),
    parabolas: List.filled(missions, Parabola.new()),
    months: List.filled(missions, Size(0)),
  }
}

fn Tally.add(edit self, month: Readings) {
  @overlaps.add(month)
  sharing = month.count(slot => slot is not none)
  for mission, slot in month { @parabolas[mission].add(slot, among: sharing) }
  if month.find_where(slot => slot is not none) is some(first) { @months[first] += 1 }
}

fn Tally.fit(self, years: Size) -> Fit? {
  var chains = List.filled(@months.size, Parabola.new()), months = List.filled(@months.size, 0)
  for mission, fitted in @overlaps.fit() {
    chains[fitted.chain].include(@parabolas[mission], fitted.offset_mm)
    months[fitted.chain] += @months[mission]
  }

  if not months.any(count => count >= 3) { return none }

  var parabola = Parabola.new()
  for chain in chains { parabola.include_at_own_level(chain) }
  Fit { length: Length { years, measured_months: months.sum(), points: months.sum() }, parabola }
}
