// How a planet's heat is rounded, and how far rounding can move its sea.
//
// The budgets count whole joules and whole nanometres, so that they close exactly, but a month's
// flows are worked out in floats. Rounding them bends even a steady rise, and a record with no
// noise could detect that bend. So rounding is kept from piling up where it would show, and a
// detection has to pass its threshold by more than the rest could explain.
import ./amounts { Joules }

pub type Rounding =
  | as_totals   // a flow carries its fraction of a joule on, so only its total so far is rounded
  | each_month  // a flow drops its fraction every month, so the errors can pile up

// A joule melts four nanometres of ice, so a planet with glaciers needs its fractions. It swells
// the ocean by a third of a nanometre at most, which shows only under a very faint ramp of heating
// (see README.md's limits). A planet with no glaciers accepts that limit: carrying its fractions
// would move the last digits of results that users expect a study and seed to repeat.
pub fn for_planet(has_glaciers: Bool) -> Rounding {
  if has_glaciers { :as_totals } else { :each_month }
}

// The whole joules to book for a month of one flow. `carried` is the fraction of a joule that the
// flow has moved beyond what's booked, before this month and then after it.
pub fn Rounding.book(self, edit carried: F64, amount: F64) -> Joules {
  owed = carried + amount
  whole = amounts.joules(owed)
  carried = match self {
    :as_totals => owed - F64(whole)
    :each_month => 0.0
  }

  whole
}

// The error that a detection allows for in each month's sea. The expansion and each group's loss
// are rounded to the nearest nanometre. Each is allowed a whole one, to leave room for the rounding
// of floats, and of heat that's rounded each month.
pub fn sea_error_mm(glacier_groups: Size) -> F64 { 1e-6 * F64(1 + glacier_groups) }
