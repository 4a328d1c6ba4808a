// What pushes the planet's energy balance: a scenario's heating, less the cooling from eruptions.
// All of it is in watts per square metre of the Earth's surface, as a mean over one month.
import json { Json }
import time { YearMonth }
import ./basics { Name }

pub type Heating = F64 where -100.0 <= it <= 100.0, "must be from -100 to 100"
pub type Cooling = F64 where 0.0 <= it <= 100.0, "must be from 0 to 100"
pub type DecayMonths = F64 where 0.01 <= it <= 1200.0, "must be from 0.01 to 1200"

pub data Point is Json { month: YearMonth, w_per_m2: Heating }

pub type Points = List<Point>
  where it.size > 0, "needs at least one point", is_in_order(it), "must go forward in time"

pub data Scenario is Json { name: Name, heating: Points }

pub data Eruption is Json {
  month: YearMonth,
  cooling_w_per_m2: Cooling,
  decay_months: DecayMonths = 12.0,
}

pub fn is_in_order(points: [Point]) -> Bool {
  every i in 1..points.size { points[i - 1].month.months_until(points[i].month) > 0 }
}

// Heating follows straight lines between the points, and is level before and after them.
pub fn Scenario.heating_in(self, month: YearMonth) -> F64 {
  passed = @heating.partition_point(point => point.month <= month)
  if passed == 0 { return @heating[0].w_per_m2 }
  before = @heating[passed - 1]
  after = @heating.get(passed) else return before.w_per_m2
  share = F64(before.month.months_until(month)) / F64(before.month.months_until(after.month))
  before.w_per_m2 + share * (after.w_per_m2 - before.w_per_m2)
}

// The cooling peaks as the eruption's month begins, and then fades exponentially. Taking each
// month's exact mean makes the whole of it the peak times the decay time, however short that is.
fn Eruption.cooling_in(self, month: YearMonth) -> F64 {
  age = @month.months_until(month)
  if age < 0 { return 0.0 }
  at_start = @cooling_w_per_m2 * (-F64(age) / @decay_months).exp()
  at_start * @decay_months * -(-1.0 / @decay_months).expm1()
}

pub fn cooling_in(eruptions: [Eruption], month: YearMonth) -> F64 {
  eruptions.sum(eruption => eruption.cooling_in(month))
}
