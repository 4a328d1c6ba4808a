// An analysis is one way to treat the readings. It has no say in what the missions read.
import json { Json }
import time { YearMonth }
import ./amounts { Mm, float_mm }
import ./basics { Name, Span, are_distinct, is_within }
import ./fit { Basis }
import ./missions { Mission }
import ./record { Readings }

pub type RemovedPercent = F64 where 0.0 <= it <= 100.0, "must be from 0 to 100"

pub data Analysis is Json {
  name: Name,
  leave_out: List<Text> = [],  // the names of the missions whose readings are ignored
  from: YearMonth? = none,     // all readings before this month are ignored
  remove_land_water_percent: RemovedPercent = 0.0,
  remove_eruptions_percent: RemovedPercent = 0.0,
  fit_offsets: Bool = false,   // in place of the usual joining
  yearly_means: Bool = false,  // the parabola is fitted to these, in place of the monthly heights
}

// Every study has this one, without listing it.
pub const standard = Analysis { name: "standard" }

pub type Analyses = List<Analysis>
  where are_distinct(it.map(listed => listed.name)), "has two analyses with one name",
    it.all(listed => listed.name != standard.name), "can't have another analysis named standard"

pub fn Analysis.basis(self) -> Basis {
  claim (result is :yearly_means) == @yearly_means

  if @yearly_means { :yearly_means } else { :monthly_heights }
}

fn Analysis.keeps(self, mission: Mission) -> Bool { not @leave_out.has(mission.name) }

// The months of its record. This is none if it keeps no flight, or begins after the last.
pub fn Analysis.record_span(self, fleet: [Mission]) -> Span? {
  require missions.is_in_launch_order(fleet)

  // It begins with a kept launch or at `from`, never before `from`, and ends with a kept flight.
  claim if result is some(span) {
    (@from == span.from
        or any mission in fleet { @keeps(mission) and mission.flight.from == span.from })
      and not (@from is some(first) and span.from < first)
      and (any mission in fleet { @keeps(mission) and mission.flight.from <= span.from })
      and any mission in fleet { @keeps(mission) and mission.flight.to == span.to }
  }

  // No reading that's kept is cut off.
  claim every mission in fleet {
    every month: YearMonth {
      if @keeps_reading(mission, month) { result is some(span) and is_within(month, span) }
    }
  }

  kept_fleet = fleet.filter(mission => @keeps(mission))
  prove missions.is_in_launch_order(kept_fleet)
  kept = try missions.record_span(kept_fleet)
  from = max(kept.from, @from else kept.from)
  if from <= kept.to { Span { from, to: kept.to } } else { none }
}

// The mission as this analysis sees it, with an outage wherever its readings are ignored. That
// decides its age, but it mustn't be flown, since an outage would shift its later draws of noise.
pub fn Analysis.view_of(self, mission: Mission) -> Mission {
  claim every month: YearMonth { result.is_measuring(month) == @keeps_reading(mission, month) }

  flight = mission.flight
  from = @from else flight.from
  if not @keeps(mission) or from > flight.to { return Mission { ..mission, outages: [flight] } }
  if from <= flight.from { return mission }

  to = from.plus_months(-1) else panic("the flight has an earlier month")
  Mission { ..mission, outages: mission.outages + [Span { from: flight.from, to }] }
}

// The mission has a reading in this month, and the analysis doesn't ignore it.
pub spec fn Analysis.keeps_reading(self, mission: Mission, month: YearMonth) -> Bool {
  mission.is_measuring(month)
    and not @leave_out.has(mission.name)
    and not (@from is some(first) and month < first)
}

// What's subtracted from a month's readings, given what the land and the eruptions add to its sea.
// It isn't rounded to the nanometre, as that could bend a steady rise by more than the fit's
// margin.
pub fn Analysis.removed_mm(self, land_water: Mm, eruptions: Mm) -> F64 {
  @remove_land_water_percent / 100.0 * float_mm(land_water)
    + @remove_eruptions_percent / 100.0 * float_mm(eruptions)
}

// Drops the readings of the missions that are left out, and lowers the rest by what's removed.
pub fn Analysis.prepare(self, fleet: [Mission], edit by_month: [Readings], removed_mm: [F64]) {
  require removed_mm.size == by_month.size
  proved require every readings in by_month { readings.size == fleet.size }

  claim by_month.size == (old by_month).size
  claim every at, readings in by_month {
    @is_prepared(readings, (old by_month)[at], fleet, removed_mm[at])
  }

  is_kept = fleet.map(mission => @keeps(mission))
  for at, edit readings in by_month {
    if @leave_out.is_empty() and removed_mm[at] == 0.0 { continue }
    lower_or_drop(edit readings, is_kept, removed_mm[at])
  }
}

fn lower_or_drop(edit readings: [F64?], is_kept: [Bool], removed_mm: F64) {
  require is_kept.size == readings.size

  claim every place, slot in readings {
    identical(
      slot,
      if (old readings)[place] is some(reading) and is_kept[place] {
        some(reading - removed_mm)
      } else {
        none
      },
    )
  }

  for place, edit slot in readings {
    reading = slot else continue
    slot = if is_kept[place] { reading - removed_mm } else { none }
  }
}

// These are one month's readings as they were taken, less just what's removed or left out.
pub spec fn Analysis.is_prepared(
  self,
  readings: [F64?],
  taken: [F64?],
  fleet: [Mission],
  removed_mm: F64,
) -> Bool {
  readings.size == fleet.size and taken.size == fleet.size and every place, slot in readings {
    if taken[place] is some(reading) and not @leave_out.has(fleet[place].name) {
      identical(slot, some(reading - removed_mm))
        or (removed_mm == 0.0 and identical(slot, some(reading)))
    } else {
      slot is none
    }
  }
}
