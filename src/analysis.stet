// An analysis is one way to treat the readings. It has no say in what the missions read.
import json { Json }
import time { YearMonth }
import ./amounts { Mm, float_mm }
import ./basics { Name, Span, are_distinct }
import ./missions { Mission }
import ./record { Readings }

pub type Share = F64 where 0.0 <= it <= 100.0, "must be from 0 to 100"

pub data Analysis is Json {
  name: Name,
  leave_out: List<Text> = [],  // the names of the missions whose readings are ignored
  from: YearMonth? = none,     // all readings before this month are ignored
  remove_land_water_percent: Share = 0.0,
  remove_eruptions_percent: Share = 0.0,
  fit_offsets: Bool = false,  // in place of the usual joining
}

// Every study has this one, without listing it.
pub const standard = Analysis { name: "standard" }

pub type Analyses = List<Analysis>
  where are_distinct(it.map(listed => listed.name)), "has two analyses with one name",
    it.all(listed => listed.name != standard.name), "can't have another analysis named standard"

fn Analysis.keeps(self, mission: Mission) -> Bool { not @leave_out.has(mission.name) }

// The months of its record. This is none if it keeps no flight, or begins after the last.
pub fn Analysis.record_span(self, fleet: [Mission]) -> Span? {
  kept = try missions.record_span(fleet.filter(mission => @keeps(mission)))
  from = max(kept.from, @from else kept.from)
  if from <= kept.to { Span { from, to: kept.to } } else { none }
}

// The mission as this analysis sees it, with an outage wherever its readings are ignored. That
// decides its age, but it mustn't be flown, since an outage would shift its later draws of noise.
pub fn Analysis.view_of(self, mission: Mission) -> Mission {
  claim every month: YearMonth { result.is_measuring(month) == @has_reading(mission, month) }

  flight = mission.flight
  from = @from else flight.from
  if not @keeps(mission) or from > flight.to { return Mission { ..mission, outages: [flight] } }
  if from <= flight.from { return mission }

  to = from.plus_months(-1) else panic("the flight has an earlier month")
  Mission { ..mission, outages: mission.outages + [Span { from: flight.from, to }] }
}

// The mission has a reading in this month, and the analysis doesn't ignore it.
pub spec fn Analysis.has_reading(self, mission: Mission, month: YearMonth) -> Bool {
  mission.is_measuring(month)
    and not @leave_out.has(mission.name)
    and not (@from is some(first) and month < first)
}

// What's subtracted from a month's readings, given what the land and the eruptions add to its sea.
// It isn't rounded to the nanometre, as that could bend a steady rise by more than the fit's
// margin.
pub fn Analysis.removed_mm(self, land_water: Mm, eruptions: Mm) -> F64 {
  @remove_land_water_percent / 100.0 * float_mm(land_water)
    + @remove_eruptions_percent / 100.0 * float_mm(eruptions)
}

// Drops the readings of the missions that are left out, and lowers the rest by what's removed.
pub fn Analysis.prepare(self, fleet: [Mission], edit by_month: [Readings], removed_mm: [F64]) {
  is_kept = fleet.map(mission => @keeps(mission))
  for at, edit readings in by_month {
    for place, edit slot in readings {
      reading = slot else continue
      slot = if is_kept[place] { reading - removed_mm[at] } else { none }
    }
  }
}
