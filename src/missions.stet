// Satellite missions, and what their instruments read.
import json { Json }
import random { Rng }
import time { YearMonth }
import ./basics { Name, Span, are_distinct, is_within }
import ./trial { Trial }

pub type Offset = F64 where -10_000.0 <= it <= 10_000.0, "must be from -10000 to 10000"
pub type Spread = F64 where 0.0 <= it <= 10_000.0, "must be from 0 to 10000"

pub data Mission is Json {
  name: Name,
  flight: Span,
  outages: List<Span> = [],
  offset_mm: Offset = 0.0,  // the part of its calibration offset that's the same in every trial
  offset_spread_mm: Spread = 0.0,  // the standard deviation of the part that each trial draws
  noise_mm: Spread = 0.0,  // the standard deviation of each month's own error
} where outages.all(outage => flight.encloses(outage)), "has an outage outside its flight"

pub type Missions = List<Mission>
  where are_distinct(it.map(mission => mission.name)), "has two missions with one name",
    is_in_launch_order(it), "must be listed in order of launch"

pub fn is_in_launch_order(missions: [Mission]) -> Bool {
  every i in 1..missions.size { missions[i - 1].flight.from <= missions[i].flight.from }
}

// A record runs from the first launch to the end of the last flight.
pub fn record_span(missions: [Mission]) -> Span? {
  first = try missions.first()
  last = try missions.max_by(mission => mission.flight.to)
  Span { from: first.flight.from, to: last.flight.to }
}

pub fn Mission.is_measuring(self, month: YearMonth) -> Bool {
  claim result
    == (is_within(month, @flight) and not any outage in @outages { is_within(month, outage) })

  @flight.has(month) and not @outages.any(outage => outage.has(month))
}

// A mission's instrument in one trial.
pub type Instrument { pub readonly offset_mm: F64, noise_mm: F64, rng: Rng }

pub fn instruments(missions: [Mission], trial: Trial) -> List<Instrument> {
  // Each mission has a generator of its own, from this trial's stream for missions.
  claim before Trial.generator(owner, source, position) {
    owner == trial and source is :missions and position == Trial.generator.calls.size
  }

  claim Trial.generator.calls.size == missions.size

  List.filled_by(missions.size, at => {
    mission = missions[at]
    var rng = trial.generator(:missions, at)
    offset_mm = mission.offset_mm + mission.offset_spread_mm * rng.normal()
    Instrument { offset_mm, noise_mm: mission.noise_mm, rng }
  })
}

pub fn Instrument.measure(edit self, sea_mm: F64) -> F64 {
  sea_mm + @offset_mm + @noise_mm * @rng.normal()
}
