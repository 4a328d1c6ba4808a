// Satellite missions, and what their instruments read.
import json { Json }
import random { Rng }
import time { YearMonth }
import ./basics { Name, Span, are_distinct, is_within }
import ./trial { Trial }

pub type Offset = F64 where -10_000.0 <= it <= 10_000.0, "must be from -10000 to 10000"
pub type Spread = F64 where 0.0 <= it <= 10_000.0, "must be from 0 to 10000"

pub data Mission is Json {
  name: Name,
  flight: Span,
  outages: List<Span> = [],
  offset_mm: Offset = 0.0,  // the part of its calibration offset that's the same in every trial
  offset_spread_mm: Spread = 0.0,  // the standard deviation of the part that each trial draws
  noise_mm: Spread = 0.0,  // the standard deviation of each month's own error
} where outages.all(outage => flight.encloses(outage)), "has an outage outside its flight"

pub type Missions = List<Mission>
  where are_distinct(it.map(mission => mission.name)), "has two missions with one name",
    is_in_launch_order(it), "must be listed in order of launch"

pub fn is_in_launch_order(missions: [Mission]) -> Bool {
  every i in 1..missions.size { missions[i - 1].flight.from <= missions[i].flight.from }
}

// A record runs from the first launch to the end of the last flight.
pub fn record_span(missions: [Mission]) -> Span? {
  claim (result is none) == missions.is_empty()
  claim if result is some(span) {
    (any mission in missions { mission.flight.from == span.from })
      and (any mission in missions { mission.flight.to == span.to })
      and if is_in_launch_order(missions) {
        every mission in missions {
          span.from <= mission.flight.from and mission.flight.to <= span.to
        }
      }
  }

  first = try missions.first()
  last = try missions.max_by(mission => mission.flight.to)
  Span { from: first.flight.from, to: last.flight.to }
}

pub fn Mission.is_measuring(self, month: YearMonth) -> Bool {
  claim result
    == (is_within(month, @flight) and not any outage in @outages { is_within(month, outage) })

  @flight.has(month) and not @outages.any(outage => outage.has(month))
}

// This is none if outages fill the whole flight.
fn Mission.first_measured(self) -> YearMonth? {
  claim if result is some(first) { @is_measuring(first) }
  claim every month: YearMonth {
    if @is_measuring(month) { result is some(first) and first <= month }
  }

  var month = @flight.from
  while not @is_measuring(month) {
    invariant every earlier: YearMonth {
      if earlier < month { not @is_measuring(earlier) }
    }

    if month >= @flight.to { return none }
    month = month.plus_months(1) else panic("the flight has a later month")
  }

  month
}

// The places in the list of the missions that ever measure, from the oldest to the newest.
pub fn by_age(missions: [Mission]) -> List<Size> {
  claim is_by_age(result, missions)

  var starts = List<(YearMonth, Size)>()
  for at, mission in missions {
    invariant every start in starts {
      start.1 < at and missions[start.1].first_measured() == start.0
    }

    invariant every done in 0..at {
      if missions[done].first_measured() is some(first) { starts.has((first, done)) }
    }

    invariant every j in 0..starts.size {
      every i in 0..j { starts[i].1 < starts[j].1 }
    }

    if mission.first_measured() is some(first) { starts.push((first, at)) }
  }

  starts.sorted().map(((_, at)) => at)
}

// It leaves out no mission that measures. The older of two is the one that measures first, or if
// they start together, the one that's listed first.
pub spec fn is_by_age(order: [Size], missions: [Mission]) -> Bool {
  (every at in order { at < missions.size })
    and (every at, mission in missions { order.has(at) or mission.first_measured() is none })
    and every newer in 0..order.size {
      every older in 0..newer {
        missions[order[older]].first_measured() is some(one)
          and missions[order[newer]].first_measured() is some(other)
          and (one < other or (one == other and order[older] < order[newer]))
      }
    }
}

// A mission's instrument in one trial.
pub type Instrument { pub readonly offset_mm: F64, noise_mm: F64, rng: Rng }

pub fn instruments(missions: [Mission], trial: Trial) -> List<Instrument> {
  // Each mission has a generator of its own, from this trial's stream for missions.
  claim before Trial.generator(owner, source, position) {
    owner == trial and source is :missions and position == Trial.generator.calls.size
  }

  claim Trial.generator.calls.size == missions.size

  List.filled_by(missions.size, at => {
    mission = missions[at]
    var rng = trial.generator(:missions, at)
    offset_mm = mission.offset_mm + mission.offset_spread_mm * rng.normal()
    Instrument { offset_mm, noise_mm: mission.noise_mm, rng }
  })
}

pub fn Instrument.measure(edit self, sea_mm: F64) -> F64 {
  sea_mm + @offset_mm + @noise_mm * @rng.normal()
}
