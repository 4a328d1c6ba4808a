// Runs a study's planet through its months.
import time { YearMonth }
import ./amounts { Mm }
import ./forcing { Scenario }
import ./land
import ./planet { State }
import ./rise { Rise }
import ./study { Study }
import ./trial { Trial }

// All that drives one history.
pub data Causes { scenario: Scenario, has_eruptions: Bool, stored_on_land: List<Mm> }

pub fn Causes.of_trial(study: Study, scenario: Scenario, trial: Trial) -> Causes {
  stored_on_land = land.stored(study.land_water, study.period.size(), trial)
  Causes { scenario, has_eruptions: true, stored_on_land }
}

pub data Drive { month: YearMonth, heating: F64, cooling: F64 }

// Calls `visit` with each month's drive, and the state at that month's end.
pub fn run<E>(study: Study, causes: Causes, visit: fn(Drive, State) fails E) {
  var state = study.planet.at_rest()
  for at, month in study.period.months() {
    heating = causes.scenario.heating_in(month)
    cooling = if causes.has_eruptions { forcing.cooling_in(study.eruptions, month) } else { 0.0 }
    study.planet.advance(edit state, heating - cooling)
    state.water.set_land(causes.stored_on_land[at])
    visit(Drive { month, heating, cooling }, state)
  }
}

pub fn rises(study: Study, causes: Causes) -> List<Rise> {
  // Each month has a rise, to which the land contributes just what it has lost by that month.
  claim if succeeds {
    result.size == study.period.months().size
      and every at, rise in result { rise.land_water == -causes.stored_on_land[at] }
  }

  var found = List<Rise>()
  run(study, causes, (_, state) => {
    found.push(Rise(study.planet.ocean.expansion(state.heat), state.water))
  })

  found
}
