// `detection.run` done the slow way, from README.md. It runs the planet anew for each trial, fits
// each length by itself, and finds a threshold by trying every candidate. It shares the planet, the
// instruments and the fit, which have their own tests, but none of the code that puts them
// together.
import time { YearMonth }
import ./amounts { Mm }
import ./detection { Findings, Outcome }
import ./fit { Acceleration, Length }
import ./forcing { Scenario }
import ./history { Causes }
import ./land
import ./record
import ./study { Study }
import ./trial { Purpose, Trial }

// Returns none if the record is too short.
pub fn findings(study: Study) -> Findings? {
  plain = Plain(study)
  lengths = plain.lengths()
  if lengths.is_empty() { return none }

  thresholds = plain.thresholds()
  outcomes = study.scenarios.map(scenario => Outcome {
    scenario: scenario.name,
    true_accelerations: plain.truth(scenario),
    without_eruptions: Plain(Study { ..study, eruptions: [] }).truth(scenario),
    detections: plain.counts(scenario, :scenario, thresholds),
  })

  Findings {
    lengths,
    thresholds,
    false_alarms: plain.counts(none, :false_alarm, thresholds),
    outcomes,
  }
}

// The record runs from the period's month `first` to its month `last`.
type Plain { study: Study, first: Size, last: Size }

fn Plain.new(study: Study) -> Plain {
  is_flown = study.period.months().map(month => study.missions.any(one => one.flight.has(month)))
  Plain {
    study,
    first: is_flown.find(true) else panic("it has a mission"),
    last: is_flown.find_last_where(flown => flown) else panic("it has a mission"),
  }
}

fn Plain.months(self) -> List<YearMonth> { @study.period.months()[@first..@last + 1] }

fn Plain.is_measured(self) -> List<Bool> {
  @months().map(month => @study.missions.any(mission => mission.is_measuring(month)))
}

fn Plain.lengths(self) -> List<Length> {
  is_measured = @is_measured()
  whole_years = List.filled_by(is_measured.size / 12, at => Length {
    years: at + 1,
    measured_months: is_measured[..12 * (at + 1)].count(measured => measured),
  })

  whole_years.filter(length => length.measured_months >= 3)
}

// With no scenario, only the land moves the sea.
fn Plain.sea(self, scenario: Scenario?, stored_on_land: List<Mm>) -> List<F64> {
  totals = match scenario {
    some(heated) => history.rises(@study, Causes {
      scenario: heated,
      has_eruptions: true,
      stored_on_land,
    }).map(rise => rise.total)
    none => stored_on_land.map(stored => -stored)
  }

  totals[@first..@last + 1].map(total => amounts.float_mm(total))
}

fn Plain.fit_each_length(self, heights: [F64?]) -> List<Acceleration> {
  @lengths().map(length => {
    fit.accelerations(heights[..12 * length.years]).last() else panic("it has three months")
  })
}

fn Plain.truth(self, scenario: Scenario) -> List<Acceleration> {
  sea = @sea(scenario, List.filled(@study.period.size(), Mm.units(0)))
  var heights = List<F64?>()
  for at, measured in @is_measured() {
    heights.push(if measured { sea[at] } else { none })
  }

  @fit_each_length(heights)
}

// Each trial's accelerations, at each length.
fn Plain.trials(
  self,
  scenario: Scenario?,
  purpose: Purpose,
  count: Size,
) -> List<List<Acceleration>> {
  List.filled_by(count, at => {
    drawn = Trial { seed: @study.seed, purpose, number: at + 1 }
    sea = @sea(scenario, land.stored(@study.land_water, @study.period.size(), drawn))
    @fit_each_length(
      record.observe(@study.missions, @months(), sea, drawn).map(seen => seen.height)
    )
  })
}

fn Plain.thresholds(self) -> List<Acceleration> {
  plan = @study.detection
  by_trial = @trials(none, :threshold, plan.threshold_trials)
  List.filled_by(@lengths().size, length => {
    candidates = by_trial.map(found => found[length])
    allowed = candidates.filter(limit => {
      alarms = candidates.count(found => found > limit) + 1
      alarms * 1_000_000 <= plan.false_alarm_percent.units * (plan.threshold_trials + 1)
    })

    allowed.min() else panic("the highest is always allowed")
  })
}

fn Plain.counts(self, scenario: Scenario?, purpose: Purpose, limits: [Acceleration]) -> List<Size> {
  by_trial = @trials(scenario, purpose, @study.detection.trials)
  margins = fit.margins(@is_measured(), 1e-6 * F64(1 + @study.planet.glaciers.size))
  List.filled_by(limits.size, length => {
    by_trial.count(found => found[length] > limits[length] + margins[length])
  })
}
