// `detection.run` done the slow way, from README.md. It runs the planet anew for each trial, fits
// each length by itself, and finds a threshold by trying every candidate. It shares the planet, the
// instruments and the two fits, which have their own tests, but none of the code that puts them
// together.
import time { YearMonth }
import ./amounts { Mm }
import ./analysis { Analysis, standard }
import ./detection { Findings, Outcome }
import ./fit { Acceleration, Basis, Length }
import ./forcing { Scenario }
import ./history { Causes }
import ./land
import ./missions { Mission }
import ./record { Readings }
import ./refit
import ./study { Study }
import ./trial { Purpose, Trial }

// Returns none if the record is too short.
pub fn findings(study: Study, analysis: Analysis = standard) -> Findings? {
  lengths = Plain { study, analysis }.find_lengths()
  if lengths.is_empty() { return none }

  plain = Plain { study, analysis, lengths }
  thresholds = plain.thresholds()
  outcomes = study.scenarios.map(scenario => Outcome {
    scenario: scenario.name,
    true_accelerations: plain.truth(scenario),
    without_eruptions: Plain { ..plain, study: Study { ..study, eruptions: [] } }.truth(scenario),
    detections: plain.counts(scenario, :scenario, thresholds),
  })

  Findings {
    record_from: plain.months()[0],
    lengths,
    thresholds,
    false_alarms: plain.counts(none, :false_alarm, thresholds),
    outcomes,
  }
}

type Plain { study: Study, analysis: Analysis, lengths: List<Length> = [] }

fn Plain.basis(self) -> Basis {
  if @analysis.yearly_means { :yearly_means } else { :monthly_heights }
}

fn Plain.is_left_out(self, mission: Mission) -> Bool { @analysis.leave_out.has(mission.name) }

fn Plain.months(self) -> List<YearMonth> {
  kept = @study.missions.filter(mission => not @is_left_out(mission)).map(mission => mission.flight)
  @study.period.months().filter(month => {
    kept.any(flight => flight.from <= month)
      and kept.any(flight => flight.to >= month)
      and month >= (@analysis.from else month)
  })
}

// The record's readings. `reading_of` takes a month's place in the period, and a mission's in the
// list.
fn Plain.kept_readings(self, reading_of: fn(Size, Size) -> F64?) -> List<Readings> {
  @months().map(month => List.filled_by(@study.missions.size, place => {
    mission = @study.missions[place]
    if @is_left_out(mission) or not mission.is_measuring(month) { return none }
    reading_of(@study.period.from.months_until(month), place)
  }))
}

fn Plain.is_measured(self) -> List<Bool> {
  @kept_readings((_, _) => some(0.0)).map(readings => readings.any(slot => slot is not none))
}

fn Plain.find_lengths(self) -> List<Length> {
  is_measured = @is_measured()
  schedule = @kept_readings((_, _) => some(0.0))
  List.filled_by(is_measured.size / 12, at => at + 1).filter_map(years => {
    own = is_measured[..12 * years]

    // The usual joining leaves the record in one piece.
    chain_of = if @analysis.fit_offsets {
      chains_by_month(schedule[..12 * years])
    } else {
      own.map(measured => if measured { some(Size(0)) } else { none })
    }

    if not has_long_chain(chain_of, @basis()) { return none }
    Length {
      years,
      measured_months: own.count(measured => measured),
      points: points(chain_of, @basis()).size,
    }
  })
}

fn Plain.refit_of(self, by_month: [Readings], length: Length) -> fit.Fit {
  fits = refit.each_length(@study.missions.size, by_month[..12 * length.years], @basis())
  fits.last() else panic("a chain has three points")
}

fn Plain.margins(self) -> List<fit.Margin> {
  error_mm = 1e-6 * F64(1 + @study.planet.glaciers.size)
  if not @analysis.fit_offsets { return fit.margins(@is_measured(), error_mm, @basis()) }

  schedule = @kept_readings((_, _) => some(0.0))
  @lengths.map(length => @refit_of(schedule, length).margin(error_mm))
}

// The sea in each month of the period. With no scenario, only the land moves the sea.
fn Plain.sea(
  self,
  scenario: Scenario?,
  stored_on_land: List<Mm>,
  has_eruptions: Bool = true,
) -> List<Mm> {
  match scenario {
    some(heated) => history.rises(@study, Causes {
      scenario: heated,
      has_eruptions,
      stored_on_land,
    }).map(rise => rise.total)
    none => stored_on_land.map(stored => -stored)
  }
}

fn Plain.fit_each_length(self, by_month: [Readings]) -> List<Acceleration> {
  if @analysis.fit_offsets {
    return @lengths.map(length => @refit_of(by_month, length).acceleration())
  }

  heights = joined(by_month)
  @lengths.map(length => {
    fit.accelerations(heights[..12 * length.years], @basis()).last()
      else panic("it has three points")
  })
}

fn Plain.truth(self, scenario: Scenario) -> List<Acceleration> {
  sea = @sea(scenario, List.filled(@study.period.size(), Mm.units(0)))
  @fit_each_length(@kept_readings((at, _) => some(amounts.float_mm(sea[at]))))
}

// Each trial's accelerations, at each length.
fn Plain.trials(
  self,
  scenario: Scenario?,
  purpose: Purpose,
  count: Size,
) -> List<List<Acceleration>> {
  List.filled_by(count, at => {
    drawn = Trial { seed: @study.seed, purpose, number: at + 1 }
    stored = land.stored(@study.land_water, @study.period.size(), drawn)
    (sea, calm) = (@sea(scenario, stored), @sea(scenario, stored, has_eruptions: false))
    heights = sea.map(total => amounts.float_mm(total))
    seen = record.observe(@study.missions, @study.period.months(), heights, drawn)
    @fit_each_length(@kept_readings((month, place) => {
      of_land = @analysis.remove_land_water_percent / 100.0 * amounts.float_mm(-stored[month])
      of_eruptions =
        @analysis.remove_eruptions_percent / 100.0 * amounts.float_mm(sea[month] - calm[month])
      seen[month].readings[place].map(reading => reading - (of_land + of_eruptions))
    }))
  })
}

fn Plain.thresholds(self) -> List<Acceleration> {
  plan = @study.detection
  by_trial = @trials(none, :threshold, plan.threshold_trials)
  List.filled_by(@lengths.size, at => {
    candidates = by_trial.map(found => found[at])
    allowed = candidates.filter(limit => {
      alarms = candidates.count(found => found > limit) + 1
      alarms * 1_000_000 <= plan.false_alarm_percent.units * (plan.threshold_trials + 1)
    })

    allowed.min() else panic("the highest is always allowed")
  })
}

fn Plain.counts(self, scenario: Scenario?, purpose: Purpose, limits: [Acceleration]) -> List<Size> {
  by_trial = @trials(scenario, purpose, @study.detection.trials)
  margins = @margins()
  List.filled_by(limits.size, at => {
    by_trial.count(found => found[at] > limits[at] + margins[at])
  })
}

// Of the missions that read in the last of these months, the one that read first. If several did,
// it's the one that's listed first.
fn oldest_of(by_month: [List<F64?>]) -> Size? {
  latest = try by_month.last()
  for then in by_month {
    for at, slot in then {
      if slot is not none and latest[at] is not none { return at }
    }
  }

  none
}

// README.md's rule for the record, worked out afresh for each month from all the earlier readings.
pub fn joined(by_month: [List<F64?>]) -> List<F64?> {
  var heights = List<F64?>()
  for now, readings in by_month {
    oldest = oldest_of(by_month[..now + 1]) else {
      heights.push(none)
      continue
    }

    var excesses = List<F64>()
    for earlier, then in by_month[..now] {
      if then[oldest] is some(reading) and oldest_of(by_month[..earlier + 1]) != oldest {
        excesses.push(reading - (heights[earlier] else panic("a mission was measuring")))
      }
    }

    correction = if excesses.is_empty() { 0.0 } else { excesses.sum() / F64(excesses.size) }
    heights.push(readings[oldest].map(reading => reading - correction))
  }

  heights
}

// For each mission, the first in the list that it has shared a month with, even through others.
pub fn chains(by_month: [Readings]) -> List<Size> {
  var firsts: List<Size> = List.filled_by(by_month[0].size, place => place)
  for _ in 0..firsts.size {
    for month in by_month {
      for one, slot in month {
        for other, beside in month {
          if slot is not none and beside is not none {
            firsts[one] = min(firsts[one], firsts[other])
          }
        }
      }
    }
  }

  firsts
}

// The months that make up each point of a fit, given each measured month's chain. A point is a
// month, or else all of one chain's months in one year, if there are at least 11.
pub fn points(chain_of: [Size?], basis: Basis) -> List<List<Size>> {
  measured = List.filled_by(chain_of.size, at => Size(at)).filter(at => chain_of[at] is not none)
  measured
    .group_by(at => (if basis is :yearly_means { at / 12 } else { at }, chain_of[at]))
    .values()
    .filter(months => basis is :monthly_heights or months.size >= 11)
}

// Whether some chain has three points.
pub fn has_long_chain(chain_of: [Size?], basis: Basis) -> Bool {
  by_point = points(chain_of, basis).map(months => chain_of[months[0]])
  by_point.any(chain => by_point.count(own => own == chain) >= 3)
}

pub fn chains_by_month(by_month: [Readings]) -> List<Size?> {
  firsts = chains(by_month)
  by_month.map(month => month.find_where(slot => slot is not none).map(at => firsts[at]))
}
