// Counts how often acceleration is detected, over many trials, at each length of record.
import parallel
import time { YearMonth }
import ./amounts { Mm }
import ./analysis { Analysis, standard }
import ./fit { Acceleration, Length, Margin }
import ./fitter { Fitter }
import ./forcing { Scenario }
import ./history { Causes }
import ./land
import ./record
import ./rounding
import ./study { Study }
import ./threshold
import ./trial { Purpose, Trial }

// Each list of numbers here and in an Outcome has one for each of `lengths`.
pub data Findings {
  record_from: YearMonth,
  lengths: List<Length>,
  thresholds: List<Acceleration>,
  false_alarms: List<Size>,
  outcomes: List<Outcome>,
}

pub data Outcome {
  scenario: Text,
  true_accelerations: List<Acceleration>,
  without_eruptions: List<Acceleration>,
  detections: List<Size>,
}

pub fn run(study: Study, analysis: Analysis = standard) -> Findings uses nothing {
  // Every count is against the thresholds that were set, and those are the ones that are reported.
  claim before Survey.count_detections(_, _, _, limits) {
    last Survey.thresholds returned set and limits == set
  }

  claim if succeeds {
    last Survey.thresholds returned set and result.thresholds == set
  }

  // Every length is reported.
  claim if succeeds {
    last Survey.new returned made and result.lengths == made.lengths
  }

  survey = Survey(study, analysis)
  thresholds = survey.thresholds()
  false_alarms = survey.count_detections(survey.still_sea(), :false_alarm, thresholds)
  outcomes = study.scenarios.map(scenario => {
    sea = Sea {
      heights: driven_heights(study, scenario, has_eruptions: true),
      without_eruptions: driven_heights(study, scenario, has_eruptions: false),
    }

    Outcome {
      scenario: scenario.name,
      true_accelerations: survey.true_accelerations(sea.heights),
      without_eruptions: survey.true_accelerations(sea.without_eruptions),
      detections: survey.count_detections(sea, :scenario, thresholds),
    }
  })

  Findings {
    record_from: survey.fitter.span.from,
    lengths: survey.lengths,
    thresholds,
    false_alarms,
    outcomes,
  }
}

// The sea level in each month of the study's record, before the land's swings.
data Sea { heights: List<Mm>, without_eruptions: List<Mm> }

// The land's swings don't affect the heat or the ice, so one run of the planet serves every trial.
fn driven_heights(study: Study, scenario: Scenario, has_eruptions: Bool) -> List<Mm> {
  stored_on_land = List.filled(study.period.size(), Mm.units(0))
  rises = history.rises(study, Causes { scenario, has_eruptions, stored_on_land })
  study.in_record(rises).map(rise => rise.total)
}

// What all of one analysis's trials share.
type Survey {
  study: read Study,
  analysis: read Analysis,
  flown_months: List<YearMonth>,  // the study's whole record, over which every trial is flown
  skipped: Size,                  // how many of those come before the analysis's record
  fitter: Fitter,
  lengths: List<Length>,

  // How far the rounding of a scenario's sea could move each length's fit. A still sea has no
  // rounding, so the thresholds don't allow for it.
  margins: List<Margin>,
}
  // It fits as the analysis asks.
  claim identical(@fitter.analysis, @analysis)

  // Its months are the record's, and its lengths are all that those months allow.
  claim @study.record_span() returns flown and @flown_months == flown.months()
  claim @analysis.record_span(@study.missions) is some(span) and @fitter.months == span.months()
  claim @analysis.fit_offsets or @lengths == fit.lengths(@fitter.is_measured, @analysis.basis())

  // They're a run of the flown months, and none is before the analysis's `from`.
  claim @skipped + @fitter.months.size <= @flown_months.size
  claim every at, month in @fitter.months {
    month == @flown_months[@skipped + at] and not (@analysis.from is some(first) and month < first)
  }

  // Its missions measure exactly when the study's have a reading that the analysis keeps.
  claim @fitter.fleet.size == @study.missions.size
  claim every place, mission in @study.missions {
    every month: YearMonth {
      @fitter.fleet[place].is_measuring(month) == @analysis.keeps_reading(mission, month)
    }
  }

fn Survey.new(study: Study, analysis: Analysis = standard) -> Survey {
  fitter = Fitter(analysis, study.missions)
  flown = study.record_span()
  prove flown.from <= fitter.span.from and fitter.span.to <= flown.to
  fits = fitter.fit_still_sea()
  error_mm = rounding.sea_error_mm(study.planet.glaciers.size)
  Survey {
    study,
    analysis,
    flown_months: flown.months(),
    skipped: flown.from.months_until(fitter.span.from),
    fitter,
    lengths: fits.map(own => own.length),
    margins: fits.map(own => own.margin(error_mm)),
  }
}

// The part of a series for the study's whole record that falls in the analysis's.
fn Survey.in_analysis<T>(self, series: [T]) -> [T] { series[@skipped..][..@fitter.months.size] }

// The sea with no acceleration. It stands for any steady rise, since adding one changes neither
// the missions' ties nor a fitted acceleration.
fn Survey.still_sea(self) -> Sea {
  claim result.heights.size == @flown_months.size and is_still(result)

  heights = List.filled(@flown_months.size, Mm.units(0))
  Sea { heights, without_eruptions: heights }
}

spec fn is_still(sea: Sea) -> Bool {
  sea.without_eruptions == sea.heights and every height in sea.heights { height == 0 }
}

// The accelerations that chance alone produces, in each of the trials that set the thresholds.
fn Survey.by_chance(self) -> List<List<Acceleration>> {
  // They're the trials that are drawn for thresholds, each once, on a sea that's still.
  claim if succeeds { result.size == @study.detection.threshold_trials }
  claim if succeeds {
    every at, found in result {
      drawn = Trial { seed: @study.seed, purpose: :threshold, number: at + 1 }
      if @measured_accelerations(@still_sea(), drawn) returns measured { found == measured }
    }
  }

  sea = @still_sea()
  parallel.filled_by(@study.detection.threshold_trials, at => {
    @measured_accelerations(sea, @study.trial(:threshold, at + 1))
  })
}

fn Survey.thresholds(self) -> List<Acceleration> {
  // Each length's threshold comes from that length of those trials, at the study's own rate.
  claim if succeeds {
    @by_chance() returns by_trial and result.size == @lengths.size and every at, limit in result {
      threshold.is_lowest_within(
        limit,
        by_trial.map(found => found[at]),
        @study.detection.false_alarm_percent,
      )
    }
  }

  plan = @study.detection
  by_trial = @by_chance()
  List.filled_by(@lengths.size, at => {
    threshold.of(by_trial.map(found => found[at]), plan.false_alarm_percent)
  })
}

fn Survey.count_detections(
  self,
  sea: Sea,
  purpose: Purpose,
  thresholds: [Acceleration],
) -> List<Size> {
  // No trial is judged by a threshold that it helped to set.
  proved require purpose is not :threshold

  // False alarms are counted on a sea that's still.
  proved require if purpose is :false_alarm { is_still(sea) }

  parallel.fold(
    @study.detection.trials,
    64,
    List.filled(@lengths.size, Size(0)),
    (edit counts, trial_at) => {
      for at, found in @measured_accelerations(sea, @study.trial(purpose, trial_at + 1)) {
        if threshold.is_detected(found, thresholds[at], @margins[at]) { counts[at] += 1 }
      }
    },
    (edit counts, take more) => {
      for at, count in more { counts[at] += count }
    },
  )
}

// One trial: the land swings, the missions measure, and their readings are analysed.
fn Survey.measured_accelerations(self, sea: Sea, trial: Trial) -> List<Acceleration> {
  // Whoever calls this, only a scenario's trial can have a sea that rises.
  proved require trial.purpose is :scenario or is_still(sea)

  // All that's random is drawn for this trial, so it can't share a swing or an error with another.
  claim before Trial.generator(owner, _, _) { owner == trial }

  // The study's missions measure the given sea, less what's on land in the same month, and no more.
  claim before record.measure(fleet, months, measured, _) {
    fleet == @study.missions
      and months == @flown_months
      and last land.stored returned on_land
      and @study.in_record(on_land) returns in_record
      and every at, height in measured {
        identical(height, amounts.float_mm(sea.heights[at] - in_record[at]))
      }
  }

  // Every analysis is given those same readings, each in its own month, less what it removes.
  claim before Fitter.fit_readings(_, analysed) {
    last record.measure returned taken
      and last land.stored returned on_land
      and @study.in_record(on_land) returns in_record
      and every own, readings in analysed {
        at = @skipped + own
        removed = @analysis.removed_mm(-in_record[at], sea.heights[at] - sea.without_eruptions[at])
        @analysis.is_prepared(readings, taken[at], @study.missions, removed)
      }
  }

  whole_period = land.stored(@study.land_water, @study.period.size(), trial)
  stored = @study.in_record(whole_period)
  heights = List.filled_by(stored.size, at => amounts.float_mm(sea.heights[at] - stored[at]))
  removed_mm = List.filled_by(stored.size, at => {
    @analysis.removed_mm(-stored[at], sea.heights[at] - sea.without_eruptions[at])
  })

  var flown = record.measure(@study.missions, @flown_months, heights, trial)
  @analysis.prepare(@study.missions, edit flown, removed_mm)
  @fitter.fit_readings(@in_analysis(flown)).map(own => own.acceleration())
}

// What the same fit finds in the same months, with no swings, offsets or noise, and nothing
// removed.
fn Survey.true_accelerations(self, sea: [Mm]) -> List<Acceleration> {
  require sea.size == @flown_months.size

  heights = @in_analysis(sea).map(height => amounts.float_mm(height))
  @fitter.fit_exactly(heights).map(own => own.acceleration())
}
