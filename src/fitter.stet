// Fits an analysis's record in the way that it asks for. This is the one place that chooses among
// the four fits: with the usual joining or fitted offsets, and to monthly heights or yearly means.
import time { YearMonth }
import ./analysis { Analysis }
import ./basics { Span }
import ./fit { Fit }
import ./missions { Mission, Missions }
import ./record { Readings }
import ./refit

pub type Fitter {
  pub readonly analysis: read Analysis,
  pub readonly span: Span,  // of the analysis's record
  pub readonly months: List<YearMonth>,
  pub readonly fleet: List<Mission>,  // the missions as the analysis sees them
  pub readonly is_measured: List<Bool>,
}
  claim @months == @span.months()

  // A month counts as measured exactly when one of its missions is measuring.
  claim @is_measured.size == @months.size
  claim every at, month in @months {
    @is_measured[at] == any mission in @fleet { mission.is_measuring(month) }
  }

// The analysis's record has no length that can be fitted, or it has no record at all.
pub data NoLength { analysis: Analysis, is_named: Bool = true }

pub NoLength is Shown {
  fn text(self) -> Text {
    points: Text = match @analysis.basis() {
      :monthly_heights => "a whole year, and three measured months"
      :yearly_means => "three whole years, each with at least {fit.months_for_mean} months measured"
    }

    place = if @analysis.fit_offsets { " in one chain" } else { "" }
    need = "the record needs {points}{place}"
    if @is_named { "the analysis {@analysis.name} has no length: {need}" } else { need }
  }
}

pub fn Fitter.new(analysis: Analysis, flown: Missions) -> Fitter {
  span = analysis.record_span(flown) else fail NoLength { analysis }
  months = span.months()
  fleet = flown.map(mission => analysis.view_of(mission))
  Fitter {
    analysis,
    span,
    is_measured: months.map(month => fleet.any(mission => mission.is_measuring(month))),
    months,
    fleet,
  }
}

// The fit to a trial's readings, at each of the record's lengths.
pub fn Fitter.fit_readings(self, by_month: [Readings]) -> List<Fit> {
  // Whoever calls this, it gets every reading that the analysis keeps, and no others.
  proved require record.are_scheduled(by_month, @fleet, @months)

  claim before fit.each_length(fitted, basis) {
    not @analysis.fit_offsets and @has_same_gaps(fitted) and basis == @analysis.basis()
  }

  claim before refit.each_length(_, fitted, basis) {
    @analysis.fit_offsets and identical(fitted, by_month) and basis == @analysis.basis()
  }

  if @analysis.fit_offsets {
    refit.each_length(@fleet.size, by_month, @analysis.basis())
  } else {
    fit.each_length(record.join(@fleet, @months, by_month), @analysis.basis())
  }
}

// The same for a sea that's read with no offsets or noise. `sea` has a height for each month.
pub fn Fitter.fit_exactly(self, sea: [F64]) -> List<Fit> {
  require sea.size == @months.size

  claim before fit.each_length(fitted, basis) {
    not @analysis.fit_offsets and @has_same_gaps(fitted) and basis == @analysis.basis()
  }

  if @analysis.fit_offsets {
    return @fit_readings(record.measure_exactly(@fleet, @months, sea))
  }

  // Joining exact readings would only give these heights back, and is slow for a large fleet.
  heights = List.filled_by(sea.size, at => if @is_measured[at] { some(sea[at]) } else { none })
  fit.each_length(heights, @analysis.basis())
}

// The fits to a still sea. Their lengths and margins are those of any sea in the same months.
pub fn Fitter.fit_still_sea(self) -> List<Fit> {
  fits = @fit_exactly(List.filled(@months.size, 0.0))
  if fits.is_empty() { fail NoLength { analysis: @analysis } }
  fits
}

// Fails with NoLength if there would be nothing to report. This runs no trials.
pub fn check_length(analysis: Analysis, flown: Missions) {
  _ = Fitter(analysis, flown).fit_still_sea()
}

// These heights fill no gap, and leave out no month that's measured.
spec fn Fitter.has_same_gaps(self, heights: [F64?]) -> Bool {
  heights.size == @is_measured.size
    and every at, height in heights { (height is not none) == @is_measured[at] }
}
