// How trials, thresholds and lengths are put together. statistics.tests, rounding.tests,
// analysis.tests and yearly_means.tests check the findings in other ways.
import random
import ./basics { Span }
import ./fitter { NoLength }
import ./helpers {
  Sheet, month, random_analysis, random_part, random_study, short_study, span, steady_study,
  without_heating,
}
import ./missions { Mission }
import ./plain
import ./tables

// What each of a scenario's trials would measure if its sea were still.
pub fn on_still_sea(study: Study, chosen: Analysis) -> List<List<Acceleration>> {
  survey = Survey(study, chosen)
  List.filled_by(study.detection.trials, at => {
    survey.measured_accelerations(survey.still_sea(), study.trial(:scenario, at + 1))
  })
}

test "any study's findings match the plain version's" (seed: Int) {
  var rng = random.new(seed)
  study = random_study(edit rng)
  if plain.findings(study) is some(expected) {
    expect run(study) == expected
  } else {
    expect run(study) fails NoLength { .. }
  }
}

test "more trials than the work has parts are each counted once" {
  study = short_study(150, 70)
  expect run(study) == plain.findings(study)
}

test "the trials that are counted are the ones that observe prints" {
  study = short_study(25, 19)
  findings = run(study)
  var counts = List.filled(12, Size(0))
  for number in 1..=25 {
    sheet = Sheet(tables.observations(study, study.scenarios[0], study.trial(:scenario, number)))
    heights = List.filled_by(sheet.rows.size, row => sheet.cell(row, "record_mm").to_float())
    for at, found in fit.accelerations(heights, :monthly_heights) {
      if found > findings.thresholds[at] { counts[at] += 1 }
    }
  }

  expect counts.sum() > 0
  expect counts == findings.outcomes[0].detections
}

test "a record that can't be fitted is refused" {
  brief = Mission { name: "a", flight: span("1993-01", "1993-11") }
  expect run(Study { ..short_study(1, 19), missions: [brief] }) fails NoLength { .. }
}

test "thresholds and false alarms owe nothing to heating, ice or eruptions" {
  study = short_study(40, 40)
  (heated, cold) = (run(study), run(without_heating(study)))
  expect heated.thresholds == cold.thresholds
  expect heated.false_alarms == cold.false_alarms
  expect heated == run(study)
  expect heated.thresholds != run(Study { ..study, seed: 2 }).thresholds
}

test "thresholds allow for a fixed offset after a gap, even if that makes them negative" {
  study = Study {
    ..steady_study(0.0),
    missions: [
      Mission { name: "a", flight: span("2000-01", "2009-12") },
      Mission { name: "b", flight: span("2011-01", "2011-12"), offset_mm: -30.0 },
    ],
  }

  findings = run(study)
  expect findings.thresholds[10] == 0 and findings.thresholds[11] < 0
  expect findings.outcomes[0].detections.sum() == 0
}

test "with nothing random and nothing to find, every trial ties and none is an alarm" {
  var study = without_heating(short_study(20, 19))
  study.land_water = []
  study.missions =
    study.missions.map(flown => Mission { ..flown, offset_spread_mm: 0.0, noise_mm: 0.0 })
  findings = run(study)
  expect findings.false_alarms.sum() == 0
  expect findings.outcomes[0].detections.sum() == 0
}

test "a steady rise under the same wobbles measures the same as a still sea" {
  study = short_study(1, 19)
  survey = Survey(study)
  trial = study.trial(:threshold, each(1..=5))
  rising = List.filled_by(144, at => Mm.units(80_000_000 + at * 275_000))
  still = survey.measured_accelerations(survey.still_sea(), trial)
  for at, found in survey.measured_accelerations(
    Sea { heights: rising, without_eruptions: rising },
    trial,
  ) {
    expect (found - still[at]).abs() <= 0.000000001
  }
}

test "the true acceleration leaves out a gap's months, whatever the sea does in them" {
  survey = Survey(short_study(1, 19))
  gap = span("2001-01", "2001-06")
  sea = survey.fitter.months.map(now => Mm.units(if gap.has(now) { 500_000_000 } else { 0 }))
  expect survey.true_accelerations(sea).all(found => found == 0)
}

test "an eruption hides acceleration, or adds to it if the sea is still falling at launch" {
  (began, is_hidden) = each(("1990-01", true), ("1992-10", false))
  eruption = forcing.Eruption { month: month(began), cooling_w_per_m2: 4.0, decay_months: 6.0 }
  study = Study { ..short_study(1, 19), eruptions: [eruption] }
  outcome = run(study).outcomes[0]
  expect (outcome.true_accelerations[11] < outcome.without_eruptions[11]) == is_hidden
  expect outcome.without_eruptions
    == run(Study { ..study, eruptions: [] }).outcomes[0].true_accelerations
}

test "what's flown later changes nothing about a shorter record" {
  study = short_study(60, 60)
  whole = run(study)
  early = run(Study { ..study, missions: study.missions[..2] })
  expect early.lengths.size == 8
  expect early.thresholds == whole.thresholds[..8]
  expect early.outcomes[0].detections == whole.outcomes[0].detections[..8]
}

// The study as it stood at the end of a month, with no later flight, outage or eruption.
fn Study.until(self, last: YearMonth) -> Study {
  launched = @missions.filter(mission => mission.flight.from <= last)
  Study {
    ..self,
    period: until(@period, last),
    eruptions: @eruptions.filter(eruption => eruption.month <= last),
    missions: launched.map(mission => Mission {
      ..mission,
      flight: until(mission.flight, last),
      outages: mission.outages
        .filter(outage => outage.from <= last)
        .map(outage => until(outage, last)),
    }),
  }
}

fn until(whole: Span, last: YearMonth) -> Span {
  Span { from: whole.from, to: min(whole.to, last) }
}

test "stopping any study early changes nothing about the lengths that it has reached" (seed: Int) {
  var rng = random.new(seed)
  study = random_study(edit rng)
  stopped = study.until(random_part(study.record_span(), edit rng).to)
  chosen = each(standard, random_analysis(study, edit rng))
  early = run(stopped, chosen) catch NoLength(_) { return }
  whole = run(study, chosen)
  reached = early.lengths.size
  expect early == Findings {
    record_from: whole.record_from,
    lengths: whole.lengths[..reached],
    thresholds: whole.thresholds[..reached],
    false_alarms: whole.false_alarms[..reached],
    outcomes: whole.outcomes.map(outcome => Outcome {
      ..outcome,
      true_accelerations: outcome.true_accelerations[..reached],
      without_eruptions: outcome.without_eruptions[..reached],
      detections: outcome.detections[..reached],
    }),
  }
}
