import random { Rng }
import ./basics { Span }
import ./fitter { NoLength }
import ./glaciers { Group }
import ./helpers { Sheet, example, month, random_analysis, random_part, random_study, span }
import ./plain
import ./missions { Mission }
import ./ocean { Layer, Ocean }
import ./study { Plan }
import ./tables
import ./planet

// The example, cut down to 1990 to 2004 and one scenario.
fn short_study(trials: trial.Number, threshold_trials: trial.Number) -> Study {
  whole = example()
  Study {
    ..whole,
    period: span("1990-01", "2004-12"),
    scenarios: whole.scenarios[..1],
    missions: [
      Mission {
        name: "a",
        flight: span("1993-01", "1997-06"),
        offset_spread_mm: 5.0,
        noise_mm: 2.0,
      },
      Mission { name: "b", flight: span("1997-01", "2000-12"), offset_mm: 40.0, noise_mm: 2.0 },
      Mission {
        name: "c",
        flight: span("2001-07", "2004-12"),
        offset_mm: 9.0,
        offset_spread_mm: 5.0,
      },
    ],
    detection: Plan { trials, threshold_trials },
  }
}

fn Study.without_heating(self) -> Study {
  nothing = forcing.Point { month: month("1990-01"), w_per_m2: 0.0 }
  Study {
    ..self,
    planet: planet.Planet { ..@planet, glaciers: [] },
    scenarios: [Scenario { name: "nothing", heating: [nothing] }],
    eruptions: [],
  }
}

test "with nothing to find, alarms come at the asked rate despite swings, gaps and offsets" {
  findings = run(short_study(3000, 3000).without_heating())

  // 5% is 150, and chance moves that by about 17.
  expect findings.lengths.size == 12
  expect findings.false_alarms.all(count => 95 <= count <= 205)
  expect findings.outcomes[0].detections.all(count => 95 <= count <= 205)

  // The threshold's own trials would give 149 at every length.
  expect Set.of(findings.false_alarms).size > 1
  expect findings.false_alarms != findings.outcomes[0].detections
}

test "with only white noise, thresholds and detection rates match the textbook's" {
  var study = short_study(4000, 4000)
  study.land_water = []
  study.eruptions = []
  study.missions = [Mission { name: "a", flight: span("1993-01", "2004-12"), noise_mm: 2.0 }]
  findings = run(study)
  outcome = findings.outcomes[0]
  for at, length in findings.lengths {
    n = F64(length.years * 12)
    error = 2.0 * 144.0 * 2.0 * (180.0 / (n * (n * n - 1.0) * (n * n - 4.0))).sqrt()
    limit = fit.float(findings.thresholds[at])
    expect (limit / error).is_near(1.645, 0.11)

    shortfall = (limit - fit.float(outcome.true_accelerations[at])) / error
    expect (F64(outcome.detections[at]) / 4000.0).is_near(
      (shortfall / 2.0.sqrt()).erfc() / 2.0,
      0.025,
    )
  }

  expect outcome.detections[0] < 400 and outcome.detections[11] > 3000
}

test "thresholds and false alarms owe nothing to heating, ice or eruptions" {
  study = short_study(40, 40)
  (heated, cold) = (run(study), run(study.without_heating()))
  expect heated.thresholds == cold.thresholds
  expect heated.false_alarms == cold.false_alarms
  expect heated == run(study)
  expect heated.thresholds != run(Study { ..study, seed: 2 }).thresholds
}

test "the trials that are counted are the ones that observe prints" {
  study = short_study(25, 19)
  findings = run(study)
  var counts = List.filled(12, Size(0))
  for number in 1..=25 {
    sheet = Sheet(tables.observations(study, study.scenarios[0], study.trial(:scenario, number)))
    heights = List.filled_by(sheet.rows.size, row => sheet.cell(row, "record_mm").to_float())
    for at, found in fit.accelerations(heights, :monthly_heights) {
      if found > findings.thresholds[at] { counts[at] += 1 }
    }
  }

  expect counts.sum() > 0
  expect counts == findings.outcomes[0].detections
}

test "a steady rise under the same wobbles measures the same as a still sea" {
  study = short_study(1, 19)
  survey = Survey(study)
  trial = study.trial(:threshold, each(1..=5))
  rising = List.filled_by(144, at => Mm.units(80_000_000 + at * 275_000))
  still = survey.measured_accelerations(survey.still_sea(), trial)
  for at, found in survey.measured_accelerations(
    Sea { heights: rising, without_eruptions: rising },
    trial,
  ) {
    expect (found - still[at]).abs() <= 0.000000001
  }
}

test "what's flown later changes nothing about a shorter record" {
  study = short_study(60, 60)
  whole = run(study)
  early = run(Study { ..study, missions: study.missions[..2] })
  expect early.lengths.size == 8
  expect early.thresholds == whole.thresholds[..8]
  expect early.outcomes[0].detections == whole.outcomes[0].detections[..8]
}

// The study as it stood at the end of a month, with no later flight, outage or eruption.
fn Study.until(self, last: YearMonth) -> Study {
  launched = @missions.filter(mission => mission.flight.from <= last)
  Study {
    ..self,
    period: until(@period, last),
    eruptions: @eruptions.filter(eruption => eruption.month <= last),
    missions: launched.map(mission => Mission {
      ..mission,
      flight: until(mission.flight, last),
      outages: mission.outages
        .filter(outage => outage.from <= last)
        .map(outage => until(outage, last)),
    }),
  }
}

fn until(whole: Span, last: YearMonth) -> Span {
  Span { from: whole.from, to: min(whole.to, last) }
}

test "stopping any study early changes nothing about the lengths that it has reached" (seed: Int) {
  var rng = random.new(seed)
  study = random_study(edit rng)
  stopped = study.until(random_part(study.record_span(), edit rng).to)
  chosen = each(standard, random_analysis(study, edit rng))
  early = run(stopped, chosen) catch NoLength(_) { return }
  whole = run(study, chosen)
  reached = early.lengths.size
  expect early == Findings {
    record_from: whole.record_from,
    lengths: whole.lengths[..reached],
    thresholds: whole.thresholds[..reached],
    false_alarms: whole.false_alarms[..reached],
    outcomes: whole.outcomes.map(outcome => Outcome {
      ..outcome,
      true_accelerations: outcome.true_accelerations[..reached],
      without_eruptions: outcome.without_eruptions[..reached],
      detections: outcome.detections[..reached],
    }),
  }
}

test "an eruption hides acceleration, or adds to it if the sea is still falling at launch" {
  (began, is_hidden) = each(("1990-01", true), ("1992-10", false))
  eruption = forcing.Eruption { month: month(began), cooling_w_per_m2: 4.0, decay_months: 6.0 }
  study = Study { ..short_study(1, 19), eruptions: [eruption] }
  outcome = run(study).outcomes[0]
  expect (outcome.true_accelerations[11] < outcome.without_eruptions[11]) == is_hidden
  expect outcome.without_eruptions
    == run(Study { ..study, eruptions: [] }).outcomes[0].true_accelerations
}

test "a record that can't be fitted is refused" {
  brief = Mission { name: "a", flight: span("1993-01", "1993-11") }
  expect run(Study { ..short_study(1, 19), missions: [brief] }) fails NoLength { .. }
}

test "the study's own false alarm rate is the one that's met" {
  (false_alarm_percent, expected, slack): (threshold.Percent, Int, Int) =
    each((1, 20, 20), (25, 500, 85))
  var study = short_study(2000, 2000).without_heating()
  study.missions = study.missions[..1]
  study.detection.false_alarm_percent = false_alarm_percent

  // The slack is about three times what chance moves each count by.
  expect run(study).false_alarms.all(count => (count - expected).abs() < slack)
}

test "the counted trials don't set their own thresholds" {
  findings = run(short_study(199, 199).without_heating())

  // If they did, exactly 9 would pass at every length.
  expect findings.outcomes[0].detections.any(count => count != 9)
  expect findings.false_alarms.any(count => count != 9)
}

test "the true acceleration leaves out a gap's months, whatever the sea does in them" {
  survey = Survey(short_study(1, 19))
  gap = span("2001-01", "2001-06")
  sea = survey.fitter.months.map(now => Mm.units(if gap.has(now) { 500_000_000 } else { 0 }))
  expect survey.true_accelerations(sea).all(found => found == 0)
}

test "any study's findings match the plain version's" (seed: Int) {
  var rng = random.new(seed)
  study = random_study(edit rng)
  if plain.findings(study) is some(expected) {
    expect run(study) == expected
  } else {
    expect run(study) fails NoLength { .. }
  }
}

test "more trials than the work has parts are each counted once" {
  study = short_study(150, 70)
  expect run(study) == plain.findings(study)
}

test "with nothing random and nothing to find, every trial ties and none is an alarm" {
  var study = short_study(20, 19).without_heating()
  study.land_water = []
  study.missions =
    study.missions.map(flown => Mission { ..flown, offset_spread_mm: 0.0, noise_mm: 0.0 })
  findings = run(study)
  expect findings.false_alarms.sum() == 0
  expect findings.outcomes[0].detections.sum() == 0
}

// With no feedback, level heating raises the sea by the same amount every month.
fn steady_study(w_per_m2: forcing.Heating) -> Study {
  period = span("2000-01", "2011-12")
  layer = Layer { thickness_m: 50.0, expansion_per_k: 2e-4, mixing_cm2_per_s: none }
  Study {
    period,
    planet: planet.Planet {
      feedback_w_per_m2_k: 0.0,
      ocean: Ocean { mixing_cm2_per_s: 1.0, layers: [layer] },
    },
    scenarios: [
      Scenario { name: "level", heating: [forcing.Point { month: period.from, w_per_m2 }] },
    ],
    missions: [Mission { name: "perfect", flight: period }],
    detection: Plan { trials: 20, threshold_trials: 19 },
  }
}

test "a perfect mission detects no acceleration in a steady rise" {
  expect run(steady_study(each(1.0, 1.5, 3.0))).outcomes[0].detections == List.filled(12, Size(0))
}

// Once the planet has caught up with a straight ramp of heating, it rises steadily. Here half a
// joule a month is worth several nanometres of ice.
test "rounding the heat isn't detected in a glacier's steady loss" {
  var study = steady_study(1.0)
  study.period = span("2000-01", "2049-12")
  study.missions = [Mission { name: "perfect", flight: span("2020-01", "2049-12") }]
  study.planet.feedback_w_per_m2_k = 3.0
  study.planet.ocean.layers[0].thickness_m = 10.0
  study.planet.glaciers = [
    Group { name: "quick", ice_mm: 400.0, loss_per_k: 0.3, response_years: 0.1 },
  ]
  end = forcing.Point { month: month("2050-01"), w_per_m2: each(1.00023, 1.0016, 1.0073) }
  study.scenarios[0].heating = study.scenarios[0].heating + [end]
  expect run(study).outcomes[0].detections == List.filled(30, Size(0))
}

test "thresholds allow for a fixed offset after a gap, even if that makes them negative" {
  study = Study {
    ..steady_study(0.0),
    missions: [
      Mission { name: "a", flight: span("2000-01", "2009-12") },
      Mission { name: "b", flight: span("2011-01", "2011-12"), offset_mm: -30.0 },
    ],
  }

  findings = run(study)
  expect findings.thresholds[10] == 0 and findings.thresholds[11] < 0
  expect findings.outcomes[0].detections.sum() == 0
}

// Level heating can only slow the rise or keep it steady, in an ocean that swells alike at every
// depth, or in one layer with no feedback beside glaciers that have had a year to catch up.
fn planet_that_never_speeds_up(edit rng: Rng) -> planet.Planet {
  has_ice = rng.below(2) == 0
  expansion_per_k = 1e-3 * rng.float()
  layers = List.filled_by(if has_ice { 1 } else { rng.between(1, 6) }, _ => {
    Layer { thickness_m: 10.0 + 500.0 * rng.float(), expansion_per_k, mixing_cm2_per_s: none }
  })

  // Groups that are alike also round alike, which is the worst case.
  group = Group { name: "g", ice_mm: 1e4, loss_per_k: 1e-3 * rng.float(), response_years: 0.01 }
  planet.Planet {
    feedback_w_per_m2_k: if has_ice or rng.below(2) == 0 { 0.0 } else { 100.0 * rng.float() },
    ocean: Ocean { mixing_cm2_per_s: 5.0 * rng.float(), layers },
    glaciers: List.filled_by(if has_ice { rng.between(1, 30) } else { 0 }, at => {
      Group { ..group, name: "g{at}" }
    }),
  }
}

// With no feedback, level heating warms one layer by at most so much a month. Glaciers of any size
// and speed that begin at least a response time ahead of that warming can only slow down.
fn planet_with_slowing_ice(w_per_m2: F64, edit rng: Rng) -> planet.Planet {
  var slowing = steady_study(0.0).planet
  warming = w_per_m2 * ocean.seconds_per_month / (4.1e6 * 0.71 * 50.0)
  slowing.glaciers = List.filled_by(rng.between(1, 3), at => {
    (response_years, loss_per_k) = (10.0.pow(3.0 * rng.float() - 2.0), 0.03 * rng.float())
    ahead = (1.0 + 0.05 * rng.float()) / (1.0 / 12.0 / response_years).expm1()
    Group {
      name: "g{at}",
      ice_mm: 10.0.pow(4.0 * rng.float() - 2.0),
      loss_per_k,
      committed_loss: loss_per_k * warming * ahead,
      response_years,
    }
  })

  slowing
}

test "a sea that never speeds up is detected no more often than a still one" (seed: Int) {
  var rng = random.new(seed)
  var study = random_study(edit rng)
  study.period = span("1991-01", "1999-12")
  w_per_m2 = 5.0 * rng.float()
  study.planet =
    each(planet_that_never_speeds_up(edit rng), planet_with_slowing_ice(w_per_m2, edit rng))
  study.scenarios = steady_study(w_per_m2).scenarios
  study.eruptions = []

  // All that's random is scaled down, as far as the size of the rounding and to nothing.
  scale = [0.0, 1e-7, 1e-6, 1.0][rng.below(4)]
  study.land_water =
    study.land_water.map(swing => land.Swing { ..swing, spread_mm: scale * swing.spread_mm })
  study.missions = study.missions.map(flown => Mission {
    ..flown,
    offset_spread_mm: scale * flown.offset_spread_mm,
    noise_mm: scale * flown.noise_mm,
  })

  chosen = each(standard, random_analysis(study, edit rng))
  findings = run(study, chosen) catch NoLength(_) { return }
  survey = Survey(study, chosen)
  when_still = List.filled_by(study.detection.trials, at => {
    survey.measured_accelerations(survey.still_sea(), study.trial(:scenario, at + 1))
  })

  for at, limit in findings.thresholds {
    expect findings.outcomes[0].detections[at] <= when_still.count(found => found[at] > limit)
  }
}

test "no fit detects slowing glaciers in a long, perfect record" (seed: Int) {
  var rng = random.new(seed)
  w_per_m2 = 5.0 * rng.float()
  period = span("2000-01", "2049-12")
  study = Study {
    ..steady_study(w_per_m2),
    period,
    planet: planet_with_slowing_ice(w_per_m2, edit rng),
    missions: [Mission { name: "perfect", flight: period }],
    detection: Plan { trials: 1, threshold_trials: 1, false_alarm_percent: 50 },
  }

  chosen = Analysis { name: "x", fit_offsets: rng.below(2) == 0, yearly_means: rng.below(2) == 0 }
  expect run(study, chosen).outcomes[0].detections.sum() == 0
}

test "a perfect mission detects even a faint acceleration, at every length" {
  var study = steady_study(2.0)
  study.scenarios[0].heating =
    study.scenarios[0].heating + [forcing.Point { month: month("2012-01"), w_per_m2: 2.001 }]
  outcome = run(study).outcomes[0]
  expect outcome.true_accelerations.all(found => found < 0.0002)
  expect outcome.detections == List.filled(12, Size(20))
}

test "any analysis's findings match the plain version's" (seed: Int) {
  var rng = random.new(seed)
  study = random_study(edit rng)
  chosen = random_analysis(study, edit rng)
  expected = plain.findings(study, chosen)
  if expected is none {
    expect fitter.check_length(chosen, study.missions) fails NoLength { .. }
  } else {
    expect fitter.check_length(chosen, study.missions) succeeds
  }

  expect (some(run(study, chosen)) catch NoLength(_) { none }) == expected
}

test "a record that's cut to begin in a gap counts the rest of the gap" {
  findings = run(short_study(1, 19), Analysis { name: "late", from: month("2001-03") })
  expect findings.record_from == month("2001-03")
  expect findings.lengths.map(length => length.measured_months) == [8, 20, 32]
}

test "listing other analyses, in any order, changes nothing about this one" (seed: Int) {
  var rng = random.new(seed)
  study = random_study(edit rng)
  var listed =
    List.filled_by(3, at => Analysis { ..random_analysis(study, edit rng), name: "{at}" })
  chosen = ([standard] + listed)[rng.below(4)]
  alone = run(study, chosen) catch NoLength(_) { return }
  rng.shuffle(edit listed)
  crowded = Study { ..study, analyses: listed }
  expect run(crowded, crowded.analysis(chosen.name)) == alone
}

test "removing a share of the swings or the eruptions is like having that much less of them" {
  study = short_study(30, 19)
  cleaner = Analysis { name: "x", remove_land_water_percent: 75.0, remove_eruptions_percent: 100.0 }
  quieter = Study {
    ..study,
    eruptions: [],
    land_water: study.land_water.map(swing => land.Swing {
      ..swing,
      spread_mm: swing.spread_mm / 4.0,
    }),
  }

  (cleaned, quiet) = (run(study, cleaner), run(quieter))
  for at, limit in cleaned.thresholds { expect (limit - quiet.thresholds[at]).abs() < 0.0001 }
  expect cleaned.outcomes[0].detections == quiet.outcomes[0].detections
  expect cleaned.outcomes[0].true_accelerations == run(study).outcomes[0].true_accelerations
}

test "a steady rise whose eruptions are all removed is never detected" {
  eruption = forcing.Eruption { month: month("2000-02"), cooling_w_per_m2: 3.0 }
  study = Study { ..steady_study(each(1.0, 1.5, 3.0)), eruptions: [eruption] }
  cleaner = Analysis { name: "x", remove_eruptions_percent: 100.0 }
  expect run(study).outcomes[0].detections.sum() > 0
  expect run(study, cleaner).outcomes[0].detections.sum() == 0
}

test "with fitted offsets, no mission's offset changes any result, apart from rounding" (
  seed: Int,
) {
  var rng = random.new(seed)
  study = random_study(edit rng)
  chosen = Analysis { ..random_analysis(study, edit rng), fit_offsets: true }
  shifted = study.missions.map(flown => Mission {
    ..flown,
    offset_mm: F64(rng.between(-10_000, 10_000)),
    offset_spread_mm: 10_000.0 * rng.float(),
  })

  before = run(study, chosen) catch NoLength(_) { return }
  after = run(Study { ..study, missions: shifted }, chosen)
  expect Findings { ..after, thresholds: before.thresholds } == before
  for at, limit in after.thresholds { expect (limit - before.thresholds[at]).abs() <= 0.0000001 }
}

test "with fitted offsets, alarms come at the asked rate despite swings and gaps" {
  chosen = Analysis { name: "x", fit_offsets: true, remove_land_water_percent: 50.0 }
  findings = run(short_study(2000, 2000).without_heating(), chosen)

  // 5% is 100, and chance moves that by about 14.
  expect findings.false_alarms.all(count => 55 <= count <= 145)
  expect findings.outcomes[0].detections.all(count => 55 <= count <= 145)
}

test "rounding isn't detected in a steady rise that's measured by brief chains" {
  var study = steady_study(each(1.0, 1.5, 3.0))
  flights = [span("2000-01", "2000-03"), span("2005-01", "2005-01"), span("2011-12", "2011-12")]
  study.missions = flights.map(flight => Mission { name: "{flight.from}", flight })
  findings = run(study, Analysis { name: "x", fit_offsets: true })
  expect findings.outcomes[0].detections == List.filled(12, Size(0))
}

test "yearly means find nothing in a steady rise, though its years have months missing" {
  var study = steady_study(each(1.0, 1.5, 3.0))
  outages = [
    span("2000-01", "2000-01"),
    span("2002-12", "2004-08"),
    span("2006-06", "2006-06"),
    span("2007-04", "2007-12"),
  ]
  study.missions = [
    Mission { name: "a", flight: span("2000-01", "2009-03"), outages },
    Mission { name: "b", flight: span("2009-06", "2011-12") },
  ]

  chosen = Analysis { name: "x", yearly_means: true, fit_offsets: each(false, true) }
  outcome = run(study, chosen).outcomes[0]
  expect outcome.true_accelerations.all(found => found.abs() < 0.00001)
  expect outcome.detections == List.filled(10, Size(0))
}

test "no fitted offset gets into the mean of a year that two chains measure in" {
  study = short_study(20, 19)
  chosen = Analysis { name: "x", yearly_means: true, fit_offsets: true, from: month("1993-04") }

  // The ninth year has b's last month, and then c's first eleven.
  var split = copy study
  split.missions = [
    study.missions[0],
    Mission { ..study.missions[1], flight: span("1997-01", "2001-04") },
    Mission { ..study.missions[2], flight: span("2001-05", "2004-12") },
  ]

  var shifted = copy split
  shifted.missions = split.missions.map(flown => {
    Mission { ..flown, offset_mm: if flown.name == "c" { 5000.0 } else { -300.0 } }
  })

  (one, other) = (run(split, chosen), run(shifted, chosen))
  expect one.lengths[6] == Length { years: 9, measured_months: 108, points: 9 }
  expect Findings { ..other, thresholds: one.thresholds } == one
  for at, limit in other.thresholds { expect (limit - one.thresholds[at]).abs() <= 0.00000001 }
}

test "with only white noise, the thresholds for yearly means match the textbook's" {
  var study = short_study(2000, 4000).without_heating()
  study.land_water = []
  study.missions = [Mission { name: "a", flight: span("1993-01", "2004-12"), noise_mm: 2.0 }]
  findings = run(study, Analysis { name: "x", yearly_means: true })
  for at, length in findings.lengths {
    n = F64(length.years)
    error = 2.0 * (2.0 / 12.0.sqrt()) * (180.0 / (n * (n * n - 1.0) * (n * n - 4.0))).sqrt()
    expect (fit.float(findings.thresholds[at]) / error).is_near(1.645, 0.11)
  }

  // 5% is 100, and chance moves that by about 12.
  expect findings.false_alarms.all(count => 60 <= count <= 140)
}
