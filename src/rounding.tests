// Rounding isn't detected as acceleration, and the allowance for it hides no real one.
import random { Rng }
import ./analysis { Analysis, standard }
import ./detection { run, on_still_sea }
import ./fitter { NoLength }
import ./forcing
import ./glaciers { Group }
import ./helpers { month, random_analysis, random_study, span, steady_study }
import ./land
import ./missions { Mission }
import ./ocean { Layer, Ocean }
import ./planet
import ./study { Plan, Study }

test "a flow's fractions add up if it's rounded as a total, and are otherwise dropped" {
  (way, expected) = each((Rounding.as_totals, [0, 1, 0, 1, 0]), (Rounding.each_month, [0; 5]))
  var carried = 0.0
  for whole in expected { expect way.book(edit carried, 0.4) == whole }
}

test "a perfect mission detects no acceleration in a steady rise" {
  expect run(steady_study(each(1.0, 1.5, 3.0))).outcomes[0].detections == List.filled(12, Size(0))
}

test "a perfect mission detects even a faint acceleration, at every length" {
  var study = steady_study(2.0)
  study.scenarios[0].heating =
    study.scenarios[0].heating + [forcing.Point { month: month("2012-01"), w_per_m2: 2.001 }]
  outcome = run(study).outcomes[0]
  expect outcome.true_accelerations.all(found => found < 0.0002)
  expect outcome.detections == List.filled(12, Size(20))
}

// Once the planet has caught up with a straight ramp of heating, it rises steadily. Here half a
// joule a month is worth several nanometres of ice.
test "rounding the heat isn't detected in a glacier's steady loss" {
  var study = steady_study(1.0)
  study.period = span("2000-01", "2049-12")
  study.missions = [Mission { name: "perfect", flight: span("2020-01", "2049-12") }]
  study.planet.feedback_w_per_m2_k = 3.0
  study.planet.ocean.layers[0].thickness_m = 10.0
  study.planet.glaciers = [
    Group { name: "quick", ice_mm: 400.0, loss_per_k: 0.3, response_years: 0.1 },
  ]
  end = forcing.Point { month: month("2050-01"), w_per_m2: each(1.00023, 1.0016, 1.0073) }
  study.scenarios[0].heating = study.scenarios[0].heating + [end]
  expect run(study).outcomes[0].detections == List.filled(30, Size(0))
}

test "rounding isn't detected in a steady rise that's measured by brief chains" {
  var study = steady_study(each(1.0, 1.5, 3.0))
  flights = [span("2000-01", "2000-03"), span("2005-01", "2005-01"), span("2011-12", "2011-12")]
  study.missions = flights.map(flight => Mission { name: "{flight.from}", flight })
  findings = run(study, Analysis { name: "x", fit_offsets: true })
  expect findings.outcomes[0].detections == List.filled(12, Size(0))
}

// Level heating can only slow the rise or keep it steady, in an ocean that swells alike at every
// depth, or in one layer with no feedback beside glaciers that have had a year to catch up.
fn planet_that_never_speeds_up(edit rng: Rng) -> planet.Planet {
  has_ice = rng.below(2) == 0
  expansion_per_k = 1e-3 * rng.float()
  layers = List.filled_by(if has_ice { 1 } else { rng.between(1, 6) }, _ => {
    Layer { thickness_m: 10.0 + 500.0 * rng.float(), expansion_per_k, mixing_cm2_per_s: none }
  })

  // Groups that are alike also round alike, which is the worst case.
  group = Group { name: "g", ice_mm: 1e4, loss_per_k: 1e-3 * rng.float(), response_years: 0.01 }
  planet.Planet {
    feedback_w_per_m2_k: if has_ice or rng.below(2) == 0 { 0.0 } else { 100.0 * rng.float() },
    ocean: Ocean { mixing_cm2_per_s: 5.0 * rng.float(), layers },
    glaciers: List.filled_by(if has_ice { rng.between(1, 30) } else { 0 }, at => {
      Group { ..group, name: "g{at}" }
    }),
  }
}

// With no feedback, level heating warms one layer by at most so much a month. Glaciers of any size
// and speed that begin at least a response time ahead of that warming can only slow down.
fn planet_with_slowing_ice(w_per_m2: F64, edit rng: Rng) -> planet.Planet {
  var slowing = steady_study(0.0).planet
  warming = w_per_m2 * ocean.seconds_per_month / (4.1e6 * 0.71 * 50.0)
  slowing.glaciers = List.filled_by(rng.between(1, 3), at => {
    (response_years, loss_per_k) = (10.0.pow(3.0 * rng.float() - 2.0), 0.03 * rng.float())
    ahead = (1.0 + 0.05 * rng.float()) / (1.0 / 12.0 / response_years).expm1()
    Group {
      name: "g{at}",
      ice_mm: 10.0.pow(4.0 * rng.float() - 2.0),
      loss_per_k,
      committed_loss: loss_per_k * warming * ahead,
      response_years,
    }
  })

  slowing
}

test "a sea that never speeds up is detected no more often than a still one" (seed: Int) {
  var rng = random.new(seed)
  var study = random_study(edit rng)
  study.period = span("1991-01", "1999-12")
  w_per_m2 = 5.0 * rng.float()
  study.planet =
    each(planet_that_never_speeds_up(edit rng), planet_with_slowing_ice(w_per_m2, edit rng))
  study.scenarios = steady_study(w_per_m2).scenarios
  study.eruptions = []

  // All that's random is scaled down, as far as the size of the rounding and to nothing.
  scale = [0.0, 1e-7, 1e-6, 1.0][rng.below(4)]
  study.land_water =
    study.land_water.map(swing => land.Swing { ..swing, spread_mm: scale * swing.spread_mm })
  study.missions = study.missions.map(flown => Mission {
    ..flown,
    offset_spread_mm: scale * flown.offset_spread_mm,
    noise_mm: scale * flown.noise_mm,
  })

  chosen = each(standard, random_analysis(study, edit rng))
  findings = run(study, chosen) catch NoLength(_) { return }
  when_still = on_still_sea(study, chosen)
  for at, limit in findings.thresholds {
    expect findings.outcomes[0].detections[at] <= when_still.count(found => found[at] > limit)
  }
}

test "no fit detects slowing glaciers in a long, perfect record" (seed: Int) {
  var rng = random.new(seed)
  w_per_m2 = 5.0 * rng.float()
  period = span("2000-01", "2049-12")
  study = Study {
    ..steady_study(w_per_m2),
    period,
    planet: planet_with_slowing_ice(w_per_m2, edit rng),
    missions: [Mission { name: "perfect", flight: period }],
    detection: Plan { trials: 1, threshold_trials: 1, false_alarm_percent: 50 },
  }

  chosen = Analysis { name: "x", fit_offsets: rng.below(2) == 0, yearly_means: rng.below(2) == 0 }
  expect run(study, chosen).outcomes[0].detections.sum() == 0
}
