// These tests read the printed tables back, as a user would.
import random
import ./amounts { Mm }
import ./detection
import ./fitter { NoLength }
import ./helpers { Sheet, example, month, random_study, span }
import ./planet { Planet }
import ./report

fn budget_of(study: Study) -> Sheet {
  Sheet(budget(study, study.scenarios[0], study.trial(:scenario, 1)))
}

fn history_of(study: Study, scenario: Size = 0, number: trial.Number = 1) -> Sheet {
  Sheet(contributions(study, study.scenarios[scenario], study.trial(:scenario, number)))
}

fn Sheet.mm(self, row: Size, column: Str) -> Mm {
  Mm.read(@cell(row, column)) else panic("that's not a height")
}

test "the printed contributions add up to the printed total, exactly" {
  sheet = history_of(example())
  parts = sheet.headings[1..sheet.headings.size - 2]
  expect parts.join(" ")
    == "expansion_mm glacier_mountains_mm glacier_greenland_mm glacier_antarctica_mm land_water_mm"
  expect sheet.rows.size == 143 * 12
  for row in 0..sheet.rows.size {
    expect parts.sum(part => sheet.mm(row, part)) == sheet.mm(row, "total_mm")
  }
}

test "the budgets close when they're rebuilt from the printed forcing, warming and heights" {
  study = example()
  budgets = budget_of(study)
  heights = history_of(study)
  var kept_joules = 0.0
  for row in 0..budgets.rows.size {
    forcing =
      budgets.number(row, "heating_w_per_m2") - budgets.number(row, "volcanic_cooling_w_per_m2")
    kept_joules += (forcing - 1.2 * budgets.number(row, "layer_1_warming_k")) * 2_629_800.0

    var ocean_joules = 0.0, expansion_mm = 0.0
    for at, layer in study.planet.ocean.layers {
      metre_kelvins = layer.thickness_m * budgets.number(row, "layer_{at + 1}_warming_k")
      ocean_joules += 4.1e6 * 0.71 * metre_kelvins
      expansion_mm += 1000.0 * layer.expansion_per_k * metre_kelvins
    }

    melted = study.planet.glaciers.sum(group => heights.mm(row, "glacier_{group.name}_mm"))
    melting_joules = amounts.float_mm(melted) * 0.71 * 334_000.0

    // Six printed decimals of warming are worth up to 6,000 joules, of some 1e9.
    expect kept_joules.is_near(ocean_joules + melting_joules, 1e4)
    expect budgets.number(row, "heat_in_ocean_j_per_m2").is_near(ocean_joules, 1e4)
    expect budgets.number(row, "heat_in_melting_j_per_m2").is_near(melting_joules, 1.0)
    expect budgets.number(row, "heat_supplied_j_per_m2")
      .is_near(kept_joules + budgets.number(row, "heat_radiated_j_per_m2"), 1e4)
    expect heights.number(row, "expansion_mm").is_near(expansion_mm, 1e-3)
    expect budgets.mm(row, "water_melted_mm") == melted
    expect budgets.mm(row, "water_on_land_mm") == -heights.mm(row, "land_water_mm")
    expect budgets.mm(row, "water_in_ocean_mm") == melted + heights.mm(row, "land_water_mm")
  }
}

fn Sheet.joules(self, row: Size, account: Str) -> Int {
  @cell(row, "heat_{account}_j_per_m2").to_int() else panic("that's not a whole number")
}

test "on any planet, the printed accounts close exactly and each column is its own group's" (
  planet: Planet,
  seed: Int,
) {
  var rng = random.new(seed)
  study = Study { ..random_study(edit rng), planet }
  (budgets, heights) = (budget_of(study), history_of(study))
  rises =
    history.rises(study, Causes.of_trial(study, study.scenarios[0], study.trial(:scenario, 1)))
  for row, rise in rises {
    expect budgets.joules(row, "supplied") - budgets.joules(row, "radiated")
      == budgets.joules(row, "in_ocean") + budgets.joules(row, "in_melting")
    expect budgets.joules(row, "residual") == 0
    expect budgets.mm(row, "water_melted_mm")
      == budgets.mm(row, "water_on_land_mm") + budgets.mm(row, "water_in_ocean_mm")
    expect budgets.mm(row, "water_residual_mm") == 0
    expect heights.mm(row, "total_mm")
      == heights.mm(row, "expansion_mm") + budgets.mm(row, "water_in_ocean_mm")

    for at, group in planet.glaciers {
      lost = heights.mm(row, "glacier_{group.name}_mm")
      expect lost == rise.glaciers[at]
      expect lost <= amounts.mm(group.ice_mm)
    }
  }
}

test "each month gets its own forcing, even from points and eruptions outside the period" {
  heating: List<forcing.Point> = [
    forcing.Point { month: month("1999-01"), w_per_m2: 0.0 },
    forcing.Point { month: month("2001-01"), w_per_m2: 6.0 },
  ]
  sheet = budget_of(Study {
    period: span("2000-01", "2000-02"),
    planet: example().planet,
    scenarios: [Scenario { name: "ramp", heating }],
    eruptions: [forcing.Eruption { month: month("1999-01"), cooling_w_per_m2: 3.0 }],
  })

  // The cooling in month n of an eruption is 36 (exp(-n / 12) - exp(-(n + 1) / 12)).
  expect sheet.rows.map(row => row[..3].join(" "))
    == ["2000-01 3.000000 1.058905", "2000-02 3.250000 0.974239"]
}

test "eruptions lower the sea, and the last column shows it without them" {
  (scenario, number): (Size, trial.Number) = each((0, 1), (2, 7))
  sheet = history_of(example(), scenario, number)
  calm = history_of(Study { ..example(), eruptions: [] }, scenario, number)
  for row in 0..sheet.rows.size {
    without = sheet.mm(row, "total_without_eruptions_mm")
    expect without == calm.mm(row, "total_mm")
    expect (sheet.mm(row, "total_mm") < without) == (sheet.cell(row, "month") >= "1963-03")
  }
}

fn observations_of(study: Study, scenario: Size = 0, number: trial.Number = 1) -> Sheet {
  Sheet(observations(study, study.scenarios[scenario], study.trial(:scenario, number)))
}

table missions_in_example(year_and_month: Int) -> Str {
  199301..=200112 => "alpha"
  200201..=200208 => "alpha+beta"
  200311..=200312 => ""
  200209..=200806 => "beta"
  200807..=200901 => "beta+gamma"
  200902..=201601 => "gamma"
  201602..=201609 => "gamma+delta"
  201610..=203006 => "delta"
  203107..=204212 => "epsilon"
  else            => ""
}

test "each month names its missions, and every other cell is empty" {
  study = example()
  sheet = observations_of(study)
  expect sheet.rows.size == 600
  expect sheet.cell(0, "month") == "1993-01"
  for row in 0..600 {
    number = sheet.cell(row, "month").replace("-", "").to_int() else panic("that's not a month")
    names = missions_in_example(number)
    expect sheet.cell(row, "missions") == names
    expect sheet.cell(row, "record_mm").is_empty() == names.is_empty()
    for mission in study.missions {
      expect sheet.cell(row, "reading_{mission.name}_mm").is_empty() != names.contains(mission.name)
      expect sheet.cell(row, "offset_{mission.name}_mm").is_empty() != names.contains(mission.name)
    }
  }
}

test "without noise, a reading is the history's total plus the printed offset" {
  study = Study {
    ..example(),
    missions: example().missions.map(mission => missions.Mission { ..mission, noise_mm: 0.0 }),
  }

  (scenario, number): (Size, trial.Number) = each((0, 1), (2, 7))
  sheet = observations_of(study, scenario, number)
  heights = history_of(study, scenario, number)
  for row in 0..600 {
    expect sheet.cell(row, "true_mm") == heights.cell(93 * 12 + row, "total_mm")
    for name in sheet.cell(row, "missions").split('+') {
      if name.is_empty() { continue }
      error = sheet.number(row, "reading_{name}_mm") - sheet.number(row, "true_mm")
      expect error.is_near(sheet.number(row, "offset_{name}_mm"), 2e-6)
    }
  }
}

test "without noise, the printed record keeps the first offset until a gap unties it" {
  study = Study {
    ..example(),
    missions: example().missions.map(mission => missions.Mission { ..mission, noise_mm: 0.0 }),
  }

  sheet = observations_of(study)
  (first, after_gap) = (sheet.number(0, "offset_alpha_mm"), sheet.number(599, "offset_epsilon_mm"))
  for row in 0..600 {
    names = sheet.cell(row, "missions")
    if names.is_empty() { continue }
    error = sheet.number(row, "record_mm") - sheet.number(row, "true_mm")
    expect error.is_near(if names == "epsilon" { after_gap } else { first }, 2e-6)
  }
}

// Any study, with all its causes and errors scaled down until they straddle the last printed digit.
fn faint_study(edit rng: random.Rng) -> Study {
  var study = random_study(edit rng)
  scale = [0.0, 1e-9, 1e-8, 1e-7, 1e-6][rng.below(5)]
  study.planet.glaciers = []
  for edit scenario in study.scenarios {
    scenario.heating = [forcing.Point { month: study.period.from, w_per_m2: scale * rng.normal() }]
  }

  for edit eruption in study.eruptions { eruption.cooling_w_per_m2 *= scale }
  for edit swing in study.land_water { swing.spread_mm *= scale }
  study.missions = study.missions.map(flown => missions.Mission {
    ..flown,
    offset_mm: scale * flown.offset_mm,
    offset_spread_mm: scale * flown.offset_spread_mm,
    noise_mm: scale * flown.noise_mm,
  })

  study
}

test "no table or report has a zero with a minus sign" (seed: Int) {
  var rng = random.new(seed)
  study = faint_study(edit rng)
  findings = detection.run(study) catch NoLength(_) { return }
  (scenario, drawn) = (study.scenarios[0], study.trial(:scenario, 1))
  printed = [
    contributions(study, scenario, drawn),
    budget(study, scenario, drawn),
    observations(study, scenario, drawn),
    report.for_people(study, findings),
    report.as_csv(study, findings),
  ]

  for text in printed {
    for cell in text.split_in(ascii_set(", %\n")) {
      if cell.to_float() == 0.0 { expect not cell.starts_with("-") }
    }
  }
}
