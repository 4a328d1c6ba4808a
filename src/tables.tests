// These tests read the printed tables back, as a user would.
import ./amounts { Mm }
import ./helpers { Sheet, example }

fn budget_of(study: Study) -> Sheet {
  Sheet(budget(study, study.scenarios[0], study.trial(:scenario, 1)))
}

fn history_of(study: Study) -> Sheet {
  Sheet(contributions(study, study.scenarios[0], study.trial(:scenario, 1)))
}

fn Sheet.mm(self, row: Size, column: Str) -> Mm {
  Mm.read(@cell(row, column)) else panic("that's not a height")
}

test "the printed contributions add up to the printed total, exactly" {
  sheet = history_of(example())
  parts = sheet.headings[1..sheet.headings.size - 2]
  expect parts.join(" ")
    == "expansion_mm glacier_mountains_mm glacier_greenland_mm glacier_antarctica_mm land_water_mm"
  expect sheet.rows.size == 143 * 12
  for row in 0..sheet.rows.size {
    expect parts.sum(part => sheet.mm(row, part)) == sheet.mm(row, "total_mm")
  }
}

test "the budgets close when they're rebuilt from the printed forcing, warming and heights" {
  study = example()
  budgets = budget_of(study)
  heights = history_of(study)
  var kept_joules = 0.0
  for row in 0..budgets.rows.size {
    forcing =
      budgets.number(row, "heating_w_per_m2") - budgets.number(row, "volcanic_cooling_w_per_m2")
    kept_joules += (forcing - 1.2 * budgets.number(row, "layer_1_warming_k")) * 2_629_800.0

    var ocean_joules = 0.0, expansion_mm = 0.0
    for at, layer in study.planet.ocean.layers {
      metre_kelvins = layer.thickness_m * budgets.number(row, "layer_{at + 1}_warming_k")
      ocean_joules += 4.1e6 * 0.71 * metre_kelvins
      expansion_mm += 1000.0 * layer.expansion_per_k * metre_kelvins
    }

    melted = study.planet.glaciers.sum(group => heights.mm(row, "glacier_{group.name}_mm"))
    melting_joules = amounts.float_mm(melted) * 0.71 * 334_000.0

    // Six printed decimals of warming are worth up to 6,000 joules, of some 1e9.
    expect kept_joules.is_near(ocean_joules + melting_joules, 1e4)
    expect budgets.number(row, "heat_in_ocean_j_per_m2").is_near(ocean_joules, 1e4)
    expect budgets.number(row, "heat_in_melting_j_per_m2").is_near(melting_joules, 1.0)
    expect budgets.number(row, "heat_supplied_j_per_m2")
      .is_near(kept_joules + budgets.number(row, "heat_radiated_j_per_m2"), 1e4)
    expect heights.number(row, "expansion_mm").is_near(expansion_mm, 1e-3)
    expect budgets.mm(row, "water_melted_mm") == melted
    expect budgets.mm(row, "water_on_land_mm") == -heights.mm(row, "land_water_mm")
    expect budgets.mm(row, "water_in_ocean_mm") == melted + heights.mm(row, "land_water_mm")
  }
}

test "eruptions lower the sea, and the last column shows it without them" {
  sheet = history_of(example())
  calm = history_of(Study { ..example(), eruptions: [] })
  for row in 0..sheet.rows.size {
    without = sheet.mm(row, "total_without_eruptions_mm")
    expect without == calm.mm(row, "total_mm")
    expect (sheet.mm(row, "total_mm") < without) == (sheet.cell(row, "month") >= "1963-03")
  }
}

fn observations_of(study: Study) -> Sheet {
  Sheet(observations(study, study.scenarios[0], study.trial(:scenario, 1)))
}

table missions_in_example(month: Int) -> Str {
  199301..=200112 => "alpha"
  200201..=200208 => "alpha+beta"
  200311..=200312 => ""
  200209..=200806 => "beta"
  200807..=200901 => "beta+gamma"
  200902..=201601 => "gamma"
  201602..=201609 => "gamma+delta"
  201610..=203006 => "delta"
  203107..=204212 => "epsilon"
  else            => ""
}

test "each month names its missions, and every other cell is empty" {
  study = example()
  sheet = observations_of(study)
  expect sheet.rows.size == 600
  expect sheet.cell(0, "month") == "1993-01"
  for row in 0..600 {
    month = sheet.cell(row, "month").replace("-", "").to_int() else panic("that's not a month")
    names = missions_in_example(month)
    expect sheet.cell(row, "missions") == names
    expect sheet.cell(row, "record_mm").is_empty() == names.is_empty()
    for mission in study.missions {
      expect sheet.cell(row, "reading_{mission.name}_mm").is_empty() != names.contains(mission.name)
      expect sheet.cell(row, "offset_{mission.name}_mm").is_empty() != names.contains(mission.name)
    }
  }
}

test "without noise, a reading is the history's total plus the printed offset" {
  study = Study {
    ..example(),
    missions: example().missions.map(mission => missions.Mission { ..mission, noise_mm: 0.0 }),
  }

  sheet = observations_of(study)
  heights = history_of(study)
  for row in 0..600 {
    expect sheet.cell(row, "true_mm") == heights.cell(93 * 12 + row, "total_mm")
    for name in sheet.cell(row, "missions").split('+') {
      if name.is_empty() { continue }
      error = sheet.number(row, "reading_{name}_mm") - sheet.number(row, "true_mm")
      expect error.is_near(sheet.number(row, "offset_{name}_mm"), 2e-6)
    }
  }
}
