// The tables that have a row for each month, as CSV.
import csv
import ./forcing { Scenario }
import ./history { Causes }
import ./study { Study }
import ./trial { Trial }

fn fixed(number: F64) -> Text { number.to_fixed(6) }

pub fn contributions(study: Study, scenario: Scenario, trial: Trial) -> Text {
  causes = Causes.of_trial(study, scenario, trial)
  rises = history.rises(study, causes)
  calm_rises = history.rises(study, Causes { ..causes, has_eruptions: false })

  var out = csv.Writer.for_programs(',', line_ending: :lf)
  out.write_row(contribution_headings(study))
  for at, month in study.period.months() {
    out.write_cell("{month}")
    for contribution in rises[at].contributions() { out.write_cell("{contribution}") }
    out.write_cell("{rises[at].total}")
    out.write_cell("{calm_rises[at].total}")
    out.end_row()
  }

  out.take_text()
}

fn contribution_headings(study: Study) -> List<Text> {
  var headings: List<Text> = ["month", "expansion_mm"]
  for group in study.planet.glaciers { headings.push("glacier_{group.name}_mm") }
  headings.append(["land_water_mm", "total_mm", "total_without_eruptions_mm"])
  headings
}

pub fn budget(study: Study, scenario: Scenario, trial: Trial) -> Text {
  var out = csv.Writer.for_programs(',', line_ending: :lf)
  out.write_row(budget_headings(study))

  history.run(study, Causes.of_trial(study, scenario, trial), (drive, state) => {
    for cell in ["{drive.month}", fixed(drive.heating), fixed(drive.cooling)] {
      out.write_cell(cell)
    }

    for warming in study.planet.warmings(state) { out.write_cell(fixed(warming)) }
    heat = state.heat
    for joules in [heat.supplied, heat.radiated, heat.layers.sum(), heat.melting, heat.residual()] {
      out.write_cell("{joules}")
    }

    water = state.water
    for mm in [water.melted.sum(), water.land, water.ocean, water.residual()] {
      out.write_cell("{mm}")
    }

    out.end_row()
  })

  out.take_text()
}

fn budget_headings(study: Study) -> List<Text> {
  var headings: List<Text> = ["month", "heating_w_per_m2", "volcanic_cooling_w_per_m2"]
  for number in 1..=study.planet.ocean.layers.size { headings.push("layer_{number}_warming_k") }
  for account in ["supplied", "radiated", "in_ocean", "in_melting", "residual"] {
    headings.push("heat_{account}_j_per_m2")
  }

  for account in ["melted", "on_land", "in_ocean", "residual"] {
    headings.push("water_{account}_mm")
  }

  headings
}
