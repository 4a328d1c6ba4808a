// The tables that have a row for each month, as CSV. Each draws only for the trial that it's given.
import csv
import ./amounts { fixed }
import ./forcing { Scenario }
import ./history { Causes }
import ./missions
import ./record
import ./study { Study }
import ./trial { Trial }

fn fixed_or_empty(number: F64?) -> Text { number.map(known => fixed(known)) else "" }

pub fn contributions(study: Study, scenario: Scenario, trial: Trial) -> Text {
  claim before Trial.generator(owner, _, _) { owner == trial }

  causes = Causes.of_trial(study, scenario, trial)
  rises = history.rises(study, causes)
  calm_rises = history.rises(study, Causes { ..causes, has_eruptions: false })

  var out = csv.Writer.for_programs(',', line_ending: :lf)
  out.write_row(contribution_headings(study))
  for at, month in study.period.months() {
    out.write_cell("{month}")
    for contribution in rises[at].contributions() { out.write_cell("{contribution}") }
    out.write_cell("{rises[at].total}")
    out.write_cell("{calm_rises[at].total}")
    out.end_row()
  }

  out.take_text()
}

fn contribution_headings(study: Study) -> List<Text> {
  var headings: List<Text> = ["month", "expansion_mm"]
  for group in study.planet.glaciers { headings.push("glacier_{group.name}_mm") }
  headings.append(["land_water_mm", "total_mm", "total_without_eruptions_mm"])
  headings
}

pub fn budget(study: Study, scenario: Scenario, trial: Trial) -> Text {
  claim before Trial.generator(owner, _, _) { owner == trial }

  var out = csv.Writer.for_programs(',', line_ending: :lf)
  out.write_row(budget_headings(study))

  history.run(study, Causes.of_trial(study, scenario, trial), (drive, state) => {
    for cell in ["{drive.month}", fixed(drive.heating), fixed(drive.cooling)] {
      out.write_cell(cell)
    }

    for warming in study.planet.warmings(state) { out.write_cell(fixed(warming)) }
    heat = state.heat
    for joules in [heat.supplied, heat.radiated, heat.layers.sum(), heat.melting, heat.residual()] {
      out.write_cell("{joules}")
    }

    water = state.water
    for mm in [water.melted.sum(), water.land, water.ocean, water.residual()] {
      out.write_cell("{mm}")
    }

    out.end_row()
  })

  out.take_text()
}

fn budget_headings(study: Study) -> List<Text> {
  var headings: List<Text> = ["month", "heating_w_per_m2", "volcanic_cooling_w_per_m2"]
  for number in 1..=study.planet.ocean.layers.size { headings.push("layer_{number}_warming_k") }
  for account in ["supplied", "radiated", "in_ocean", "in_melting", "residual"] {
    headings.push("heat_{account}_j_per_m2")
  }

  for account in ["melted", "on_land", "in_ocean", "residual"] {
    headings.push("water_{account}_mm")
  }

  headings
}

pub fn observations(study: Study, scenario: Scenario, trial: Trial) -> Text {
  claim before Trial.generator(owner, _, _) { owner == trial }

  months = study.record_span().months()
  rises = history.rises(study, Causes.of_trial(study, scenario, trial))
  sea = study.in_record(rises).map(rise => amounts.float_mm(rise.total))
  instruments = missions.instruments(study.missions, trial)

  var out = csv.Writer.for_programs(',', line_ending: :lf)
  out.write_row(observation_headings(study))
  for at, seen in record.observe(study.missions, months, sea, trial) {
    measuring = study.missions.filter(mission => mission.is_measuring(months[at]))
    out.write_cell("{months[at]}")
    out.write_cell(measuring.map(mission => mission.name).join("+"))
    out.write_cell(fixed(sea[at]))
    out.write_cell(fixed_or_empty(seen.height))
    for place, reading in seen.readings {
      out.write_cell(fixed_or_empty(reading))
      out.write_cell(fixed_or_empty(reading.map(_ => instruments[place].offset_mm)))
    }

    out.end_row()
  }

  out.take_text()
}

fn observation_headings(study: Study) -> List<Text> {
  var headings: List<Text> = ["month", "missions", "true_mm", "record_mm"]
  for mission in study.missions {
    headings.append(["reading_{mission.name}_mm", "offset_{mission.name}_mm"])
  }

  headings
}
