// The tables that have a row for each month, as CSV.
import csv
import ./forcing { Scenario }
import ./study { Study }

fn fixed(number: F64) -> Text { number.to_fixed(6) }

pub fn budget(study: Study, scenario: Scenario) -> Text {
  var out = csv.Writer.for_programs(',', line_ending: :lf)
  out.write_row(["month", "heating_w_per_m2", "volcanic_cooling_w_per_m2"])
  for month in study.period.months() {
    cooling = forcing.cooling_in(study.eruptions, month)
    out.write_row(["{month}", fixed(scenario.heating_in(month)), fixed(cooling)])
  }

  out.take_text()
}
