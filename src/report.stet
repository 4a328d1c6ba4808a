// Words the findings, for people or as CSV.
import csv
import unicode
import ./amounts { fixed }
import ./detection { Findings }
import ./fit
import ./study { Plan, Study }
import ./threshold

pub fn for_people(study: Study, findings: Findings) -> Text {
  plan = study.detection
  false_alarms = plain(plan.false_alarm_percent)
  var text = """
    How often acceleration is detected in a record that begins in {findings.record_from}
    Each rate is from {plan.trials.with_noun("trial", "trials")}. The thresholds allow {false_alarms}% false alarms,
    and come from {plan.threshold_trials.with_noun("other trial", "other trials")} with no acceleration.
    That's for one look at one length. Looking again each year raises more false alarms.

    {rates_table(plan, findings)}
    Record needed for the rate to reach {plain(plan.target_percent)}%:

    """
  for outcome in findings.outcomes {
    text.add("  {outcome.scenario}: {verdict(plan, findings.lengths, outcome.detections)}\n")
  }

  text
}

fn plain(percent: threshold.Percent) -> Text { percent.text().without_trailing_zeros() }

fn rates_table(plan: Plan, findings: Findings) -> Text {
  var headings: List<Text> = ["years", "months measured", "threshold mm/yr²", "false alarms"]
  headings.append(findings.outcomes.map(outcome => outcome.scenario))

  var rows: List<List<Text>> = [headings]
  for at, length in findings.lengths {
    var row: List<Text> = ["{length.years}", "{length.measured_months}"]
    row.push(fixed(fit.float(findings.thresholds[at])))
    row.push(percentage(findings.false_alarms[at], plan))
    for outcome in findings.outcomes { row.push(percentage(outcome.detections[at], plan)) }
    rows.push(row)
  }

  unicode.format_table(rows, List.filled(headings.size, unicode.Align.right))
}

// Rounds down, so that a rate that misses the target never appears to meet it.
fn percentage(count: Size, plan: Plan) -> Text {
  tenths = i128(count) * 1000 / plan.trials
  "{tenths / 10}.{tenths % 10}%"
}

// A rate can fall back after an eruption or a gap, so the first length that reaches the target may
// promise too much.
fn verdict(plan: Plan, lengths: [fit.Length], detections: [Size]) -> Text {
  first = reached_at(detections, plan) else return "not within {years(lengths[lengths.size - 1])}"

  settled = settles_at(detections, plan)
    else return "{years(lengths[first])}, but the rate falls back, and ends below the target"

  if settled == first { return years(lengths[first]) }
  "{years(lengths[first])}, but the rate falls back, and only holds from {years(lengths[settled])}"
}

fn years(length: fit.Length) -> Text { length.years.with_noun("year", "years") }

fn reaches_target(count: Size, plan: Plan) -> Bool {
  // In no study is a record called long enough for a rate of 1%, or one that false alarms may give.
  claim if result {
    100 * count > plan.trials
      and 100 * count * 10_000 > plan.false_alarm_percent.units * plan.trials
  }

  i128(count) * 1_000_000 >= i128(plan.target_percent.units) * plan.trials
}

// The first length whose rate meets the target.
fn reached_at(detections: [Size], plan: Plan) -> Size? {
  claim if result is some(first) {
    first < detections.size
      and meets_target(detections[first], plan)
      and every at in 0..first { not meets_target(detections[at], plan) }
  } else {
    every count in detections { not meets_target(count, plan) }
  }

  detections.find_where(count => reaches_target(count, plan))
}

// The first length from which every rate meets the target.
fn settles_at(detections: [Size], plan: Plan) -> Size? {
  claim if result is some(first) {
    first < detections.size
      and (every at in first..detections.size { meets_target(detections[at], plan) })
      and (first == 0 or not meets_target(detections[first - 1], plan))
  } else {
    detections.is_empty() or not meets_target(detections[detections.size - 1], plan)
  }

  last_miss = detections.find_last_where(count => not reaches_target(count, plan))

  after = (last_miss else -1) + 1
  if after < detections.size { after } else { none }
}

spec fn meets_target(count: Int, plan: Plan) -> Bool {
  100 * count * 10_000 >= plan.target_percent.units * plan.trials
}

pub fn as_csv(study: Study, findings: Findings) -> Text {
  trials = study.detection.trials
  var out = csv.Writer.for_programs(',', line_ending: :lf)
  out.write_row([
    "scenario",
    "years",
    "months_measured",
    "true_mm_per_yr2",
    "true_without_eruptions_mm_per_yr2",
    "threshold_mm_per_yr2",
    "trials",
    "false_alarms",
    "detections",
    "detection_rate",
  ])

  for outcome in findings.outcomes {
    for at, length in findings.lengths {
      out.write_row([
        outcome.scenario,
        "{length.years}",
        "{length.measured_months}",
        "{outcome.true_accelerations[at]}",
        "{outcome.without_eruptions[at]}",
        "{findings.thresholds[at]}",
        "{trials}",
        "{findings.false_alarms[at]}",
        "{outcome.detections[at]}",
        fixed(F64(outcome.detections[at]) / F64(trials)),
      ])
    }
  }

  out.take_text()
}

// The record that each scenario needs, as CSV. It takes each analysis's name and findings.
pub fn comparison(study: Study, by_analysis: [(Text, Findings)]) -> Text {
  var out = csv.Writer.for_programs(',', line_ending: :lf)
  out.write_row([
    "analysis",
    "scenario",
    "record_from",
    "longest_years",
    "reached_years",
    "holds_from_years",
  ])

  for (name, findings) in by_analysis {
    lengths = findings.lengths
    for outcome in findings.outcomes {
      out.write_row([
        name,
        outcome.scenario,
        "{findings.record_from}",
        "{lengths[lengths.size - 1].years}",
        years_or_empty(lengths, reached_at(outcome.detections, study.detection)),
        years_or_empty(lengths, settles_at(outcome.detections, study.detection)),
      ])
    }
  }

  out.take_text()
}

fn years_or_empty(lengths: [fit.Length], place: Size?) -> Text {
  place.map(at => "{lengths[at].years}") else ""
}
