import ./detection { Outcome }
import ./fit { Length }
import ./helpers { example, month }

fn study_of(trials: Size) -> Study { Study { ..example(), detection: Plan { trials } } }

fn findings() -> Findings {
  hot = Outcome {
    scenario: "hot",
    true_accelerations: [0.25, 0.125],
    without_eruptions: [0.5, 0.375],
    detections: [2699, 2700],
  }

  Findings {
    record_from: month("1993-01"),
    lengths: [
      Length { years: 1, measured_months: 12, points: 12 },
      Length { years: 2, measured_months: 20, points: 20 },
    ],
    thresholds: [1.5, 0.0625],
    false_alarms: [150, 141],
    outcomes: [hot, Outcome { ..hot, scenario: "mild", detections: [3000, 30] }],
  }
}

test "the report has a rate for each length and scenario, and the length needed" {
  expect for_people(study_of(3000), findings()) == """
    How often acceleration is detected in a record that begins in 1993-01
    Each rate is from 3,000 trials. The thresholds allow 5% false alarms,
    and come from 2,000 other trials with no acceleration.
    That's for one look at one length. Looking again each year raises more false alarms.

    years  months measured  threshold mm/yr²  false alarms    hot    mild
        1               12          1.500000          5.0%  89.9%  100.0%
        2               20          0.062500          4.7%  90.0%    1.0%

    Record needed for the rate to reach 90%:
      hot: 2 years
      mild: 1 year, but the rate falls back, and ends below the target

    """
}

test "the CSV has a row for each scenario and length" {
  expect as_csv(study_of(3000), findings()).lines()[1..] == [
    "hot,1,12,0.250000000,0.500000000,1.500000000,3000,150,2699,0.899667",
    "hot,2,20,0.125000000,0.375000000,0.062500000,3000,141,2700,0.900000",
    "mild,1,12,0.250000000,0.500000000,1.500000000,3000,150,3000,1.000000",
    "mild,2,20,0.125000000,0.375000000,0.062500000,3000,141,30,0.010000",
  ]
}

test "a comparison gives years and not places, and quotes a name that needs it" {
  later = Findings {
    ..findings(),
    lengths: [
      Length { years: 4, measured_months: 3, points: 3 },
      Length { years: 5, measured_months: 9, points: 9 },
    ],
  }

  expect comparison(study_of(3000), [("late, bare", later)]).lines()[1..]
    == [`"late, bare",hot,1993-01,5,5,5`, `"late, bare",mild,1993-01,5,4,`]
}

test "the verdict says when the target is reached, and whether it holds" {
  plan = Plan { trials: 100 }
  lengths = List.filled_by(4, at => Length { years: at + 2, measured_months: 3, points: 3 })
  expect verdict(plan, lengths, [90, 90, 90, 90]) == "2 years"
  expect verdict(plan, lengths, [0, 50, 89, 89]) == "not within 5 years"
  expect verdict(plan, lengths, [10, 95, 89, 90])
    == "3 years, but the rate falls back, and only holds from 5 years"
}

test "the report goes by the study's own rate and target" {
  plan = Plan { trials: 3000, false_alarm_percent: 0.25, target_percent: 1.5 }
  var found = findings()
  found.outcomes[1].detections = [3000, 45]
  text = for_people(Study { ..example(), detection: plan }, found)
  expect text.contains("The thresholds allow 0.25% false alarms")
  expect text.ends_with("reach 1.5%:\n  hot: 1 year\n  mild: 1 year\n")
}

test "whatever the plan, a report that promises a false alarm rate says it's for one look" (
  plan: Plan,
) {
  lines = for_people(Study { ..example(), detection: plan }, findings()).lines()
  promise = lines.find_where(line => line.ends_with("with no acceleration."))
    else panic("the report says where its thresholds come from")
  expect lines[promise + 1].starts_with("That's for one look at one length.")
}

test "a rate is a share of the counted trials, however many set the thresholds" {
  study = Study { ..example(), detection: Plan { trials: 3000, threshold_trials: each(19, 9000) } }
  expect for_people(study, findings()).lines()[6].ends_with("5.0%  89.9%  100.0%")
  expect as_csv(study, findings()).lines()[1].ends_with(",3000,150,2699,0.899667")
}

test "a threshold has a minus sign only if it isn't printed as zero" {
  found = Findings { ..findings(), thresholds: [-0.000000499, -0.000000501] }
  expect for_people(study_of(3000), found).lines()[6..8] == [
    "    1               12          0.000000          5.0%  89.9%  100.0%",
    "    2               20         -0.000001          4.7%  90.0%    1.0%",
  ]
}
