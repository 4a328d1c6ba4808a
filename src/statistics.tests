// False alarms and detections come at the rates that theory gives.
import ./analysis { Analysis }
import ./detection { run }
import ./fit
import ./helpers { short_study, span, without_heating }
import ./missions { Mission }
import ./threshold

test "with nothing to find, alarms come at the asked rate despite swings, gaps and offsets" {
  findings = run(without_heating(short_study(3000, 3000)))

  // 5% is 150, and chance moves that by about 17.
  expect findings.lengths.size == 12
  expect findings.false_alarms.all(count => 95 <= count <= 205)
  expect findings.outcomes[0].detections.all(count => 95 <= count <= 205)

  // The threshold's own trials would give 149 at every length.
  expect Set.of(findings.false_alarms).size > 1
  expect findings.false_alarms != findings.outcomes[0].detections
}

test "with fitted offsets, alarms come at the asked rate despite swings and gaps" {
  chosen = Analysis { name: "x", fit_offsets: true, remove_land_water_percent: 50.0 }
  findings = run(without_heating(short_study(2000, 2000)), chosen)

  // 5% is 100, and chance moves that by about 14.
  expect findings.false_alarms.all(count => 55 <= count <= 145)
  expect findings.outcomes[0].detections.all(count => 55 <= count <= 145)
}

test "the study's own false alarm rate is the one that's met" {
  (false_alarm_percent, expected, slack): (threshold.Percent, Int, Int) =
    each((1, 20, 20), (25, 500, 85))
  var study = without_heating(short_study(2000, 2000))
  study.missions = study.missions[..1]
  study.detection.false_alarm_percent = false_alarm_percent

  // The slack is about three times what chance moves each count by.
  expect run(study).false_alarms.all(count => (count - expected).abs() < slack)
}

test "the counted trials don't set their own thresholds" {
  findings = run(without_heating(short_study(199, 199)))

  // If they did, exactly 9 would pass at every length.
  expect findings.outcomes[0].detections.any(count => count != 9)
  expect findings.false_alarms.any(count => count != 9)
}

test "with only white noise, thresholds and detection rates match the textbook's" {
  var study = short_study(4000, 4000)
  study.land_water = []
  study.eruptions = []
  study.missions = [Mission { name: "a", flight: span("1993-01", "2004-12"), noise_mm: 2.0 }]
  findings = run(study)
  outcome = findings.outcomes[0]
  for at, length in findings.lengths {
    n = F64(length.years * 12)
    error = 2.0 * 144.0 * 2.0 * (180.0 / (n * (n * n - 1.0) * (n * n - 4.0))).sqrt()
    limit = fit.float(findings.thresholds[at])
    expect (limit / error).is_near(1.645, 0.11)

    shortfall = (limit - fit.float(outcome.true_accelerations[at])) / error
    expect (F64(outcome.detections[at]) / 4000.0).is_near(
      (shortfall / 2.0.sqrt()).erfc() / 2.0,
      0.025,
    )
  }

  expect outcome.detections[0] < 400 and outcome.detections[11] > 3000
}
