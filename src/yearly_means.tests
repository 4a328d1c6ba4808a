// The findings of analyses that fit yearly means.
import ./analysis { Analysis }
import ./detection { Findings, run }
import ./fit { Length }
import ./helpers { month, short_study, span, steady_study, without_heating }
import ./missions { Mission }

test "yearly means find nothing in a steady rise, though its years have months missing" {
  var study = steady_study(each(1.0, 1.5, 3.0))
  outages = [
    span("2000-01", "2000-01"),
    span("2002-12", "2004-08"),
    span("2006-06", "2006-06"),
    span("2007-04", "2007-12"),
  ]
  study.missions = [
    Mission { name: "a", flight: span("2000-01", "2009-03"), outages },
    Mission { name: "b", flight: span("2009-06", "2011-12") },
  ]

  chosen = Analysis { name: "x", yearly_means: true, fit_offsets: each(false, true) }
  outcome = run(study, chosen).outcomes[0]
  expect outcome.true_accelerations.all(found => found.abs() < 0.00001)
  expect outcome.detections == List.filled(10, Size(0))
}

test "no fitted offset gets into the mean of a year that two chains measure in" {
  study = short_study(20, 19)
  chosen = Analysis { name: "x", yearly_means: true, fit_offsets: true, from: month("1993-04") }

  // The ninth year has b's last month, and then c's first eleven.
  var split = copy study
  split.missions = [
    study.missions[0],
    Mission { ..study.missions[1], flight: span("1997-01", "2001-04") },
    Mission { ..study.missions[2], flight: span("2001-05", "2004-12") },
  ]

  var shifted = copy split
  shifted.missions = split.missions.map(flown => {
    Mission { ..flown, offset_mm: if flown.name == "c" { 5000.0 } else { -300.0 } }
  })

  (one, other) = (run(split, chosen), run(shifted, chosen))
  expect one.lengths[6] == Length { years: 9, measured_months: 108, points: 9 }
  expect Findings { ..other, thresholds: one.thresholds } == one
  for at, limit in other.thresholds { expect (limit - one.thresholds[at]).abs() <= 0.00000001 }
}

test "with only white noise, the thresholds for yearly means match the textbook's" {
  var study = without_heating(short_study(2000, 4000))
  study.land_water = []
  study.missions = [Mission { name: "a", flight: span("1993-01", "2004-12"), noise_mm: 2.0 }]
  findings = run(study, Analysis { name: "x", yearly_means: true })
  for at, length in findings.lengths {
    n = F64(length.years)
    error = 2.0 * (2.0 / 12.0.sqrt()) * (180.0 / (n * (n * n - 1.0) * (n * n - 4.0))).sqrt()
    expect (fit.float(findings.thresholds[at]) / error).is_near(1.645, 0.11)
  }

  // 5% is 100, and chance moves that by about 12.
  expect findings.false_alarms.all(count => 60 <= count <= 140)
}
