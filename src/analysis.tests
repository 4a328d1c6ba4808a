// What an analysis ignores, removes or refits, as it shows in the findings.
import random
import ./detection { Findings, run }
import ./fitter { NoLength }
import ./forcing
import ./helpers { month, random_analysis, random_study, short_study, steady_study }
import ./land
import ./plain
import ./study { Study }

test "any analysis's findings match the plain version's" (seed: Int) {
  var rng = random.new(seed)
  study = random_study(edit rng)
  chosen = random_analysis(study, edit rng)
  expected = plain.findings(study, chosen)
  if expected is none {
    expect fitter.check_length(chosen, study.missions) fails NoLength { .. }
  } else {
    expect fitter.check_length(chosen, study.missions) succeeds
  }

  expect (some(run(study, chosen)) catch NoLength(_) { none }) == expected
}

test "listing other analyses, in any order, changes nothing about this one" (seed: Int) {
  var rng = random.new(seed)
  study = random_study(edit rng)
  var listed =
    List.filled_by(3, at => Analysis { ..random_analysis(study, edit rng), name: "{at}" })
  chosen = ([standard] + listed)[rng.below(4)]
  alone = run(study, chosen) catch NoLength(_) { return }
  rng.shuffle(edit listed)
  crowded = Study { ..study, analyses: listed }
  expect run(crowded, crowded.analysis(chosen.name)) == alone
}

test "a record that's cut to begin in a gap counts the rest of the gap" {
  findings = run(short_study(1, 19), Analysis { name: "late", from: month("2001-03") })
  expect findings.record_from == month("2001-03")
  expect findings.lengths.map(length => length.measured_months) == [8, 20, 32]
}

test "removing a share of the swings or the eruptions is like having that much less of them" {
  study = short_study(30, 19)
  cleaner = Analysis { name: "x", remove_land_water_percent: 75.0, remove_eruptions_percent: 100.0 }
  quieter = Study {
    ..study,
    eruptions: [],
    land_water: study.land_water.map(swing => land.Swing {
      ..swing,
      spread_mm: swing.spread_mm / 4.0,
    }),
  }

  (cleaned, quiet) = (run(study, cleaner), run(quieter))
  for at, limit in cleaned.thresholds { expect (limit - quiet.thresholds[at]).abs() < 0.0001 }
  expect cleaned.outcomes[0].detections == quiet.outcomes[0].detections
  expect cleaned.outcomes[0].true_accelerations == run(study).outcomes[0].true_accelerations
}

test "a steady rise whose eruptions are all removed is never detected" {
  eruption = forcing.Eruption { month: month("2000-02"), cooling_w_per_m2: 3.0 }
  study = Study { ..steady_study(each(1.0, 1.5, 3.0)), eruptions: [eruption] }
  cleaner = Analysis { name: "x", remove_eruptions_percent: 100.0 }
  expect run(study).outcomes[0].detections.sum() > 0
  expect run(study, cleaner).outcomes[0].detections.sum() == 0
}

test "with fitted offsets, no mission's offset changes any result, apart from rounding" (
  seed: Int,
) {
  var rng = random.new(seed)
  study = random_study(edit rng)
  chosen = Analysis { ..random_analysis(study, edit rng), fit_offsets: true }
  shifted = study.missions.map(flown => Mission {
    ..flown,
    offset_mm: F64(rng.between(-10_000, 10_000)),
    offset_spread_mm: 10_000.0 * rng.float(),
  })

  before = run(study, chosen) catch NoLength(_) { return }
  after = run(Study { ..study, missions: shifted }, chosen)
  expect Findings { ..after, thresholds: before.thresholds } == before
  for at, limit in after.thresholds { expect (limit - before.thresholds[at]).abs() <= 0.0000001 }
}
