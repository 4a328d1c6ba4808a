// The commands detect and compare, with fits to monthly heights.
import json
import server/scenarios { CommandResult, run_command }
import ../fit
import ../helpers { Sheet, example }
import ../main { with_tool }
import ../sketch { Sketch, calm, eruption, mission, ramp, refitted }
import ../study { Plan, Study }

test "detect reports on every scenario, as text or CSV" with scenarios {
  input = json.encode(Study { ..example(), detection: Plan { trials: 40, threshold_trials: 40 } })

  with_tool(() => {
    text = run_command("detect -", input: input).stdout
    expect text.contains("false alarms    high  middle")
      and text.contains("  held: not within 50 years\n")
    expect run_command("detect - --csv", input: input).stdout.lines().size == 1 + 3 * 50
  })
}

test "observe prints the very trials that detect counts" with scenarios {
  input = json.encode(Study { ..example(), detection: Plan { trials: 5, threshold_trials: 19 } })

  with_tool(() => {
    var counts = List.filled(50, 0)
    found = Sheet(run_command("detect - --csv", input: input).stdout)
    for number in 1..=5 {
      seen = Sheet(run_command("observe - --scenario middle --trial {number}", input: input).stdout)
      heights = List.filled_by(600, row => seen.cell(row, "record_mm").to_float())
      for at, acceleration in fit.accelerations(heights, :monthly_heights) {
        if fit.float(acceleration) > found.number(at, "threshold_mm_per_yr2") { counts[at] += 1 }
      }
    }

    expect counts.any(count => 0 < count < 5)
    for at, count in counts {
      expect found.cell(50 + at, "scenario") == "middle"
      expect found.cell(50 + at, "detections") == "{count}"
    }
  })
}

test "a late start puts no step in any of detect's trials" with scenarios {
  input = Sketch {
    to: "2001-12",
    missions: [
      mission("a", "2000-01", "2000-09", offset_mm: 0.0),
      mission("b", "2000-06", "2001-12", offset_mm: 75.0, outages: [("2000-06", "2000-09")]),
      mission("c", "2000-08", "2001-02", offset_mm: -20.0),
    ],
  }.json()

  with_tool(() => {
    expect run_command("detect - --csv", input: input).stdout.lines()[1..] == [
      "calm,1,12,0.000000000,0.000000000,0.000000000,20,0,0,0.000000",
      "calm,2,24,0.000000000,0.000000000,0.000000000,20,0,0,0.000000",
    ]
  })
}

test "an analysis ignores readings in its ages, ties and lengths" with scenarios {
  input = Sketch {
    to: "2003-12",
    scenarios: [ramp("2004-01", 8.0)],
    missions: [
      mission("a", "2000-01", "2001-02", offset_mm: 4.0, outages: [("2000-06", "2000-09")]),
      mission("b", "2000-03", "2001-10", offset_mm: 75.0),
      mission("c", "2001-09", "2003-12", offset_mm: -20.0),
      mission("d", "2002-01", "2002-09", offset_mm: 60.0),
    ],
    analyses: [`{"name": "late", "from": "2000-07", "leave_out": ["c"]}`],
  }.json()

  with_tool(() => {
    expect run_command("detect - --analysis late --csv", input: input).stdout == """
      scenario,years,months_measured,true_mm_per_yr2,true_without_eruptions_mm_per_yr2,threshold_mm_per_yr2,trials,false_alarms,detections,detection_rate
      ramp,1,12,3.320156931,3.320156931,0.000000000,20,0,20,1.000000
      ramp,2,22,2.937143084,2.937143084,-19.364533883,20,0,20,1.000000

      """
    expect run_command("detect - --analysis late", input: input).stdout == """
      Analysis: late
      How often acceleration is detected in a record that begins in 2000-07
      Each rate is from 20 trials. The thresholds allow 5% false alarms,
      and come from 19 other trials with no acceleration.
      That's for one look at one length. Looking again each year raises more false alarms.

      years  months measured  threshold mm/yr²  false alarms    ramp
          1               12          0.000000          0.0%  100.0%
          2               22        -19.364534          0.0%  100.0%

      Record needed for the rate to reach 90%:
        ramp: 1 year

      """
  })
}

test "what's removed leaves the trials, and stays in the true accelerations" with scenarios {
  input = Sketch {
    to: "2002-12",
    scenarios: [calm, ramp("2004-01", 8.0)],
    eruptions: [eruption("2000-04", 3.0)],
    land_water: [`{"spread_mm": 3, "memory_months": 12}`],
    missions: [mission("a", "2000-01", "2002-12")],
    analyses: [
      `{"name": "clean", "remove_land_water_percent": 100, "remove_eruptions_percent": 100}`,
    ],
  }.json()

  with_tool(() => {
    expect run_command("detect - --csv --analysis clean", input: input).stdout.lines()[1..] == [
      "calm,1,12,0.322083548,0.000000000,0.000000000,20,0,0,0.000000",
      "calm,2,24,2.850864549,0.000000000,0.000000000,20,0,0,0.000000",
      "calm,3,36,2.088204346,0.000000000,0.000000000,20,0,0,0.000000",
      "ramp,1,12,4.098255536,3.776175800,0.000000000,20,0,20,1.000000",
      "ramp,2,24,6.182819113,3.331954127,0.000000000,20,0,20,1.000000",
      "ramp,3,36,5.035137647,2.946933304,0.000000000,20,0,20,1.000000",
    ]
  })
}

test "fitted offsets leave no step, and a length waits for a chain of three months" with scenarios {
  input = Sketch {
    to: "2003-12",
    scenarios: [calm, ramp("2004-01", 8.0)],
    missions: [
      mission("a", "2000-01", "2002-04", offset_mm: 10.0, spread_mm: 10.0, outages: [
        ("2000-03", "2000-12"),
        ("2001-07", "2002-02"),
      ]),
      mission("b", "2000-06", "2002-12", offset_mm: 75.0, spread_mm: 10.0, outages: [
        ("2000-08", "2001-06"),
        ("2002-01", "2002-07"),
      ]),
      mission("c", "2002-04", "2002-08", offset_mm: -20.0),
      mission("d", "2003-03", "2003-12", offset_mm: 40.0, spread_mm: 10.0),
    ],
    analyses: [
      refitted,
      `{"name": "brief", "fit_offsets": true, "leave_out": ["b", "d"], "from": "2002-01"}`,
    ],
  }.json()

  with_tool(() => {
    expect run_command("detect - --analysis refit --csv", input: input).stdout.lines()[1..] == [
      "calm,2,16,0.000000000,0.000000000,0.000000000,20,0,0,0.000000",
      "calm,3,26,0.000000000,0.000000000,0.000000000,20,0,0,0.000000",
      "calm,4,36,0.000000000,0.000000000,0.000000000,20,0,0,0.000000",
      "ramp,2,16,3.339609333,3.339609333,0.000000000,20,0,20,1.000000",
      "ramp,3,26,2.941579616,2.941579616,0.000000000,20,0,20,1.000000",
      "ramp,4,36,2.692024785,2.692024785,0.000000000,20,0,20,1.000000",
    ]

    expect run_command("detect - --analysis brief", input: input) == CommandResult {
      exit_code: 1,
      stderr: "searise: the analysis brief has no length: "
        + "the record needs a whole year, and three measured months in one chain\n",
    }
  })
}

test "compare has a row for each analysis and scenario, in order" with scenarios {
  input = Sketch {
    to: "2005-12",
    scenarios: [calm, ramp("2006-01", 3.0)],
    eruptions: [eruption("2001-07", 3.0)],
    missions: [
      mission("a", "2000-01", "2003-06", offset_mm: 5.0),
      mission("b", "2002-07", "2005-12", offset_mm: 30.0),
    ],
    analyses: [
      `{"name": "no eruptions", "remove_eruptions_percent": 100}`,
      `{"name": "half", "remove_eruptions_percent": 50}`,
      `{"name": "only b", "leave_out": ["a"], "fit_offsets": true}`,
      `{"name": "early", "leave_out": ["b"], "from": "1990-01"}`,
    ],
  }.json()

  with_tool(() => {
    expect run_command("compare -", input: input).stdout == """
      analysis,scenario,record_from,longest_years,reached_years,holds_from_years
      standard,calm,2000-01,6,4,4
      standard,ramp,2000-01,6,1,4
      no eruptions,calm,2000-01,6,,
      no eruptions,ramp,2000-01,6,1,1
      half,calm,2000-01,6,4,4
      half,ramp,2000-01,6,1,3
      only b,calm,2002-07,3,1,1
      only b,ramp,2002-07,3,1,1
      early,calm,2000-01,3,,
      early,ramp,2000-01,3,1,

      """
  })
}
