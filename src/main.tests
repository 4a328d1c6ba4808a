// These tests run the real main on a simulated machine.
import server/scenarios { CommandResult, run_command, start_command }
import ./analysis { Analysis }
import ./fit
import ./helpers { Sheet, example, month }
import ./sketch {
  Sketch, calm, eruption, layer, mission, one_year, ramp, refitted, scenario, yearly,
}
import ./study { Plan }

// Three months with no feedback, missions or plan. `with_tool` puts it in small.json.
pub const small = Sketch {
  to: "2000-03",
  feedback: 0.0,
  scenarios: [scenario("flat", [("2000-01", 2.0)]), scenario("none", [("2000-01", 0.0)])],
  detection: none,
}

const too_short = "the record needs a whole year, and three measured months"

pub fn with_tool(scene: fn()) {
  scenarios.run(main, autostart: false, files: [("small.json", small.json())], scene)
}

test "budget uses the first scenario unless one is named" with scenarios {
  with_tool(() => {
    expect run_command("budget small.json").stdout
      .contains("\n2000-03,2.000000,0.000000,0.108408,15778800,0,15778800,0,0,")
    expect run_command("budget - --scenario none", input: small.json()).stdout
      .contains("\n2000-03,0.000000,0.000000")
  })
}

test "history prints each contribution and the total" with scenarios {
  with_tool(() => {
    // Each month's 5,259,600 joules raise the sea by 2e-4 / (4.1e6 * 0.71) metres apiece.
    expect run_command("history small.json").stdout == """
      month,expansion_mm,land_water_mm,total_mm,total_without_eruptions_mm
      2000-01,0.361360,0.000000,0.361360,0.361360
      2000-02,0.722721,0.000000,0.722721,0.722721
      2000-03,1.084081,0.000000,1.084081,1.084081

      """
  })
}

test "the example is a study, and its trials differ but repeat" with scenarios {
  with_tool(() => {
    input = run_command("example").stdout
    first = run_command("history -", input: input)
    expect first.exit_code == 0
    expect run_command("history - --trial 1", input: input) == first
    expect run_command("history - --trial 2", input: input).stdout != first.stdout
  })
}

test "detect reports on every scenario, as text or CSV" with scenarios {
  input = json.encode(Study { ..example(), detection: Plan { trials: 40, threshold_trials: 40 } })

  with_tool(() => {
    text = run_command("detect -", input: input).stdout
    expect text.contains("false alarms    high  middle")
      and text.contains("  held: not within 50 years\n")
    expect run_command("detect - --csv", input: input).stdout.lines().size == 1 + 3 * 50
  })
}

test "observe prints the very trials that detect counts" with scenarios {
  input = json.encode(Study { ..example(), detection: Plan { trials: 5, threshold_trials: 19 } })

  with_tool(() => {
    var counts = List.filled(50, 0)
    found = Sheet(run_command("detect - --csv", input: input).stdout)
    for number in 1..=5 {
      seen = Sheet(run_command("observe - --scenario middle --trial {number}", input: input).stdout)
      heights = List.filled_by(600, row => seen.cell(row, "record_mm").to_float())
      for at, acceleration in fit.accelerations(heights, :monthly_heights) {
        if fit.float(acceleration) > found.number(at, "threshold_mm_per_yr2") { counts[at] += 1 }
      }
    }

    expect counts.any(count => 0 < count < 5)
    for at, count in counts {
      expect found.cell(50 + at, "scenario") == "middle"
      expect found.cell(50 + at, "detections") == "{count}"
    }
  })
}

test "history, budget and observe show one sea for one scenario and trial" with scenarios {
  with_tool(() => {
    [heights, budgets, seen] = ["history", "budget", "observe"].map(command => {
      Sheet(run_command("{command} - --scenario held --trial 3", input: study.example).stdout)
    }) else panic("there are three")

    for row in 0..600 {
      month = 93 * 12 + row
      expect heights.cell(month, "total_mm") == seen.cell(row, "true_mm")
      expect heights.number(month, "land_water_mm") == -budgets.number(month, "water_on_land_mm")
      expect budgets.cell(month, "heating_w_per_m2") == "1.300000"
    }
  })
}

test "each kind of mistake has its message and exit code" with scenarios {
  backward = Sketch { to: "1999-12" }
  brief = Sketch { to: "2000-03", missions: [mission("a", "2000-01", "2000-03")] }
  with_tool(() => {
    expect run_command("budget x")
      == CommandResult { exit_code: 2, stderr: "searise: \"x\": no such file or folder\n" }
    expect run_command("budget small.json --scenario hot") == CommandResult {
      exit_code: 2,
      stderr: "searise: no scenario is named hot. There's flat, none\n",
    }

    expect run_command("budget -", input: backward.json()) == CommandResult {
      exit_code: 1,
      stderr: "searise: invalid study: \"period\": ends before it begins\n",
    }

    expect run_command("observe small.json")
      == CommandResult { exit_code: 1, stderr: "searise: the study has no missions\n" }
    expect run_command("detect -", input: brief.json()) == CommandResult {
      exit_code: 1,
      stderr: "searise: the record needs a whole year, and three measured months\n",
    }

    expect run_command("history small.json --trial 0").exit_code == 2
    expect run_command("--help").stdout.contains("usage")
  })
}

test "help is printed whole, and is no error" with scenarios {
  with_tool(() => {
    stdout = """
      usage: searise detect [options] STUDY
      report how often acceleration is detected
        --analysis NAME  which analysis (default: standard)
        --csv            print CSV, with counts and true accelerations
        -h, --help

      """
    expect run_command("detect --help") == CommandResult { stdout }
  })
}

test "a reader that goes away ends the tool with 141" with scenarios {
  with_tool(() => {
    process = start_command(each("budget small.json", "--help"))
    process.close_output()
    expect process.wait_for_exit(1m) == 141
  })
}

test "a mission that begins with outages is tied to one that measured before it" with scenarios {
  input = Sketch {
    missions: [
      mission("a", "2000-01", "2000-03", offset_mm: 0.0),
      mission("b", "2000-02", "2000-08", offset_mm: 75.0, outages: [
        ("2000-04", "2000-04"),
        ("2000-02", "2000-03"),
      ]),
      mission("c", "2000-03", "2000-06", offset_mm: -20.0),
    ],
  }.json()

  with_tool(() => {
    expect run_command("observe -", input: input).stdout == """
      month,missions,true_mm,record_mm,reading_a_mm,offset_a_mm,reading_b_mm,offset_b_mm,reading_c_mm,offset_c_mm
      2000-01,a,0.000000,0.000000,0.000000,0.000000,,,,
      2000-02,a,0.000000,0.000000,0.000000,0.000000,,,,
      2000-03,a+c,0.000000,0.000000,0.000000,0.000000,,,-20.000000,-20.000000
      2000-04,c,0.000000,0.000000,,,,,-20.000000,-20.000000
      2000-05,b+c,0.000000,0.000000,,,75.000000,75.000000,-20.000000,-20.000000
      2000-06,b+c,0.000000,0.000000,,,75.000000,75.000000,-20.000000,-20.000000
      2000-07,b,0.000000,0.000000,,,75.000000,75.000000,,
      2000-08,b,0.000000,0.000000,,,75.000000,75.000000,,

      """
  })
}

test "a later outage doesn't change a mission's age, and no month is revised" with scenarios {
  input = Sketch {
    missions: [
      mission("a", "2000-01", "2000-04", offset_mm: 0.0, outages: [("2000-02", "2000-03")]),
      mission("b", "2000-02", "2000-06", offset_mm: 75.0),
    ],
  }.json()

  with_tool(() => {
    expect run_command("observe -", input: input).stdout == """
      month,missions,true_mm,record_mm,reading_a_mm,offset_a_mm,reading_b_mm,offset_b_mm
      2000-01,a,0.000000,0.000000,0.000000,0.000000,,
      2000-02,b,0.000000,75.000000,,,75.000000,75.000000
      2000-03,b,0.000000,75.000000,,,75.000000,75.000000
      2000-04,a+b,0.000000,0.000000,0.000000,0.000000,75.000000,75.000000
      2000-05,b,0.000000,0.000000,,,75.000000,75.000000
      2000-06,b,0.000000,0.000000,,,75.000000,75.000000

      """
  })
}

test "a late start puts no step in any of detect's trials" with scenarios {
  input = Sketch {
    to: "2001-12",
    missions: [
      mission("a", "2000-01", "2000-09", offset_mm: 0.0),
      mission("b", "2000-06", "2001-12", offset_mm: 75.0, outages: [("2000-06", "2000-09")]),
      mission("c", "2000-08", "2001-02", offset_mm: -20.0),
    ],
  }.json()

  with_tool(() => {
    expect run_command("detect - --csv", input: input).stdout.lines()[1..] == [
      "calm,1,12,0.000000000,0.000000000,0.000000000,20,0,0,0.000000",
      "calm,2,24,0.000000000,0.000000000,0.000000000,20,0,0,0.000000",
    ]
  })
}

test "budget prints a faint cooling as a zero with no sign" with scenarios {
  input = Sketch {
    to: "2000-02",
    layers: [layer(50.0, 2e-4), layer(3000.0, 1e-4)],
    scenarios: [scenario("faint", [("2000-01", -0.1)])],
  }.json()

  with_tool(() => {
    expect run_command("budget -", input: input).stdout.lines()[1..] == [
      "2000-01,-0.100000,0.000000,-0.001763,0.000000,-262980,-5562,-257418,0,0,0.000000,0.000000,0.000000,0.000000",
      "2000-02,-0.100000,0.000000,-0.003482,0.000000,-525960,-16550,-509410,0,0,0.000000,0.000000,0.000000,0.000000",
    ]
    expect not run_command("budget -", input: study.example).stdout.contains("-0.000000")
  })
}

test "observe prints a tiny offset with no sign, and keeps the list's order" with scenarios {
  input = Sketch {
    missions: [
      mission("a", "2000-01", "2000-04", offset_mm: 10.0, outages: [("2000-01", "2000-02")]),
      mission("b", "2000-02", "2000-03", offset_mm: -1e-7),
      mission("dud", "2000-02", "2000-03", offset_mm: 500.0, outages: [("2000-02", "2000-03")]),
      mission("c", "2000-05", "2000-07", offset_mm: 30.0, outages: [("2000-05", "2000-05")]),
      mission("d", "2000-06", "2000-08", offset_mm: -40.0),
    ],
  }.json()

  with_tool(() => {
    expect run_command("observe -", input: input).stdout == """
      month,missions,true_mm,record_mm,reading_a_mm,offset_a_mm,reading_b_mm,offset_b_mm,reading_dud_mm,offset_dud_mm,reading_c_mm,offset_c_mm,reading_d_mm,offset_d_mm
      2000-01,,0.000000,,,,,,,,,,,
      2000-02,b,0.000000,0.000000,,,0.000000,0.000000,,,,,,
      2000-03,a+b,0.000000,0.000000,10.000000,10.000000,0.000000,0.000000,,,,,,
      2000-04,a,0.000000,0.000000,10.000000,10.000000,,,,,,,,
      2000-05,,0.000000,,,,,,,,,,,
      2000-06,c+d,0.000000,30.000000,,,,,,,30.000000,30.000000,-40.000000,-40.000000
      2000-07,c+d,0.000000,30.000000,,,,,,,30.000000,30.000000,-40.000000,-40.000000
      2000-08,d,0.000000,30.000000,,,,,,,,,-40.000000,-40.000000

      """
  })
}

test "every command that reads a study refuses more than a million trials" with scenarios {
  field = each("trials", "threshold_trials")
  input = Sketch { ..one_year, detection: "\{\"{field}\": 1000001}" }.json()

  with_tool(() => {
    for command in ["history", "budget", "observe", "detect", "compare"] {
      expect run_command("{command} -", input: input) == CommandResult {
        exit_code: 1,
        stderr: "searise: invalid study: \"detection.{field}\": must be from 1 to 1000000\n",
      }
    }
  })
}

test "every command refuses a target that's a fraction, or that false alarms reach" with scenarios {
  plan = each(
    `{"target_percent": 0.9}`,
    `{"target_percent": 0.9, "false_alarm_percent": 0.05}`,
    `{"target_percent": 1, "false_alarm_percent": 0.05}`,
    `{"target_percent": 0.99865}`,
    `{"target_percent": 0}`,
    `{"target_percent": 1e-9}`,
    `{"target_percent": 5}`,
    `{"false_alarm_percent": 90}`,
  )

  input = Sketch { ..one_year, detection: plan }.json()
  with_tool(() => {
    for command in ["history", "budget", "observe", "detect", "compare"] {
      refusal = run_command("{command} -", input: input)
      expect refusal.exit_code == 1 and refusal.stdout == ""
      for part in ["target_percent", "above 1 and above false_alarm_percent", "90% is written 90"] {
        expect refusal.stderr.contains(part)
      }
    }
  })
}

test "--trial can go past the cap on a study's trials" with scenarios {
  input = Sketch {
    missions: [mission("a", "2000-01", "2000-02", offset_mm: 5.0)],
    detection: `{"trials": 1000000, "threshold_trials": 1000000}`,
  }.json()

  with_tool(() => {
    expect run_command("observe - --trial 1000001", input: input).stdout == """
      month,missions,true_mm,record_mm,reading_a_mm,offset_a_mm
      2000-01,a,0.000000,5.000000,5.000000,5.000000
      2000-02,a,0.000000,5.000000,5.000000,5.000000

      """
  })
}

test "an analysis ignores readings in its ages, ties and lengths" with scenarios {
  input = Sketch {
    to: "2003-12",
    scenarios: [ramp("2004-01", 8.0)],
    missions: [
      mission("a", "2000-01", "2001-02", offset_mm: 4.0, outages: [("2000-06", "2000-09")]),
      mission("b", "2000-03", "2001-10", offset_mm: 75.0),
      mission("c", "2001-09", "2003-12", offset_mm: -20.0),
      mission("d", "2002-01", "2002-09", offset_mm: 60.0),
    ],
    analyses: [`{"name": "late", "from": "2000-07", "leave_out": ["c"]}`],
  }.json()

  with_tool(() => {
    expect run_command("detect - --analysis late --csv", input: input).stdout == """
      scenario,years,months_measured,true_mm_per_yr2,true_without_eruptions_mm_per_yr2,threshold_mm_per_yr2,trials,false_alarms,detections,detection_rate
      ramp,1,12,3.320156931,3.320156931,0.000000000,20,0,20,1.000000
      ramp,2,22,2.937143084,2.937143084,-19.364533883,20,0,20,1.000000

      """
    expect run_command("detect - --analysis late", input: input).stdout == """
      Analysis: late
      How often acceleration is detected in a record that begins in 2000-07
      Each rate is from 20 trials. The thresholds allow 5% false alarms,
      and come from 19 other trials with no acceleration.
      That's for one look at one length. Looking again each year raises more false alarms.

      years  months measured  threshold mm/yr²  false alarms    ramp
          1               12          0.000000          0.0%  100.0%
          2               22        -19.364534          0.0%  100.0%

      Record needed for the rate to reach 90%:
        ramp: 1 year

      """
  })
}

test "what's removed leaves the trials, and stays in the true accelerations" with scenarios {
  input = Sketch {
    to: "2002-12",
    scenarios: [calm, ramp("2004-01", 8.0)],
    eruptions: [eruption("2000-04", 3.0)],
    land_water: [`{"spread_mm": 3, "memory_months": 12}`],
    missions: [mission("a", "2000-01", "2002-12")],
    analyses: [
      `{"name": "clean", "remove_land_water_percent": 100, "remove_eruptions_percent": 100}`,
    ],
  }.json()

  with_tool(() => {
    expect run_command("detect - --csv --analysis clean", input: input).stdout.lines()[1..] == [
      "calm,1,12,0.322083548,0.000000000,0.000000000,20,0,0,0.000000",
      "calm,2,24,2.850864549,0.000000000,0.000000000,20,0,0,0.000000",
      "calm,3,36,2.088204346,0.000000000,0.000000000,20,0,0,0.000000",
      "ramp,1,12,4.098255536,3.776175800,0.000000000,20,0,20,1.000000",
      "ramp,2,24,6.182819113,3.331954127,0.000000000,20,0,20,1.000000",
      "ramp,3,36,5.035137647,2.946933304,0.000000000,20,0,20,1.000000",
    ]
  })
}

test "fitted offsets leave no step, and a length waits for a chain of three months" with scenarios {
  input = Sketch {
    to: "2003-12",
    scenarios: [calm, ramp("2004-01", 8.0)],
    missions: [
      mission("a", "2000-01", "2002-04", offset_mm: 10.0, spread_mm: 10.0, outages: [
        ("2000-03", "2000-12"),
        ("2001-07", "2002-02"),
      ]),
      mission("b", "2000-06", "2002-12", offset_mm: 75.0, spread_mm: 10.0, outages: [
        ("2000-08", "2001-06"),
        ("2002-01", "2002-07"),
      ]),
      mission("c", "2002-04", "2002-08", offset_mm: -20.0),
      mission("d", "2003-03", "2003-12", offset_mm: 40.0, spread_mm: 10.0),
    ],
    analyses: [
      refitted,
      `{"name": "brief", "fit_offsets": true, "leave_out": ["b", "d"], "from": "2002-01"}`,
    ],
  }.json()

  with_tool(() => {
    expect run_command("detect - --analysis refit --csv", input: input).stdout.lines()[1..] == [
      "calm,2,16,0.000000000,0.000000000,0.000000000,20,0,0,0.000000",
      "calm,3,26,0.000000000,0.000000000,0.000000000,20,0,0,0.000000",
      "calm,4,36,0.000000000,0.000000000,0.000000000,20,0,0,0.000000",
      "ramp,2,16,3.339609333,3.339609333,0.000000000,20,0,20,1.000000",
      "ramp,3,26,2.941579616,2.941579616,0.000000000,20,0,20,1.000000",
      "ramp,4,36,2.692024785,2.692024785,0.000000000,20,0,20,1.000000",
    ]

    expect run_command("detect - --analysis brief", input: input) == CommandResult {
      exit_code: 1,
      stderr: "searise: the analysis brief has no length: {too_short} in one chain\n",
    }
  })
}

test "standard can be named, and an unknown analysis gets the choices" with scenarios {
  input = Sketch { ..one_year, analyses: [refitted] }.json()

  with_tool(() => {
    expect run_command("detect - --analysis standard", input: input).stdout
      == "Analysis: standard\n" + run_command("detect -", input: input).stdout
    expect run_command("detect - --analysis nonesuch", input: input) == CommandResult {
      exit_code: 2,
      stderr: "searise: no analysis is named nonesuch. There's standard, refit\n",
    }
  })
}

test "leaving out an unknown mission makes a bad study for every command" with scenarios {
  input = Sketch { ..one_year, analyses: [`{"name": "fewer", "leave_out": ["zeta"]}`] }.json()

  with_tool(() => {
    for command in ["history", "budget", "observe", "detect", "compare"] {
      expect run_command("{command} -", input: input) == CommandResult {
        exit_code: 1,
        stderr: "searise: invalid study: \"analyses[0].leave_out\": no mission is named zeta\n",
      }
    }
  })
}

test "an analysis with no length is refused by name, and spoils no other" with scenarios {
  cause = each(`"from": "2000-02"`, `"from": "2001-01"`, `"leave_out": ["a"]`)
  input = Sketch { ..one_year, analyses: [refitted, `{"name": "latecomer", ` + cause + "}"] }.json()

  with_tool(() => {
    for command in ["detect - --analysis latecomer", "compare -"] {
      expect run_command(command, input: input) == CommandResult {
        exit_code: 1,
        stderr: "searise: the analysis latecomer has no length: {too_short}\n",
      }
    }

    for command in ["observe -", "detect -", "detect - --analysis refit"] {
      expect run_command(command, input: input).exit_code == 0
    }
  })
}

test "with no missions or too brief a record, it's standard that has no length" with scenarios {
  fleet: List<Text> = each([], [mission("a", "2000-01", "2000-03")])
  input = Sketch { to: "2000-03", missions: fleet }.json()

  with_tool(() => {
    for command in ["detect - --analysis standard", "compare -"] {
      expect run_command(command, input: input) == CommandResult {
        exit_code: 1,
        stderr: "searise: the analysis standard has no length: {too_short}\n",
      }
    }
  })
}

test "compare has a row for each analysis and scenario, in order" with scenarios {
  input = Sketch {
    to: "2005-12",
    scenarios: [calm, ramp("2006-01", 3.0)],
    eruptions: [eruption("2001-07", 3.0)],
    missions: [
      mission("a", "2000-01", "2003-06", offset_mm: 5.0),
      mission("b", "2002-07", "2005-12", offset_mm: 30.0),
    ],
    analyses: [
      `{"name": "no eruptions", "remove_eruptions_percent": 100}`,
      `{"name": "half", "remove_eruptions_percent": 50}`,
      `{"name": "only b", "leave_out": ["a"], "fit_offsets": true}`,
      `{"name": "early", "leave_out": ["b"], "from": "1990-01"}`,
    ],
  }.json()

  with_tool(() => {
    expect run_command("compare -", input: input).stdout == """
      analysis,scenario,record_from,longest_years,reached_years,holds_from_years
      standard,calm,2000-01,6,4,4
      standard,ramp,2000-01,6,1,4
      no eruptions,calm,2000-01,6,,
      no eruptions,ramp,2000-01,6,1,1
      half,calm,2000-01,6,4,4
      half,ramp,2000-01,6,1,3
      only b,calm,2002-07,3,1,1
      only b,ramp,2002-07,3,1,1
      early,calm,2000-01,3,,
      early,ramp,2000-01,3,1,

      """
  })
}

test "yearly means are fitted from the third year on" with scenarios {
  input = Sketch {
    to: "2004-12",
    scenarios: [calm, ramp("2008-01", 8.0)],
    eruptions: [eruption("2001-07", 3.0)],
    missions: [mission("a", "2000-01", "2004-12")],
    analyses: [yearly(fit_offsets: false)],
  }.json()

  with_tool(() => {
    expect run_command("detect - --analysis yearly --csv", input: input).stdout.lines()[1..] == [
      "calm,3,36,-1.954976833,0.000000000,0.000000000,20,0,0,0.000000",
      "calm,4,48,0.123464583,0.000000000,0.000000000,20,0,20,1.000000",
      "calm,5,60,0.651068833,0.000000000,0.000000000,20,0,20,1.000000",
      "ramp,3,36,-0.484956833,1.470020083,0.000000000,20,0,0,0.000000",
      "ramp,4,48,1.426681292,1.303216667,0.000000000,20,0,20,1.000000",
      "ramp,5,60,1.809113202,1.158044440,0.000000000,20,0,20,1.000000",
    ]
  })
}

test "the means' years count from the analysis's own start, after what's removed" with scenarios {
  input = Sketch {
    to: "2004-12",
    scenarios: [calm, ramp("2008-01", 8.0)],
    eruptions: [eruption("2001-07", 3.0)],
    land_water: [`{"spread_mm": 3, "memory_months": 12}`],
    missions: [
      mission("a", "2000-01", "2002-09", offset_mm: 4.0),
      mission("b", "2002-03", "2004-12", offset_mm: 75.0),
    ],
    analyses: [
      `{"name": "yearly", "yearly_means": true, "from": "2000-08",`
        + ` "remove_eruptions_percent": 100, "remove_land_water_percent": 100}`,
    ],
  }.json()

  with_tool(() => {
    expect run_command("detect - --analysis yearly --csv", input: input).stdout.lines()[1..] == [
      "calm,3,36,1.147315500,0.000000000,0.000000000,20,0,0,0.000000",
      "calm,4,48,1.348759542,0.000000000,0.000000000,20,0,0,0.000000",
      "ramp,3,36,2.412384500,1.265069250,0.000000000,20,0,20,1.000000",
      "ramp,4,48,2.470280917,1.121521458,0.000000000,20,0,20,1.000000",
    ]
  })
}

test "a year with no height has no mean, and still counts toward a length" with scenarios {
  input = Sketch {
    to: "2004-12",
    scenarios: [ramp("2008-01", 8.0)],
    missions: [
      mission("a", "2000-01", "2001-12"),
      mission("b", "2003-01", "2004-12", offset_mm: 10.0),
    ],
    analyses: [yearly(fit_offsets: false)],
  }.json()

  with_tool(() => {
    expect run_command("detect - --analysis yearly --csv", input: input).stdout.lines()[1..] == [
      "ramp,4,36,1.358817806,1.358817806,3.333333333,20,0,20,1.000000",
      "ramp,5,48,1.161649639,1.161649639,0.000000000,20,0,20,1.000000",
    ]
  })
}

test "with fitted offsets, a length waits for three means in one chain" with scenarios {
  input = Sketch {
    to: "2005-12",
    scenarios: [ramp("2008-01", 8.0)],
    eruptions: [eruption("2001-07", 3.0)],
    missions: [
      mission("a", "2000-01", "2001-12", offset_mm: 10.0, spread_mm: 10.0),
      mission("b", "2002-01", "2003-08", offset_mm: 75.0, spread_mm: 10.0),
      mission("c", "2003-04", "2005-12", offset_mm: -20.0, spread_mm: 10.0),
    ],
    analyses: [yearly(fit_offsets: true)],
  }.json()

  with_tool(() => {
    expect run_command("detect - --analysis yearly --csv", input: input).stdout.lines()[1..] == [
      "ramp,5,60,1.522354448,1.197041396,0.000000000,20,0,20,1.000000",
      "ramp,6,72,1.438916454,1.070432057,0.000000000,20,0,20,1.000000",
    ]
  })
}

test "compare sets yearly means beside monthly fits" with scenarios {
  input = Sketch {
    to: "2005-12",
    scenarios: [calm, ramp("2008-01", 8.0)],
    eruptions: [eruption("2001-07", 3.0)],
    missions: [
      mission("a", "2000-01", "2003-06", offset_mm: 5.0),
      mission("b", "2002-07", "2005-12", offset_mm: 30.0),
    ],
    analyses: [
      `{"name": "yearly", "yearly_means": true}`,
      `{"name": "monthly", "yearly_means": false}`,
      `{"name": "only b", "leave_out": ["a"], "yearly_means": true}`,
    ],
  }.json()

  with_tool(() => {
    expect run_command("compare -", input: input).stdout == """
      analysis,scenario,record_from,longest_years,reached_years,holds_from_years
      standard,calm,2000-01,6,4,4
      standard,ramp,2000-01,6,1,3
      yearly,calm,2000-01,6,4,4
      yearly,ramp,2000-01,6,4,4
      monthly,calm,2000-01,6,4,4
      monthly,ramp,2000-01,6,1,3
      only b,calm,2002-07,3,3,3
      only b,ramp,2002-07,3,3,3

      """
  })
}

test "an analysis with too few means is refused, and told what it lacks" with scenarios {
  (fit_offsets, place) = each((false, ""), (true, " in one chain"))
  flown = each(
    mission("a", "2000-01", "2002-11"),
    mission("a", "2000-01", "2002-12", outages: [("2001-06", "2001-07")]),
  )

  input = Sketch { to: "2002-12", missions: [flown], analyses: [yearly(fit_offsets)] }.json()

  with_tool(() => {
    for command in ["detect - --analysis yearly", "compare -"] {
      expect run_command(command, input: input) == CommandResult {
        exit_code: 1,
        stderr: "searise: the analysis yearly has no length: "
          + "the record needs three whole years, each with at least 11 months measured{place}\n",
      }
    }
  })
}

test "a yearly_means that isn't true or false makes a bad study" with scenarios {
  input = Sketch { ..one_year, analyses: [`{"name": "annual", "yearly_means": "yes"}`] }.json()

  with_tool(() => {
    refusal = run_command("history -", input: input)
    expect refusal.exit_code == 1 and refusal.stdout == ""
    expect refusal.stderr.starts_with(`searise: invalid study: "analyses[0].yearly_means": `)
  })
}

test "compare agrees with detect on yearly means, in noisy trials" with scenarios {
  whole = example()
  input = json.encode(Study {
    ..whole,
    detection: Plan { trials: 40, threshold_trials: 40 },
    analyses: [
      Analysis { name: "joined", yearly_means: true, from: month("1994-10") },
      Analysis { ..whole.analysis("cleaned"), yearly_means: true },
    ],
  })

  with_tool(() => {
    compared = Sheet(run_command("compare -", input: input).stdout)
    expect compared.rows.size == 9
    for row in 3..9 {
      name = compared.cell(row, "analysis")
      found = Sheet(run_command("detect - --csv --analysis {name}", input: input).stdout)
      own = List
        .filled_by(found.rows.size, at => Size(at))
        .filter(at => found.cell(at, "scenario") == compared.cell(row, "scenario"))
      met = own.filter(at => found.number(at, "detections") >= 36.0)
      held = met.filter(at => own.all(later => later < at or met.has(later)))
      for (column, place) in [
        ("longest_years", own.last()),
        ("reached_years", met.first()),
        ("holds_from_years", held.first()),
      ] {
        expect compared.cell(row, column) == (place.map(at => found.cell(at, "years")) else "")
      }
    }
  })
}

test "a year of 11 months has a mean, and a shorter one only counts toward a length"
    with scenarios {
  input = Sketch {
    to: "2005-12",
    scenarios: [ramp("2010-01", 10.0)],
    eruptions: [eruption("2001-01", 2.0)],
    missions: [
      mission("a", "2000-01", "2002-06", outages: [("2001-02", "2001-12")]),
      mission("b", "2002-07", "2005-12", outages: [("2003-05", "2003-05"), ("2004-03", "2004-04")]),
    ],
    analyses: [yearly(fit_offsets: false)],
  }.json()

  with_tool(() => {
    expect run_command("detect - --analysis yearly --csv", input: input).stdout.lines()[1..] == [
      "ramp,4,36,2.162879093,1.248278601,0.000000000,20,0,20,1.000000",
      "ramp,5,46,2.162879093,1.248278601,0.000000000,20,0,20,1.000000",
      "ramp,6,58,1.596653143,1.029065961,0.000000000,20,0,20,1.000000",
    ]
  })
}

test "with fitted offsets, a year's mean is of the one chain that has 11 months" with scenarios {
  input = Sketch {
    to: "2007-12",
    scenarios: [ramp("2010-01", 10.0)],
    eruptions: [eruption("2001-01", 2.0)],
    missions: [
      mission("a", "2000-01", "2002-01", offset_mm: 10.0, spread_mm: 10.0),
      mission("b", "2002-02", "2005-06", offset_mm: 75.0, spread_mm: 10.0),
      mission("c", "2005-07", "2007-12", offset_mm: -20.0, spread_mm: 10.0),
    ],
    analyses: [yearly(fit_offsets: true)],
  }.json()

  with_tool(() => {
    expect run_command("detect - --analysis yearly --csv", input: input).stdout.lines()[1..] == [
      "ramp,5,60,1.878751148,1.197148768,0.000000000,20,0,20,1.000000",
      "ramp,6,72,1.878751148,1.197148768,0.000000000,20,0,20,1.000000",
      "ramp,7,84,1.878751148,1.197148768,0.000000000,20,0,20,1.000000",
      "ramp,8,96,1.090707295,0.818239877,0.000000000,20,0,20,1.000000",
    ]
  })
}

test "a year that two chains split has a mean only at the lengths that link them" with scenarios {
  input = Sketch {
    to: "2006-12",
    scenarios: [ramp("2010-01", 10.0)],
    eruptions: [eruption("2001-01", 2.0)],
    missions: [
      mission("a", "2000-01", "2006-12", offset_mm: 10.0, spread_mm: 10.0, outages: [
        ("2003-07", "2005-11"),
      ]),
      mission("b", "2003-07", "2005-12", offset_mm: 75.0, spread_mm: 10.0),
    ],
    analyses: [yearly(fit_offsets: true)],
  }.json()

  with_tool(() => {
    expect run_command("detect - --analysis yearly --csv", input: input).stdout.lines()[1..] == [
      "ramp,3,36,1.937368000,1.470020083,0.000000000,20,0,20,1.000000",
      "ramp,4,48,1.937368000,1.470020083,0.000000000,20,0,20,1.000000",
      "ramp,5,60,1.937368000,1.470020083,0.000000000,20,0,20,1.000000",
      "ramp,6,72,1.588371774,1.031435101,0.000000000,20,0,20,1.000000",
      "ramp,7,84,1.339754629,0.920784829,0.000000000,20,0,20,1.000000",
    ]
  })
}

test "a rise that slows in every month is detected by none of the four fits" with scenarios {
  group = `{"name": "small", "ice_mm": 0.3, "loss_per_k": 0.03, "committed_loss": 0.01,`
    + ` "response_years": 30}`
  input = Sketch {
    from: "1993-01",
    to: "2042-12",
    feedback: 0.0,
    layers: [layer(1000.0, 2e-4)],
    glaciers: [group],
    scenarios: [scenario("held", [("1993-01", 1.0)])],
    missions: [mission("perfect", "1993-01", "2042-12")],
    detection: `{"trials": 20, "threshold_trials": 19, "target_percent": 5.0001}`,
    analyses: [
      refitted,
      yearly(fit_offsets: false),
      `{"name": "both", "yearly_means": true, "fit_offsets": true}`,
    ],
  }.json()

  with_tool(() => {
    expect run_command("compare -", input: input).stdout.lines()[1..] == [
      "standard,held,1993-01,50,,",
      "refit,held,1993-01,50,,",
      "yearly,held,1993-01,50,,",
      "both,held,1993-01,50,,",
    ]

    // The exact steps give -3.84e-8, and -3.855e-8 once their heights are whole nanometres.
    expect run_command("detect - --csv", input: input).stdout
      .ends_with("\nheld,50,600,-0.000000039,-0.000000039,0.000000000,20,0,0,0.000000\n")
  })
}

test "a group that loses under a nanometre a month still shows its loss" with scenarios {
  group = `{"name": "slow", "ice_mm": 1, "loss_per_k": 0, "committed_loss": 0.4,`
    + ` "response_years": 100000}`
  input = Sketch { glaciers: [group] }.json()
  with_tool(() => {
    sheet = Sheet(run_command("history -", input: input).stdout)
    expect sheet.rows.map(row => row[1..].join(","))
      == [0, 1, 1, 1, 2, 2, 2, 3, 3, 3, 4, 4].map(nm => {
        "0.000000,0.00000{nm},0.000000,0.00000{nm},0.00000{nm}"
      })
  })
}
