// The commands that print a row for each month: history, budget and observe.
import server/scenarios { run_command }
import ../helpers { Sheet }
import ../main { small, with_tool }
import ../sketch { Sketch, layer, mission, scenario }
import ../study

test "budget uses the first scenario unless one is named" with scenarios {
  with_tool(() => {
    expect run_command("budget small.json").stdout
      .contains("\n2000-03,2.000000,0.000000,0.108408,15778800,0,15778800,0,0,")
    expect run_command("budget - --scenario none", input: small.json()).stdout
      .contains("\n2000-03,0.000000,0.000000")
  })
}

test "budget prints a faint cooling as a zero with no sign" with scenarios {
  input = Sketch {
    to: "2000-02",
    layers: [layer(50.0, 2e-4), layer(3000.0, 1e-4)],
    scenarios: [scenario("faint", [("2000-01", -0.1)])],
  }.json()

  with_tool(() => {
    expect run_command("budget -", input: input).stdout.lines()[1..] == [
      "2000-01,-0.100000,0.000000,-0.001763,0.000000,-262980,-5562,-257418,0,0,0.000000,0.000000,0.000000,0.000000",
      "2000-02,-0.100000,0.000000,-0.003482,0.000000,-525960,-16550,-509410,0,0,0.000000,0.000000,0.000000,0.000000",
    ]
    expect not run_command("budget -", input: study.example).stdout.contains("-0.000000")
  })
}

test "history prints each contribution and the total" with scenarios {
  with_tool(() => {
    // Each month's 5,259,600 joules raise the sea by 2e-4 / (4.1e6 * 0.71) metres apiece.
    expect run_command("history small.json").stdout == """
      month,expansion_mm,land_water_mm,total_mm,total_without_eruptions_mm
      2000-01,0.361360,0.000000,0.361360,0.361360
      2000-02,0.722721,0.000000,0.722721,0.722721
      2000-03,1.084081,0.000000,1.084081,1.084081

      """
  })
}

test "history, budget and observe show one sea for one scenario and trial" with scenarios {
  with_tool(() => {
    [heights, budgets, seen] = ["history", "budget", "observe"].map(command => {
      Sheet(run_command("{command} - --scenario held --trial 3", input: study.example).stdout)
    }) else panic("there are three")

    for row in 0..600 {
      month = 93 * 12 + row
      expect heights.cell(month, "total_mm") == seen.cell(row, "true_mm")
      expect heights.number(month, "land_water_mm") == -budgets.number(month, "water_on_land_mm")
      expect budgets.cell(month, "heating_w_per_m2") == "1.300000"
    }
  })
}

test "a mission that begins with outages is tied to one that measured before it" with scenarios {
  input = Sketch {
    missions: [
      mission("a", "2000-01", "2000-03", offset_mm: 0.0),
      mission("b", "2000-02", "2000-08", offset_mm: 75.0, outages: [
        ("2000-04", "2000-04"),
        ("2000-02", "2000-03"),
      ]),
      mission("c", "2000-03", "2000-06", offset_mm: -20.0),
    ],
  }.json()

  with_tool(() => {
    expect run_command("observe -", input: input).stdout == """
      month,missions,true_mm,record_mm,reading_a_mm,offset_a_mm,reading_b_mm,offset_b_mm,reading_c_mm,offset_c_mm
      2000-01,a,0.000000,0.000000,0.000000,0.000000,,,,
      2000-02,a,0.000000,0.000000,0.000000,0.000000,,,,
      2000-03,a+c,0.000000,0.000000,0.000000,0.000000,,,-20.000000,-20.000000
      2000-04,c,0.000000,0.000000,,,,,-20.000000,-20.000000
      2000-05,b+c,0.000000,0.000000,,,75.000000,75.000000,-20.000000,-20.000000
      2000-06,b+c,0.000000,0.000000,,,75.000000,75.000000,-20.000000,-20.000000
      2000-07,b,0.000000,0.000000,,,75.000000,75.000000,,
      2000-08,b,0.000000,0.000000,,,75.000000,75.000000,,

      """
  })
}

test "a later outage doesn't change a mission's age, and no month is revised" with scenarios {
  input = Sketch {
    missions: [
      mission("a", "2000-01", "2000-04", offset_mm: 0.0, outages: [("2000-02", "2000-03")]),
      mission("b", "2000-02", "2000-06", offset_mm: 75.0),
    ],
  }.json()

  with_tool(() => {
    expect run_command("observe -", input: input).stdout == """
      month,missions,true_mm,record_mm,reading_a_mm,offset_a_mm,reading_b_mm,offset_b_mm
      2000-01,a,0.000000,0.000000,0.000000,0.000000,,
      2000-02,b,0.000000,75.000000,,,75.000000,75.000000
      2000-03,b,0.000000,75.000000,,,75.000000,75.000000
      2000-04,a+b,0.000000,0.000000,0.000000,0.000000,75.000000,75.000000
      2000-05,b,0.000000,0.000000,,,75.000000,75.000000
      2000-06,b,0.000000,0.000000,,,75.000000,75.000000

      """
  })
}

test "observe prints a tiny offset with no sign, and keeps the list's order" with scenarios {
  input = Sketch {
    missions: [
      mission("a", "2000-01", "2000-04", offset_mm: 10.0, outages: [("2000-01", "2000-02")]),
      mission("b", "2000-02", "2000-03", offset_mm: -1e-7),
      mission("dud", "2000-02", "2000-03", offset_mm: 500.0, outages: [("2000-02", "2000-03")]),
      mission("c", "2000-05", "2000-07", offset_mm: 30.0, outages: [("2000-05", "2000-05")]),
      mission("d", "2000-06", "2000-08", offset_mm: -40.0),
    ],
  }.json()

  with_tool(() => {
    expect run_command("observe -", input: input).stdout == """
      month,missions,true_mm,record_mm,reading_a_mm,offset_a_mm,reading_b_mm,offset_b_mm,reading_dud_mm,offset_dud_mm,reading_c_mm,offset_c_mm,reading_d_mm,offset_d_mm
      2000-01,,0.000000,,,,,,,,,,,
      2000-02,b,0.000000,0.000000,,,0.000000,0.000000,,,,,,
      2000-03,a+b,0.000000,0.000000,10.000000,10.000000,0.000000,0.000000,,,,,,
      2000-04,a,0.000000,0.000000,10.000000,10.000000,,,,,,,,
      2000-05,,0.000000,,,,,,,,,,,
      2000-06,c+d,0.000000,30.000000,,,,,,,30.000000,30.000000,-40.000000,-40.000000
      2000-07,c+d,0.000000,30.000000,,,,,,,30.000000,30.000000,-40.000000,-40.000000
      2000-08,d,0.000000,30.000000,,,,,,,,,-40.000000,-40.000000

      """
  })
}

test "--trial can go past the cap on a study's trials" with scenarios {
  input = Sketch {
    missions: [mission("a", "2000-01", "2000-02", offset_mm: 5.0)],
    detection: `{"trials": 1000000, "threshold_trials": 1000000}`,
  }.json()

  with_tool(() => {
    expect run_command("observe - --trial 1000001", input: input).stdout == """
      month,missions,true_mm,record_mm,reading_a_mm,offset_a_mm
      2000-01,a,0.000000,5.000000,5.000000,5.000000
      2000-02,a,0.000000,5.000000,5.000000,5.000000

      """
  })
}
