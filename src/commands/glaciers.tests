// The commands, on planets with glaciers.
import server/scenarios { CommandResult, run_command }
import ../helpers { Sheet }
import ../main { with_tool }
import ../sketch { Sketch, eruption, layer, mission, ramp, refitted, scenario, yearly }

const alps = `{"name": "alps", "ice_mm": 400, "loss_per_k": 0.3, "response_years": 20}`

test "budget prints each layer's warming and every account, through an eruption" with scenarios {
  cap = `{"name": "cap", "ice_mm": 30, "loss_per_k": 0, "committed_loss": 0.5,`
    + ` "response_years": 40}`
  input = Sketch {
    to: "2000-08",
    layers: [layer(50.0, 2e-4), layer(400.0, 1.5e-4)],
    glaciers: [alps, cap],
    scenarios: [scenario("ramp", [("2000-01", 1.0), ("2000-08", 2.0)])],
    eruptions: [`{"month": "2000-04", "cooling_w_per_m2": 3, "decay_months": 6}`],
  }.json()

  with_tool(() => {
    expect run_command("budget -", input: input).stdout == """
      month,heating_w_per_m2,volcanic_cooling_w_per_m2,layer_1_warming_k,layer_2_warming_k,heat_supplied_j_per_m2,heat_radiated_j_per_m2,heat_in_ocean_j_per_m2,heat_in_melting_j_per_m2,heat_residual_j_per_m2,water_melted_mm,water_on_land_mm,water_in_ocean_mm,water_residual_mm
      2000-01,1.000000,0.000000,0.017228,0.000050,2629800,54368,2565991,9441,0,0.039813,0.000000,0.039813,0.000000
      2000-02,1.142857,0.000000,0.036171,0.000155,5635286,168515,5445671,21100,0,0.088978,0.000000,0.088978,0.000000
      2000-03,1.285714,0.000000,0.056755,0.000320,9016457,347620,8633675,35162,0,0.148274,0.000000,0.148274,0.000000
      2000-04,1.428571,2.763329,0.031168,0.000410,5506312,445979,5014181,46152,0,0.194621,0.000000,0.194621,0.000000
      2000-05,1.571429,2.339107,0.016502,0.000457,3487470,498054,2934039,55377,0,0.233521,0.000000,0.233521,0.000000
      2000-06,1.714286,1.980012,0.011151,0.000488,2788664,533242,2191476,63946,0,0.269654,0.000000,0.269654,0.000000
      2000-07,1.857143,1.676044,0.013754,0.000527,3264918,576648,2615468,72802,0,0.307000,0.000000,0.307000,0.000000
      2000-08,2.000000,1.418740,0.023159,0.000593,4793515,649731,4061035,82749,0,0.348947,0.000000,0.348947,0.000000

      """
  })
}

// Half a year, in which one group melts away at once.
fn half_year() -> Sketch {
  doomed = `{"name": "doomed", "ice_mm": 2, "loss_per_k": 0, "committed_loss": 1,`
    + ` "response_years": 0.01}`
  Sketch {
    to: "2000-06",
    glaciers: [alps, doomed],
    scenarios: [scenario("warm", [("2000-01", 2.0)]), scenario("cool", [("2000-01", -1.0)])],
    eruptions: [eruption("2000-03", 2.0)],
  }
}

test "history shows a group that grows in the cold, and one that has no ice left" with scenarios {
  with_tool(() => {
    expect run_command("history - --scenario cool", input: half_year().json()).stdout == """
      month,expansion_mm,glacier_alps_mm,glacier_doomed_mm,land_water_mm,total_mm,total_without_eruptions_mm
      2000-01,-0.208566,-0.010407,1.999519,0.000000,1.780546,1.780546
      2000-02,-0.380691,-0.029358,2.000000,0.000000,1.589951,1.589951
      2000-03,-0.888109,-0.073549,2.000000,0.000000,1.038342,1.394347
      2000-04,-1.357255,-0.140965,2.000000,0.000000,0.501780,1.194343
      2000-05,-1.791141,-0.229750,2.000000,0.000000,-0.020891,0.990072
      2000-06,-2.192537,-0.338193,2.000000,0.000000,-0.530730,0.781663

      """
  })
}

test "a group that loses under a nanometre a month still shows its loss" with scenarios {
  group = `{"name": "slow", "ice_mm": 1, "loss_per_k": 0, "committed_loss": 0.4,`
    + ` "response_years": 100000}`
  input = Sketch { glaciers: [group] }.json()
  with_tool(() => {
    sheet = Sheet(run_command("history -", input: input).stdout)
    expect sheet.rows.map(row => row[1..].join(","))
      == [0, 1, 1, 1, 2, 2, 2, 3, 3, 3, 4, 4].map(nm => {
        "0.000000,0.00000{nm},0.000000,0.00000{nm},0.00000{nm}"
      })
  })
}

test "a planet with glaciers is refused for the same mistakes as any other" with scenarios {
  brief = Sketch { ..half_year(), missions: [mission("a", "2000-01", "2000-06")] }
  mistyped = Sketch { ..half_year(), detection: `{"target_percent": 0.99865}` }
  with_tool(() => {
    expect run_command("budget - --scenario hot", input: half_year().json()) == CommandResult {
      exit_code: 2,
      stderr: "searise: no scenario is named hot. There's warm, cool\n",
    }

    expect run_command("detect -", input: half_year().json())
      == CommandResult { exit_code: 1, stderr: "searise: the study has no missions\n" }
    expect run_command("detect -", input: brief.json()) == CommandResult {
      exit_code: 1,
      stderr: "searise: the record needs a whole year, and three measured months\n",
    }

    expect run_command("history -", input: mistyped.json()) == CommandResult {
      exit_code: 1,
      stderr: `searise: invalid study: "detection.target_percent": must be above 1 and above `
        + "false_alarm_percent, and at most 100, with up to 4 decimals (90% is written 90)\n",
    }
  })
}

test "detect says if a rate falls back and recovers, falls for good or never rises" with scenarios {
  input = Sketch {
    to: "2005-12",
    glaciers: [alps],
    scenarios: [
      ramp("2006-01", 3.0),
      scenario("eases", [("2000-01", 0.0), ("2001-01", 6.0), ("2002-01", 0.0)]),
      scenario("chill", [("2000-01", 0.0), ("2006-01", -20.0)]),
    ],
    eruptions: [eruption("2001-07", 3.0)],
    missions: [mission("a", "2000-01", "2005-12")],
  }.json()

  with_tool(() => {
    expect run_command("detect -", input: input).stdout == """
      How often acceleration is detected in a record that begins in 2000-01
      Each rate is from 20 trials. The thresholds allow 5% false alarms,
      and come from 19 other trials with no acceleration.
      That's for one look at one length. Looking again each year raises more false alarms.

      years  months measured  threshold mm/yr²  false alarms    ramp   eases  chill
          1               12          0.000000          0.0%  100.0%  100.0%   0.0%
          2               24          0.000000          0.0%    0.0%    0.0%   0.0%
          3               36          0.000000          0.0%    0.0%    0.0%   0.0%
          4               48          0.000000          0.0%  100.0%    0.0%   0.0%
          5               60          0.000000          0.0%  100.0%    0.0%   0.0%
          6               72          0.000000          0.0%  100.0%    0.0%   0.0%

      Record needed for the rate to reach 90%:
        ramp: 1 year, but the rate falls back, and only holds from 4 years
        eases: 1 year, but the rate falls back, and ends below the target
        chill: not within 6 years

      """
  })
}

test "an analysis may begin in a gap, fit offsets and remove half a percent" with scenarios {
  input = Sketch {
    to: "2005-12",
    glaciers: [alps],
    scenarios: [ramp("2006-01", 3.0)],
    eruptions: [eruption("2002-06", 3.0)],
    missions: [
      mission("a", "2000-01", "2000-12"),
      mission("b", "2001-10", "2003-06", offset_mm: 75.0),
      mission("c", "2003-09", "2005-12", offset_mm: -20.0),
    ],
    analyses: [
      `{"name": "late", "from": "2001-04", "fit_offsets": true, "remove_eruptions_percent": 0.5}`,
    ],
  }.json()

  with_tool(() => {
    expect run_command("detect - --analysis late --csv", input: input).stdout.lines()[1..] == [
      "ramp,1,6,1.587420000,1.587420000,0.000000000,20,0,20,1.000000",
      "ramp,2,18,-3.847286563,1.656003845,0.000000000,20,0,0,0.000000",
      "ramp,3,28,0.582919251,1.703418034,0.000000000,20,0,20,1.000000",
      "ramp,4,40,2.472982798,1.747470783,0.000000000,20,0,20,1.000000",
    ]
  })
}

test "a rise that slows in every month is detected by none of the four fits" with scenarios {
  group = `{"name": "small", "ice_mm": 0.3, "loss_per_k": 0.03, "committed_loss": 0.01,`
    + ` "response_years": 30}`
  input = Sketch {
    from: "1993-01",
    to: "2042-12",
    feedback: 0.0,
    layers: [layer(1000.0, 2e-4)],
    glaciers: [group],
    scenarios: [scenario("held", [("1993-01", 1.0)])],
    missions: [mission("perfect", "1993-01", "2042-12")],
    detection: `{"trials": 20, "threshold_trials": 19, "target_percent": 5.0001}`,
    analyses: [
      refitted,
      yearly(fit_offsets: false),
      `{"name": "both", "yearly_means": true, "fit_offsets": true}`,
    ],
  }.json()

  with_tool(() => {
    expect run_command("compare -", input: input).stdout.lines()[1..] == [
      "standard,held,1993-01,50,,",
      "refit,held,1993-01,50,,",
      "yearly,held,1993-01,50,,",
      "both,held,1993-01,50,,",
    ]

    // The exact steps give -3.84e-8, and -3.855e-8 once their heights are whole nanometres.
    expect run_command("detect - --csv", input: input).stdout
      .ends_with("\nheld,50,600,-0.000000039,-0.000000039,0.000000000,20,0,0,0.000000\n")
  })
}
