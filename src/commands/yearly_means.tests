// The commands detect and compare, with fits to yearly means.
import json
import server/scenarios { run_command }
import ../analysis { Analysis }
import ../helpers { Sheet, example, month }
import ../main { with_tool }
import ../sketch { Sketch, calm, eruption, mission, ramp, yearly }
import ../study { Plan, Study }

test "yearly means are fitted from the third year on" with scenarios {
  input = Sketch {
    to: "2004-12",
    scenarios: [calm, ramp("2008-01", 8.0)],
    eruptions: [eruption("2001-07", 3.0)],
    missions: [mission("a", "2000-01", "2004-12")],
    analyses: [yearly(fit_offsets: false)],
  }.json()

  with_tool(() => {
    expect run_command("detect - --analysis yearly --csv", input: input).stdout.lines()[1..] == [
      "calm,3,36,-1.954976833,0.000000000,0.000000000,20,0,0,0.000000",
      "calm,4,48,0.123464583,0.000000000,0.000000000,20,0,20,1.000000",
      "calm,5,60,0.651068833,0.000000000,0.000000000,20,0,20,1.000000",
      "ramp,3,36,-0.484956833,1.470020083,0.000000000,20,0,0,0.000000",
      "ramp,4,48,1.426681292,1.303216667,0.000000000,20,0,20,1.000000",
      "ramp,5,60,1.809113202,1.158044440,0.000000000,20,0,20,1.000000",
    ]
  })
}

test "the means' years count from the analysis's own start, after what's removed" with scenarios {
  input = Sketch {
    to: "2004-12",
    scenarios: [calm, ramp("2008-01", 8.0)],
    eruptions: [eruption("2001-07", 3.0)],
    land_water: [`{"spread_mm": 3, "memory_months": 12}`],
    missions: [
      mission("a", "2000-01", "2002-09", offset_mm: 4.0),
      mission("b", "2002-03", "2004-12", offset_mm: 75.0),
    ],
    analyses: [
      `{"name": "yearly", "yearly_means": true, "from": "2000-08",`
        + ` "remove_eruptions_percent": 100, "remove_land_water_percent": 100}`,
    ],
  }.json()

  with_tool(() => {
    expect run_command("detect - --analysis yearly --csv", input: input).stdout.lines()[1..] == [
      "calm,3,36,1.147315500,0.000000000,0.000000000,20,0,0,0.000000",
      "calm,4,48,1.348759542,0.000000000,0.000000000,20,0,0,0.000000",
      "ramp,3,36,2.412384500,1.265069250,0.000000000,20,0,20,1.000000",
      "ramp,4,48,2.470280917,1.121521458,0.000000000,20,0,20,1.000000",
    ]
  })
}

test "a year with no height has no mean, and still counts toward a length" with scenarios {
  input = Sketch {
    to: "2004-12",
    scenarios: [ramp("2008-01", 8.0)],
    missions: [
      mission("a", "2000-01", "2001-12"),
      mission("b", "2003-01", "2004-12", offset_mm: 10.0),
    ],
    analyses: [yearly(fit_offsets: false)],
  }.json()

  with_tool(() => {
    expect run_command("detect - --analysis yearly --csv", input: input).stdout.lines()[1..] == [
      "ramp,4,36,1.358817806,1.358817806,3.333333333,20,0,20,1.000000",
      "ramp,5,48,1.161649639,1.161649639,0.000000000,20,0,20,1.000000",
    ]
  })
}

test "a year of 11 months has a mean, and a shorter one only counts toward a length"
    with scenarios {
  input = Sketch {
    to: "2005-12",
    scenarios: [ramp("2010-01", 10.0)],
    eruptions: [eruption("2001-01", 2.0)],
    missions: [
      mission("a", "2000-01", "2002-06", outages: [("2001-02", "2001-12")]),
      mission("b", "2002-07", "2005-12", outages: [("2003-05", "2003-05"), ("2004-03", "2004-04")]),
    ],
    analyses: [yearly(fit_offsets: false)],
  }.json()

  with_tool(() => {
    expect run_command("detect - --analysis yearly --csv", input: input).stdout.lines()[1..] == [
      "ramp,4,36,2.162879093,1.248278601,0.000000000,20,0,20,1.000000",
      "ramp,5,46,2.162879093,1.248278601,0.000000000,20,0,20,1.000000",
      "ramp,6,58,1.596653143,1.029065961,0.000000000,20,0,20,1.000000",
    ]
  })
}

test "with fitted offsets, a length waits for three means in one chain" with scenarios {
  input = Sketch {
    to: "2005-12",
    scenarios: [ramp("2008-01", 8.0)],
    eruptions: [eruption("2001-07", 3.0)],
    missions: [
      mission("a", "2000-01", "2001-12", offset_mm: 10.0, spread_mm: 10.0),
      mission("b", "2002-01", "2003-08", offset_mm: 75.0, spread_mm: 10.0),
      mission("c", "2003-04", "2005-12", offset_mm: -20.0, spread_mm: 10.0),
    ],
    analyses: [yearly(fit_offsets: true)],
  }.json()

  with_tool(() => {
    expect run_command("detect - --analysis yearly --csv", input: input).stdout.lines()[1..] == [
      "ramp,5,60,1.522354448,1.197041396,0.000000000,20,0,20,1.000000",
      "ramp,6,72,1.438916454,1.070432057,0.000000000,20,0,20,1.000000",
    ]
  })
}

test "with fitted offsets, a year's mean is of the one chain that has 11 months" with scenarios {
  input = Sketch {
    to: "2007-12",
    scenarios: [ramp("2010-01", 10.0)],
    eruptions: [eruption("2001-01", 2.0)],
    missions: [
      mission("a", "2000-01", "2002-01", offset_mm: 10.0, spread_mm: 10.0),
      mission("b", "2002-02", "2005-06", offset_mm: 75.0, spread_mm: 10.0),
      mission("c", "2005-07", "2007-12", offset_mm: -20.0, spread_mm: 10.0),
    ],
    analyses: [yearly(fit_offsets: true)],
  }.json()

  with_tool(() => {
    expect run_command("detect - --analysis yearly --csv", input: input).stdout.lines()[1..] == [
      "ramp,5,60,1.878751148,1.197148768,0.000000000,20,0,20,1.000000",
      "ramp,6,72,1.878751148,1.197148768,0.000000000,20,0,20,1.000000",
      "ramp,7,84,1.878751148,1.197148768,0.000000000,20,0,20,1.000000",
      "ramp,8,96,1.090707295,0.818239877,0.000000000,20,0,20,1.000000",
    ]
  })
}

test "a year that two chains split has a mean only at the lengths that link them" with scenarios {
  input = Sketch {
    to: "2006-12",
    scenarios: [ramp("2010-01", 10.0)],
    eruptions: [eruption("2001-01", 2.0)],
    missions: [
      mission("a", "2000-01", "2006-12", offset_mm: 10.0, spread_mm: 10.0, outages: [
        ("2003-07", "2005-11"),
      ]),
      mission("b", "2003-07", "2005-12", offset_mm: 75.0, spread_mm: 10.0),
    ],
    analyses: [yearly(fit_offsets: true)],
  }.json()

  with_tool(() => {
    expect run_command("detect - --analysis yearly --csv", input: input).stdout.lines()[1..] == [
      "ramp,3,36,1.937368000,1.470020083,0.000000000,20,0,20,1.000000",
      "ramp,4,48,1.937368000,1.470020083,0.000000000,20,0,20,1.000000",
      "ramp,5,60,1.937368000,1.470020083,0.000000000,20,0,20,1.000000",
      "ramp,6,72,1.588371774,1.031435101,0.000000000,20,0,20,1.000000",
      "ramp,7,84,1.339754629,0.920784829,0.000000000,20,0,20,1.000000",
    ]
  })
}

test "compare sets yearly means beside monthly fits" with scenarios {
  input = Sketch {
    to: "2005-12",
    scenarios: [calm, ramp("2008-01", 8.0)],
    eruptions: [eruption("2001-07", 3.0)],
    missions: [
      mission("a", "2000-01", "2003-06", offset_mm: 5.0),
      mission("b", "2002-07", "2005-12", offset_mm: 30.0),
    ],
    analyses: [
      `{"name": "yearly", "yearly_means": true}`,
      `{"name": "monthly", "yearly_means": false}`,
      `{"name": "only b", "leave_out": ["a"], "yearly_means": true}`,
    ],
  }.json()

  with_tool(() => {
    expect run_command("compare -", input: input).stdout == """
      analysis,scenario,record_from,longest_years,reached_years,holds_from_years
      standard,calm,2000-01,6,4,4
      standard,ramp,2000-01,6,1,3
      yearly,calm,2000-01,6,4,4
      yearly,ramp,2000-01,6,4,4
      monthly,calm,2000-01,6,4,4
      monthly,ramp,2000-01,6,1,3
      only b,calm,2002-07,3,3,3
      only b,ramp,2002-07,3,3,3

      """
  })
}

test "compare agrees with detect on yearly means, in noisy trials" with scenarios {
  whole = example()
  input = json.encode(Study {
    ..whole,
    detection: Plan { trials: 40, threshold_trials: 40 },
    analyses: [
      Analysis { name: "joined", yearly_means: true, from: month("1994-10") },
      Analysis { ..whole.analysis("cleaned"), yearly_means: true },
    ],
  })

  with_tool(() => {
    compared = Sheet(run_command("compare -", input: input).stdout)
    expect compared.rows.size == 9
    for row in 3..9 {
      name = compared.cell(row, "analysis")
      found = Sheet(run_command("detect - --csv --analysis {name}", input: input).stdout)
      own = List
        .filled_by(found.rows.size, at => Size(at))
        .filter(at => found.cell(at, "scenario") == compared.cell(row, "scenario"))
      met = own.filter(at => found.number(at, "detections") >= 36.0)
      held = met.filter(at => own.all(later => later < at or met.has(later)))
      for (column, place) in [
        ("longest_years", own.last()),
        ("reached_years", met.first()),
        ("holds_from_years", held.first()),
      ] {
        expect compared.cell(row, column) == (place.map(at => found.cell(at, "years")) else "")
      }
    }
  })
}
