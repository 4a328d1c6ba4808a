import ./helpers { span }
import ./missions { Mission }
import ./sketch { Sketch, one_year, scenario }

// Returns what's wrong with a study.
fn complaint_in(source: Str) -> Text {
  _ = parse(source) catch e { return "{e}" }
  "nothing"
}

// The same for the example, once `from` has been changed to `to`.
fn complaint(from: Str, to: Str) -> Text { complaint_in(example.replace(from, to)) }

// The same for a study that lists these analyses.
fn complaint_about(analyses: Str) -> Text {
  complaint_in(Sketch { ..one_year, analyses: [analyses] }.json())
}

test "a mistake in a study is refused, with where and why" {
  expect complaint(`"seed"`, `"sead"`).ends_with("sead isn't allowed here. Did you mean seed?")
  expect complaint(`"thickness_m": 70`, `"thickness_m": 0`)
    == `"planet.ocean.layers[0].thickness_m": must be from 0.1 to 11000`
  expect complaint(`"ice_mm": 400`, `"ice_mm": -1`)
    == `"planet.glaciers[0].ice_mm": must be from 0 to 100000`
  expect complaint(`"w_per_m2": 5.0`, `"w_per_m2": 1e99`)
    == `"scenarios[0].heating[3].w_per_m2": must be from -100 to 100`
  expect complaint(`"1991-06"`, `"1991-13"`)
    == `"eruptions[2].month": must be a year and month, such as 2026-01`
  expect complaint(`"1970-01"`, `"1900-01"`) == `"scenarios[0].heating": must go forward in time`
  expect complaint(`"middle"`, `"high"`) == `"scenarios": has two scenarios with one name`
  expect complaint(`"greenland"`, `"mountains"`)
    == `"planet.glaciers": has two groups with one name`
  expect complaint(`"beta"`, `"alpha"`) == `"missions": has two missions with one name`
  expect complaint(`"beta"`, `"a+b"`)
    == `"missions[1].name": can't be blank, or hold a + or a control character`
  expect complaint(`"2008-07"`, `"1999-07"`) == `"missions": must be listed in order of launch`
  expect complaint(`"2003-12"`, `"2009-02"`) == `"missions[1]": has an outage outside its flight`
  expect complaint(`"2030-06"`, `"2043-01"`) == `has a mission outside its period`
  expect complaint(`"threshold_trials": 2000`, `"threshold_trials": 18`)
    .contains("at least 100 / (threshold_trials + 1)")
}

test "a name can't be blank or hold a control character" {
  expect complaint(`"beta"`, each(`""`, `"  "`, `"a\nb"`, `"a\u001bb"`))
    == `"missions[1].name": can't be blank, or hold a + or a control character`
}

test "a flight may fill its period and an outage its flight, but not a month more" {
  expect complaint(`"from": "1993-01"`, `"from": "1900-01"`) == "nothing"
  expect complaint(`"from": "1993-01"`, `"from": "1899-12"`) == "has a mission outside its period"
  expect complaint(`"2003-11", "to": "2003-12"`, `"2002-01", "to": "2009-01"`) == "nothing"
  expect complaint(`"2003-11"`, `"2001-12"`) == `"missions[1]": has an outage outside its flight`
}

test "there may be a million trials of each kind, and no more" {
  field = each("trials", "threshold_trials")
  given = "\"{field}\": 2000"
  expect complaint(given, "\"{field}\": 1000000") == "nothing"
  for count in ["0", "1000001", "72057594037927937", "100000000000000000000"] {
    expect complaint(given, "\"{field}\": {count}")
      == "\"detection.{field}\": must be from 1 to 1000000"
  }
}

test "a target is accepted exactly if it's above 1 and above the false alarms, given or not" {
  // An empty one is left at its default.
  (target, alarms) = (
    each("", "0.0001", "0.9", "1", "1.0001", "5", "5.0001", "90", "90.0001", "100"),
    each("", "0.05", "1", "5", "89.9999", "90", "99.9999"),
  )

  var fields = `"trials": 1`
  if target != "" { fields.add(", \"target_percent\": {target}") }
  if alarms != "" { fields.add(", \"false_alarm_percent\": {alarms}") }
  found = complaint_in(Sketch { detection: "\{{fields}}" }.json())
  if (target.to_float() else 90.0) > max(1.0, alarms.to_float() else 5.0) {
    expect found == "nothing"
  } else {
    expect found.contains("target_percent") and found.contains("90% is written 90")
  }
}

test "a target that's a number but no percentage is told the target's whole rule" {
  target = each("0", "-1", "101", "0.99865", `"0.99865"`, "1e-9", "1e30", "100000000000000000000")
  expect complaint(`"target_percent": 90`, "\"target_percent\": {target}")
    == `"detection.target_percent": must be above 1 and above false_alarm_percent, and at most 100,`
      + " with up to 4 decimals (90% is written 90)"
}

test "any other mistake in a plan keeps its own reason" {
  (field, usual, given, reason) = each(
    ("trials", "2000", "1.5", "must be a whole number"),
    ("trials", "2000", "1e30", "can't have an exponent"),
    ("threshold_trials", "2000", "null", "is null"),
    ("target_percent", "90", "null", "is null"),
    ("target_percent", "90", `"most"`, "must be a number"),
    ("false_alarm_percent", "5", "0", "must be above 0, and at most 100"),
    ("false_alarm_percent", "5", "1e30", "is out of range"),
  )

  expect complaint("\"{field}\": {usual}", "\"{field}\": {given}")
    == "\"detection.{field}\": {reason}"
}

test "a field that has no effect is accepted" {
  expect complaint(`"thickness_m": 1700`, `"thickness_m": 1700, "mixing_cm2_per_s": 3`) == "nothing"
  expect complaint(`"memory_months": 18`, `"memory_months": 0`) == "nothing"
}

test "two missions may launch in one month" {
  expect complaint(`"from": "2002-01"`, `"from": "1993-01"`) == "nothing"
}

test "what's left out has README.md's default" {
  study = parse(Sketch { detection: each(none, some("\{}")) }.json())
  expect study.seed == 1
  expect study.detection
    == Plan { trials: 2000, threshold_trials: 2000, false_alarm_percent: 5, target_percent: 90 }
}

test "a study needs a layer, a scenario and a point of heating" {
  expect complaint_in(Sketch { layers: [] }.json())
    == `"planet.ocean.layers": needs at least one layer`
  expect complaint_in(Sketch { scenarios: [] }.json()) == `"scenarios": needs at least one scenario`
  expect complaint_in(Sketch { scenarios: [scenario("flat", [])] }.json())
    == `"scenarios[0].heating": needs at least one point`
}

test "the record runs to the end of an older mission that outlives its successor" {
  study = Study {
    ..parse(example),
    missions: [
      Mission { name: "old", flight: span("1993-02", "2010-06") },
      Mission { name: "brief", flight: span("1995-01", "1996-12") },
    ],
  }

  expect study.record_span() == span("1993-02", "2010-06")
  expect study.in_record(study.period.months()) == span("1993-02", "2010-06").months()
}

test "a scenario is chosen only by its whole name" {
  expect parse(example).scenario("held").name == "held"
  expect parse(example).scenario(each("h", "", "Held", "held ")) fails NoSuchScenario { .. }
}

test "a bad analysis is refused, with where and why" {
  expect complaint_about(`{"name": "x"}, {"name": "x"}`)
    == `"analyses": has two analyses with one name`
  expect complaint_about(`{"name": "standard"}`)
    == `"analyses": can't have another analysis named standard`
  expect complaint_about(`{"name": "x+y"}`)
    == `"analyses[0].name": can't be blank, or hold a + or a control character`
  expect complaint_about(`{"name": "x"}, {"name": "y", "leave_out": ["a", "A"]}`)
    == `"analyses[1].leave_out": no mission is named A`
  expect complaint_about(`{"name": "x", "form": "2000-01"}`).ends_with("Did you mean from?")
}

test "a share that's removed is from 0 to 100" {
  field = each("remove_land_water_percent", "remove_eruptions_percent")
  for share in ["0", "33.333333", "100"] {
    expect complaint_about("\{\"name\": \"x\", \"{field}\": {share}}") == "nothing"
  }

  for share in ["-0.1", "100.1"] {
    expect complaint_about("\{\"name\": \"x\", \"{field}\": {share}}")
      == "\"analyses[0].{field}\": must be from 0 to 100"
  }
}

test "an analysis may begin outside the period, or leave a mission out twice" {
  expect complaint_about(`{"name": "x", "from": "1000-01", "leave_out": ["a", "a"]}`) == "nothing"
  expect complaint_about(`{"name": "x", "from": "9999-12"}`) == "nothing"
}

test "yearly_means is true or false, and nothing else" {
  for value in ["true", "false"] {
    expect complaint_about("\{\"name\": \"x\", \"yearly_means\": {value}}") == "nothing"
  }

  for value in [`"yes"`, `"true"`, "1", "0", "null", "[]"] {
    expect complaint_about("\{\"name\": \"x\", \"yearly_means\": {value}}")
      .starts_with(`"analyses[0].yearly_means": `)
  }
}
