import ./helpers { span }
import ./missions { Mission }

// Returns what's wrong with the example once `from` has been changed to `to`.
fn complaint(from: Str, to: Str) -> Text {
  _ = parse(example.replace(from, to)) catch e { return "{e}" }
  "nothing"
}

test "a mistake in a study is refused, with where and why" {
  expect complaint(`"seed"`, `"sead"`).ends_with("sead isn't allowed here. Did you mean seed?")
  expect complaint(`"thickness_m": 70`, `"thickness_m": 0`)
    == `"planet.ocean.layers[0].thickness_m": must be from 0.1 to 11000`
  expect complaint(`"ice_mm": 400`, `"ice_mm": -1`)
    == `"planet.glaciers[0].ice_mm": must be from 0 to 100000`
  expect complaint(`"w_per_m2": 5.0`, `"w_per_m2": 1e99`)
    == `"scenarios[0].heating[3].w_per_m2": must be from -100 to 100`
  expect complaint(`"1991-06"`, `"1991-13"`)
    == `"eruptions[2].month": must be a year and month, such as 2026-01`
  expect complaint(`"1970-01"`, `"1900-01"`) == `"scenarios[0].heating": must go forward in time`
  expect complaint(`"middle"`, `"high"`) == `"scenarios": has two scenarios with one name`
  expect complaint(`"greenland"`, `"mountains"`)
    == `"planet.glaciers": has two groups with one name`
  expect complaint(`"beta"`, `"alpha"`) == `"missions": has two missions with one name`
  expect complaint(`"beta"`, `"a+b"`)
    == `"missions[1].name": can't be blank, or hold a + or a control character`
  expect complaint(`"2008-07"`, `"1999-07"`) == `"missions": must be listed in order of launch`
  expect complaint(`"2003-12"`, `"2009-02"`) == `"missions[1]": has an outage outside its flight`
  expect complaint(`"2030-06"`, `"2043-01"`) == `has a mission outside its period`
  expect complaint(`"threshold_trials": 2000`, `"threshold_trials": 18`)
    .contains("at least 100 / (threshold_trials + 1)")
}

test "the record runs to the end of an older mission that outlives its successor" {
  study = Study {
    ..parse(example),
    missions: [
      Mission { name: "old", flight: span("1993-02", "2010-06") },
      Mission { name: "brief", flight: span("1995-01", "1996-12") },
    ],
  }

  expect study.record_span() == span("1993-02", "2010-06")
  expect study.in_record(study.period.months()) == span("1993-02", "2010-06").months()
}
