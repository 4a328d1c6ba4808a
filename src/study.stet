// A study is all that the user supplies, as one JSON file.
import json { Json }
import time { YearMonth }
import ./analysis { Analyses, Analysis, standard }
import ./basics { Span, are_distinct, is_within }
import ./forcing { Eruption, Scenario }
import ./land { Swing }
import ./missions { Missions }
import ./planet { Planet }
import ./threshold { Percent }
import ./trial { Trial }

pub const example: Str = embed "../example.json"

pub type Scenarios = List<Scenario>
  where it.size > 0, "needs at least one scenario",
    are_distinct(it.map(scenario => scenario.name)), "has two scenarios with one name"

// The cap keeps a few zeros too many from running for days or filling memory.
pub type TrialCount = Int where 1 <= it <= 1_000_000, "must be from 1 to 1000000"

// How acceleration is to be looked for.
pub data Plan is Json {
  trials: TrialCount = 2000,  // for each scenario, and again to count false alarms
  threshold_trials: TrialCount = 2000,
  false_alarm_percent: Percent = 5,
  target_percent: Percent = 90,  // the detection rate that makes a record long enough
}
  where target_percent > 1 and target_percent > false_alarm_percent,
    "needs target_percent to be above 1 and above false_alarm_percent (90% is written 90)",
    threshold.can_be_set(threshold_trials, false_alarm_percent),
    "needs false_alarm_percent to be under 100, and at least 100 / (threshold_trials + 1)"

pub data Study is Json {
  period: Span,
  planet: Planet,
  scenarios: Scenarios,
  eruptions: List<Eruption> = [],
  land_water: List<Swing> = [],
  missions: Missions = [],
  detection: Plan = Plan {},
  analyses: Analyses = [],
  seed: Int = 1,
} where missions.all(mission => period.encloses(mission.flight)), "has a mission outside its period"

// A misspelled field is refused, since skipping it would quietly change the results.
pub fn parse(source: [u8]) -> Study {
  study = json.decode_strict<Study>(source, accepts_non_finite: false) catch e {
    fail json.Error { ..e, reason: clearer_reason(e) else e.reason }
  }

  study.check_left_out()
  study
}

const target_rule: LogLine = "must be above 1 and above false_alarm_percent, and at most 100, with up to 4 decimals (90% is written 90)"

// A number that its field's type can't hold never reaches the rule that the user needs to know.
// Such a refusal is recognized by trying a sample of each kind, so no wording is copied here.
fn clearer_reason(refusal: json.Error) -> LogLine? {
  too_long = "100000000000000000000"
  match refusal.path {
    "detection.trials" | "detection.threshold_trials" => {
      if refusal.reason != reason_against<TrialCount>(too_long) { return none }
      reason_against<TrialCount>("0")
    }
    "detection.target_percent" => {
      reasons = ["0", "0.99865", too_long].map(sample => reason_against<Percent>(sample))
      if reasons.has(refusal.reason) { target_rule } else { none }
    }
    else => none
  }
}

// Why this number is refused when it's read as a T.
fn reason_against<T: Json + Owned>(number: Str) -> LogLine {
  _ = json.decode_strict<T>(number) catch e { return e.reason }
  panic("only a number that's refused is tried")
}

// This isn't one of Study's rules, since their messages can't name the mission.
fn Study.check_left_out(self) {
  for at, listed in @analyses {
    for name in listed.leave_out {
      if not @missions.any(mission => mission.name == name) {
        unknown = json.Error {
          path: "analyses[{at}].leave_out",
          reason: "no mission is named {name}",
        }

        fail unknown.with_logged_path("analyses[{at}].leave_out")
      }
    }
  }
}

pub fn Study.trial(self, purpose: trial.Purpose, number: trial.Number) -> Trial {
  Trial { seed: @seed, purpose, number }
}

pub data NoMissions {}

pub NoMissions is Shown {
  fn text(self) -> Text { "the study has no missions" }
}

// The months of the satellite record.
pub fn Study.record_span(self) -> Span {
  claim fails == @missions.is_empty()

  // It begins with a launch and ends with a flight.
  claim if succeeds {
    (any mission in @missions { mission.flight.from == result.from })
      and any mission in @missions { mission.flight.to == result.to }
  }

  // No month that a mission measures is cut off.
  claim if succeeds {
    every mission in @missions {
      every month: YearMonth {
        if mission.is_measuring(month) { is_within(month, result) }
      }
    }
  }

  missions.record_span(@missions) else fail NoMissions {}
}

// The part of a series for the whole period that falls in the satellite record.
pub fn Study.in_record<T>(self, series: [T]) -> [T] {
  span = @record_span()
  series[@period.from.months_until(span.from)..][..span.size()]
}

pub data NoSuchScenario { name: Text, choices: Text }

pub NoSuchScenario is Shown {
  fn text(self) -> Text { "no scenario is named {@name}. There's {@choices}" }
}

// With no name, returns the first scenario.
pub fn Study.scenario(self, name: Text?) -> Scenario {
  wanted = name else return @scenarios[0]
  @scenarios.first_where(scenario => scenario.name == wanted)
    else fail NoSuchScenario { name: wanted, choices: @scenarios.map(each => each.name).join(", ") }
}

pub fn Study.all_analyses(self) -> List<Analysis> { [standard] + @analyses }

pub data NoSuchAnalysis { name: Text, choices: Text }

pub NoSuchAnalysis is Shown {
  fn text(self) -> Text { "no analysis is named {@name}. There's {@choices}" }
}

pub fn Study.analysis(self, name: Str) -> Analysis {
  all = @all_analyses()
  all.first_where(each => each.name == name)
    else fail NoSuchAnalysis { name, choices: all.map(each => each.name).join(", ") }
}
