// The command line. Only this module reads files or prints.
import cli
import io
import json
import system
import ./amounts { TooLarge }
import ./analysis
import ./detection { Findings }
import ./fitter { NoLength }
import ./forcing { Scenario }
import ./history { Causes }
import ./report
import ./study { NoMissions, NoSuchAnalysis, NoSuchScenario, Study }
import ./tables
import ./trial { Trial }

// Makes up sea level histories, and finds how long a satellite record must run to show
// acceleration.
type Command =
  | example                                 // print a study to start from
  | history(study: cli.FileOrDash, Choice)  // print each month's contributions to the rise, as CSV
  | budget(study: cli.FileOrDash, Choice)   // print each month's heat and water budgets, as CSV
  | observe(study: cli.FileOrDash, Choice)  // print what the missions measure each month, as CSV
  | detect(study: cli.FileOrDash, Request)  // report how often acceleration is detected
  | compare(study: cli.FileOrDash)          // print how long a record each analysis needs, as CSV

data Choice {
  scenario: Text?,          // which scenario (default: the study's first)
  trial: trial.Number = 1,  // which draw of the random swings and errors
}

data Request {
  analysis: Text?,  // which analysis (default: standard)
  csv: Bool,        // print CSV, with counts and true accelerations
}

Command is cli.Cli
Request is cli.Cli { analysis as "--analysis NAME" }
Choice is cli.Cli { scenario as "--scenario NAME" }

fn load(file: cli.FileOrDash) -> Study { study.parse(io.reader_or_stdin(file.path()).read_all()) }

fn monthly<E>(
  file: cli.FileOrDash,
  choice: Choice,
  format: fn(Study, Scenario, Trial) -> Text fails E,
) -> Text {
  loaded = load(file)
  format(loaded, loaded.scenario(choice.scenario), loaded.trial(:scenario, choice.trial))
}

fn detect(loaded: Study, request: Request) -> Text {
  (findings, heading): (Findings, Text) = match request.analysis {
    some(name) => (detection.run(loaded, loaded.analysis(name)), "Analysis: {name}\n")
    none => (standard_findings(loaded), "")
  }

  if request.csv {
    report.as_csv(loaded, findings)
  } else {
    heading + report.for_people(loaded, findings)
  }
}

// The user named no analysis, so a refusal doesn't name one either.
fn standard_findings(loaded: Study) -> Findings {
  if loaded.missions.is_empty() { fail NoMissions {} }
  detection.run(loaded, analysis.standard) catch NoLength(e) {
    fail NoLength { ..e, is_named: false }
  }
}

fn compare(loaded: Study) -> Text {
  analyses = loaded.all_analyses()

  // Trials can take minutes, so a mistake in the last analysis is found before any are run.
  for chosen in analyses { fitter.check_length(chosen, loaded.missions) }
  report.comparison(loaded, analyses.map(chosen => (chosen.name, detection.run(loaded, chosen))))
}

// It's the chosen one of the trials that `detect` counts for a scenario.
spec fn is_chosen(command: Command, drawn: Trial) -> Bool {
  command is :history(_, choice) | :budget(_, choice) | :observe(_, choice)
    and drawn.purpose is :scenario
    and drawn.number == choice.trial
}

// It can only read the study, so no clock, setting or fresh random number can change the output.
fn output_of(command: Command) -> Text uses files.read, Stdin {
  claim before Causes.of_trial(loaded, _, drawn) {
    drawn.seed == loaded.seed and is_chosen(command, drawn)
  }

  match command {
    :example => study.example
    :history(file, choice) => monthly(file, choice, tables.contributions)
    :budget(file, choice) => monthly(file, choice, tables.budget)
    :observe(file, choice) => monthly(file, choice, tables.observations)
    :detect(file, request) => detect(load(file), request)
    :compare(file) => compare(load(file))
  }
}

fn report_error(exit_code: u8, message: Str) -> u8 {
  io.report(exit_code, "searise: {system.unquoted_line(message)}")
}

// All of standard output goes through here, so that losing any of it has one exit code.
fn print(output: Str) -> u8 {
  io.with_stdout(add => add(output)) catch e {
    return report_error(3, "the output is incomplete: {e}")
  }

  0
}

fn main() -> u8 {
  command = cli.read<Command>("searise", prints_help: false) catch e {
    if e.reason is not :help { return cli.report(e) }
    return print(e.help.map(line => "{line}\n").join(""))
  }

  output = output_of(command) catch failure {
    return match failure {
      json.Error(_) | TooLarge(_) => report_error(1, "invalid study: {failure}")
      NoMissions(_) | NoLength(_) => report_error(1, "{failure}")
      io.Error(_) | NoSuchScenario(_) | NoSuchAnalysis(_) => report_error(2, "{failure}")
    }
  }

  print(output)
}
