// The command line. Only this module reads files or prints.
import cli
import io
import json
import system
import ./amounts { TooLarge }
import ./analysis { Analysis }
import ./detection
import ./fit
import ./fitter { RecordTooShort }
import ./forcing { Scenario }
import ./history { Causes }
import ./report
import ./study { NoMissions, NoSuchAnalysis, NoSuchScenario, Study }
import ./tables
import ./trial { Trial }

// Makes up sea level histories, and finds how long a satellite record must run to show
// acceleration.
type Command =
  | example                                 // print a study to start from
  | history(study: cli.FileOrDash, Choice)  // print each month's contributions to the rise, as CSV
  | budget(study: cli.FileOrDash, Choice)   // print each month's heat and water budgets, as CSV
  | observe(study: cli.FileOrDash, Choice)  // print what the missions measure each month, as CSV
  | detect(study: cli.FileOrDash, Request)  // report how often acceleration is detected
  | compare(study: cli.FileOrDash)          // print how long a record each analysis needs, as CSV

data Choice {
  scenario: Text?,          // which scenario (default: the study's first)
  trial: trial.Number = 1,  // which draw of the random swings and errors
}

data Request {
  analysis: Text?,  // which analysis (default: standard)
  csv: Bool,        // print CSV, with counts and true accelerations
}

Command is cli.Cli
Request is cli.Cli { analysis as "--analysis NAME" }
Choice is cli.Cli { scenario as "--scenario NAME" }

fn load(file: cli.FileOrDash) -> Study { study.parse(io.reader_or_stdin(file.path()).read_all()) }

fn monthly<E>(
  file: cli.FileOrDash,
  choice: Choice,
  format: fn(Study, Scenario, Trial) -> Text fails E,
) -> Text {
  loaded = load(file)
  format(loaded, loaded.scenario(choice.scenario), loaded.trial(:scenario, choice.trial))
}

data NoLength { analysis: Analysis }

fn check_length(loaded: Study, chosen: Analysis) {
  if not detection.has_length(loaded, chosen) { fail NoLength { analysis: chosen } }
}

fn detect(loaded: Study, request: Request) -> Text {
  var chosen = copy analysis.standard, heading = ""
  if request.analysis is some(name) {
    chosen = loaded.analysis(name)
    check_length(loaded, chosen)
    heading = "Analysis: {name}\n"
  }

  findings = detection.run(loaded, chosen)
  if request.csv {
    report.as_csv(loaded, findings)
  } else {
    heading + report.for_people(loaded, findings)
  }
}

fn compare(loaded: Study) -> Text {
  analyses = loaded.all_analyses()

  // Trials can take minutes, so a mistake in the last analysis is found before any are run.
  for chosen in analyses { check_length(loaded, chosen) }
  report.comparison(loaded, analyses.map(chosen => (chosen.name, detection.run(loaded, chosen))))
}

// It's the chosen one of the trials that `detect` counts for a scenario.
spec fn is_chosen(command: Command, drawn: Trial) -> Bool {
  command is :history(_, choice) | :budget(_, choice) | :observe(_, choice)
    and drawn.purpose is :scenario
    and drawn.number == choice.trial
}

// It can only read the study, so no clock, setting or fresh random number can change the output.
fn output_of(command: Command) -> Text uses files.read, Stdin {
  claim before Causes.of_trial(loaded, _, drawn) {
    drawn.seed == loaded.seed and is_chosen(command, drawn)
  }

  match command {
    :example => study.example
    :history(file, choice) => monthly(file, choice, tables.contributions)
    :budget(file, choice) => monthly(file, choice, tables.budget)
    :observe(file, choice) => monthly(file, choice, tables.observations)
    :detect(file, request) => detect(load(file), request)
    :compare(file) => compare(load(file))
  }
}

const too_short = "the record needs a whole year, and three measured months"

const too_few_means =
  "the record needs three whole years, each with at least {fit.months_for_mean} months measured"

fn report_error(exit_code: u8, message: Str) -> u8 {
  io.report(exit_code, "searise: {system.unquoted_line(message)}")
}

// All of standard output goes through here, so that losing any of it has one exit code.
fn print(output: Str) -> u8 {
  io.with_stdout(add => add(output)) catch e {
    return report_error(3, "the output is incomplete: {e}")
  }

  0
}

fn main() -> u8 {
  command = cli.read<Command>("searise", prints_help: false) catch e {
    if e.reason is not :help { return cli.report(e) }
    return print(e.help.map(line => "{line}\n").join(""))
  }

  output = output_of(command) catch failure {
    return match failure {
      json.Error(e) => report_error(1, "invalid study: {e}")
      TooLarge(_) => report_error(1, "invalid study: its results are too large to count")
      NoMissions(_) => report_error(1, "the study has no missions")
      RecordTooShort(_) => report_error(1, too_short)
      NoLength(e) => {
        lack = if e.analysis.yearly_means { too_few_means } else { too_short }
        place = if e.analysis.fit_offsets { " in one chain" } else { "" }
        report_error(1, "the analysis {e.analysis.name} has no length: {lack}{place}")
      }
      io.Error(e) => report_error(2, "{e}")
      NoSuchScenario(e) => report_error(2, "no scenario is named {e.name}. There's {e.choices}")
      NoSuchAnalysis(e) => report_error(2, "no analysis is named {e.name}. There's {e.choices}")
    }
  }

  print(output)
}
