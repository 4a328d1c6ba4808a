// What the commands refuse, with which message and exit code.
import server/scenarios { CommandResult, run_command }
import ../main { with_tool }
import ../sketch { Sketch, mission, one_year, refitted, yearly }

const too_short = "the record needs a whole year, and three measured months"

test "each kind of mistake has its message and exit code" with scenarios {
  backward = Sketch { to: "1999-12" }
  brief = Sketch { to: "2000-03", missions: [mission("a", "2000-01", "2000-03")] }
  with_tool(() => {
    expect run_command("budget x")
      == CommandResult { exit_code: 2, stderr: "searise: \"x\": no such file or folder\n" }
    expect run_command("budget small.json --scenario hot") == CommandResult {
      exit_code: 2,
      stderr: "searise: no scenario is named hot. There's flat, none\n",
    }

    expect run_command("budget -", input: backward.json()) == CommandResult {
      exit_code: 1,
      stderr: "searise: invalid study: \"period\": ends before it begins\n",
    }

    expect run_command("observe small.json")
      == CommandResult { exit_code: 1, stderr: "searise: the study has no missions\n" }
    expect run_command("detect -", input: brief.json()) == CommandResult {
      exit_code: 1,
      stderr: "searise: the record needs a whole year, and three measured months\n",
    }

    expect run_command("history small.json --trial 0").exit_code == 2
    expect run_command("--help").stdout.contains("usage")
  })
}

test "every command that reads a study refuses more than a million trials" with scenarios {
  field = each("trials", "threshold_trials")
  input = Sketch { ..one_year, detection: "\{\"{field}\": 1000001}" }.json()

  with_tool(() => {
    for command in ["history", "budget", "observe", "detect", "compare"] {
      expect run_command("{command} -", input: input) == CommandResult {
        exit_code: 1,
        stderr: "searise: invalid study: \"detection.{field}\": must be from 1 to 1000000\n",
      }
    }
  })
}

test "every command refuses a target that's a fraction, or that false alarms reach" with scenarios {
  plan = each(
    `{"target_percent": 0.9}`,
    `{"target_percent": 0.9, "false_alarm_percent": 0.05}`,
    `{"target_percent": 1, "false_alarm_percent": 0.05}`,
    `{"target_percent": 0.99865}`,
    `{"target_percent": 0}`,
    `{"target_percent": 1e-9}`,
    `{"target_percent": 5}`,
    `{"false_alarm_percent": 90}`,
  )

  input = Sketch { ..one_year, detection: plan }.json()
  with_tool(() => {
    for command in ["history", "budget", "observe", "detect", "compare"] {
      refusal = run_command("{command} -", input: input)
      expect refusal.exit_code == 1 and refusal.stdout == ""
      for part in ["target_percent", "above 1 and above false_alarm_percent", "90% is written 90"] {
        expect refusal.stderr.contains(part)
      }
    }
  })
}

test "leaving out an unknown mission makes a bad study for every command" with scenarios {
  input = Sketch { ..one_year, analyses: [`{"name": "fewer", "leave_out": ["zeta"]}`] }.json()

  with_tool(() => {
    for command in ["history", "budget", "observe", "detect", "compare"] {
      expect run_command("{command} -", input: input) == CommandResult {
        exit_code: 1,
        stderr: "searise: invalid study: \"analyses[0].leave_out\": no mission is named zeta\n",
      }
    }
  })
}

test "a yearly_means that isn't true or false makes a bad study" with scenarios {
  input = Sketch { ..one_year, analyses: [`{"name": "annual", "yearly_means": "yes"}`] }.json()

  with_tool(() => {
    refusal = run_command("history -", input: input)
    expect refusal.exit_code == 1 and refusal.stdout == ""
    expect refusal.stderr.starts_with(`searise: invalid study: "analyses[0].yearly_means": `)
  })
}

test "standard can be named, and an unknown analysis gets the choices" with scenarios {
  input = Sketch { ..one_year, analyses: [refitted] }.json()

  with_tool(() => {
    expect run_command("detect - --analysis standard", input: input).stdout
      == "Analysis: standard\n" + run_command("detect -", input: input).stdout
    expect run_command("detect - --analysis nonesuch", input: input) == CommandResult {
      exit_code: 2,
      stderr: "searise: no analysis is named nonesuch. There's standard, refit\n",
    }
  })
}

test "an analysis with no length is refused by name, and spoils no other" with scenarios {
  cause = each(`"from": "2000-02"`, `"from": "2001-01"`, `"leave_out": ["a"]`)
  input = Sketch { ..one_year, analyses: [refitted, `{"name": "latecomer", ` + cause + "}"] }.json()

  with_tool(() => {
    for command in ["detect - --analysis latecomer", "compare -"] {
      expect run_command(command, input: input) == CommandResult {
        exit_code: 1,
        stderr: "searise: the analysis latecomer has no length: {too_short}\n",
      }
    }

    for command in ["observe -", "detect -", "detect - --analysis refit"] {
      expect run_command(command, input: input).exit_code == 0
    }
  })
}

test "with no missions or too brief a record, it's standard that has no length" with scenarios {
  fleet: List<Text> = each([], [mission("a", "2000-01", "2000-03")])
  input = Sketch { to: "2000-03", missions: fleet }.json()

  with_tool(() => {
    for command in ["detect - --analysis standard", "compare -"] {
      expect run_command(command, input: input) == CommandResult {
        exit_code: 1,
        stderr: "searise: the analysis standard has no length: {too_short}\n",
      }
    }
  })
}

test "an analysis with too few means is refused, and told what it lacks" with scenarios {
  (fit_offsets, place) = each((false, ""), (true, " in one chain"))
  flown = each(
    mission("a", "2000-01", "2002-11"),
    mission("a", "2000-01", "2002-12", outages: [("2001-06", "2001-07")]),
  )

  input = Sketch { to: "2002-12", missions: [flown], analyses: [yearly(fit_offsets)] }.json()

  with_tool(() => {
    for command in ["detect - --analysis yearly", "compare -"] {
      expect run_command(command, input: input) == CommandResult {
        exit_code: 1,
        stderr: "searise: the analysis yearly has no length: "
          + "the record needs three whole years, each with at least 11 months measured{place}\n",
      }
    }
  })
}
