// These tests run the real main on a simulated machine. Those in commands/ do too, by `with_tool`,
// and have what each command prints or refuses.
import server/scenarios { CommandResult, run_command, start_command }
import ./sketch { Sketch, scenario }

// Three months with no feedback, missions or plan. `with_tool` puts it in small.json.
pub const small = Sketch {
  to: "2000-03",
  feedback: 0.0,
  scenarios: [scenario("flat", [("2000-01", 2.0)]), scenario("none", [("2000-01", 0.0)])],
  detection: none,
}

pub fn with_tool(scene: fn()) {
  scenarios.run(main, autostart: false, files: [("small.json", small.json())], scene)
}

test "the example is a study, and its trials differ but repeat" with scenarios {
  with_tool(() => {
    input = run_command("example").stdout
    first = run_command("history -", input: input)
    expect first.exit_code == 0
    expect run_command("history - --trial 1", input: input) == first
    expect run_command("history - --trial 2", input: input).stdout != first.stdout
  })
}

test "help is printed whole, and is no error" with scenarios {
  with_tool(() => {
    stdout = """
      usage: searise detect [options] STUDY
      report how often acceleration is detected
        --analysis NAME  which analysis (default: standard)
        --csv            print CSV, with counts and true accelerations
        -h, --help

      """
    expect run_command("detect --help") == CommandResult { stdout }
  })
}

test "a reader that goes away ends the tool with 141" with scenarios {
  with_tool(() => {
    process = start_command(each("budget small.json", "--help"))
    process.close_output()
    expect process.wait_for_exit(1m) == 141
  })
}
