// These tests run the real main on a simulated machine.
import server/scenarios { CommandResult, run_command }

const short_log = "date,height (mm)\nexample,30\n2026-01-05,22\n"

fn with_tool(scene: fn()) {
  scenarios.run(main, autostart: false, files: [("log.csv", short_log)], scene)
}

test "reads a file or standard input" with scenarios {
  with_tool(() => {
    from_file = run_command("log.csv")
    expect from_file.exit_code == 0 and from_file.stdout.contains("2026")
    expect run_command("", input: short_log) == from_file
    expect run_command("-", input: short_log) == from_file
  })
}

test "a mistake in the log prints no reel" with scenarios {
  with_tool(() => {
    expect run_command("", input: "{short_log}2026-01-06,1,2\n") == CommandResult {
      exit_code: 1,
      stderr: "folded: line 4: this row has too many cells. Put quotes around text that has a comma\n",
    }
  })
}

test "a file that can't be read" with scenarios {
  with_tool(() => {
    expect run_command("x")
      == CommandResult { exit_code: 2, stderr: "folded: \"x\": no such file or folder\n" }
  })
}

test "a pipe gets color only if it asks" with scenarios {
  with_tool(() => {
    expect not run_command("log.csv").stdout.has(0x1b)
    expect run_command("log.csv --color always").stdout.has(0x1b)
    expect run_command("log.csv --color never") == run_command("log.csv")
  })
}
