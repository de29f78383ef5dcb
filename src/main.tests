// These tests run the real main on a simulated machine.
import server/scenarios { CommandResult, run_command, start_command }

const short_log = "date,height (mm)\nexample,30\n2026-01-05,22\n"

fn with_tool(scene: fn()) {
  scenarios.run(main, autostart: false, files: [("log.csv", short_log)], scene)
}

test "reads a file or standard input" with scenarios {
  with_tool(() => {
    from_file = run_command("log.csv")
    expect from_file.exit_code == 0 and from_file.stdout.contains("2026")
    expect run_command("", input: short_log) == from_file
    expect run_command("-", input: short_log) == from_file
  })
}

test "a mistake in the log prints no reel" with scenarios {
  with_tool(() => {
    expect run_command("", input: "{short_log}2026-01-06,1,2\n") == CommandResult {
      exit_code: 1,
      stderr: "folded: line 4: this row has too many cells. Put quotes around text that has a comma\n",
    }
  })
}

test "a file that can't be read" with scenarios {
  with_tool(() => {
    expect run_command("x")
      == CommandResult { exit_code: 2, stderr: "folded: \"x\": no such file or folder\n" }
  })
}

test "a pipe gets color only if it asks" with scenarios {
  with_tool(() => {
    expect not run_command("log.csv").stdout.has(0x1b)
    expect run_command("log.csv --color always").stdout.has(0x1b)
    expect run_command("log.csv --color never") == run_command("log.csv")
  })
}

test "the sample is an ordinary log" with scenarios {
  with_tool(() => {
    sample = run_command("--sample")
    expect sample.exit_code == 0
    expect run_command("", input: run_command("--sample-log").stdout) == sample
    expect sample.stdout.lines().all(line => line.char_count() <= 80)
    expect run_command("--sample log.csv").exit_code == 2
  })
}

test "with no log, it doesn't sit waiting at a terminal" with scenarios {
  with_tool(() => {
    process = start_command("", has_terminal: true)
    expect process.wait_for_exit(1s) == 2
    expect process.terminal_output().contains("try --sample")
  })
}

test "--pause plays the frames one at a time" with scenarios {
  with_tool(() => {
    process = start_command("log.csv --pause 10s", has_terminal: true)
    _ = tasks.sleep(15s)
    expect process.terminal_output().contains("The one to match")
    expect not process.terminal_output().contains("No. 1")
    expect process.wait_for_exit(1m) == 0
    expect process.terminal_output().contains("In the last session")
  })
}
