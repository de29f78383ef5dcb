// These tests run the real main on a simulated machine.
import server/scenarios { CommandResult, run_command, start_command, write_file }
import ./screen { Printed, Rgb, on_screen }

const short_log = "date,height (mm)\nexample,30\n2026-01-05,22\n"

fn with_tool(scene: fn()) {
  scenarios.run(main, autostart: false, files: [("log.csv", short_log)], scene)
}

test "reads a file or standard input" with scenarios {
  with_tool(() => {
    from_file = run_command("log.csv")
    expect from_file.exit_code == 0 and from_file.stdout.contains("2026")
    expect run_command("", input: short_log) == from_file
    expect run_command("-", input: short_log) == from_file
  })
}

// The run succeeded, and printed each of the phrases, in this order.
fn check_prints(run: CommandResult, phrases: [Str]) {
  expect run.exit_code == 0 and run.stderr.is_empty()

  var rest: Str = run.stdout
  for phrase in phrases {
    rest = rest.cut_text(phrase).1 else panic("\"{phrase}\" is missing, or out of order")
  }
}

test "a log's own words are on its cards, with the year if it has two" with scenarios {
  log = """
    title,The Slow Movement
    subtitle,"Winter, mostly"
    theirs,my teacher's
    date,slips
    example,0
    card,every note was there!
    2025-12-29,9
    2026-01-05,0
    2026-01-12,0
    2026-01-19,0
    """

  with_tool(() => check_prints(run_command("", input: log), [
    "The Slow Movement",
    "Winter, mostly",
    " In January 2026, every note was there! ",
    "slips: the same as my teacher's, 3 sessions in a row",
  ]))
}

test "a blank in the last session is no match, and the closing card says why" with scenarios {
  log = "date,tempo (bpm)\nexample,120\n2026-01-05,118\n2026-01-06,\n"
  with_tool(() => check_prints(run_command("", input: log), [
    "In the last session, 0 of 1 pleat matched the example.",
    "1 was not measured",
  ]))
}

test "a spreadsheet's log plays, and a reading at the margin's very edge matches" with scenarios {
  log = "\u{feff}title,Long Tones,,\r\n,,,\r\ndate,loudness (dB(A)),,\r\n"
    + "example,70,,\r\n2026-01-05,73.5,,\r\n"
  with_tool(() => {
    write_file("log.csv", log)
    check_prints(run_command("log.csv"), ["Long Tones", "± 3.5", "73.5 dB(A)", "matches"])
  })
}

test "a mistake in the log prints no reel" with scenarios {
  with_tool(() => {
    expect run_command("", input: "{short_log}2026-01-06,1,2\n") == CommandResult {
      exit_code: 1,
      stderr: "folded: line 4: this row has too many cells. Put quotes around text that has a comma\n",
    }
  })
}

test "a scale that would cut a pleat off prints no reel, and suggests one that fits"
    with scenarios {
  with_tool(() => {
    log = "date,slips,tempo (bpm)\nexample,0,120\n2026-01-05,1,119\n2026-01-06,1,95\nscale,1,"
    expect run_command("", input: "{log}4") == CommandResult {
      exit_code: 1,
      stderr: "folded: line 5: the scale for tempo is too small to draw a miss of 25 bpm within 3 rows. A scale of 9 bpm would fit\n",
    }

    expect run_command("", input: "{log}9").exit_code == 0
  })
}

test "a refusal gives the line and the reason" with scenarios {
  (log, message) = each(
    (
      "date,tempo (bpm)\nexample,120\nscale,4\n2026-01-05,95\n",
      "line 3: the scale for tempo is too small to draw a miss of 25 bpm within 3 rows. A scale of 9 bpm would fit",
    ),
    (
      "date,tempo,note\nexample,120\n2026-01-05,95,Cold hands.\n2026-01-06,96,\"\nFriday,97,\"\n",
      "line 4: a ditto mark in this row opens a quote. Write out what it stands for",
    ),
    (
      "date,tempo,note\nexample,120\nMonday,95\n2026-01-06,96,\"oops\n2026-1-7,97,3\"\n",
      "line 4: a quote in this row isn't closed before the row for \"2026-1-7\"",
    ),
    (
      "date,tempo,note (Hz)\nexample,120,440\n2026-01-05,95,438\n",
      "line 2: the example has a number under \"note\", which is for captions. If that's a measurement, rename it",
    ),
  )

  with_tool(() => {
    write_file("log.csv", log)
    expect run_command("log.csv") == CommandResult { exit_code: 1, stderr: "folded: {message}\n" }
  })
}

test "a log that lacks a row is reported without a line" with scenarios {
  with_tool(() => {
    expect run_command("", input: "date,a\n2026-01-06,1\n") == CommandResult {
      exit_code: 1,
      stderr: "folded: the log needs a row that begins with \"example\", with the measurements to match\n",
    }
  })
}

test "a file that can't be read" with scenarios {
  with_tool(() => {
    expect run_command("x")
      == CommandResult { exit_code: 2, stderr: "folded: \"x\": no such file or folder\n" }
  })
}

test "a pipe gets color only if it asks" with scenarios {
  with_tool(() => {
    expect not run_command("log.csv").stdout.has(0x1b)
    expect run_command("log.csv --color always").stdout.has(0x1b)
    expect run_command("log.csv --color never") == run_command("log.csv")
  })
}

test "the sample is an ordinary log" with scenarios {
  with_tool(() => {
    sample = run_command("--sample")
    expect sample.exit_code == 0
    expect run_command("", input: run_command("--sample-log").stdout) == sample
    expect sample.stdout.lines().all(line => line.char_count() <= 80)
    expect run_command("--sample log.csv").exit_code == 2
  })
}

const readme: [u8] = embed "../README.md"

// The lines of README.md's first fenced block in this language.
fn readme_block(language: Str) -> Text {
  rest = readme.utf8_lossy().cut_text("```{language}\n").1 else panic("the block is missing")
  rest.cut_text("```").0
}

test "README.md's first reel is what its log prints" with scenarios {
  with_tool(() => {
    write_file("tempo.csv", readme_block("csv"))
    expect run_command("tempo.csv") == CommandResult { exit_code: 0, stdout: readme_block("text") }
  })
}

test "--by gives a frame to each day, week or month" with scenarios {
  (period, heading) = each(
    ("day", "No. 1 6 January 2026"),
    ("week", "No. 1 to 2 Week of 5 January 2026"),
    ("month", "No. 1 to 3 January 2026"),
  )

  with_tool(() => {
    log = "date,a\nexample,1\n2026-01-06,1\n2026-01-11,2\n2026-01-12,3\n"
    run = run_command("--by {period}", input: log)
    expect run.exit_code == 0 and run.stdout.words().list().join(" ").contains(heading)
    expect run_command("--sample --by {period}").stdout.lines().all(line => line.char_count() <= 80)
  })
}

test "--by changes nothing for a log with no sessions" with scenarios {
  with_tool(() => {
    log = "date,tempo (bpm)\nexample,120\n"
    expect run_command("--by {each(Period.all).name}", input: log) == run_command("", input: log)
  })
}

test "--by takes no other value" with scenarios {
  with_tool(() => {
    run = run_command("--sample --by {each("year", "session", "Week", "w", "")}")
    expect run.exit_code == 2 and run.stdout.is_empty() and run.stderr.contains("--by")
  })
}

test "with no log, it doesn't sit waiting at a terminal" with scenarios {
  with_tool(() => {
    process = start_command("", has_terminal: true)
    expect process.wait_for_exit(1s) == 2
    expect process.terminal_output().contains("try --sample")
  })
}

test "--pause plays the frames one at a time" with scenarios {
  with_tool(() => {
    process = start_command("log.csv --pause 10s", has_terminal: true)
    _ = tasks.sleep(15s)
    expect process.terminal_output().contains("The one to match")
    expect not process.terminal_output().contains("No. 1")
    expect process.wait_for_exit(1m) == 0
    expect process.terminal_output().contains("In the last session")
  })
}

// The characters of each line that are in such a color, for the lines that have any.
fn lines_in(screen: [List<Printed>], is_wanted: fn(Rgb) -> Bool) -> List<Text> {
  screen
    .map(
      line => line.filter(cell => is_wanted(cell.color)).map(cell => "{cell.character}").join("")
    )
    .map(text => text.words().list().join(" "))
    .filter(text => not text.is_empty())
}

fn is_picture(text: Str) -> Bool {
  text.char_list().all(c => c is ' ' | '\u{2800}'..='\u{28ff}')
}

test "on any terminal, only the settled pleat is printed in a warm color" with scenarios {
  (variables, first_code) =
    each(("TERM=xterm", "40m"), ("TERM=xterm-256color", "48;5;"), ("COLORTERM=truecolor", "48;2;"))

  with_tool(() => {
    log = "date,a,b\nexample,0,0\n" + "2026-01-01,0,7\n".repeat(5)
    write_file("settled.csv", log)
    output = run_command("{variables} settled.csv", has_terminal: true).stdout
    expect output.starts_with("\u{1b}[{first_code}")

    screen = output.lines().map(line => on_screen(line))
    expect screen.map(line => line.map(cell => "{cell.character}").join(""))
      == run_command("settled.csv").stdout.lines().map(line => Text(line))

    fifth =
      output.lines().find_where(line => line.contains("No. 5")) else panic("a frame is missing")
    expect lines_in(screen[..fifth], color => color.is_warm()).is_empty()
    warm = lines_in(screen[fifth..], color => color.is_warm())
    expect warm.filter(text => not is_picture(text)) == ["b", "7", "▲ 7", "◆ steady"]
    expect warm.any(text => text.contains("⣿"))

    // The rest of that dumpling is sepia, with a silver outline.
    expect lines_in(screen[fifth..], color => color.is_sepia()).any(text => text.contains("⣿"))
    expect lines_in(screen[fifth..], color => color.is_silver()).any(text => is_picture(text))
  })
}

test "of two pleats that settle together, only the left is warm" with scenarios {
  var log = "yours,mine\ndate,left (bpm),right (bpm)\nexample,120,120\n"
  for day in 1..=5 { log += "2026-03-0{day},100,140\n" }

  with_tool(() => {
    run = run_command("--color always", input: log)
    check_prints(run, ["This part was mine.", "The right held steady too."])

    warm = lines_in(run.stdout.lines().map(line => on_screen(line)), color => color.is_warm())
    expect warm.filter(text => not is_picture(text)) == ["left", "100 bpm", "▼ 20", "◆ steady"]
  })
}

test "NO_COLOR and --color have the last word at a terminal" with scenarios {
  with_tool(() => {
    expect not run_command(
      each("NO_COLOR=1 log.csv", "log.csv --color never"),
      has_terminal: true,
    ).stdout.has(0x1b)
    expect run_command("NO_COLOR=1 log.csv --color always", has_terminal: true).stdout
      .starts_with("\u{1b}[48;2;")
  })
}
