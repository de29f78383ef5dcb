// The logs that are refused come first, and then the notes of several lines that have to be kept.
import ./log_helpers { mistake_in, row_of }

test "a stray quote can't hide a row inside a note" {
  (rows, hidden) = each(
    ("2026-01-01,1,\"\n2026-01-02,2,\"\n2026-01-03,3", "2026-01-02"),  // ditto marks
    ("2026-01-01,1,\"oops\r\n 2026-01-02 ,2,fine\r\n2026-01-03,3,about 3\"", "2026-01-02"),
    ("2026-01-01,1,\"\nMargin,2,\"", "Margin"),
    ("2026-01-01,1,\"oops\nscale, 12.5, about 3\"", "scale"),
    ("2026-01-01,1,\"oops\r\n scale ,2\r\ncard,it reached 3\"", "scale"),
  )

  expect mistake_in("date,a,note\nexample,1\n{rows}")
    == "3: a quote in this row isn't closed before the row for \"{hidden}\""
}

test "stray quotes can't lose a session whose date is mistyped" {
  expect mistake_in("""
    date,tempo,note
    example,120
    2026-01-05,95,"oops
    2026-1-6,120,3"
    2026-01-07,120,good
    """)
    == "3: a quote in this row isn't closed before the row for \"2026-1-6\""
}

test "stray quotes can't give a session the scale row's number" {
  expect mistake_in("""
    date,note,tempo
    example,,120
    2026-01-05,"oops,100
    scale,as last year",40
    """)
    == "3: a quote in this row isn't closed before the row for \"scale\""
}

test "stray quotes can't hide a session or a scale row that has a number, wherever its note is" {
  note_at: Size = each(1, 2, 3)
  opener = each("2026-01-01", "example", "margin")
  key = each("2026-1-2", "2 Jan", " SCALE ")
  cells: [Text; 2] = each(["7", "8"], ["", " -0.5"], ["0", ""])
  line_end = each("\n", ",,\r\n")
  var rows: List<Text> = [
    row_of("date", ["a", "b"], note_at, "note"),
    row_of(opener, ["1", "2"], note_at, "\"oops"),
  ]

  // The later quote is in the hidden row itself, or in one after it.
  if each(true, false) {
    rows.push(row_of(key, cells, note_at, "3\""))
  } else {
    rows.push(row_of(key, cells, note_at, if note_at == 3 { none } else { "" }))
    rows.push(row_of("card", ["", ""], note_at, "3\""))
  }

  if opener != "example" { rows.push(row_of("example", ["1", "1"], note_at, "")) }

  expect mistake_in(rows.join(line_end))
    == "2: a quote in this row isn't closed before the row for \"{key.trim()}\""
}

test "ditto marks can't hide a scale row" {
  expect mistake_in("date,a,note\nexample,1\n2026-01-01,1,\"\nScale,2,\"")
    == "3: a ditto mark in this row opens a quote. Write out what it stands for"
}

test "ditto marks can't hide a row whose date is mistyped or missing" {
  log = each(
    "date,a,note\nexample,1\n2026-01-01,1,\"\n2026-1-2,2,\"\n2026-01-03,3",
    "date,a,note\nexample,1\n2026-01-01,1,\"\n,2,\"\n2026-01-03,3",
    "date,note,a\nexample,,1\n2026-01-01,\",1\n2026-1-2,\",9",  // 1 January got the 9.
  )

  expect mistake_in(log).starts_with("3: ")
}

test "with ditto marks in any rows, a log is refused or each session keeps its own numbers" {
  note_at: Size = each(1, 2, 3)
  gap = each("", " ")
  line_end = each("\n", "\r\n")
  keys = ["2026-01-01", each("2026-01-02", "2026-1-2", "Friday", "", "\"", "card"), "2026-01-03"]
  var log = "{row_of("date", ["a", "b"], note_at, "note")}\n"
  log += "{row_of("example", ["0", "0"], note_at, "")}\n"
  var logged = List<Amount?>()
  for at, key in keys {
    note = gap + each("\"", "", "\"slow, again\"") + gap
    log += row_of(key, ["{at}", "7"], note_at, note) + line_end
    if key != "card" {
      logged.push(Number.read("{at}").map(number => Amount(number)))
    }
  }

  practice = parse(log) catch mistake {
    expect mistake.line is not none
    return
  }

  expect practice.measures[0].readings == logged
  expect (practice.measures[0].card_words is not none) == keys.has("card")
}

test "a note may still have several lines, and mention dates" {
  practice =
    parse("date,a,note\nexample,1\n2026-01-01,1,\"2025-12-31, again\nYes, since\n2025-12-01\"")
  expect practice.sessions.map(session => session.note)
    == ["2025-12-31, again Yes, since 2025-12-01"]
}

test "a note's line may begin with example or card" {
  word = each("example", "card")
  practice = parse("date,a,note\nexample,1\n2026-01-01,1,\"Her\n{word}, again\"")
  expect practice.sessions.map(session => session.note) == ["Her {word}, again"]
}

test "a note's line may begin with scale, if it doesn't go on like a scale row" {
  line = each("scale, slowly", "scale,", "Scale, 2 octaves", "scale, slowly, 80, then faster")
  practice = parse("date,a,note\nexample,1\n2026-01-01,1,\"C major\n{line}\"")
  expect practice.sessions.map(session => session.note) == ["C major {line}"]
}

test "a note's line isn't taken for a scale row that this log couldn't have" {
  practice = parse("""
    date,tempo,note
    example,120
    2026-01-05,95,"Warm-up tempos:
    scale, 60, 72, 80"
    """)

  expect practice.sessions.map(session => session.note) == ["Warm-up tempos: scale, 60, 72, 80"]
}

test "a note keeps any line that couldn't be a row of its log" {
  key = each("scale", "2026-1-2", "bar 12")
  line = each(
    "{key}, 60",              // too few cells
    "{key}, 60, 72, 80, 96",  // too many
    "{key}, 60, slowly",      // words for a measurement
    "{key}, 60 bpm, 72",
    "{key}, , , 80",  // no number for one
    "scales, 60, 72",
  )

  practice =
    parse("date,a,b,note\nexample,1,1\n2026-01-01,3,4,\"Warm-up:\n{line}\"\n2026-01-02,5,6")
  expect practice.sessions.map(session => session.note) == ["Warm-up: {line}", ""]
  expect practice.measures.map(measure => measure.readings) == [[3, 5], [4, 6]]
}
