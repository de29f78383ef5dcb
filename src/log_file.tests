import ./log_helpers { mistake_in }

test "reads every kind of row" {
  practice = parse("""
    Title, "Scales, slowly"
    theirs, Ana's

    Date, tempo (bpm), note, slips
    example, 120, , 0
    margin, 2.5, ,
    card, it kept time
    2026-01-05, 96.5, "cold hands, again", 7
    2026-01-06, , , -1
    """)

  expect practice.credits == Credits { title: "Scales, slowly", theirs: "Ana's" }
  expect practice.sessions.map(session => "{session.date} {session.note}")
    == ["2026-01-05 cold hands, again", "2026-01-06 "]
  expect practice.measures == [
    Measure {
      name: "tempo",
      unit: "bpm",
      target: Target { example: 120, margin: 2.5 },
      card_words: "it kept time",
      readings: [96.5, none],
    },
    Measure { name: "slips", target: Target { example: 0, margin: 0 }, readings: [7, -1] },
  ]
}

test "the margin is 5% of the example unless the log gives one" {
  expect parse("date,a,b\nexample,30,-30").measures.map(item => item.target.margin) == [1.5, 1.5]
}

test "sessions are sorted by date, and those of one day keep their order" {
  practice = parse("date,a\n2026-02-01,1\n2026-01-01,3\n2026-01-01,2\nexample,0")
  expect practice.measures[0].readings == [3, 2, 1]
}

test "reads what a spreadsheet saves" {
  practice = parse("\u{feff}title,T,,\r\n,,,\r\ndate,a,,\r\nexample,1,,\r\n2026-01-01,2,,\r\n")
  expect practice.credits.title == "T"
  expect practice.measures.map(measure => measure.name) == ["a"]
}

test "a note can't send codes to the terminal" {
  practice = parse("date,a,note\nexample,1\n2026-01-01,2,\"x\u{1b}[31m\n\ty\"")
  expect practice.sessions[0].note == "x\u{fffd}[31m y"
}

test "a unit may have parentheses of its own" {
  measure = parse("date,loudness (dB(A))\nexample,70").measures[0]
  expect measure.name == "loudness" and measure.unit == "dB(A)"
}

test "a heading gives back the name and the unit that it was made from" {
  name = each("height", "left hand", "height (left)", "f(x) peak", "1) reach", "高度")
  unit = each("mm", "°", "dB(A)", "W/(m K)", "(m/s)/s", "(a)(b)", "g (dry (oven))")
  expect Column(1, "{name}{each(" ", "")}({unit})") == Column { at: 1, name, unit }
}

test "a heading that doesn't end in a name and a unit is all name" {
  heading = each("height", "(mm)", "(dB(A))", "smile :)", "height (mm", "reach (cm) left", "a (b))")
  expect Column(1, heading) == Column { at: 1, name: heading, unit: "" }
}

test "a scale row may be anywhere below the header, and may leave a pleat blank" {
  var rows: List<Text> = ["date,a,note,b", "example,120,,0", "2026-01-05,95,,9"]
  at = each(1..=3)
  rows.insert(at, "{each("scale", "Scale")}, 12.5, {each("", "as last year")},")
  practice = parse(rows.join("\n"))
  expect practice.sessions.size == 1
  expect practice.measures[0].chosen_scale == ChosenScale { per_row: 12.5, line: at + 1 }
  expect practice.measures[1].chosen_scale is none
}

test "a scale has to be above 0" {
  expect mistake_in("date,tempo (bpm),slips\nexample,120,0\nscale,10,0\n2026-01-05,110,0")
    == "3: the scale for slips has to be above 0"
  expect mistake_in(
    "date,tempo (bpm)\nexample,120\nscale,{each("-5", "-0", "-0.000001")}\n2026-01-05,115"
  ) == "3: the scale for tempo has to be above 0"
}

test "a second scale row is refused" {
  expect mistake_in("date,tempo (bpm)\nexample,120\nscale,10\n2026-01-05,115\nscale,10")
    == "5: there's already a row for \"scale\""
}

test "a badly written scale row is refused just as a margin row is" {
  log = each(
    "KEY,1\ndate,a\nexample,1",
    "date,a\nexample,1\nKEY,\nKEY,",
    "date,a\nexample,1\nKEY",
    "date,a,b\nexample,1,1\nKEY,1",
    "date,a\nexample,1\nKEY,1,",
    "date,a,note\nexample,1\nKEY,1,200",
    "date,a\nexample,1\nKEY,12mm",
    "date,a\nexample,1\nKEY,0.0000001",
    "date,a\nexample,1\nKEY,1000000001",
  )

  mistake = mistake_in(log.replace("KEY", "scale"))
  expect mistake != "no mistake"
  expect mistake == mistake_in(log.replace("KEY", "margin")).replace("margin", "scale")
}

test "a number that can't be held exactly is refused" {
  cell = each("tall", "NaN", "12mm", "0.0000001", "1000000001", "-1e10", "1e999")
  expect mistake_in("date,a\nexample,1\n2026-01-01,{cell}")
    == "3: a: \"{cell}\" isn't a number within a billion of 0, with at most 6 decimal places"
}

test "each mistake is named, with its line" {
  (text, expected) = each(
    ("", "0: the log needs a header"),
    ("date,a\n2026-01-01,1", "0: the log needs a row that begins with \"example\""),
    ("titel,T\ndate,a", "1: only title, subtitle, theirs and yours"),
    ("title\ndate,a", "1: \"title\" has nothing after it"),
    ("title,A,B\ndate,a", "1: this row has too many cells"),
    ("title,A\ntitle,B\ndate,a", "2: there's already a row for \"title\""),
    ("date,note", "1: there's no measurement"),
    ("date,a,,b", "1: column 3 has no name"),
    ("date,a (mm),A (g)", "1: two columns are called \"A\""),
    ("date,a,b\nexample,1,", "2: the example has no value for b"),
    ("date,a\nexample,1\nexample,2", "3: there's already a row for \"example\""),
    ("date,a\nexample,1\nmargin,-1", "3: the margin for a is below 0"),
    ("date,a\nexample,1\n\n2026-02-30,1", "4: \"2026-02-30\" isn't a date"),
    ("date,a\nexample,1\n2026-01-01,1,5", "3: this row has too many cells"),
    ("date,a\nexample,1\n2026-01-01,1,", "3: this row has too many cells"),
    ("date,a,note\nexample,1\n2026-01-01,1,200", "3: \"200\" is under \"note\". Write numbers"),
    ("date,a,note\nexample,1\ncard,at last, yes", "3: the card row has words under \"note\""),
    ("date,a,b\nexample,1,1\n2026-01-01,1", "3: this row has too few cells: it ends before b"),
    ("date,a\nexample,\"1", "2: "),
  )

  expect mistake_in(text).starts_with(expected)
}

expect parse([0xff]) fails Mistake { line: 1, message: "the log isn't UTF-8 text" }

test "text that isn't UTF-8 is reported with its line" {
  latin_1_degree: [u8] = [0xb0]
  log = concat(["date,lean (°),note\r\nexample,1\r\n\r\n2026-01-01,2,by 2", latin_1_degree, "\r\n"])
  expect parse(log) fails Mistake { line: 4, .. }
}

test "a measurement that's called note isn't quietly made into captions" {
  expect mistake_in("date,{each("note", "Note (Hz)")},b\nexample,440,1\n2026-01-01,430,1")
    == "2: the example has a number under \"note\", which is for captions. If that's a measurement, rename it"
  expect mistake_in("date,note,b\nexample,her last one,1\n2026-01-01,430,1") == "no mistake"
}

test "of several mistakes in a log, the same one is always reported" {
  (text, expected) = each(
    // A hidden row with a good date comes before anything, and other hidden rows after the header.
    ("titel,T\ndate,a,note\nexample,1,\"x\n2026-01-01,1,3\"", "3: a quote in this row"),
    ("titel,T\ndate,a,note\nexample,1,\"\nFriday,1,\"", "3: a ditto mark"),
    ("titel,T\ndate,a,note\nexample,1,\"x\n2026-1-1,1,3\"", "1: only title"),
    ("titel,T\ndate,a,a", "1: only title"),
    ("date,a,note\nMonday,1\nexample,1,\"x\n2026-1-1,1,3\"", "3: a quote in this row"),

    // The shapes and dates of all the rows come before any numbers, which go column by column.
    ("date,a\nexample,x\nMonday,1", "3: \"Monday\" isn't a date"),
    ("date,a\n2026-01-01,x", "0: the log needs a row"),
    ("date,a,b\nexample,1,x\n2026-01-01,y,1", "3: a: \"y\" isn't a number"),
  )

  expect mistake_in(text).starts_with(expected)
}

test "of several reasons to refuse a row, the same one is always given" {
  (row, expected) = each(
    ("example,1,2,3,4", "this row has too many cells"),
    ("example,1,2,3", "the example has a number under"),
    ("card,x,y,3", "the card row has words under"),
    ("margin,1,2,3", "\"3\" is under \"note\". Write numbers without commas, or"),
    ("scale,1,2,3%", "\"3%\" is under \"note\". Write numbers without commas or units"),
    ("scale,1", "there's already a row"),
    ("Monday,1,2,3", "\"3\" is under \"note\""),
    ("Monday,1", "\"Monday\" isn't a date"),
  )

  expect mistake_in("date,a,b,note\nscale,1,1\n{row}").starts_with("3: {expected}")
}
