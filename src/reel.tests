// These tests read the finished reel, as its user would. reel_tests/ has more, by subject.
import time
import unicode
import ./log_file
import ./made_up_logs { sample }
import ./period { Period }
import ./periods_model { period_name, sessions_by_frame, typical_of }
import ./practice { Number }
import ./settling_model { model_steady_from }
import ./reel_tests/viewer {
  cards_and_warmth, check_edges, frames_of, has_warm_dough, is_warm, pictures, session_frames,
  warm_words, words_in,
}

const scales_log = """
  date, tempo (bpm), slips, note
  example, 120, 0
  2026-02-01, 118, , Warmer.
  2026-01-05, 96.5, 7
  """

test "each session gets a labeled frame, in order of date" {
  expect session_frames(scales_log).map(frame => words_in(frame)) == [
    "No. 1 5 January 2026 tempo slips 96.5 bpm 7 ▼ 23.5 ▲ 7",
    "No. 2 1 February 2026 tempo slips 118 bpm not matches measured “Warmer.”",
  ]
}

test "the example's frame gives its values, margins and scales" {
  expect frames_of(scales_log)
    .map(frame => words_in(frame))
    .has(
      "The one to match tempo slips 120 bpm 0 ± 6 ± 0 In every frame, one row of height stands for 20 bpm 3"
    )
}

test "the example is all silver, under a heading and a key" {
  for line in frames_of(scales_log)[1] {
    expect line.runs.all(run => run.ink is :silver | :paper | :shadow)
    expect line.runs.all(run => run.ink == :silver or not run.text.contains("⣿"))
  }
}

test "grain keeps away from the words, where it could pass for a decimal point" {
  for frame in session_frames("date,a,note\nexample,0\n" + "2026-01-01,0,x\n".repeat(60)) {
    expect frame.any(line => line.plain().contains("  “x”  "))
  }
}

fn log_with_text(text: Str) -> Text {
  quoted = "\"w{text.replace("\"", "\"\"")}\""
  var log = "title,{quoted}\ntheirs,{quoted}\nyours,{quoted}\ndate,{quoted},b,note\nexample,1,2\n"
  log += "card,{quoted},{quoted}\n2026-01-01,5,5,{quoted}\n"
  log + "2026-01-02,9,2\n".repeat(5)
}

test "the film's edges stay straight around awkward text" {
  check_edges(
    log_with_text(
      each(
        "饺子的褶皱高度（毫米）饺子的褶皱高度",
        "e\u{301}🥟👩\u{200d}🍳 (\u{301}x)",
        "https://example.com/{"long".repeat(40)}",
        "a word ".repeat(50),
        "\nexample,",
      )
    )
  )
}

// With each run of digits cut down to a 0, a number of any length is one that can be read.
fn reads_as_number(cell: Str) -> Bool {
  var short = ""
  for c in cell.chars {
    if c is not '0'..='9' {
      short.push_char(c)
    } else if not short.ends_with("0") {
      short.push('0')
    }
  }

  Number.read(short) is not none
}

// README.md's rule for a hidden row, under a header of two measurements and then a note.
fn reads_as_row(line: Str) -> Bool {
  cells = line.replace("\"", "").split(',').map(cell => Text(unicode.trim(cell)))
  cells.size is 3 | 4
    and (cells[0].lower_ascii() == "scale" or cells[0].char_list().any(c => c is '0'..='9'))
    and cells[1..3].all(cell => cell == "" or reads_as_number(cell))
    and cells[1..3].any(cell => cell != "")
}

fn line_of_mistake(log: Str) -> Int? {
  _ = log_file.parse(log) catch mistake { return mistake.line }
  none
}

fn check_any_text(text: Str) {
  log = log_with_text(text)
  hides_row = text.split('\n').list()[1..].any(line => {
    (first, some(_)) = line.cut(',') else return false
    unicode.trim(first).lower_ascii() == "margin"
      or time.Date.parse(unicode.trim(first)) is not none
  })

  // The text is in four cells above the card row, in two of that row, and in one of the next.
  breaks = text.count("\n")
  (card_line, note_line) = (6 + 4 * breaks, 7 + 6 * breaks)
  if hides_row {
    expect line_of_mistake(log) == 1
  } else if log.lines()[card_line..note_line - 1].any(line => reads_as_row(line)) {
    expect line_of_mistake(log) == card_line
  } else if log.lines()[note_line..note_line + breaks].any(line => reads_as_row(line)) {
    expect line_of_mistake(log) == note_line
  } else {
    check_edges(log)
  }
}

test "the film's edges stay straight around any text" (text: Text) { check_any_text(text) }

test "text that reads as a scale row or a mistyped session is only refused below the header" {
  check_any_text(each("\nscale,1,2\n", "\nbar 3,,2", "\nscale,1,2,slowly", "\nscale,80"))
}

test "a long number is never split" {
  log =
    "date,a (mm),b,c,d,e\nexample,-999999999.999999,0,0,0,0\n2026-01-01,999999999.999999,0,0,0,0"
  words = words_in(session_frames(log)[0])
  expect words.contains(" 999999999.999999 ") and words.contains("▲ 1999999999.999998 ")
  check_edges(log)
}

test "a card has a border, and comes just before the session that it's about" {
  log = "date,a\nexample,0\n2026-01-31,1\n2026-02-01,0\n2026-02-02,0\n2026-02-03,0"
  frames = frames_of(log)
  expect frames.map(frame => frame.any(line => line.plain().contains("╔")))
    == [true, false, false, true, false, false, false, true]
  expect words_in(frames[3]).starts_with("In February, the a matched the example.")
  expect words_in(frames[4]).starts_with("No. 2 ")
}

test "the sample tells the spec's story" {
  frames = frames_of(sample.utf8_lossy())
  cards_said = frames.map(frame => words_in(frame))
  expect cards_said[0].starts_with("How She Folded Them A made-up log.")
  expect cards_said.any(words => words.starts_with("In March, the filling stayed in."))
  expect cards_said.has(
    "By 23 August, the thumbprint had found its own place. 18.5 to 19.5 mm, 5 sessions in a row"
  )
  expect cards_said.last()
    == "This part was his. thumbprint: 18.5 to 19.5 mm for the last 7 sessions, where hers was 14 mm"

  warm = frames.filter(frame => is_warm(frame))
  expect warm.map(frame => warm_words(frame)) == [
    "thumbprint 18.5 mm ▲ 4.5 ◆ steady",
    "thumbprint 19 mm ▲ 5 ◆ steady",
    "thumbprint 19 mm ▲ 5 ◆ steady",
  ]
  expect warm.all(frame => has_warm_dough(frame))
}

// A frame's number, its date and the numbers under its pleats, with none for a blank.
data Entry { number: Int?, date: Text, values: List<F64?> }

fn shown_in(frame: [Line]) -> Entry {
  rows = frame.map(line => words_in([line]))
  ["No.", number, day, month, year] = rows[0].words().list() else panic("that's no session's frame")
  month_at = time.month_names.find_where(name => name == month) else panic("that's no month")

  // The values are just above the row that compares them with the example.
  compared_at = rows.find_where(
    row => ["▲", "▼", "matches", "measured"].any(mark => row.starts_with(mark))
  ) else panic("the frame has no comparisons")
  values = rows[compared_at - 1].replace("°", "").words().list()
  Entry {
    number: number.to_int(),
    date: "{year.pad_start(4, '0')}-{(month_at + 1).zero_pad(2)}-{day.pad_start(2, '0')}",
    values: values
      .filter(word => word == "not" or word.to_float() is not none)
      .map(word => word.to_float()),
  }
}

// What the frames should show for a log with no quoted cells, read without the parser. Any line
// below the header that isn't blank, or one of the four named rows, is a session.
fn logged_in(log: Str, measure_count: Size) -> List<Entry> {
  rows = log.lines().map(line => line.split(',').map(cell => Text(unicode.trim(cell))))
  header_at = rows.find_where(row => row[0].lower_ascii() == "date") else panic("there's no header")
  sessions = rows[header_at + 1..]
    .filter(row => row.any(cell => not cell.is_empty()))
    .filter(row => row[0].lower_ascii() is not "example" | "margin" | "scale" | "card")
    .sorted_by(row => row[0][..])
  List.filled_by(sessions.size, at => Entry {
    number: at + 1,
    date: sessions[at][0],
    values: sessions[at][1..1 + measure_count].map(cell => {
      if cell.is_empty() {
        none
      } else {
        some(cell.to_float() else panic("{cell} was taken for a number"))
      }
    }),
  })
}

// With so few dates and readings, rows often share a day, or repeat each other.
type Choice = Int where 0 <= it <= 3
data LoggedRow { date: Choice, readings: [Choice; 2], has_note: Bool }

test "each row gets one frame, with its own date and numbers, however the rows are ordered" (
  rows: List<LoggedRow>,
  example_at: u8,
) {
  dates = ["2026-10-01", "2025-12-31", "2026-09-30", "2026-09-02"]
  cells = ["", "0", "-2.25", "17"]
  var lines: List<Text> = rows.first_items(6).map(row => {
    note = if row.has_note { ",Again." } else { "" }
    "{dates[row.date]},{cells[row.readings[0]]},{cells[row.readings[1]]}{note}"
  })

  lines.insert(Int(example_at) % (lines.size + 1), "example,1,1")
  log = "date,a,b,note\n" + lines.join("\n")
  expect session_frames(log).map(frame => shown_in(frame)) == logged_in(log, 2)
}

test "a damaged log is refused, or drawn with every row that it still has" (
  position: u16,
  new_byte: u8?,
) {
  var log = copy sample
  at = Int(position) % log.size
  if new_byte is some(byte) { log[at] = byte } else { log.truncate(at) }

  _ = log_file.parse(log) catch _ { return }
  text = log.utf8() else panic("a log that isn't text was accepted")
  expect session_frames(text).map(frame => shown_in(frame)) == logged_in(text, 5)
}

// Random damage seldom lands on a comma or a line's end, so this tries every place in a short log.
test "no slip of one character loses a row, or changes another row's numbers" {
  rows = "2026-01-09,1.5,,Ok\n2026-01-02,-3,4\n"
  (at, slip) = (each(0..rows.size), each("", ",", "\n", "\r", "\"", " ", "x", "7", "-"))
  slipped = "date,a,b,note\nexample,1,1\n{rows[..at]}{slip}{rows[at + 1..]}"
  _ = log_file.parse(slipped) catch mistake {
    expect mistake.line is not none
    return
  }

  expect session_frames(slipped).map(frame => shown_in(frame)) == logged_in(slipped, 2)
}

const evenings = """
  date, tempo (bpm), note
  example, 120
  2026-03-01, 100, Cold hands.
  2026-03-01, 101
  2026-03-01, 100, Warmer now.
  2026-03-01, 99
  2026-03-01, 100
  2026-03-02, 130
  2026-03-02, 110
  2026-03-03, 100
  2026-03-03, 118
  2026-03-04, 126
  2026-03-04, 90
  2026-03-04, 119
  """

test "a day's frame numbers its sessions, and has their typical reading, tally and last note" {
  expect session_frames(evenings, :day).map(frame => words_in(frame)) == [
    "No. 1 to 5 1 March 2026 tempo 100 bpm ▼ 20 0 of 5 matched “Warmer now.”",
    "No. 6 to 7 2 March 2026 tempo 130 bpm ▲ 10 0 of 2 matched",
    "No. 8 to 9 3 March 2026 tempo 100 bpm ▼ 20 1 of 2 matched",
    "No. 10 to 12 4 March 2026 tempo 126 bpm matches 2 of 3 matched",
  ]
}

const new_year = """
  date, tempo (bpm), slips
  example, 120, 0
  2027-01-11, 112, 1
  2026-12-27, 90, 6
  2027-01-03, 104,
  2026-12-28, 100,
  2026-12-31, 1200,
  2027-01-17, , 0
  """

test "a week's frame is named for its Monday, and a pleat that's not measured has no tally" {
  expect session_frames(new_year, :week).map(frame => words_in(frame)) == [
    "No. 1 Week of 21 December 2026 tempo slips 90 bpm 6 ▼ 30 ▲ 6 0 of 1 matched 0 of 1 matched",
    "No. 2 to 4 Week of 28 December 2026 tempo slips 100 bpm not ▼ 20 measured 0 of 3 matched",
    "No. 5 to 6 Week of 11 January 2027 tempo slips 112 bpm 1 ▼ 8 ▲ 1 0 of 1 matched 1 of 2 matched",
  ]
}

test "a wild reading that isn't typical changes no scale, width or height" {
  wild = new_year.replace("1200", each("1200", "999999999.999999"))
  expect words_in(frames_of(wild, :week)[1]).ends_with("stands for 20 bpm 2")

  only_typical =
    "date,tempo (bpm),slips\nexample,120,0\n2026-12-27,90,6\n2026-12-28,100,\n2027-01-11,112,1"
  expect pictures(frames_of(wild, :week)) == pictures(frames_of(only_typical))
}

test "a tally wraps under a narrow pleat" {
  log = "date,a,b,c,d,e\nexample,0,0,0,0,0\n2026-03-01,0,1,,1,1\n2026-03-02,0,0,,1,"
  rows = session_frames(log, :month)[0].map(line => words_in([line])).filter(row => row != "")
  expect rows.last_items(2) == ["2 of 2 1 of 2 0 of 2 0 of 1", "matched matched matched matched"]
  check_edges(log, each(Period.all))
}

test "five tries in one evening aren't steady, and the closing card counts the last frame" {
  expect cards_and_warmth(evenings.cut_text("2026-03-02").0, :day)
    == ["In the last frame, 0 of 1 pleat matched the example."]
  expect cards_and_warmth(evenings, :day)
    == ["In the last frame, 1 of 1 pleat matched the example."]
  expect cards_and_warmth(new_year, :week)
    == ["In the last frame, 0 of 2 pleats matched the example."]
}

test "a month's card says what happened more often than not, after any gap in that month" {
  log = """
    theirs, hers
    date, height (mm), spill (g)
    example, 32, 0
    margin, 2, 0.5
    card, , the filling stayed in
    2026-01-30, 25, 6
    2026-01-31, 32, 0
    2026-02-01, 31, 3
    2026-02-02, 33, 0
    2026-02-28, 27, 0.5
    2026-03-01, 32, 0
    2026-04-01, 30, 0
    """

  expect frames_of(log, :month)[2..].map(frame => words_in(frame)) == [
    "No. 1 to 2 January 2026 height spill 25 mm 6 g ▼ 7 ▲ 6 1 of 2 matched 1 of 2 matched",
    [
      "The log was quiet for 26 days.",
      "In February 2026, more often than not, the height matched hers.",
      "height: typically within 2 mm of hers, 3 frames in a row",
      "In February 2026, more often than not, the filling stayed in.",
      "spill: typically within 0.5 g of hers, 3 frames in a row",
      "In February 2026, each pleat matched hers more often than not.",
      "for the first time in this reel",
    ].join(" "),
    "No. 3 to 5 February 2026 height spill 33 mm 0.5 g matches matches 2 of 3 matched 2 of 3 matched",
    "No. 6 March 2026 height spill 32 mm 0 g matches matches 1 of 1 matched 1 of 1 matched",
    "The log was quiet for 31 days.",
    "No. 7 April 2026 height spill 30 mm 0 g matches matches 1 of 1 matched 1 of 1 matched",
    "In the last frame, 2 of 2 pleats matched hers.",
  ]
}

test "weeks drift and then settle, in spite of a week off and two stray readings" {
  log = """
    date, tempo (bpm)
    example, 120
    2026-03-02, 120
    2026-03-09, 118
    2026-03-16, 121
    2026-03-23, 100
    2026-03-24, 101
    2026-03-25, 80
    2026-03-30, 101
    2026-04-13, 100
    2026-04-20, 102
    2026-04-21, 101
    2026-04-27, 100
    2026-04-28, 99
    2026-04-29, 119
    """

  expect cards_and_warmth(log, :week) == [
    "In the week of 23 March 2026, the tempo drifted from the example. tempo: typically more than 6 bpm from the example, 5 frames in a row",
    "By the week of 27 April 2026, the tempo had found its own place. typically 100 to 101 bpm, 5 frames in a row",
    "No. 11: tempo 100 bpm ▼ 20 1 of 3 matched ◆ steady",
    "This part was yours. tempo: typically 100 to 101 bpm for the last 5 frames, where the example was 120 bpm",
  ]
}

test "a pleat that swings each day is never warm, and one that mostly holds is" {
  var log = "date,left (bpm),right (bpm)\nexample,120,120\n"
  for day in 1..=5 {
    for cells in ["100,100", "140,106", ",80"] { log += "2026-03-0{day},{cells}\n" }
  }

  expect session_frames(log, :day).all(frame => words_in(frame).contains("140 bpm 100 bpm"))
  expect cards_and_warmth(log, :day) == [
    "By 5 March 2026, the right had found its own place. typically 100 bpm, 5 frames in a row",
    "No. 13: right 100 bpm ▼ 20 0 of 3 matched ◆ steady",
    "This part was yours. right: typically 100 bpm for the last 5 frames, where the example was 120 bpm",
  ]
}

// Most tries are 3, 4 or 5, so that pleats often settle toward an example of 0 with a margin of 2.
const tries: [Int?; 16] = [4, 4, 3, 5, 4, 4, 4, 3, 4, 4, 6, 7, -4, 2, -1, none]

type ExtraSessions = Int where 0 <= it <= 2

// A few sessions, mostly in one period, and about a period after those before them.
data Burst { extra: ExtraSessions, tries: [u8; 3], has_note: [Bool; 3], is_late: Bool }
data Row { date: time.Date, reading: Int?, note: Text }

fn rows_of(bursts: [Burst], by: Period) -> List<Row> {
  var rows = List<Row>(), day = 0
  for burst in bursts {
    day += [1, 7, 31][Int(by)] + Int(burst.is_late)
    for at in 0..=burst.extra {
      offset = if by == :day { 0 } else { at }
      rows.push(Row {
        date: time.Date { year: 2026, month: 11, day: 27 }.plus_days(day + offset)
          else panic("that's a date"),
        reading: tries[burst.tries[at] % 16],
        note: if burst.has_note[at] { "note{rows.size}" } else { "" },
      })
    }
  }

  rows
}

fn model_labels(readings: [Int]) -> Text {
  value = typical_of(0, readings) else return "not measured"
  matched = readings.count(reading => reading.abs() <= 2)
  miss = if value > 0 { "▲ {value}" } else { "▼ {-value}" }
  "{value} {if 2 * matched > readings.size { "matches" } else { miss }} {matched} of {readings.size} matched"
}

test "the frames of days, weeks and months, and their warmth, follow a plain model" (
  bursts: [Burst; 8],
  by: Period,
) {
  rows = rows_of(bursts, by)
  var log = "date,a,note\nexample,0\nmargin,2\n"
  for row in rows {
    log += "{row.date},{row.reading.map(n => "{n}") else ""},{row.note}\n"
  }

  sessions = sessions_by_frame(by, rows.map(row => row.date))
  readings = sessions.map(held => held.filter_map(at => rows[at].reading))

  // A scattered frame ends a closing run, as a match does.
  steady_from = model_steady_from(readings.map(values => {
    middle = try typical_of(0, values)
    near = values.count(value => (value - middle).abs() <= 2)
    if near > values.size - near { some(middle) } else { some(0) }
  }))

  frames = session_frames(log, by)
  expect frames.size == sessions.size
  for at, held in sessions {
    numbers = if held.size == 1 {
      "{held[0] + 1}"
    } else {
      "{held[0] + 1} to {held[0] + held.size}"
    }

    var words = "No. {numbers} {period_name(by, rows[held[0]].date)} a {model_labels(readings[at])}"
    is_steady = steady_from is some(first) and at >= first and not readings[at].is_empty()
    if is_steady { words += " ◆ steady" }
    if held.last_where(row => rows[row].note != "") is some(row) { words += " “{rows[row].note}”" }

    expect words_in(frames[at]) == words
    expect is_warm(frames[at]) == is_steady
  }
}
