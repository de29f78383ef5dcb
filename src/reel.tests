// These tests read the finished reel, as its user would. reel_tests/ has more, by subject.
import time
import unicode
import ./log_file
import ./made_up_logs { sample }
import ./practice { Number }
import ./reel_tests/viewer {
  check_edges, frames_of, has_warm_dough, is_warm, session_frames, warm_words, words_in,
}

const scales_log = """
  date, tempo (bpm), slips, note
  example, 120, 0
  2026-02-01, 118, , Warmer.
  2026-01-05, 96.5, 7
  """

test "each session gets a labeled frame, in order of date" {
  expect session_frames(scales_log).map(frame => words_in(frame)) == [
    "No. 1 5 January 2026 tempo slips 96.5 bpm 7 ▼ 23.5 ▲ 7",
    "No. 2 1 February 2026 tempo slips 118 bpm not matches measured “Warmer.”",
  ]
}

test "the example's frame gives its values, margins and scales" {
  expect frames_of(scales_log)
    .map(frame => words_in(frame))
    .has(
      "The one to match tempo slips 120 bpm 0 ± 6 ± 0 In every frame, one row of height stands for 20 bpm 3"
    )
}

test "the example is all silver, under a heading and a key" {
  for line in frames_of(scales_log)[1] {
    expect line.runs.all(run => run.ink is :silver | :paper | :shadow)
    expect line.runs.all(run => run.ink == :silver or not run.text.contains("⣿"))
  }
}

test "grain keeps away from the words, where it could pass for a decimal point" {
  for frame in session_frames("date,a,note\nexample,0\n" + "2026-01-01,0,x\n".repeat(60)) {
    expect frame.any(line => line.plain().contains("  “x”  "))
  }
}

fn log_with_text(text: Str) -> Text {
  quoted = "\"w{text.replace("\"", "\"\"")}\""
  var log = "title,{quoted}\ntheirs,{quoted}\nyours,{quoted}\ndate,{quoted},b,note\nexample,1,2\n"
  log += "card,{quoted},{quoted}\n2026-01-01,5,5,{quoted}\n"
  log + "2026-01-02,9,2\n".repeat(5)
}

test "the film's edges stay straight around awkward text" {
  check_edges(
    log_with_text(
      each(
        "饺子的褶皱高度（毫米）饺子的褶皱高度",
        "e\u{301}🥟👩\u{200d}🍳 (\u{301}x)",
        "https://example.com/{"long".repeat(40)}",
        "a word ".repeat(50),
        "\nexample,",
      )
    )
  )
}

// With each run of digits cut down to a 0, a number of any length is one that can be read.
fn reads_as_number(cell: Str) -> Bool {
  var short = ""
  for c in cell.chars {
    if c is not '0'..='9' {
      short.push_char(c)
    } else if not short.ends_with("0") {
      short.push('0')
    }
  }

  Number.read(short) is not none
}

// README.md's rule for a hidden row, under a header of two measurements and then a note.
fn reads_as_row(line: Str) -> Bool {
  cells = line.replace("\"", "").split(',').map(cell => Text(unicode.trim(cell)))
  cells.size is 3 | 4
    and (cells[0].lower_ascii() == "scale" or cells[0].char_list().any(c => c is '0'..='9'))
    and cells[1..3].all(cell => cell == "" or reads_as_number(cell))
    and cells[1..3].any(cell => cell != "")
}

fn line_of_mistake(log: Str) -> Int? {
  _ = log_file.parse(log) catch mistake { return mistake.line }
  none
}

fn check_any_text(text: Str) {
  log = log_with_text(text)
  hides_row = text.split('\n').list()[1..].any(line => {
    (first, some(_)) = line.cut(',') else return false
    unicode.trim(first).lower_ascii() == "margin"
      or time.Date.parse(unicode.trim(first)) is not none
  })

  // The text is in four cells above the card row, in two of that row, and in one of the next.
  breaks = text.count("\n")
  (card_line, note_line) = (6 + 4 * breaks, 7 + 6 * breaks)
  if hides_row {
    expect line_of_mistake(log) == 1
  } else if log.lines()[card_line..note_line - 1].any(line => reads_as_row(line)) {
    expect line_of_mistake(log) == card_line
  } else if log.lines()[note_line..note_line + breaks].any(line => reads_as_row(line)) {
    expect line_of_mistake(log) == note_line
  } else {
    check_edges(log)
  }
}

test "the film's edges stay straight around any text" (text: Text) { check_any_text(text) }

test "text that reads as a scale row or a mistyped session is only refused below the header" {
  check_any_text(each("\nscale,1,2\n", "\nbar 3,,2", "\nscale,1,2,slowly", "\nscale,80"))
}

test "a long number is never split" {
  log =
    "date,a (mm),b,c,d,e\nexample,-999999999.999999,0,0,0,0\n2026-01-01,999999999.999999,0,0,0,0"
  words = words_in(session_frames(log)[0])
  expect words.contains(" 999999999.999999 ") and words.contains("▲ 1999999999.999998 ")
  check_edges(log)
}

test "a card has a border, and comes just before the session that it's about" {
  log = "date,a\nexample,0\n2026-01-31,1\n2026-02-01,0\n2026-02-02,0\n2026-02-03,0"
  frames = frames_of(log)
  expect frames.map(frame => frame.any(line => line.plain().contains("╔")))
    == [true, false, false, true, false, false, false, true]
  expect words_in(frames[3]).starts_with("In February, the a matched the example.")
  expect words_in(frames[4]).starts_with("No. 2 ")
}

test "the sample tells the spec's story" {
  frames = frames_of(sample.utf8_lossy())
  cards_said = frames.map(frame => words_in(frame))
  expect cards_said[0].starts_with("How She Folded Them A made-up log.")
  expect cards_said.any(words => words.starts_with("In March, the filling stayed in."))
  expect cards_said.has(
    "By 23 August, the thumbprint had found its own place. 18.5 to 19.5 mm, 5 sessions in a row"
  )
  expect cards_said.last()
    == "This part was his. thumbprint: 18.5 to 19.5 mm for the last 7 sessions, where hers was 14 mm"

  warm = frames.filter(frame => is_warm(frame))
  expect warm.map(frame => warm_words(frame)) == [
    "thumbprint 18.5 mm ▲ 4.5 ◆ steady",
    "thumbprint 19 mm ▲ 5 ◆ steady",
    "thumbprint 19 mm ▲ 5 ◆ steady",
  ]
  expect warm.all(frame => has_warm_dough(frame))
}

// A frame's number, its date and the numbers under its pleats, with none for a blank.
data Entry { number: Int?, date: Text, values: List<F64?> }

fn shown_in(frame: [Line]) -> Entry {
  rows = frame.map(line => words_in([line]))
  ["No.", number, day, month, year] = rows[0].words().list() else panic("that's no session's frame")
  month_at = time.month_names.find_where(name => name == month) else panic("that's no month")

  // The values are just above the row that compares them with the example.
  compared_at = rows.find_where(
    row => ["▲", "▼", "matches", "measured"].any(mark => row.starts_with(mark))
  ) else panic("the frame has no comparisons")
  values = rows[compared_at - 1].replace("°", "").words().list()
  Entry {
    number: number.to_int(),
    date: "{year.pad_start(4, '0')}-{(month_at + 1).zero_pad(2)}-{day.pad_start(2, '0')}",
    values: values
      .filter(word => word == "not" or word.to_float() is not none)
      .map(word => word.to_float()),
  }
}

// What the frames should show for a log with no quoted cells, read without the parser. Any line
// below the header that isn't blank, or one of the four named rows, is a session.
fn logged_in(log: Str, measure_count: Size) -> List<Entry> {
  rows = log.lines().map(line => line.split(',').map(cell => Text(unicode.trim(cell))))
  header_at = rows.find_where(row => row[0].lower_ascii() == "date") else panic("there's no header")
  sessions = rows[header_at + 1..]
    .filter(row => row.any(cell => not cell.is_empty()))
    .filter(row => row[0].lower_ascii() is not "example" | "margin" | "scale" | "card")
    .sorted_by(row => row[0][..])
  List.filled_by(sessions.size, at => Entry {
    number: at + 1,
    date: sessions[at][0],
    values: sessions[at][1..1 + measure_count].map(cell => {
      if cell.is_empty() {
        none
      } else {
        some(cell.to_float() else panic("{cell} was taken for a number"))
      }
    }),
  })
}

// With so few dates and readings, rows often share a day, or repeat each other.
type Choice = Int where 0 <= it <= 3
data LoggedRow { date: Choice, readings: [Choice; 2], has_note: Bool }

test "each row gets one frame, with its own date and numbers, however the rows are ordered" (
  rows: List<LoggedRow>,
  example_at: u8,
) {
  dates = ["2026-10-01", "2025-12-31", "2026-09-30", "2026-09-02"]
  cells = ["", "0", "-2.25", "17"]
  var lines: List<Text> = rows.first_items(6).map(row => {
    note = if row.has_note { ",Again." } else { "" }
    "{dates[row.date]},{cells[row.readings[0]]},{cells[row.readings[1]]}{note}"
  })

  lines.insert(Int(example_at) % (lines.size + 1), "example,1,1")
  log = "date,a,b,note\n" + lines.join("\n")
  expect session_frames(log).map(frame => shown_in(frame)) == logged_in(log, 2)
}

test "a damaged log is refused, or drawn with every row that it still has" (
  position: u16,
  new_byte: u8?,
) {
  var log = copy sample
  at = Int(position) % log.size
  if new_byte is some(byte) { log[at] = byte } else { log.truncate(at) }

  _ = log_file.parse(log) catch _ { return }
  text = log.utf8() else panic("a log that isn't text was accepted")
  expect session_frames(text).map(frame => shown_in(frame)) == logged_in(text, 5)
}

// Random damage seldom lands on a comma or a line's end, so this tries every place in a short log.
test "no slip of one character loses a row, or changes another row's numbers" {
  rows = "2026-01-09,1.5,,Ok\n2026-01-02,-3,4\n"
  (at, slip) = (each(0..rows.size), each("", ",", "\n", "\r", "\"", " ", "x", "7", "-"))
  slipped = "date,a,b,note\nexample,1,1\n{rows[..at]}{slip}{rows[at + 1..]}"
  _ = log_file.parse(slipped) catch mistake {
    expect mistake.line is not none
    return
  }

  expect session_frames(slipped).map(frame => shown_in(frame)) == logged_in(slipped, 2)
}
