// Compares the frames with the rows of shuffled and damaged logs.
import time
import unicode
import ../ink { Line }
import ../log_file
import ../made_up_logs { sample }
import ./viewer { session_frames, words_in }

// A frame's number, its date and the numbers under its pleats, with none for a blank.
data Entry { number: Int?, date: Text, values: List<F64?> }

fn shown_in(frame: [Line]) -> Entry {
  rows = frame.map(line => words_in([line]))
  ["No.", number, day, month, year] = rows[0].words().list() else panic("that's no session's frame")
  month_at = time.month_names.find_where(name => name == month) else panic("that's no month")

  // The values are just above the row that compares them with the example.
  compared_at = rows.find_where(
    row => ["▲", "▼", "matches", "measured"].any(mark => row.starts_with(mark))
  ) else panic("the frame has no comparisons")
  values = rows[compared_at - 1].replace("°", "").words().list()
  Entry {
    number: number.to_int(),
    date: "{year.pad_start(4, '0')}-{(month_at + 1).zero_pad(2)}-{day.pad_start(2, '0')}",
    values: values
      .filter(word => word == "not" or word.to_float() is not none)
      .map(word => word.to_float()),
  }
}

// What the frames should show for a log with no quoted cells, read without the parser. Any line
// below the header that isn't blank, or one of the four named rows, is a session.
fn logged_in(log: Str, measure_count: Size) -> List<Entry> {
  rows = log.lines().map(line => line.split(',').map(cell => Text(unicode.trim(cell))))
  header_at = rows.find_where(row => row[0].lower_ascii() == "date") else panic("there's no header")
  sessions = rows[header_at + 1..]
    .filter(row => row.any(cell => not cell.is_empty()))
    .filter(row => row[0].lower_ascii() is not "example" | "margin" | "scale" | "card")
    .sorted_by(row => row[0][..])
  List.filled_by(sessions.size, at => Entry {
    number: at + 1,
    date: sessions[at][0],
    values: sessions[at][1..1 + measure_count].map(cell => {
      if cell.is_empty() {
        none
      } else {
        some(cell.to_float() else panic("{cell} was taken for a number"))
      }
    }),
  })
}

// With so few dates and readings, rows often share a day, or repeat each other.
type Choice = Int where 0 <= it <= 3
data LoggedRow { date: Choice, readings: [Choice; 2], has_note: Bool }

test "each row gets one frame, with its own date and numbers, however the rows are ordered" (
  rows: List<LoggedRow>,
  example_at: u8,
) {
  dates = ["2026-10-01", "2025-12-31", "2026-09-30", "2026-09-02"]
  cells = ["", "0", "-2.25", "17"]
  var lines: List<Text> = rows.first_items(6).map(row => {
    note = if row.has_note { ",Again." } else { "" }
    "{dates[row.date]},{cells[row.readings[0]]},{cells[row.readings[1]]}{note}"
  })

  lines.insert(Int(example_at) % (lines.size + 1), "example,1,1")
  log = "date,a,b,note\n" + lines.join("\n")
  expect session_frames(log).map(frame => shown_in(frame)) == logged_in(log, 2)
}

test "a damaged log is refused, or drawn with every row that it still has" (
  position: u16,
  new_byte: u8?,
) {
  var log = copy sample
  at = Int(position) % log.size
  if new_byte is some(byte) { log[at] = byte } else { log.truncate(at) }

  _ = log_file.parse(log) catch _ { return }
  text = log.utf8() else panic("a log that isn't text was accepted")
  expect session_frames(text).map(frame => shown_in(frame)) == logged_in(text, 5)
}

// Random damage seldom lands on a comma or a line's end, so this tries every place in a short log.
test "no slip of one character loses a row, or changes another row's numbers" {
  rows = "2026-01-09,1.5,,Ok\n2026-01-02,-3,4\n"
  (at, slip) = (each(0..rows.size), each("", ",", "\n", "\r", "\"", " ", "x", "7", "-"))
  slipped = "date,a,b,note\nexample,1,1\n{rows[..at]}{slip}{rows[at + 1..]}"
  _ = log_file.parse(slipped) catch mistake {
    expect mistake.line is not none
    return
  }

  expect session_frames(slipped).map(frame => shown_in(frame)) == logged_in(slipped, 2)
}
