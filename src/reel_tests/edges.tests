// Checks that no text or number in a log can bend the film's edges.
import time
import unicode
import ../log_file
import ../practice { Number }
import ./viewer { check_edges, session_frames, words_in }

fn log_with_text(text: Str) -> Text {
  quoted = "\"w{text.replace("\"", "\"\"")}\""
  var log = "title,{quoted}\ntheirs,{quoted}\nyours,{quoted}\ndate,{quoted},b,note\nexample,1,2\n"
  log += "card,{quoted},{quoted}\n2026-01-01,5,5,{quoted}\n"
  log + "2026-01-02,9,2\n".repeat(5)
}

test "the film's edges stay straight around awkward text" {
  check_edges(
    log_with_text(
      each(
        "饺子的褶皱高度（毫米）饺子的褶皱高度",
        "e\u{301}🥟👩\u{200d}🍳 (\u{301}x)",
        "https://example.com/{"long".repeat(40)}",
        "a word ".repeat(50),
        "\nexample,",
      )
    )
  )
}

// With each run of digits cut down to a 0, a number of any length is one that can be read.
fn reads_as_number(cell: Str) -> Bool {
  var short = ""
  for c in cell.chars {
    if c is not '0'..='9' {
      short.push_char(c)
    } else if not short.ends_with("0") {
      short.push('0')
    }
  }

  Number.read(short) is not none
}

// README.md's rule for a hidden row, under a header of two measurements and then a note.
fn reads_as_row(line: Str) -> Bool {
  cells = line.replace("\"", "").split(',').map(cell => Text(unicode.trim(cell)))
  cells.size is 3 | 4
    and (cells[0].lower_ascii() == "scale" or cells[0].char_list().any(c => c is '0'..='9'))
    and cells[1..3].all(cell => cell == "" or reads_as_number(cell))
    and cells[1..3].any(cell => cell != "")
}

fn line_of_mistake(log: Str) -> Int? {
  _ = log_file.parse(log) catch mistake { return mistake.line }
  none
}

fn check_any_text(text: Str) {
  log = log_with_text(text)
  hides_row = text.split('\n').list()[1..].any(line => {
    (first, some(_)) = line.cut(',') else return false
    unicode.trim(first).lower_ascii() == "margin"
      or time.Date.parse(unicode.trim(first)) is not none
  })

  // The text is in four cells above the card row, in two of that row, and in one of the next.
  breaks = text.count("\n")
  (card_line, note_line) = (6 + 4 * breaks, 7 + 6 * breaks)
  if hides_row {
    expect line_of_mistake(log) == 1
  } else if log.lines()[card_line..note_line - 1].any(line => reads_as_row(line)) {
    expect line_of_mistake(log) == card_line
  } else if log.lines()[note_line..note_line + breaks].any(line => reads_as_row(line)) {
    expect line_of_mistake(log) == note_line
  } else {
    check_edges(log)
  }
}

test "the film's edges stay straight around any text" (text: Text) { check_any_text(text) }

test "text that reads as a scale row or a mistyped session is only refused below the header" {
  check_any_text(each("\nscale,1,2\n", "\nbar 3,,2", "\nscale,1,2,slowly", "\nscale,80"))
}

test "a long number is never split" {
  log =
    "date,a (mm),b,c,d,e\nexample,-999999999.999999,0,0,0,0\n2026-01-01,999999999.999999,0,0,0,0"
  words = words_in(session_frames(log)[0])
  expect words.contains(" 999999999.999999 ") and words.contains("▲ 1999999999.999998 ")
  check_edges(log)
}
