// These try commas that push a row along, and then decimal commas that spill into its note.
import ./log_helpers { mistake_in, row_of }

test "a comma in a number can't push the numbers into the wrong columns" {
  (header, row) = each(
    ("date,words,minutes,note", "2026-01-01,1,200,25"),  // 1,200 words, and no note
    ("date,words,minutes,note", "2026-01-01,1,200,25,"),
    ("date,words,minutes,note", "margin,0,5,1"),
    ("date,words,minutes", "2026-01-01,1,200,"),  // The minutes weren't measured.
  )

  expect mistake_in("{header}\nexample,1000,30\n{row}").starts_with("3: ")
}

test "a comma in a card's words can't give them to the next pleat" {
  expect mistake_in("date,lean,gap,note\nexample,0,0\ncard,at last, it stood,the seam closed")
    .starts_with("3: ")
}

test "a comma too many, anywhere in any row, is reported with its line or changes nothing" {
  key = each("example", "margin", "scale", "card", "2026-01-01")
  note_at: Size? = each(none, 1, 2, 3)
  note: Str? = each(none, "", "so slow")
  padding = each("", ",,")
  filled: [Text; 2] = if key == "card" { ["it stood", "it held"] } else { ["1200", "25"] }
  cells: [Text; 2] = [each(filled[0], ""), each(filled[1], "")]

  // These aren't rows that a log may have.
  if key == "example" and cells.has("") { return }
  if key == "card" and note == "so slow" { return }
  leaves_off_note = note_at is not none and note is none
  if leaves_off_note and note_at != 3 { return }

  // A comma too many would turn this row into another good one, with a blank note.
  if leaves_off_note and cells[1] == "" { return }

  header = row_of("date", ["a", "b"], note_at, "note") + padding
  row = row_of(key, cells, note_at, note) + (if leaves_off_note { "" } else { padding })
  rest = if key == "example" { "" } else { row_of("example", ["1", "1"], note_at, "") }
  meant = parse("{header}\n{row}\n{rest}")
  for at in 0..=row.size {
    found = parse("{header}\n{row[..at]},{row[at..]}\n{rest}") catch mistake {
      expect mistake.line == 2
      continue
    }

    expect found == meant
  }
}

test "a decimal comma is refused, however many digits follow it" {
  expect mistake_in("date,hit rate,note\nexample,0.67\n2026-01-05,0,666666666666667")
    .starts_with("3: \"666666666666667\" is under \"note\".")
}

test "a decimal comma in a margin is refused, even with a unit after it" {
  expect mistake_in("date,water (%),note\nexample,70\nmargin,0,5%\n2026-01-05,70.3")
    == "3: \"5%\" is under \"note\". Write numbers without commas or units, or if it is a note, begin it with a word"
}

// The row is on line 2, and has one measurement and then a note.
fn log_with_row(key: Str, rest: Str) -> Text {
  "date,a,note\n{key},{rest}\n{if key == "example" { "" } else { "example,1" }}"
}

test "a number of any size is never taken for words" {
  digits = "7".repeat(each(1, 7, 14, 20, 400))
  number = each("", "-", "+")
    + each("N", "0.N", ".N", "N.", "N.N", "NE-05", "1e+N", "1.5eN").replace("N", digits)
  for key in ["example", "margin", "scale", "card", "2026-01-01"] {
    expect mistake_in(log_with_row(key, "1,{number}")).starts_with("2: ")
  }

  expect mistake_in("date,note,a\nexample,{number},1").starts_with("2: the example has a number")
  expect mistake_in(log_with_row("2026-01-01", "1,\"oops\n2026-1-2,{number},3\""))
    .starts_with("2: a quote in this row")
}

test "no decimal comma changes an example, a margin or a scale, whatever follows it" (
  fraction: u16,
  unit: Text,
) {
  for key in ["example", "Margin", "scale"] {
    expect mistake_in(log_with_row(key, "1,{fraction}{clean(unit)}")).starts_with("2: ")
  }
}

test "other notes with digits or signs in them are kept" {
  note = each("5 bpm", "3rd try", "1.2.3", "10-12", "1e", "e5", "-", ".", "--5", "NaN", "inf")
  expect parse(log_with_row("2026-01-01", "1,{note}")).sessions[0].note == note

  key = each("example", "margin", "scale")
  expect mistake_in(log_with_row(key, "1,about {note}")) == "no mistake"
  expect mistake_in("date,note,a\nexample,{note},1\nmargin,{note},1\nscale,{note},1")
    == "no mistake"
}
