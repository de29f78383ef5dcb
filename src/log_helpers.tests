// A helper for the tests of log_file.stet and its parts.
import ./log_file

pub fn mistake_in(text: Str) -> Text {
  _ = log_file.parse(text) catch e { return "{e.line else 0}: {e.message}" }
  "no mistake"
}

// A row of a log with two measurements. Its note, if it has one, goes in the column `note_at`.
pub fn row_of(key: Str, cells: [Text; 2], note_at: Size?, note: Str?) -> Text {
  var row: List<Text> = [key, cells[0], cells[1]]
  if note_at is some(at) and note is some(words) { row.insert(at, words) }
  row.join(",")
}
