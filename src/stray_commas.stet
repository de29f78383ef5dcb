// A stray comma, as in 1,200, pushes the rest of its row along, and a missing one pulls it back.
// Either could put a number under the wrong pleat, so the log is refused.
part of log_file

fn Row.too_many_cells(self) -> Mistake {
  @mistake("this row has too many cells. Put quotes around text that has a comma")
}

// Any cells past `width` have to be blank.
fn Row.check_width(self, width: Size) {
  if @cells.size > width and @cells[width..].any(cell => not cell.is_empty()) {
    fail @too_many_cells()
  }
}

// Even a blank cell at the row's end may have been pushed there.
fn Header.check_not_too_wide(self, row: Row) {
  row.check_width(@width)
  if row.cells.size > @padded_width { fail row.too_many_cells() }
}

// A short row could have lost a cell from its middle, so each measurement needs at least a comma.
fn Header.check_numbers_fit(self, row: Row) {
  if @columns.first_where(column => column.at >= row.cells.size) is some(column) {
    fail row.mistake("this row has too few cells: it ends before {column.name}")
  }
}

// If a row leaves off its note, a stray comma can fill that place without making the row too wide.
fn Header.check_nothing_spills_into_note(self, row: Row, key: Str) {
  at = @note_at else return
  note = row.cell(at)
  if note.is_empty() { return }

  if key == "card" {
    fail row.mistake(
      "the card row has words under \"note\". Put quotes around text that has a comma"
    )
  }

  if at != @width - 1 { return }  // Only a note in the last column can be left off.

  // The end of 1,200 is a number, while the end of 0,5% only begins like one.
  if is_number(note) {
    fail row.mistake(
      "\"{note}\" is under \"note\". Write numbers without commas, or if it is a note, add a word to it"
    )
  } else if key is "example" | "margin" | "scale" and note[0].is_digit() {
    fail row.mistake(
      "\"{note}\" is under \"note\". Write numbers without commas or units, or if it is a note, begin it with a word"
    )
  }
}
