// Two stray quotes make one cell of all that lies between them, which hides any rows there. A reel
// would be false without those rows, so the log is refused.
part of log_file

// The first check needs no header, so it's made on every cell of the file, before it's cleaned.
// `line` is where the cell's row begins.
fn check_cell_hides_no_row(cell: Str, line: Size) {
  if hidden_date_or_margin(cell) is some(key) { fail hidden_row_mistake(line, key) }

  // This comes second, so that a hidden row is named if it can be.
  if is_between_ditto_marks(cell) {
    fail Mistake {
      line,
      message: "a ditto mark in this row opens a quote. Write out what it stands for",
    }
  }
}

// If one of the cell's later lines begins with a good date or "margin" and a comma, returns that
// key.
fn hidden_date_or_margin(cell: Str) -> Text? {
  for at, line in cell.split('\n').list() {
    if at > 0 and line.cut(',') is (first, some(_)) {
      key = unicode.trim(first)
      if key.lower_ascii() == "margin" or time.Date.parse(key) is not none { return Text(key) }
    }
  }

  none
}

// A ditto mark is a quote that's alone in its cell. So what lies between two of them begins with
// the end of a cell, and ends with the start of one, whatever the rows in it hold.
fn is_between_ditto_marks(cell: Str) -> Bool {
  (first_line, some(_)) = cell.cut('\n') else return false
  (first_line.is_blank() or first_line.trim().starts_with(",")) and cell.trim().ends_with(",")
}

// The second check knows a hidden row by its shape, so it's only made on rows below the header.
// Each line is taken whole from the file's `lines`, since the later quote may come before its
// numbers.
fn Header.check_lines_hide_no_row(self, row: Row, lines: [Str]) {
  for line in lines[row.line..row.line + row.extra_lines] {
    cells = line.replace("\"", "").split(',').map(cell => clean(cell))
    if @could_be_row(cells) { fail hidden_row_mistake(row.line, cells[0]) }
  }
}

// Whether the cells could be a scale row, or a session whose date is mistyped.
fn Header.could_be_row(self, cells: [Text]) -> Bool {
  if cells.size > @padded_width or @columns.any(column => column.at >= cells.size) { return false }

  filled = @columns.map(column => cells[column.at]).filter(cell => not cell.is_empty())
  (cells[0].lower_ascii() == "scale" or cells[0].bytes.any(byte => byte.is_digit()))
    and not filled.is_empty()
    and filled.all(cell => is_number(cell))
}

fn hidden_row_mistake(line: Size, hidden_key: Str) -> Mistake {
  Mistake { line, message: "a quote in this row isn't closed before the row for \"{hidden_key}\"" }
}
