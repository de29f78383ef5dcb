// Reads a practice log from CSV. README.md describes the format.
part stray_commas, stray_quotes

import csv
import printf
import time
import unicode
import ./mistake { Mistake }
import ./practice {
  Amount, ChosenScale, Credits, Measure, Number, Practice, Session, Target, are_in_order,
}

// A row of the file, with its cells trimmed and made safe to print. Its quoted cells may run
// onto `extra_lines` more lines.
type Row { line: Size, extra_lines: Size, cells: List<Text> } where not cells.is_empty()

// The first cell says what kind of row it is.
fn Row.key(self) -> Text { @cells[0].lower_ascii() }

// Blank cells at the end of a row may be left off.
fn Row.cell(self, column: Size) -> Str { @cells.get(column) else "" }

fn Row.mistake(self, message: Str) -> Mistake { Mistake { line: @line, message } }

fn Row.amount(self, column: Column) -> Amount? {
  cell = @cell(column.at)
  if cell.is_empty() { return none }

  if Number.read(cell) is some(number) and Amount.of(number) is some(amount) { return amount }
  fail @mistake(
    "{column.name}: \"{cell}\" isn't a number within a billion of 0, with at most 6 decimal places"
  )
}

fn are_digits(text: Str) -> Bool {
  not text.is_empty() and text.bytes.all(byte => byte.is_digit())
}

fn without_sign(text: Str) -> Str { text.strip_prefix("-") else text.trim_prefix("+") }

// Whether the cell is written as a number, even one that's too long for Number.read.
fn is_number(cell: Str) -> Bool {
  (digits, exponent) = cell.cut(if cell.has('E') { 'E' } else { 'e' })
  (whole, fraction) = without_sign(digits).cut('.')
  are_digits(whole + (fraction else "")) and are_digits(without_sign(exponent else "0"))
}

type Column { at: Size, name: Text, unit: Text }

// If the text ends with ")", returns the position of the "(" that it closes.
fn start_of_last_parentheses(text: Str) -> Size? {
  if not text.ends_with(")") { return none }

  var depth = 0
  for at, byte in reverse text.bytes {
    if byte == ')' { depth += 1 }
    if byte == '(' { depth -= 1 }
    if depth == 0 { return at }
  }

  none
}

// Splits a heading such as "height (mm)" or "loudness (dB(A))" into its name and its unit.
fn Column.new(at: Size, heading: Str) -> Column {
  if start_of_last_parentheses(heading) is some(open) and not heading[..open].is_blank() {
    unit = heading[open + 1..heading.size - 1]
    return Column { at, name: heading[..open].trim(), unit: unit.trim() }
  }

  Column { at, name: heading, unit: "" }
}

// A spreadsheet may pad the header with blank cells, which only `padded_width` counts.
type Header { width: Size, padded_width: Size, columns: List<Column>, note_at: Size? }

fn read_header(row: Row) -> Header {
  width = (row.cells.find_last_where(cell => not cell.is_empty()) else 0) + 1
  var columns = List<Column>(), note_at: Size? = none, names = Set<Text>()
  for at in 1..width {
    if row.cells[at].is_empty() { fail row.mistake("column {at + 1} has no name") }

    column = Column(at, row.cells[at])
    name = unicode.name_key(column.name)
    if names.has(name) { fail row.mistake("two columns are called \"{column.name}\"") }

    names.add(name)
    if name == "note" { note_at = at } else { columns.push(column) }
  }

  if columns.is_empty() { fail row.mistake("there's no measurement after \"date\"") }
  Header { width, padded_width: row.cells.size, columns, note_at }
}

// A column called "note" holds captions. If the example has a number there, it was meant to be a
// measurement.
fn Header.check_note_is_no_measurement(self, example: Row) {
  if @note_at is some(at) and is_number(example.cell(at)) {
    fail example.mistake(
      "the example has a number under \"note\", which is for captions. If that's a measurement, rename it"
    )
  }
}

fn read_credits(rows: [Row]) -> Credits {
  var credits = Credits {}, keys = Set<Text>()
  for row in rows {
    key = row.key()
    words = row.cell(1)
    match key {
      "title" => credits.title = words
      "subtitle" => credits.subtitle = words
      "theirs" => credits.theirs = words
      "yours" => credits.yours = words
      else => fail row.mistake(
        "only title, subtitle, theirs and yours can come before the header that begins with \"date\""
      )
    }

    row.check_width(2)
    if words.is_empty() { fail row.mistake("\"{key}\" has nothing after it") }
    if keys.has(key) { fail row.mistake("there's already a row for \"{key}\"") }
    keys.add(key)
  }

  credits
}

type DatedRow { date: time.Date, row: Row }

// The rows below the header.
type Body { example: Row, margin: Row?, scale: Row?, card: Row?, sessions: List<DatedRow> }

fn read_body(take rows: List<Row>, header: Header) -> Body {
  claim if succeeds {
    every j in 0..result.sessions.size {
      every i in 0..j { result.sessions[i].date <= result.sessions[j].date }
    }
  }

  // There are as many sessions as rows, apart from the four named ones.
  claim if succeeds {
    result.sessions.size
      == (old rows).count(row => row.key() is not "example" | "margin" | "scale" | "card")
  }

  var named = Map<Text, Row>(), sessions = List<DatedRow>()
  for row in take rows {
    key = row.key()

    // A row can fail several of these, and the first gives the message. So a number under the
    // example's "note" is put down to the column's name, unless the row is also too wide.
    header.check_not_too_wide(row)
    if key == "example" { header.check_note_is_no_measurement(row) }
    header.check_nothing_spills_into_note(row, key)

    if key is "example" | "margin" | "scale" | "card" {
      if named.has(key) { fail row.mistake("there's already a row for \"{key}\"") }
      if key != "card" { header.check_numbers_fit(row) }
      named[key] = row
    } else {
      date = time.Date.parse(key) else fail row.mistake(
        "\"{row.cells[0]}\" isn't a date such as 2026-03-08, or example, margin, scale or card"
      )
      header.check_numbers_fit(row)
      sessions.push(DatedRow { date, row })
    }
  }

  sessions.sort_by(session => session.date)
  example = named.get("example") else fail Mistake {
    line: none,
    message: "the log needs a row that begins with \"example\", with the measurements to match",
  }

  Body {
    example,
    margin: named.get("margin"),
    scale: named.get("scale"),
    card: named.get("card"),
    sessions,
  }
}

fn Body.target(self, column: Column) -> Target {
  example =
    @example.amount(column) else fail @example.mistake("the example has no value for {column.name}")

  if @margin is some(row) and row.amount(column) is some(margin) {
    if margin < 0 { fail row.mistake("the margin for {column.name} is below 0") }
    return Target { example, margin }
  }

  Target { example, margin: Number.units(example.units.abs() / 20) }  // 5%
}

fn Body.chosen_scale(self, column: Column) -> ChosenScale? {
  row = try @scale
  per_row = try row.amount(column)
  if per_row <= 0 {
    fail row.mistake("the scale for {column.name} has to be above 0")
  }

  ChosenScale { per_row, line: row.line }
}

fn Body.measure(self, column: Column) -> Measure {
  words = if @card is some(row) { row.cell(column.at) } else { "" }
  Measure {
    name: column.name,
    unit: column.unit,
    target: @target(column),
    chosen_scale: @chosen_scale(column),
    card_words: if words.is_empty() { none } else { Text(words) },
    readings: @sessions.map(session => session.row.amount(column)),
  }
}

// Joins a cell's lines, and keeps its control characters from reaching the terminal.
fn clean(cell: Str) -> Text {
  printf.replace_control_chars(unicode.trim(cell).words().list().join(" "))
}

fn read_rows(text: Str) -> List<Row> {
  repaired = csv.repair(text, ',', csv.Leniency { quotes: :allow_bare, trim_around_quotes: true })
  var reader = csv.reader(repaired, ','), rows = List<Row>()
  while (reader.next() catch e { fail Mistake { line: e.line, message: "{e.kind.message()}" } }) {
    for cell in reader.row { check_cell_hides_no_row(cell, reader.line) }

    cells = reader.row.map(cell => clean(cell))
    extra_lines = reader.row.sum(cell => cell.count("\n"))
    if cells.any(cell => not cell.is_empty()) {
      rows.push(Row { line: reader.line, extra_lines, cells })
    }
  }

  rows
}

// Only the first mistake that's found is reported, so the order of these steps decides which. Stray
// quotes are looked for before the body is read, since the row that it lacks may only be hidden.
pub fn parse(bytes: [u8]) -> Practice {
  claim if succeeds { are_in_order(result.sessions) }

  text = bytes.utf8() else fail Mistake {
    line: bytes.split('\n').list().find_where(line => line.utf8() is none).map(at => at + 1),
    message: "the log isn't UTF-8 text",
  }

  var rows = read_rows(text)
  header_at = rows.find_where(row => row.key() == "date") else fail Mistake {
    line: none,
    message: "the log needs a header that begins with \"date\", as in date,height (mm),note",
  }

  credits = read_credits(rows[..header_at])
  header = read_header(rows[header_at])
  lines = text.lines()
  for row in rows[header_at + 1..] { header.check_lines_hide_no_row(row, lines) }

  body = read_body(rows.split_off(header_at + 1), header)
  Practice {
    credits,
    sessions: body.sessions.map(dated => Session {
      date: dated.date,
      note: if header.note_at is some(at) { dated.row.cell(at) } else { "" },
    }),
    measures: header.columns.map(column => body.measure(column)),
  }
}
