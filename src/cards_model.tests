// Compares every word of every card with a slow model, which is written from README.md and
// NOTES.md. The model is only told which pleats have settled, since settling_model.tests has a
// model for that.
import time
import ./cards { Statement }
import ./footage { Footage }
import ./log_file
import ./period { Period }
import ./periods_model { months, period_name, sessions_by_frame, typical_of }
import ./settling { Settled }

const names = ["a", "b"]

// Each example is 10 g. A column has a reading for each date.
data Logged { dates: List<time.Date>, columns: List<List<Int?>>, margin: Int }

fn Logged.text(self) -> Text {
  headings = names[..@columns.size].map(name => ",{name} (g)").join("")
  var log = "theirs,hers\nyours,his\ndate{headings}\n"
  log += "example{",10".repeat(@columns.size)}\nmargin{",{@margin}".repeat(@columns.size)}\n"
  for at, date in @dates {
    log += "{date},{@columns.map(column => column[at].map(n => "{n}") else "").join(",")}\n"
  }

  log
}

// Here `dates` and the columns have an item for each frame, and `sessions` lists each one's rows.
data Model {
  logged: Logged,
  by: Period?,
  sessions: List<List<Size>>,
  dates: List<time.Date>,
  columns: List<List<Int?>>,
}

fn Model.new(logged: Logged, by: Period?) -> Model {
  sessions = sessions_by_frame(by, logged.dates)
  columns = logged.columns.map(
    column => sessions.map(rows => typical_of(10, rows.filter_map(row => column[row])))
  )

  Model { logged, by, sessions, dates: sessions.map(rows => logged.dates[rows[0]]), columns }
}

// In a pattern, = is a match, x is a miss and _ is a blank.
fn Model.pattern(self, column: Size) -> Text {
  @columns[column]
    .map(
      reading => reading.map(n => if (n - 10).abs() <= @logged.margin { "=" } else { "x" }) else "_"
    )
    .join("")
}

fn Model.marks(self, at: Size) -> Text {
  List.filled_by(@columns.size, column => Text(@pattern(column)[at..at + 1])).join("")
}

fn Model.month(self, at: Size) -> Text {
  date = @dates[at]
  year = if @dates.all(other => other.year == date.year) { "" } else { " {date.year}" }
  months[date.month - 1] + year
}

fn Model.day(self, at: Size) -> Text { "{@dates[at].day} {@month(at)}" }

fn Model.period(self, by: Period, at: Size) -> Text {
  period_name(by, @dates[at]).replace("Week", "the week")
}

fn Model.in_period(self, by: Period, at: Size) -> Text {
  if by == :day { "On {@period(by, at)}" } else { "In {@period(by, at)}" }
}

fn Model.range(self, column: Size, start: Size, end: Size) -> Text {
  values = @columns[column][start..end].filter_map(reading => reading).sorted()
  (low, high) = (values[0], values[values.size - 1])
  if low == high { "{low} g" } else { "{low} to {high} g" }
}

// How a card counts the frames that have these marks.
fn Model.count(self, marks: Str) -> Text {
  noun = if @by is none { "sessions" } else { "frames" }
  if marks.has('_') {
    "{marks.replace("_", "").size} measured {noun}"
  } else {
    "{marks.size} {noun}"
  }
}

fn Logged.quiet(self, at: Size) -> Text? {
  if at == 0 { return none }

  var days = @dates.map(date => Int(date.day_number()))
  gap = days[at] - days[at - 1]
  if gap < 21 { return none }

  days.dedup()
  gaps = List.filled_by(days.size - 1, day => days[day + 1] - days[day])
  if 2 * gaps.count(other => 3 * other <= gap) < gaps.size { return none }
  "The log was quiet for {gap} days. []"
}

fn Model.turn(self, column: Size, at: Size) -> Text? {
  pattern = @pattern(column)
  if pattern[at] == '_' { return none }

  (before, after) = (pattern[..at].replace("_", ""), pattern[at..].replace("_", ""))
  was_held =
    before.contains("===") and not before.split_text("===").list().last_items(1)[0].contains("xxx")
  (mark, event, distance) = if after.starts_with("===") and before.has('x') and not was_held {
    (
      "=",
      "matched",
      if @logged.margin == 0 { "the same as" } else { "within {@logged.margin} g of" },
    )
  } else if after.starts_with("xxx") and was_held {
    (
      "x",
      "drifted from",
      if @logged.margin == 0 { "different from" } else { "more than {@logged.margin} g from" },
    )
  } else {
    return none
  }

  if before.ends_with(mark) { return none }

  streak = pattern[at..].cut_text(if mark == "=" { "x" } else { "=" }).0.trim_chars("_")
  count = @count(streak)
  var others = List<time.Date>()
  for frame, date in @dates {
    if frame < at or frame >= at + streak.size or pattern[frame] == '_' { others.push(date) }
  }

  shares_month = others.any(date => date.year == @dates[at].year and date.month == @dates[at].month)
  when = if shares_month { "On {@day(at)}" } else { "In {@month(at)}" }
  name = names[column]
  if @by is some(by) {
    often = if mark == "=" { " more often than not," } else { "" }
    evidence = "{name}: typically {distance} hers, {count} in a row"
    return "{@in_period(by, at)},{often} the {name} {event} hers. [{evidence}]"
  }

  "{when}, the {name} {event} hers. [{name}: {distance} hers, {count} in a row]"
}

fn Model.card(self, at: Size, settled: [Settled]) -> List<Text> {
  var said: List<Text?> = @sessions[at].map(session => @logged.quiet(session))
  for column in 0..@columns.size { said.push(@turn(column, at)) }
  if List.filled_by(@dates.size, frame => @marks(frame)).find("==") == at {
    said.push(match @by {
      none => "On {@day(at)}, every pleat matched hers. [for the first time in this log]"
      some(by) => "{@in_period(by, at)}, each pleat matched hers more often than not. [for the first time in this reel]"
    })
  }

  if settled.first() is some(warm) and at == warm.steady_at {
    range = @range(warm.pleat, warm.since, at + 1)
    five = if at == warm.since + 4 { "5" } else { "5 measured" }
    event = "the {names[warm.pleat]} had found its own place."
    said.push(match @by {
      none => "By {@day(at)}, {event} [{range}, {five} sessions in a row]"
      some(by) => "By {@period(by, at)}, {event} [typically {range}, {five} frames in a row]"
    })
  }

  said.filter_map(words => words)
}

fn Model.opening(self) -> List<Text> {
  dates = @logged.dates.map(date => "{date.day} {months[date.month - 1]} {date.year}")
  (some(first), some(last)) = (dates.first(), dates.last()) else return ["A Practice Reel []"]
  count = if dates.size == 1 { "1 session" } else { "{dates.size} sessions" }
  span = if first == last { "on {first}" } else { "from {first} to {last}" }
  beneath = if @by is some(by) { "the typical reading of each {by.name}" } else { "" }
  ["A Practice Reel []", "{count}, {span} [{beneath}]"]
}

fn Model.closing(self, settled: [Settled]) -> List<Text> {
  if @dates.is_empty() { return ["No sessions yet. []"] }

  (noun, typically) = if @by is none { ("session", "") } else { ("frame", "typically ") }
  if settled.is_empty() {
    marks = @marks(@dates.size - 1)
    pleats = ["1 pleat", "2 pleats"][marks.size - 1]
    blanks = ["", "1 was not measured", "2 were not measured"][marks.count("_")]
    return ["In the last {noun}, {marks.count("=")} of {pleats} matched hers. [{blanks}]"]
  }

  List.filled_by(settled.size, at => {
    Settled { pleat, since, .. } = settled[at]
    words = if at == 0 { "This part was his." } else { "The {names[pleat]} held steady too." }
    range = @range(pleat, since, @dates.size)
    count = @count(@pattern(pleat)[since..])
    "{words} [{names[pleat]}: {typically}{range} for the last {count}, where hers was 10 g]"
  })
}

fn quoted(card: [Statement]) -> List<Text> { card.map(item => "{item.words} [{item.evidence}]") }

// The readings come in stretches, since scattered ones would seldom turn or settle.
data Stretch { sessions: u8, levels: [u8; 2], wobbles: [u8; 3], gaps: [u8; 2] }

const levels: [Int?; 6] = [10, 14, 8, 10, 3, none]
const gap_choices = [1, 0, 7, 10, 10, 14, 20, 21, 29, 30, 42, 365]

fn log_of(stretches: [Stretch], column_count: Size, margin: Int) -> Logged {
  var logged = Logged { dates: [], columns: List.filled(column_count, List<Int?>()), margin }
  var date = time.Date { year: 2026, month: 1, day: 20 }
  for stretch in stretches {
    for at in 0..[3, 1, 7, 2, 5, 4][stretch.sessions % 6] {
      date = date.plus_days(gap_choices[stretch.gaps[min(at, 1)] % 12]) else panic("that's a date")
      logged.dates.push(date)
      for column, edit readings in logged.columns {
        wobble = Int(stretch.wobbles[at / 2 % 3]) % (margin + 1)
        readings.push(levels[stretch.levels[column] % 6].map(level => level + wobble))
      }
    }
  }

  logged
}

test "the cards say all that the model does, and nothing else" (
  stretches: [Stretch; 6],
  stretch_count: u8,
  has_one_pleat: Bool,
  is_exact: Bool,
) {
  logged = log_of(
    stretches[stretch_count % 7..],
    if has_one_pleat { 1 } else { 2 },
    if is_exact { 0 } else { 2 },
  )

  practice = log_file.parse(logged.text())
  for by in [none] + Period.all.map(period => some(period)) {
    check_cards(Footage(practice, by), Model(logged, by))
  }
}

fn check_cards(footage: Footage, model: Model) {
  settled = settling.find(footage.tracks)
  expect quoted(cards.opening(footage)) == model.opening()
  expect cards.at_turning_points(footage, settled).map(card => quoted(card))
    == List.filled_by(model.dates.size, at => model.card(at, settled))
  expect quoted(cards.closing(footage, settled)) == model.closing(settled)
}
