// What a practice log holds: the sessions, and what was measured in each.
import time

pub type Number = Decimal(6)

// A number from the log. The range leaves room for exact arithmetic on any two of them.
pub type Amount = Number where -1_000_000_000 <= it <= 1_000_000_000

// The remembered example's value, and how far from it a reading still counts as a match.
pub data Target { example: Amount, margin: Amount } where margin >= 0

// What the log says one row of height stands for, and the line on which it says so.
pub data ChosenScale { per_row: Amount, line: Size } where per_row > 0

// One column of the log, which is drawn as one pleat.
pub data Measure {
  name: Text,
  unit: Text = "",
  target: Target,
  chosen_scale: ChosenScale? = none,
  card_words: Text? = none,  // What a card says when this measure comes to match.
  readings: List<Amount?>,   // One for each session, or in a Track, each frame. A blank is none.
}

pub data Session { date: time.Date, note: Text = "" }

// The words that a log can choose for its reel.
pub data Credits {
  title: Text = "A Practice Reel",
  subtitle: Text = "",
  theirs: Text = "the example",  // As in "The height matched hers."
  yours: Text = "yours",         // As in "This part was his."
}

pub spec fn are_in_order(sessions: [Session]) -> Bool {
  every j in 0..sessions.size {
    every i in 0..j { sessions[i].date <= sessions[j].date }
  }
}

// The sessions are in order of date, which parse proves and the cards rely on.
pub data Practice { credits: Credits, sessions: List<Session>, measures: List<Measure> }
  where not measures.is_empty(),
    every measure in measures { measure.readings.size == sessions.size }

pub type Standing = matched | missed

// A blank has no standing.
pub fn Target.standing(self, reading: Amount?) -> Standing? {
  claim (result is none) == (reading is none)
  claim if reading is some(value) {
    (result == :matched) == (@example - @margin <= value <= @example + @margin)
  }

  value = try reading
  if (value.units - @example.units).abs() <= @margin.units { :matched } else { :missed }
}

pub fn Measure.standing(self, at: Size) -> Standing? { @target.standing(@readings[at]) }

pub fn number_text(number: Number) -> Text { number.text().without_trailing_zeros() }

pub fn Measure.with_unit(self, number: Number) -> Text {
  space = if @unit is "" | "°" | "%" { "" } else { " " }
  "{number_text(number)}{space}{@unit}"
}

// As in "8 March 2026".
pub fn date_text(date: time.Date) -> Text {
  "{date.day} {time.month_names[date.month - 1]} {date.year}"
}
