// Words the title cards. Each statement comes with the numbers that it rests on.
import time
import ./facts { Fact, Spread }
import ./footage { Footage }
import ./measured { Span }
import ./practice { Measure, date_text, number_text }
import ./settling { Settled }
import ./turns { Turn }

pub data Statement { words: Text, evidence: Text = "" }

pub fn opening(footage: Footage) -> List<Statement> {
  practice = footage.log
  title = Statement { words: practice.credits.title, evidence: practice.credits.subtitle }
  first = practice.sessions.first() else return [title]
  last = practice.sessions[practice.sessions.size - 1]
  count = practice.sessions.size.with_noun("session", "sessions")
  span = if first.date == last.date {
    "on {date_text(first.date)}"
  } else {
    "from {date_text(first.date)} to {date_text(last.date)}"
  }

  basis = footage.by.map(period => "the typical reading of each {period.name}") else ""
  [title, Statement { words: "{count}, {span}", evidence: basis }]
}

// The year is only given if the log has more than one.
fn month_text(footage: Footage, at: Size) -> Text {
  (sessions, date) = (footage.log.sessions, footage.date(at))
  month = time.month_names[date.month - 1]
  is_one_year = sessions[0].date.year == sessions[sessions.size - 1].date.year
  if is_one_year { month } else { "{month} {date.year}" }
}

// A session's day, or all of a period.
fn frame_text(footage: Footage, at: Size) -> Text {
  date = footage.date(at)
  footage.by.map(period => period.phrase(date)) else "{date.day} {month_text(footage, at)}"
}

// As in "On 8 March" or "In the week of 2 March 2026".
fn during(footage: Footage, at: Size) -> Text {
  preposition = if footage.by is none | some(:day) { "On" } else { "In" }
  "{preposition} {frame_text(footage, at)}"
}

// A card about periods mustn't claim for every session what's only typical.
fn typically(footage: Footage) -> Str {
  if footage.by is none { "" } else { "typically " }
}

fn counted(footage: Footage) -> Str {
  if footage.by is none { "session" } else { "frame" }
}

// As in "5 sessions", or "5 measured sessions" if a blank was passed over.
fn count_text(footage: Footage, span: Span) -> Text {
  which = if span.has_blank() { "measured " } else { "" }
  "{span.count} {which}{counted(footage)}s"
}

fn turn_statement(
  footage: Footage,
  measure: Measure,
  turn: Turn,
  is_whole_month: Bool,
) -> Statement {
  theirs = footage.log.credits.theirs
  margin = measure.with_unit(measure.target.margin)
  is_exact = measure.target.margin == 0
  (event, distance) = if turn.standing == :matched {
    (
      measure.card_words else "the {measure.name} matched {theirs}",
      if is_exact { "the same as" } else { "within {margin} of" },
    )
  } else {
    (
      "the {measure.name} drifted from {theirs}",
      if is_exact { "different from" } else { "more than {margin} from" },
    )
  }

  when = if is_whole_month {
    "In {month_text(footage, turn.span.start)}"
  } else {
    during(footage, turn.span.start)
  }

  how_often = if footage.by is not none and turn.standing == :matched {
    "more often than not, "
  } else {
    ""
  }

  count = count_text(footage, turn.span)

  stop = if [".", "!", "?"].any(mark => event.ends_with(mark)) { "" } else { "." }
  Statement {
    words: "{when}, {how_often}{event}{stop}",
    evidence: "{measure.name}: {typically(footage)}{distance} {theirs}, {count} in a row",
  }
}

fn full_match_statement(footage: Footage, at: Size) -> Statement {
  theirs = footage.log.credits.theirs
  (event, whole) = if footage.by is none {
    ("every pleat matched {theirs}", "log")
  } else {
    ("each pleat matched {theirs} more often than not", "reel")
  }

  Statement {
    words: "{during(footage, at)}, {event}.",
    evidence: "for the first time in this {whole}",
  }
}

fn statement_of(footage: Footage, fact: Fact) -> Statement {
  match fact.event {
    :long_gap(gap) => Statement { words: "The log was quiet for {gap.days} days." }
    :turn(pleat, streak, is_whole_month) =>
      turn_statement(footage, footage.tracks[pleat].measure, streak, is_whole_month)
    :full_match => full_match_statement(footage, fact.at)
    :own_place(spread) => {
      measure = footage.tracks[spread.pleat].measure
      Statement {
        words: "By {frame_text(footage, fact.at)}, the {measure.name} had found its own place.",
        evidence: "{range_text(footage, spread)}, {count_text(footage, spread.span)} in a row",
      }
    }
  }
}

// Returns, for each frame, what the card before it says. Most have no card.
pub fn at_turning_points(footage: Footage, settled: [Settled]) -> List<List<Statement>> {
  proved require settling.is_ranking(footage.tracks, settled)
  claim result.size == footage.frames.size

  var cards = List.filled(footage.frames.size, List<Statement>())
  for fact in facts.find(footage, settled) { cards[fact.at].push(statement_of(footage, fact)) }

  cards
}

fn range_text(footage: Footage, spread: Spread) -> Text {
  measure = footage.tracks[spread.pleat].measure
  range = if spread.low == spread.high {
    measure.with_unit(spread.low)
  } else {
    "{number_text(spread.low)} to {measure.with_unit(spread.high)}"
  }

  "{typically(footage)}{range}"
}

fn settled_evidence(footage: Footage, settled: Settled) -> Text {
  proved require settling.has_settled(footage.tracks, settled)

  measure = footage.tracks[settled.pleat].measure
  spread = facts.spread_until(footage.tracks, settled, footage.frames.size)
  range = range_text(footage, spread)
  example = measure.with_unit(measure.target.example)
  stretch = "the last {count_text(footage, spread.span)}"
  "{measure.name}: {range} for {stretch}, where {footage.log.credits.theirs} was {example}"
}

pub fn closing(footage: Footage, settled: [Settled]) -> List<Statement> {
  proved require settling.is_ranking(footage.tracks, settled)

  first = settled.first() else return [last_frame_statement(footage)]
  own = Statement {
    words: "This part was {footage.log.credits.yours}.",
    evidence: settled_evidence(footage, first),
  }

  [own] + settled[1..].map(other => Statement {
    words: "The {footage.tracks[other.pleat].measure.name} held steady too.",
    evidence: settled_evidence(footage, other),
  })
}

fn last_frame_statement(footage: Footage) -> Statement {
  if footage.frames.is_empty() { return Statement { words: "No sessions yet." } }

  last = footage.frames.size - 1
  matched = footage.tracks.count(track => track.measure.standing(last) == :matched)
  blank = footage.tracks.count(track => track.measure.standing(last) is none)
  pleats = footage.tracks.size.with_noun("pleat", "pleats")
  Statement {
    words: "In the last {counted(footage)}, {matched} of {pleats} matched {footage.log.credits.theirs}.",
    evidence: if blank == 0 { "" } else { "{blank.with_noun("was", "were")} not measured" },
  }
}
