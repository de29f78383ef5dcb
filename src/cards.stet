// Words the title cards. Each statement comes with the numbers that it rests on.
import time
import ./facts { Fact, Spread }
import ./practice { Measure, Practice, Session, are_in_order, date_text, number_text }
import ./settling { Settled }
import ./turning_points { Streak }

pub data Statement { words: Text, evidence: Text = "" }

pub fn opening(practice: Practice) -> List<Statement> {
  title = Statement { words: practice.credits.title, evidence: practice.credits.subtitle }
  first = practice.sessions.first() else return [title]
  last = practice.sessions[practice.sessions.size - 1]
  count = practice.sessions.size.with_noun("session", "sessions")
  span = if first.date == last.date {
    "on {date_text(first.date)}"
  } else {
    "from {date_text(first.date)} to {date_text(last.date)}"
  }

  [title, Statement { words: "{count}, {span}" }]
}

// The year is only given if the log has more than one.
fn month_text(sessions: [Session], at: Size) -> Text {
  date = sessions[at].date
  month = time.month_names[date.month - 1]
  is_one_year = sessions[0].date.year == sessions[sessions.size - 1].date.year
  if is_one_year { month } else { "{month} {date.year}" }
}

fn day_text(sessions: [Session], at: Size) -> Text {
  "{sessions[at].date.day} {month_text(sessions, at)}"
}

fn turn_statement(
  practice: Practice,
  measure: Measure,
  turn: Streak,
  is_whole_month: Bool,
) -> Statement {
  theirs = practice.credits.theirs
  margin = measure.with_unit(measure.target.margin)
  is_exact = measure.target.margin == 0
  (event, distance) = if turn.standing == :matched {
    (
      measure.card_words else "the {measure.name} matched {theirs}",
      if is_exact { "the same as" } else { "within {margin} of" },
    )
  } else {
    (
      "the {measure.name} drifted from {theirs}",
      if is_exact { "different from" } else { "more than {margin} from" },
    )
  }

  when = if is_whole_month {
    "In {month_text(practice.sessions, turn.start)}"
  } else {
    "On {day_text(practice.sessions, turn.start)}"
  }

  stop = if [".", "!", "?"].any(mark => event.ends_with(mark)) { "" } else { "." }
  Statement {
    words: "{when}, {event}{stop}",
    evidence: "{measure.name}: {distance} {theirs}, {turn.end - turn.start} sessions in a row",
  }
}

fn statement_of(practice: Practice, fact: Fact) -> Statement {
  day = day_text(practice.sessions, fact.at)
  match fact.event {
    :quiet(days) => Statement { words: "The log was quiet for {days} days." }
    :turn(measure, streak, is_whole_month) =>
      turn_statement(practice, practice.measures[measure], streak, is_whole_month)
    :full_match => Statement {
      words: "On {day}, every pleat matched {practice.credits.theirs}.",
      evidence: "for the first time in this log",
    }
    :own_place(spread) => {
      measure = practice.measures[spread.measure]
      Statement {
        words: "By {day}, the {measure.name} had found its own place.",
        evidence: "{range_text(measure, spread)}, {spread.count} sessions in a row",
      }
    }
  }
}

// Returns, for each session, what the card before its frame says. Most have no card.
pub fn at_turning_points(practice: Practice, settled: [Settled]) -> List<List<Statement>> {
  proved require settling.is_ranking(practice.measures, settled)
  proved require are_in_order(practice.sessions)
  claim result.size == practice.sessions.size

  var cards = List.filled(practice.sessions.size, List<Statement>())
  for fact in facts.find(practice, settled) { cards[fact.at].push(statement_of(practice, fact)) }

  cards
}

fn range_text(measure: Measure, spread: Spread) -> Text {
  if spread.low == spread.high {
    measure.with_unit(spread.low)
  } else {
    "{number_text(spread.low)} to {measure.with_unit(spread.high)}"
  }
}

fn settled_evidence(practice: Practice, settled: Settled) -> Text {
  proved require settling.has_settled(practice.measures, settled)

  measure = practice.measures[settled.measure]
  spread = facts.spread_until(practice.measures, settled, practice.sessions.size)
  range = range_text(measure, spread)
  example = measure.with_unit(measure.target.example)
  "{measure.name}: {range} for the last {spread.count} sessions, where {practice.credits.theirs} was {example}"
}

pub fn closing(practice: Practice, settled: [Settled]) -> List<Statement> {
  proved require settling.is_ranking(practice.measures, settled)

  first = settled.first() else return [last_session_statement(practice)]
  own = Statement {
    words: "This part was {practice.credits.yours}.",
    evidence: settled_evidence(practice, first),
  }

  [own] + settled[1..].map(other => Statement {
    words: "The {practice.measures[other.measure].name} held steady too.",
    evidence: settled_evidence(practice, other),
  })
}

fn last_session_statement(practice: Practice) -> Statement {
  if practice.sessions.is_empty() { return Statement { words: "No sessions yet." } }

  last = practice.sessions.size - 1
  matched = practice.measures.count(measure => measure.standing(last) == :matched)
  blank = practice.measures.count(measure => measure.standing(last) == :unmeasured)
  pleats = practice.measures.size.with_noun("pleat", "pleats")
  Statement {
    words: "In the last session, {matched} of {pleats} matched {practice.credits.theirs}.",
    evidence: if blank == 0 { "" } else { "{blank.with_noun("was", "were")} not measured" },
  }
}
