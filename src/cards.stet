// Words the title cards. Each statement comes with the numbers that it rests on.
import time
import ./practice { Measure, Practice, Session, date_text, number_text }
import ./settling { Settled }
import ./turning_points { Streak }

pub data Statement { words: Text, evidence: Text = "" }

pub fn opening(practice: Practice) -> List<Statement> {
  title = Statement { words: practice.credits.title, evidence: practice.credits.subtitle }
  first = practice.sessions.first() else return [title]
  last = practice.sessions[practice.sessions.size - 1]
  count = practice.sessions.size.with_noun("session", "sessions")
  span = if first.date == last.date {
    "on {date_text(first.date)}"
  } else {
    "from {date_text(first.date)} to {date_text(last.date)}"
  }

  [title, Statement { words: "{count}, {span}" }]
}

// The year is only given if the log has more than one.
fn month_text(sessions: [Session], at: Size) -> Text {
  date = sessions[at].date
  month = time.month_names[date.month - 1]
  is_one_year = sessions[0].date.year == sessions[sessions.size - 1].date.year
  if is_one_year { month } else { "{month} {date.year}" }
}

fn day_text(sessions: [Session], at: Size) -> Text {
  "{sessions[at].date.day} {month_text(sessions, at)}"
}

// "In March" speaks for the whole month, so the streak has to cover all of that month's sessions.
fn when(sessions: [Session], streak: Streak) -> Text {
  month = sessions[streak.start].date.year_month()
  neighbors = [sessions.get(streak.start - 1), sessions.get(streak.end)]
  if neighbors.any(session => session?.date.year_month() == month) {
    "On {day_text(sessions, streak.start)}"
  } else {
    "In {month_text(sessions, streak.start)}"
  }
}

fn turn_statement(practice: Practice, measure: Measure, turn: Streak) -> Statement {
  theirs = practice.credits.theirs
  margin = measure.with_unit(measure.target.margin)
  is_exact = measure.target.margin == 0
  (event, distance) = if turn.standing == :matched {
    (
      measure.card_words else "the {measure.name} matched {theirs}",
      if is_exact { "the same as" } else { "within {margin} of" },
    )
  } else {
    (
      "the {measure.name} drifted from {theirs}",
      if is_exact { "different from" } else { "more than {margin} from" },
    )
  }

  stop = if [".", "!", "?"].any(mark => event.ends_with(mark)) { "" } else { "." }
  Statement {
    words: "{when(practice.sessions, turn)}, {event}{stop}",
    evidence: "{measure.name}: {distance} {theirs}, {turn.end - turn.start} sessions in a row",
  }
}

// Returns, for each session, what the card before its frame says. Most have no card.
pub fn at_turning_points(practice: Practice, settled: [Settled]) -> List<List<Statement>> {
  proved require settling.is_ranking(practice.measures, settled)
  claim result.size == practice.sessions.size

  sessions = practice.sessions
  var cards = List.filled(sessions.size, List<Statement>())
  for pause in turning_points.pauses(sessions) {
    cards[pause.ends_at].push(Statement { words: "The log was quiet for {pause.days} days." })
  }

  for measure in practice.measures {
    standings = measure.readings.map(reading => measure.target.standing(reading))
    for turn in turning_points.turns(standings) {
      cards[turn.start].push(turn_statement(practice, measure, turn))
    }
  }

  // With one pleat, this would only be a card for one good day.
  if practice.measures.size > 1 and turning_points.first_full_match(practice) is some(at) {
    cards[at].push(Statement {
      words: "On {day_text(sessions, at)}, every pleat matched {practice.credits.theirs}.",
      evidence: "for the first time in this log",
    })
  }

  if settled.first() is some(first) {
    at = first.steady_at()
    measure = practice.measures[first.measure]
    cards[at].push(Statement {
      words: "By {day_text(sessions, at)}, the {measure.name} had found its own place.",
      evidence: "{range_text(measure, first.since, at + 1)}, {at + 1 - first.since} sessions in a row",
    })
  }

  cards
}

// Gives the lowest and the highest reading of a stretch in which a measure was settled.
fn range_text(measure: Measure, start: Size, end: Size) -> Text {
  values = measure.readings[start..end].filter_map(reading => reading)
  (some(low), some(high)) =
    (values.min(), values.max()) else panic("a settled measure has readings")
  if low == high {
    measure.with_unit(low)
  } else {
    "{number_text(low)} to {measure.with_unit(high)}"
  }
}

fn settled_evidence(practice: Practice, settled: Settled) -> Text {
  measure = practice.measures[settled.measure]
  range = range_text(measure, settled.since, practice.sessions.size)
  count = practice.sessions.size - settled.since
  example = measure.with_unit(measure.target.example)
  "{measure.name}: {range} for the last {count} sessions, where {practice.credits.theirs} was {example}"
}

pub fn closing(practice: Practice, settled: [Settled]) -> List<Statement> {
  proved require settling.is_ranking(practice.measures, settled)

  first = settled.first() else return [last_session_statement(practice)]
  own = Statement {
    words: "This part was {practice.credits.yours}.",
    evidence: settled_evidence(practice, first),
  }

  [own] + settled[1..].map(other => Statement {
    words: "The {practice.measures[other.measure].name} held steady too.",
    evidence: settled_evidence(practice, other),
  })
}

fn last_session_statement(practice: Practice) -> Statement {
  if practice.sessions.is_empty() { return Statement { words: "No sessions yet." } }

  last = practice.sessions.size - 1
  matched = practice.measures.count(measure => measure.standing(last) == :matched)
  blank = practice.measures.count(measure => measure.standing(last) == :unmeasured)
  pleats = practice.measures.size.with_noun("pleat", "pleats")
  Statement {
    words: "In the last session, {matched} of {pleats} matched {practice.credits.theirs}.",
    evidence: if blank == 0 { "" } else { "{blank.with_noun("was", "were")} not measured" },
  }
}
