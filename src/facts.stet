// Works out what the cards state, as plain numbers that can be proved against the log. cards.stet
// only puts them into words.
import ./practice { Amount, Measure, Practice, Session, Standing, are_in_order }
import ./settling { Settled }
import ./turning_points { Streak }

// The lowest and the highest of a measure's readings in `count` sessions in a row.
pub data Spread { measure: Size, low: Amount, high: Amount, count: Size }

// The sessions are those just before `end`.
spec fn is_spread(measures: [Measure], spread: Spread, end: Int) -> Bool {
  if spread.measure >= measures.size { return false }

  readings = measures[spread.measure].readings
  start = end - spread.count
  0 <= start <= end <= readings.size
    and (every at in start..end {
      readings[at] is some(value) and spread.low <= value <= spread.high
    })
    and (any at in start..end { readings[at] == spread.low })
    and any at in start..end { readings[at] == spread.high }
}

// Covers a settled measure from the session that its cards count from, up to but not including
// `end`.
pub fn spread_until(measures: [Measure], settled: Settled, end: Size) -> Spread {
  proved require settling.has_settled(measures, settled)
    and settled.since < end <= measures[settled.measure].readings.size
  claim is_spread(measures, result, end)
  claim result.measure == settled.measure and result.count == end - settled.since

  values = measures[settled.measure].readings[settled.since..end].map(
    reading => reading else panic("a settled measure has no blanks")
  )
  (some(low), some(high)) =
    (values.min(), values.max()) else panic("a settled measure has readings")
  Spread { measure: settled.measure, low, high, count: end - settled.since }
}

// No session outside the streak is in the month in which it began.
spec fn has_whole_month(sessions: [Session], streak: Streak) -> Bool {
  streak.start < sessions.size and every at, session in sessions {
    first = sessions[streak.start].date
    if session.date.year == first.year and session.date.month == first.month {
      streak.start <= at < streak.end
    }
  }
}

// "In March" speaks for the whole month, so the streak has to cover all of that month's sessions.
fn covers_month(sessions: [Session], streak: Streak) -> Bool {
  proved require are_in_order(sessions) and streak.start < streak.end <= sessions.size
  claim result == has_whole_month(sessions, streak)

  month = sessions[streak.start].date.year_month()
  neighbors = [sessions.get(streak.start - 1), sessions.get(streak.end)]
  not neighbors.any(session => session?.date.year_month() == month)
}

pub type Event =
  | quiet(days: Int)
  | turn(measure: Size, streak: Streak, is_whole_month: Bool)
  | full_match
  | own_place(Spread)

// `at` is the session that the card comes before, and whose date it gives.
pub data Fact { at: Size, event: Event }

fn standings_of(measure: Measure) -> List<Standing> {
  claim result.size == measure.readings.size
  claim every at, reading in measure.readings { result[at] == measure.target.standing(reading) }

  measure.readings.map(reading => measure.target.standing(reading))
}

spec fn is_in_log(practice: Practice, fact: Fact) -> Bool {
  measures = practice.measures
  fact.at < practice.sessions.size and match fact.event {
    :quiet(days) => turning_points.is_pause(practice.sessions, fact.at, days)
    :turn(measure, streak, is_whole_month) => measure < measures.size
      and streak.start == fact.at
      and turning_points.is_whole_turn(standings_of(measures[measure]), streak)
      and is_whole_month == has_whole_month(practice.sessions, streak)
    :full_match => measures.size > 1 and turning_points.is_first_full_match(practice, fact.at)
    :own_place(spread) => settling.is_warm(measures, spread.measure, fact.at)
      and settling.steady_from(measures[spread.measure]) == fact.at
      and spread.count == 5
      and is_spread(measures, spread, fact.at + 1)
  }
}

spec fn has_every_turn(practice: Practice, facts: [Fact], column: Int) -> Bool {
  0 <= column < practice.measures.size and every at in 0..practice.sessions.size {
    if turning_points.turns_at(standings_of(practice.measures[column]), at) {
      any fact in facts {
        fact.at == at and fact.event is :turn(measure, _, _) and measure == column
      }
    }
  }
}

fn turns_of(practice: Practice, column: Size) -> List<Fact> {
  proved require are_in_order(practice.sessions) and column < practice.measures.size
  claim every fact in result { is_in_log(practice, fact) }
  claim has_every_turn(practice, result, column)

  turning_points.turns(standings_of(practice.measures[column])).map(streak => Fact {
    at: streak.start,
    event: :turn(column, streak, covers_month(practice.sessions, streak)),
  })
}

// Returns every turning point. Those of one session are in the order that its card gives them.
pub fn find(practice: Practice, settled: [Settled]) -> List<Fact> {
  proved require are_in_order(practice.sessions) and settling.is_ranking(practice.measures, settled)
  claim every fact in result { is_in_log(practice, fact) }

  // None is left out.
  claim every at in 0..practice.sessions.size {
    if turning_points.is_pause(
      practice.sessions,
      at,
      turning_points.gap_before(practice.sessions, at),
    ) {
      any fact in result { fact.at == at and fact.event is :quiet(_) }
    }
  }

  claim every column in 0..practice.measures.size { has_every_turn(practice, result, column) }
  claim every at in 0..practice.sessions.size {
    if practice.measures.size > 1 and turning_points.is_first_full_match(practice, at) {
      any fact in result { fact.at == at and fact.event is :full_match }
    }
  }

  claim if not settled.is_empty() {
    any fact in result { fact.event is :own_place(_) }
  }

  pauses = turning_points.pauses(practice.sessions)
  var found = pauses.map(pause => Fact { at: pause.ends_at, event: :quiet(pause.days) })
  for column in 0..practice.measures.size {
    invariant every done in 0..column { has_every_turn(practice, found, done) }

    found += turns_of(practice, column)
  }

  // With one pleat, this would only be a card for one good day.
  if practice.measures.size > 1 and turning_points.first_full_match(practice) is some(at) {
    found.push(Fact { at, event: :full_match })
  }

  if settled.first() is some(first) {
    at = first.steady_at()
    found.push(Fact { at, event: :own_place(spread_until(practice.measures, first, at + 1)) })
  }

  found
}
