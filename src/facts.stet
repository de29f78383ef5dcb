// Works out what the cards state, as plain numbers that can be proved against the log. cards.stet
// only puts them into words.
import ./practice { Amount, Measure, Session, are_in_order }
import ./settling { Settled }
import ./turning_points { Streak }

// The lowest and the highest of a measure's readings in `count` sessions in a row.
pub data Spread { measure: Size, low: Amount, high: Amount, count: Size }

// The sessions are those just before `end`.
spec fn is_spread(measures: [Measure], spread: Spread, end: Int) -> Bool {
  if spread.measure >= measures.size { return false }

  readings = measures[spread.measure].readings
  start = end - spread.count
  0 <= start <= end <= readings.size
    and (every at in start..end {
      readings[at] is some(value) and spread.low <= value <= spread.high
    })
    and (any at in start..end { readings[at] == spread.low })
    and any at in start..end { readings[at] == spread.high }
}

// Covers a settled measure from the session that its cards count from, up to but not including
// `end`.
pub fn spread_until(measures: [Measure], settled: Settled, end: Size) -> Spread {
  proved require settling.has_settled(measures, settled)
    and settled.since < end <= measures[settled.measure].readings.size
  claim is_spread(measures, result, end)
  claim result.measure == settled.measure and result.count == end - settled.since

  values = measures[settled.measure].readings[settled.since..end].map(
    reading => reading else panic("a settled measure has no blanks")
  )
  (some(low), some(high)) =
    (values.min(), values.max()) else panic("a settled measure has readings")
  Spread { measure: settled.measure, low, high, count: end - settled.since }
}

// No session outside the streak is in the month in which it began.
spec fn has_whole_month(sessions: [Session], streak: Streak) -> Bool {
  streak.start < sessions.size and every at, session in sessions {
    first = sessions[streak.start].date
    if session.date.year == first.year and session.date.month == first.month {
      streak.start <= at < streak.end
    }
  }
}

// "In March" speaks for the whole month, so the streak has to cover all of that month's sessions.
pub fn covers_month(sessions: [Session], streak: Streak) -> Bool {
  proved require are_in_order(sessions) and streak.start < streak.end <= sessions.size
  claim result == has_whole_month(sessions, streak)

  month = sessions[streak.start].date.year_month()
  neighbors = [sessions.get(streak.start - 1), sessions.get(streak.end)]
  not neighbors.any(session => session?.date.year_month() == month)
}
