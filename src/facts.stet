// Works out what the cards state, as plain numbers that can be proved against the log. cards.stet
// only puts them into words.
import ./footage { Footage, Track }
import ./measured { Span }
import ./practice { Amount, Measure, Session, Standing, are_in_order }
import ./settling { Settled }
import ./turning_points { Pause, Streak }

// The lowest and the highest of a measure's readings in a span of frames.
pub data Spread { measure: Size, low: Amount, high: Amount, span: Span }

spec fn is_spread(tracks: [Track], spread: Spread) -> Bool {
  if spread.measure >= tracks.size { return false }

  measure = tracks[spread.measure].measure
  (readings, start, end) = (measure.readings, spread.span.start, spread.span.end)
  spread.span.is_of(measure)
    and (every at in start..end {
      if readings[at] is some(value) { spread.low <= value <= spread.high }
    })
    and (any at in start..end { readings[at] == spread.low })
    and any at in start..end { readings[at] == spread.high }
}

// Covers a settled measure from the frame that its cards count from, up to but not including
// `end`.
pub fn spread_until(tracks: [Track], settled: Settled, end: Size) -> Spread {
  proved require settling.has_settled(tracks, settled)
    and settled.since < end <= tracks[settled.measure].size()
  claim is_spread(tracks, result) and result.measure == settled.measure
  claim result.span.start == settled.since and result.span.end == end

  measure = tracks[settled.measure].measure
  values = measure.readings[settled.since..end].filter_map(reading => reading)
  (some(low), some(high)) =
    (values.min(), values.max()) else panic("a settled measure has readings")
  Spread { measure: settled.measure, low, high, span: Span(measure, settled.since, end) }
}

// No session outside the streak is in the month in which it began.
spec fn has_whole_month(sessions: [Session], streak: Streak) -> Bool {
  streak.start < sessions.size and every at, session in sessions {
    first = sessions[streak.start].date
    if session.date.year == first.year and session.date.month == first.month {
      streak.start <= at < streak.end
    }
  }
}

// "In March" speaks for the whole month, so the streak has to cover all of that month's sessions.
fn covers_month(sessions: [Session], streak: Streak) -> Bool {
  proved require are_in_order(sessions) and streak.start < streak.end <= sessions.size
  claim result == has_whole_month(sessions, streak)

  month = sessions[streak.start].date.year_month()
  neighbors = [sessions.get(streak.start - 1), sessions.get(streak.end)]
  not neighbors.any(session => session?.date.year_month() == month)
}

pub type Event =
  | quiet(Pause)
  | turn(measure: Size, streak: Streak, is_whole_month: Bool)
  | full_match
  | own_place(Spread)

// `at` is the frame that the card comes before, and whose date it gives.
pub data Fact { at: Size, event: Event }

fn standings_of(measure: Measure) -> List<Standing> {
  claim result.size == measure.readings.size
  claim every at, reading in measure.readings { result[at] == measure.target.standing(reading) }

  measure.readings.map(reading => measure.target.standing(reading))
}

spec fn is_in_log(footage: Footage, fact: Fact) -> Bool {
  (sessions, tracks) = (footage.log.sessions, footage.tracks)
  fact.at < footage.frames.size and match fact.event {
    :quiet(pause) => turning_points.is_pause(sessions, pause.ends_at, pause.days)
      and footage.frames[fact.at].start <= pause.ends_at < footage.frames[fact.at].end
    :turn(measure, streak, is_whole_month) => measure < tracks.size
      and streak.start == fact.at
      and turning_points.is_whole_turn(standings_of(tracks[measure].measure), streak)
      and is_whole_month == (footage.by is none and has_whole_month(sessions, streak))
    :full_match => tracks.size > 1 and turning_points.is_first_full_match(footage, fact.at)
    :own_place(spread) => settling.is_warm(tracks, spread.measure, fact.at)
      and settling.steady_from(tracks[spread.measure]) == fact.at
      and spread.span.count == 5
      and spread.span.end == fact.at + 1
      and is_spread(tracks, spread)
  }
}

spec fn has_every_turn(footage: Footage, facts: [Fact], column: Int) -> Bool {
  0 <= column < footage.tracks.size and every at in 0..footage.frames.size {
    if turning_points.turns_at(standings_of(footage.tracks[column].measure), at) {
      any fact in facts {
        fact.at == at and fact.event is :turn(measure, _, _) and measure == column
      }
    }
  }
}

fn turns_of(footage: Footage, column: Size) -> List<Fact> {
  proved require column < footage.tracks.size
  claim every fact in result { is_in_log(footage, fact) }
  claim has_every_turn(footage, result, column)

  turning_points.turns(standings_of(footage.tracks[column].measure)).map(streak => Fact {
    at: streak.start,
    event: :turn(column, streak, footage.by is none and covers_month(footage.log.sessions, streak)),
  })
}

// Returns every turning point. Those of one frame are in the order that its card gives them.
pub fn find(footage: Footage, settled: [Settled]) -> List<Fact> {
  proved require settling.is_ranking(footage.tracks, settled)
  claim every fact in result { is_in_log(footage, fact) }

  // None is left out.
  spec sessions = footage.log.sessions
  claim every at in 0..sessions.size {
    if turning_points.is_pause(sessions, at, turning_points.gap_before(sessions, at)) {
      any fact in result { fact.event is :quiet(pause) and pause.ends_at == at }
    }
  }

  claim every column in 0..footage.tracks.size { has_every_turn(footage, result, column) }
  claim every at in 0..footage.frames.size {
    if footage.tracks.size > 1 and turning_points.is_first_full_match(footage, at) {
      any fact in result { fact.at == at and fact.event is :full_match }
    }
  }

  claim if not settled.is_empty() {
    any fact in result { fact.event is :own_place(_) }
  }

  pauses = turning_points.pauses(footage.log.sessions)
  var found =
    pauses.map(pause => Fact { at: footage.frame_of(pause.ends_at), event: :quiet(pause) })
  for column in 0..footage.tracks.size {
    invariant every done in 0..column { has_every_turn(footage, found, done) }

    found += turns_of(footage, column)
  }

  // With one pleat, this would only be a card for one good day.
  if footage.tracks.size > 1 and turning_points.first_full_match(footage) is some(at) {
    found.push(Fact { at, event: :full_match })
  }

  if settled.first() is some(first) {
    at = first.steady_at
    found.push(Fact { at, event: :own_place(spread_until(footage.tracks, first, at + 1)) })
  }

  found
}
