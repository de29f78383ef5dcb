// Works out what the cards state, as plain numbers that can be proved against the log. cards.stet
// only puts them into words.
import ./footage { Footage, Track }
import ./full_match
import ./long_gaps { Gap }
import ./measured { Span }
import ./practice { Amount, Measure, Session, are_in_order }
import ./settling { Settled }
import ./turns { Turn }

// The lowest and the highest of a measure's readings in a span of frames.
pub data Spread { pleat: Size, low: Amount, high: Amount, span: Span }

spec fn is_spread(tracks: [Track], spread: Spread) -> Bool {
  if spread.pleat >= tracks.size { return false }

  measure = tracks[spread.pleat].measure
  (readings, start, end) = (measure.readings, spread.span.start, spread.span.end)
  spread.span.is_of(measure)
    and (every at in start..end {
      if readings[at] is some(value) { spread.low <= value <= spread.high }
    })
    and (any at in start..end { readings[at] == spread.low })
    and any at in start..end { readings[at] == spread.high }
}

// Covers a settled measure from the frame that its cards count from, up to but not including
// `end`.
pub fn spread_until(tracks: [Track], settled: Settled, end: Size) -> Spread {
  proved require settling.has_settled(tracks, settled)
    and settled.since < end <= tracks[settled.pleat].size()
  claim is_spread(tracks, result) and result.pleat == settled.pleat
  claim result.span.start == settled.since and result.span.end == end

  measure = tracks[settled.pleat].measure
  values = measure.readings[settled.since..end].filter_map(reading => reading)
  (some(low), some(high)) =
    (values.min(), values.max()) else panic("a settled measure has readings")
  Spread { pleat: settled.pleat, low, high, span: Span(measure, settled.since, end) }
}

// Every session of the month in which the span begins is in the span, and was measured.
spec fn has_whole_month(sessions: [Session], measure: Measure, span: Span) -> Bool {
  span.start < sessions.size and every at, session in sessions {
    first = sessions[span.start].date
    if session.date.year == first.year and session.date.month == first.month {
      span.start <= at < span.end and measure.readings.get(at) is some(some(_))
    }
  }
}

// "In March" speaks for the whole month, so all of that month's sessions have to bear the card out.
fn covers_month(sessions: [Session], measure: Measure, span: Span) -> Bool {
  proved require are_in_order(sessions) and span.start < span.end <= sessions.size
  proved require measure.readings.size == sessions.size
  claim result == has_whole_month(sessions, measure, span)

  month = sessions[span.start].date.year_month()
  first_blank = measure.readings[span.start..span.end].find_where(reading => reading is none)
  unbroken_end = first_blank.map(offset => span.start + offset) else span.end
  neighbors = [sessions.get(span.start - 1), sessions.get(unbroken_end)]
  not neighbors.any(session => session?.date.year_month() == month)
}

pub type Event =
  | long_gap(Gap)
  | turn(pleat: Size, turn: Turn, is_whole_month: Bool)
  | full_match
  | own_place(Spread)

// `at` is the frame that the card comes before, and whose date it gives.
pub data Fact { at: Size, event: Event }

spec fn is_in_log(footage: Footage, fact: Fact) -> Bool {
  (sessions, tracks) = (footage.log.sessions, footage.tracks)
  fact.at < footage.frames.size and match fact.event {
    :long_gap(gap) => long_gaps.is_long(sessions, gap.ends_at, gap.days)
      and footage.frames[fact.at].start <= gap.ends_at < footage.frames[fact.at].end
    :turn(pleat, turn, is_whole_month) => pleat < tracks.size
      and turn.span.start == fact.at
      and turns.is_whole_turn(tracks[pleat].measure, turn)
      and is_whole_month
        == (footage.by is none and has_whole_month(sessions, tracks[pleat].measure, turn.span))
    :full_match => tracks.size > 1 and full_match.is_first(footage, fact.at)
    :own_place(spread) => settling.is_warm(tracks, spread.pleat, fact.at)
      and settling.steady_from(tracks[spread.pleat]) == fact.at
      and spread.span.count == 5
      and spread.span.end == fact.at + 1
      and is_spread(tracks, spread)
  }
}

spec fn has_every_turn(footage: Footage, facts: [Fact], pleat: Int) -> Bool {
  0 <= pleat < footage.tracks.size and every at in 0..footage.frames.size {
    if turns.turns_at(footage.tracks[pleat].measure, at) {
      any fact in facts {
        fact.at == at and fact.event is :turn(turned, _, _) and turned == pleat
      }
    }
  }
}

fn turns_of(footage: Footage, pleat: Size) -> List<Fact> {
  proved require pleat < footage.tracks.size
  claim every fact in result { is_in_log(footage, fact) }
  claim has_every_turn(footage, result, pleat)

  (sessions, measure) = (footage.log.sessions, footage.tracks[pleat].measure)
  turns.find(measure).map(turn => Fact {
    at: turn.span.start,
    event: :turn(pleat, turn, footage.by is none and covers_month(sessions, measure, turn.span)),
  })
}

// Returns every turning point. Those of one frame are in the order that its card gives them.
pub fn find(footage: Footage, settled: [Settled]) -> List<Fact> {
  proved require settling.is_ranking(footage.tracks, settled)
  claim every fact in result { is_in_log(footage, fact) }

  // None is left out.
  spec sessions = footage.log.sessions
  claim every at in 0..sessions.size {
    if long_gaps.is_long(sessions, at, long_gaps.gap_before(sessions, at)) {
      any fact in result { fact.event is :long_gap(gap) and gap.ends_at == at }
    }
  }

  claim every pleat in 0..footage.tracks.size { has_every_turn(footage, result, pleat) }
  claim every at in 0..footage.frames.size {
    if footage.tracks.size > 1 and full_match.is_first(footage, at) {
      any fact in result { fact.at == at and fact.event is :full_match }
    }
  }

  claim if not settled.is_empty() {
    any fact in result { fact.event is :own_place(_) }
  }

  gaps = long_gaps.find(footage.log.sessions)
  var found = gaps.map(gap => Fact { at: footage.frame_of(gap.ends_at), event: :long_gap(gap) })
  for pleat in 0..footage.tracks.size {
    invariant every done in 0..pleat { has_every_turn(footage, found, done) }

    found += turns_of(footage, pleat)
  }

  // With one pleat, this would only be a card for one good day.
  if footage.tracks.size > 1 and full_match.first(footage) is some(at) {
    found.push(Fact { at, event: :full_match })
  }

  if settled.first() is some(first) {
    at = first.steady_at
    found.push(Fact { at, event: :own_place(spread_until(footage.tracks, first, at + 1)) })
  }

  found
}
