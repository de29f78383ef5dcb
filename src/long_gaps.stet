// Finds the long gaps between sessions, in which the log was quiet.
import time
import ./practice { Session, are_in_order }

// The session `ends_at` came this many days after the one before it.
pub data Gap { ends_at: Size, days: Int }

// The days since the session before, or 0 if there's none.
pub spec fn gap_before(sessions: [Session], at: Int) -> Int {
  if 0 < at < sessions.size {
    sessions[at].date.day_number() - sessions[at - 1].date.day_number()
  } else {
    0
  }
}

// The gaps between days of practice, among the first `count` sessions.
spec fn gaps_among(sessions: [Session], count: Int) -> [Int] {
  if count <= 1 { return [] }

  gap = gap_before(sessions, count - 1)
  if gap > 0 { gaps_among(sessions, count - 1) + [gap] } else { gaps_among(sessions, count - 1) }
}

// The gap before this session is 21 days or more, and is three times at least half of the gaps.
pub spec fn is_long(sessions: [Session], at: Int, days: Int) -> Bool {
  gaps = gaps_among(sessions, sessions.size)
  days == gap_before(sessions, at)
    and days >= 21
    and 2 * gaps.count(gap => 3 * gap <= days) >= gaps.size
}

// Of an even number, this is the lower of the two in the middle.
fn median(values: [Int]) -> Int {
  require not values.is_empty()
  claim every limit: Int {
    (3 * result <= limit) == (2 * values.count(value => 3 * value <= limit) >= values.size)
  }

  sorted = values.sorted()
  middle = (values.size - 1) / 2

  // Either the first half is all within the limit, or none of the second half is.
  prove every limit: Int {
    (3 * sorted[middle] <= limit) == (2 * values.count(value => 3 * value <= limit) >= values.size)
  } by {
    if 3 * sorted[middle] <= limit {
      prove sorted[..middle + 1].count(value => 3 * value <= limit) == middle + 1
    } else {
      prove sorted[middle..].count(value => 3 * value <= limit) == 0
    }
  }

  sorted[middle]
}

// A long gap is three weeks or more, and at least three times the log's usual gap, so that monthly
// practice doesn't get a card every time.
pub fn find(sessions: [Session]) -> List<Gap> {
  claim every gap in result { is_long(sessions, gap.ends_at, gap.days) }

  // No long gap is overlooked, or found twice.
  claim every at in 1..sessions.size {
    if is_long(sessions, at, gap_before(sessions, at)) {
      any gap in result { gap.ends_at == at }
    }
  }

  claim every j in 0..result.size {
    every i in 0..j { result[i].ends_at < result[j].ends_at }
  }

  var gaps = List<Gap>()
  for at in 1..sessions.size {
    invariant gaps.map(gap => gap.days) == gaps_among(sessions, at)
    invariant every gap in gaps {
      gap.ends_at < at and gap.days == gap_before(sessions, gap.ends_at)
    }

    invariant every done in 1..at {
      if gap_before(sessions, done) > 0 {
        any gap in gaps { gap.ends_at == done }
      }
    }

    invariant every j in 0..gaps.size {
      every i in 0..j { gaps[i].ends_at < gaps[j].ends_at }
    }

    days = time.days_between(sessions[at - 1].date, sessions[at].date)
    if days > 0 { gaps.push(Gap { ends_at: at, days }) }
  }

  if gaps.is_empty() { return [] }
  usual = median(gaps.map(gap => gap.days))
  gaps.filter(gap => gap.days >= max(21, 3 * usual))
}

// Nobody is told that the log was quiet on a day when they practiced.
pub proof fn holds_no_session(sessions: [Session], at: Size, days: Int) {
  require are_in_order(sessions), is_long(sessions, at, days)

  spec end = sessions[at].date.day_number()
  claim every session in sessions { not (end - days < session.date.day_number() < end) }
}
