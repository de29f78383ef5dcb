// Finds the moments in a log that deserve a title card.
import time
import ./practice { Practice, Session, Standing }

// One good day isn't a turning point. It takes this many sessions in a row.
const sessions_to_turn = 3

// The sessions from `start` up to, but not including, `end` all have this standing.
pub data Streak { standing: Standing, start: Size, end: Size }

fn streak_at(standings: [Standing], start: Size) -> Streak {
  require start < standings.size
  claim result.start == start and start < result.end <= standings.size
  claim every at in start..result.end { standings[at] == result.standing }

  var end = start + 1
  while end < standings.size and standings[end] == standings[start] { end += 1 }
  Streak { standing: standings[start], start, end }
}

// A turn lasts for three sessions or more, and is a real change from an earlier session.
spec fn is_turn(standings: [Standing], streak: Streak) -> Bool {
  streak.start + 3 <= streak.end <= standings.size
    and (every at in streak.start..streak.end { standings[at] == streak.standing })
    and match streak.standing {
      :matched => standings[..streak.start].has(:missed)
      :missed => standings[..streak.start].has(:matched)
      :unmeasured => false
    }
}

// Returns the streaks in which a measure came to match, or lost a match that it had held.
pub fn turns(standings: [Standing]) -> List<Streak> {
  claim every turn in result { is_turn(standings, turn) }

  var found = List<Streak>(), at: Size = 0, has_missed = false, is_held = false
  while at < standings.size {
    invariant if has_missed { standings[..at].has(:missed) }
    invariant if is_held { standings[..at].has(:matched) }

    streak = streak_at(standings, at)
    is_long = streak.end - streak.start >= sessions_to_turn
    if streak.standing == :matched and is_long {
      if has_missed and not is_held { found.push(streak) }
      is_held = true
    } else if streak.standing == :missed {
      if is_long and is_held {
        found.push(streak)
        is_held = false
      }

      has_missed = true
    }

    at = streak.end
  }

  found
}

// Returns the first session in which every measure matched.
pub fn first_full_match(practice: Practice) -> Size? {
  claim if result is some(at) {
    at < practice.sessions.size
      and (every measure in practice.measures { measure.standing(at) == :matched })
      and every earlier in 0..at {
        any measure in practice.measures { measure.standing(earlier) != :matched }
      }
  }

  for at in 0..practice.sessions.size {
    if practice.measures.all(measure => measure.standing(at) == :matched) { return at }
  }

  none
}

// The session `ends_at` came this many days after the one before it.
pub data Pause { ends_at: Size, days: Int }

// A pause is three weeks or more, and at least three times the log's usual gap, so that monthly
// practice doesn't get a card every time.
pub fn pauses(sessions: [Session]) -> List<Pause> {
  var gaps = List<Pause>()
  for at in 1..sessions.size {
    days = time.days_between(sessions[at - 1].date, sessions[at].date)
    if days > 0 { gaps.push(Pause { ends_at: at, days }) }
  }

  if gaps.is_empty() { return [] }
  usual = gaps.map(gap => gap.days).sorted()[(gaps.size - 1) / 2]
  gaps.filter(gap => gap.days >= max(21, 3 * usual))
}
