// Finds the turns in which a pleat comes to match the example, or drifts from it.
import ./measured { Span }
import ./practice { Measure, Standing }

// One good day isn't a turning point. It takes this many measured frames in a row.
const frames_to_turn = 3

// Turns are judged on these. There's one for each reading, and none for a blank, so a position
// among them isn't a frame's. `find` changes a Streak of these positions into a Span of frames.
spec fn standings_of(measure: Measure) -> [Standing] {
  measured.all_frames(measure).map(frame => {
    if measure.target.standing(measure.readings[frame]) == :matched { :matched } else { :missed }
  })
}

// The readings from `start` up to, but not including, `end` all have this standing.
data Streak { standing: Standing, start: Size, end: Size }

fn streak_at(standings: [Standing], start: Size) -> Streak {
  require start < standings.size
  claim result.start == start and start < result.end <= standings.size
  claim every at in start..result.end { standings[at] == result.standing }
  claim result.end == standings.size or standings[result.end] != result.standing

  var end = start + 1
  while end < standings.size and standings[end] == standings[start] { end += 1 }
  Streak { standing: standings[start], start, end }
}

// A turn lasts for three readings or more, and is a real change from an earlier one.
spec fn is_turn(standings: [Standing], streak: Streak) -> Bool {
  streak.start + 3 <= streak.end <= standings.size
    and (every at in streak.start..streak.end { standings[at] == streak.standing })
    and match streak.standing {
      :matched => standings[..streak.start].has(:missed)
      :missed => standings[..streak.start].has(:matched)
    }
}

// The three readings just before `end` all have this standing.
spec fn are_three(standings: [Standing], end: Int, standing: Standing) -> Bool {
  3 <= end <= standings.size
    and standings[end - 3] == standing
    and standings[end - 2] == standing
    and standings[end - 1] == standing
}

// Before the reading `end`, there were three matches in a row, and no three misses in a row since.
spec fn holds_match(standings: [Standing], end: Int) -> Bool {
  if end <= 0 or are_three(standings, end, :missed) { return false }
  are_three(standings, end, :matched) or holds_match(standings, end - 1)
}

// README.md's rule for the readings at which a measure comes to match, or drifts.
spec fn is_turning_point(standings: [Standing], start: Int) -> Bool {
  0 < start < standings.size
    and standings[start - 1] != standings[start]
    and if holds_match(standings, start) {
      are_three(standings, start + 3, :missed)
    } else {
      are_three(standings, start + 3, :matched) and standings[..start].has(:missed)
    }
}

// The streak begins at a turn, and is all of the readings in a row that have its standing.
spec fn is_whole_streak(standings: [Standing], streak: Streak) -> Bool {
  is_turn(standings, streak)
    and is_turning_point(standings, streak.start)
    and (streak.end == standings.size or standings[streak.end] != streak.standing)
}

// Returns the streaks in which a measure came to match, or lost a match that it had held.
fn turning_streaks(standings: [Standing]) -> List<Streak> {
  claim every turn in result { is_whole_streak(standings, turn) }

  // No turn is overlooked, or found twice.
  claim every start in 0..standings.size {
    if is_turning_point(standings, start) {
      any turn in result { turn.start == start }
    }
  }

  claim every j in 0..result.size {
    every i in 0..j { result[i].start < result[j].start }
  }

  var found = List<Streak>(), at: Size = 0, has_missed = false, is_held = false
  while at < standings.size {
    invariant has_missed == standings[..at].has(:missed)
    invariant is_held == holds_match(standings, at)
    invariant at == 0 or at == standings.size or standings[at - 1] != standings[at]

    // Each turn so far began before this streak, which keeps the turns in order.
    invariant every turn in found { turn.start < at and is_whole_streak(standings, turn) }

    streak = streak_at(standings, at)
    is_long = streak.end - streak.start >= frames_to_turn
    if streak.standing == :matched and is_long {
      if has_missed and not is_held { found.push(streak) }
      is_held = true
    } else if streak.standing == :missed {
      if is_long and is_held {
        found.push(streak)
        is_held = false
      }

      has_missed = true
    }

    at = streak.end
  }

  found
}

// In each measured frame of the span, the measure has this standing.
pub data Turn { standing: Standing, span: Span }

pub spec fn turns_at(measure: Measure, frame: Int) -> Bool {
  0 <= frame < measure.readings.size
    and measure.readings[frame] is not none
    and is_turning_point(standings_of(measure), measured.count_before(measure, frame))
}

// The span begins at a turn and ends with a reading, and its measured frames are a whole streak.
pub spec fn is_whole_turn(measure: Measure, turn: Turn) -> Bool {
  span = turn.span
  span.is_of(measure)
    and turns_at(measure, span.start)
    and measure.readings[span.end - 1] is not none
    and is_whole_streak(standings_of(measure), Streak {
      standing: turn.standing,
      start: measured.count_before(measure, span.start),
      end: measured.count_before(measure, span.end),
    })
}

pub fn find(measure: Measure) -> List<Turn> {
  claim every turn in result { is_whole_turn(measure, turn) }

  // No turn is overlooked, or found twice.
  claim every frame in 0..measure.readings.size {
    if turns_at(measure, frame) {
      any turn in result { turn.span.start == frame }
    }
  }

  claim every j in 0..result.size {
    every i in 0..j { result[i].span.start < result[j].span.start }
  }

  frames = measured.frames(measure)
  standings =
    frames.map(frame => measure.standing(frame) else panic("a measured frame has a reading"))
  turning_streaks(standings).map(streak => Turn {
    standing: streak.standing,
    span: Span(measure, frames[streak.start], frames[streak.end - 1] + 1),
  })
}

// A card's count is of real matches or real misses, and all that it passes over is blanks.
pub proof fn counts_no_blank(measure: Measure, turn: Turn) {
  require is_whole_turn(measure, turn)

  spec readings = measure.readings[turn.span.start..turn.span.end]
  claim measure.standing(turn.span.start) == turn.standing
  claim every reading in readings {
    reading is none or measure.target.standing(reading) == turn.standing
  }

  claim turn.span.count >= 3 and turn.span.count == readings.count(reading => reading is not none)
}

// Forgetting to measure never adds, drops or moves a match or a drift.
pub proof fn blank_moves_no_turn(measure: Measure, longer: Measure, added: Size) {
  require measured.adds_blank(measure, longer, added)

  claim not turns_at(longer, added)
  claim every frame in 0..measure.readings.size {
    turns_at(longer, measured.moved(frame, added)) == turns_at(measure, frame)
  }

  measured.keeps_measured_frames(measure, longer, added)
  prove standings_of(longer) == standings_of(measure)
}
