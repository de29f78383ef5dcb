// Decides whether a pleat has settled in a place of its own, which is what earns the warm color.
import ./footage { Track }
import ./practice { Amount, Measure, Target }
import ./typical

const frames_to_settle = 5
const readings_to_compare = 10

// The spec functions here are README.md's rule. They use none of the code's functions or constants,
// so that a slip in the code can't change the rule too.

// From the frame `since` to the end of the reel, each reading is there, is outside the example's
// margin, and is within one margin of each of the others, and of most that were logged in its
// frame.
spec fn stays_apart(track: Track, since: Int) -> Bool {
  (target, readings) = (track.measure.target, track.measure.readings)
  0 <= since <= readings.size and every i in since..readings.size {
    readings[i] is some(a)
      and (a.units - target.example.units).abs() > target.margin.units
      and typical.most_are_near(target, track.logged[i], a)
      and every j in since..readings.size {
        readings[j] is some(b) and a.units - b.units <= target.margin.units
      }
  }
}

// The closing run is the longest that stays apart.
spec fn closing_run_start(track: Track) -> Int {
  claim 0 <= result <= track.size()

  range_list(0, track.size()).find_where(since => stays_apart(track, since)) else track.size()
}

// Of the pairs that the first `count` values make with later ones, how many more rise than fall.
spec fn net_rises(values: [Amount], count: Int) -> Int {
  if count <= 0 or count > values.size { return 0 }

  (earlier, later) = (values[count - 1], values[count..])
  net_rises(values, count - 1)
    + later.count(value => value > earlier)
    - later.count(value => value < earlier)
}

// n values make n * (n - 1) / 2 pairs, and the rises and falls differ by at least half of that.
spec fn has_trend(values: [Amount]) -> Bool {
  4 * net_rises(values, values.size).abs() >= values.size * (values.size - 1)
}

// The frame is at least the run's fifth, and the run's last ten readings up to it have no trend.
spec fn rests(readings: [Amount?], run_start: Int, frame: Int) -> Bool {
  0 <= run_start
    and run_start + 4 <= frame < readings.size
    and not has_trend(readings[max(run_start, frame - 9)..frame + 1].filter_map(reading => reading))
}

// The measure is at rest in this frame and in every later one. Nothing else may be called steady.
pub spec fn is_steady(track: Track, frame: Int) -> Bool {
  opaque
  start = closing_run_start(track)
  0 <= frame < track.size()
    and every later in frame..track.size() { rests(track.measure.readings, start, later) }
}

// The first frame in which the measure is steady, if it has settled.
pub spec fn steady_from(track: Track) -> Int? {
  opaque

  claim every frame in 0..track.size() {
    is_steady(track, frame) == (result is some(first) and first <= frame)
  }

  claim if result is some(first) { 0 <= first < track.size() }

  range_list(0, track.size()).find_where(frame => is_steady(track, frame))
}

// The pleat is steady by this frame, no other was steady sooner, and none to its left as soon.
pub spec fn is_warm(tracks: [Track], pleat: Int, frame: Int) -> Bool {
  0 <= pleat < tracks.size
    and steady_from(tracks[pleat]) is some(first)
    and first <= frame
    and every other, track in tracks {
      if steady_from(track) is some(rival) { first < rival or (first == rival and pleat <= other) }
    }
}

// A frame's typical reading can hold still while the rest swing, as between 100 and 140.
fn is_scattered(target: Target, logged: [Amount], center: Amount) -> Bool {
  claim result != typical.most_are_near(target, logged, center)

  near = logged.count(value => (value.units - center.units).abs() <= target.margin.units)
  2 * near <= logged.size
}

// Returns the first frame from which the readings stay apart.
fn start_of_last_plateau(track: Track) -> Size {
  claim stays_apart(track, result)
  claim result == 0 or not stays_apart(track, result - 1)
  claim result == closing_run_start(track)

  (target, readings) = (track.measure.target, track.measure.readings)
  some(some(last)) = readings.last() else return readings.size
  var low = last, high = last
  for at in reverse 0..readings.size {
    invariant every i in at..readings.size {
      readings[i] is some(value)
        and low <= value <= high
        and target.standing(value) == :missed
        and typical.most_are_near(target, track.logged[i], value)
    }

    invariant any i in min(at, readings.size - 1)..readings.size { readings[i] == low }
    invariant any i in min(at, readings.size - 1)..readings.size { readings[i] == high }

    value = readings[at] else return at + 1
    if is_scattered(target, track.logged[at], value) { return at + 1 }

    low = min(low, value)
    high = max(high, value)
    if target.standing(value) == :matched or high.units - low.units > target.margin.units {
      return at + 1
    }
  }

  0
}

// Compares each value with every later one. They're still moving if the pairs that rise and those
// that fall differ by at least half of all the pairs, equal ones included.
fn is_moving(values: [Amount]) -> Bool {
  claim result == has_trend(values)

  // An unbroken climb or fall is never taken for rest, and a level line always is.
  spec climbs = every j in 0..values.size {
    every i in 0..j { values[i] < values[j] }
  }

  spec sinks = every j in 0..values.size {
    every i in 0..j { values[i] > values[j] }
  }

  spec is_level = every value in values { value == values[0] }
  claim if climbs or sinks { result }
  claim if is_level and values.size > 1 { not result }

  var pairs = 0, rises = 0, falls = 0
  for at, earlier in values {
    invariant rises - falls == net_rises(values, at)
    invariant 2 * pairs == at * (2 * values.size - at - 1)
    invariant if climbs { rises == pairs and falls == 0 }
    invariant if sinks { falls == pairs and rises == 0 }
    invariant if is_level { rises == 0 and falls == 0 }

    later = values[at + 1..]
    pairs += later.size
    rises += later.count(value => value > earlier)
    falls += later.count(value => value < earlier)
  }

  2 * (rises - falls).abs() >= pairs
}

// A frame of the plateau is judged from its fifth on, by the plateau's last ten readings so far.
fn is_at_rest(readings: [Amount?], plateau_start: Size, frame: Size) -> Bool {
  require frame < readings.size
  claim result == rests(readings, plateau_start, frame)

  if frame + 1 - plateau_start < frames_to_settle { return false }
  recent = readings[plateau_start..frame + 1].last_items(readings_to_compare)
  not is_moving(recent.filter_map(reading => reading))
}

// If a measure is at rest in the last frame, returns the frame that its cards count from.
// That's four before its final unbroken rest began.
fn settled_since(track: Track) -> Size? {
  claim if result is some(since) { since + 5 <= track.size() and stays_apart(track, since) }

  // It's steady in all of its final rest, and nowhere else.
  claim every frame in 0..track.size() {
    is_steady(track, frame) == (result is some(since) and frame >= since + 4)
  }

  claim if result is some(since) {
    steady_from(track) == since + 4
  } else {
    steady_from(track) is none
  }

  readings = track.measure.readings
  plateau_start = start_of_last_plateau(track)
  var rest_start = readings.size
  while rest_start > 0 and is_at_rest(readings, plateau_start, rest_start - 1) {
    invariant every frame in rest_start..readings.size { rests(readings, plateau_start, frame) }

    rest_start -= 1
  }

  if rest_start == readings.size { none } else { rest_start - (frames_to_settle - 1) }
}

// `measure` is a position in the log's measures, and in the footage's tracks.
pub data Settled { measure: Size, since: Size }

// The first frame of the final rest, which is the fifth that the cards count.
pub fn Settled.steady_at(self) -> Size { @since + frames_to_settle - 1 }

// The measure is first steady four frames after `since`, and stays apart from `since` on.
pub spec fn has_settled(tracks: [Track], one: Settled) -> Bool {
  one.measure < tracks.size
    and steady_from(tracks[one.measure]) == one.since + 4
    and stays_apart(tracks[one.measure], one.since)
}

// These are all of the measures that have settled, each with its first steady frame. They're in
// order of that frame, and then from left to right.
pub spec fn is_ranking(tracks: [Track], settled: [Settled]) -> Bool {
  (every one in settled { has_settled(tracks, one) })
    and (every at, track in tracks {
      if steady_from(track) is not none {
        any one in settled { one.measure == at }
      }
    })
    and every j, later in settled {
      every earlier in settled[..j] {
        earlier.since < later.since
          or (earlier.since == later.since and earlier.measure < later.measure)
      }
    }
}

// Returns the measures that have settled, with the one that did so first at the front.
pub fn find(tracks: [Track]) -> List<Settled> {
  claim every settled in result {
    settled.measure < tracks.size and settled_since(tracks[settled.measure]) == settled.since
  }

  claim is_ranking(tracks, result)

  // No measure that has settled is left out.
  claim every at, track in tracks {
    if is_steady(track, track.size() - 1) {
      any settled in result { settled.measure == at }
    }
  }

  var found = List<Settled>()
  for at, track in tracks {
    invariant every one in found { one.measure < at and has_settled(tracks, one) }

    invariant every j in 0..found.size {
      every i in 0..j { found[i].measure < found[j].measure }
    }

    if settled_since(track) is some(since) { found.push(Settled { measure: at, since }) }
  }

  found.sorted_by(settled => settled.since)
}

// Nobody is told that a part is their own when it ended up matching the example, wasn't measured at
// the end, or was swinging from too tall to too low.
pub proof fn is_really_different(track: Track) {
  require settled_since(track) is not none

  spec size = track.size()
  spec (example, margin) = (track.measure.target.example.units, track.measure.target.margin.units)
  claim size >= 5
  claim (every at in size - 5..size {
    track.measure.readings[at] is some(a) and a.units > example + margin
  })
    or every at in size - 5..size {
      track.measure.readings[at] is some(a) and a.units < example - margin
    }
}

// Nobody is told that a swing is steady. In each frame that the cards count, most of what was
// logged is close to the reading that's shown.
pub proof fn is_really_steady(tracks: [Track], settled: Settled, at: Size) {
  require has_settled(tracks, settled), settled.since <= at < tracks[settled.measure].size()

  spec track = tracks[settled.measure]
  claim track.measure.readings[at] is some(shown)
    and typical.most_are_near(track.measure.target, track.logged[at], shown)
}

spec fn differ_only_in_scale(a: Track, b: Track) -> Bool {
  a.logged == b.logged
    and a.measure == Measure { ..b.measure, chosen_scale: a.measure.chosen_scale }
}

// A scale never changes what matches, when a pleat is steady, or which pleat is warm.
pub proof fn scales_change_no_verdict(
  tracks: [Track],
  rescaled: [Track],
  pleat: Size,
  frame: Size,
) {
  require pleat < tracks.size, frame < tracks[pleat].size(), rescaled.size == tracks.size
  require every at, track in tracks { differ_only_in_scale(track, rescaled[at]) }

  claim tracks[pleat].measure.standing(frame) == rescaled[pleat].measure.standing(frame)
  claim steady_from(tracks[pleat]) == steady_from(rescaled[pleat])
  claim is_warm(tracks, pleat, frame) == is_warm(rescaled, pleat, frame)
}
