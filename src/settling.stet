// Decides whether a pleat has settled in a place of its own, which is what earns the warm color.
import ./footage { Footage, Track }
import ./measured
import ./practice { Amount, Measure, Target }
import ./typical

const frames_to_settle = 5
const readings_to_compare = 10
const blanks_to_lapse = 3

// A pleat is judged on a list of these, with one for each frame in which it was measured. So a
// position in that list isn't a frame's. `value` is the frame's reading, which is scattered unless
// most of what was logged in that frame is within one margin of it.
data Observation { value: Amount, is_scattered: Bool }

// The spec functions here are README.md's rule. They use none of the code's functions or constants,
// so that a slip in the code can't change the rule too.

spec fn observations_of(track: Track) -> [Observation] {
  measured.all_frames(track.measure).map(frame => observation_in(track, frame))
}

spec fn observation_in(track: Track, frame: Int) -> Observation {
  some(some(value)) = track.measure.readings.get(frame) else {
    return Observation { value: 0, is_scattered: true }  // A blank is never judged.
  }

  Observation {
    value,
    is_scattered: not typical.most_are_near(track.measure.target, track.logged[frame], value),
  }
}

// From `since` on, no reading is scattered, and each is outside the example's margin, and within
// one margin of each of the others.
spec fn stays_apart(target: Target, observations: [Observation], since: Int) -> Bool {
  0 <= since <= observations.size and every i in since..observations.size {
    a = observations[i].value
    not observations[i].is_scattered
      and (a.units - target.example.units).abs() > target.margin.units
      and every j in since..observations.size {
        a.units - observations[j].value.units <= target.margin.units
      }
  }
}

// The closing run is the longest that stays apart.
spec fn closing_run_start(target: Target, observations: [Observation]) -> Int {
  claim 0 <= result <= observations.size

  range_list(0, observations.size).find_where(since => stays_apart(target, observations, since))
    else observations.size
}

// Of the pairs that the first `count` values make with later ones, how many more rise than fall.
spec fn net_rises(values: [Amount], count: Int) -> Int {
  if count <= 0 or count > values.size { return 0 }

  (earlier, later) = (values[count - 1], values[count..])
  net_rises(values, count - 1)
    + later.count(value => value > earlier)
    - later.count(value => value < earlier)
}

// n values make n * (n - 1) / 2 pairs, and the rises and falls differ by at least half of that.
spec fn has_trend(values: [Amount]) -> Bool {
  4 * net_rises(values, values.size).abs() >= values.size * (values.size - 1)
}

// The reading is at least the run's fifth, and the run's last ten up to it have no trend.
spec fn rests(observations: [Observation], run_start: Int, at: Int) -> Bool {
  0 <= run_start
    and run_start + 4 <= at < observations.size
    and not has_trend(observations[max(run_start, at - 9)..at + 1].map(one => one.value))
}

// The pleat is at rest in this reading and in every later one.
spec fn stays_at_rest(target: Target, observations: [Observation], at: Int) -> Bool {
  opaque
  start = closing_run_start(target, observations)
  0 <= at < observations.size
    and every later in at..observations.size { rests(observations, start, later) }
}

// The pleat has a reading in at least one of the last three frames.
spec fn was_measured_lately(track: Track) -> Bool {
  any frame in max(track.size() - 3, 0)..track.size() { track.measure.readings[frame] is not none }
}

// Nothing else may be called steady.
pub spec fn is_steady(track: Track, frame: Int) -> Bool {
  opaque
  0 <= frame < track.size()
    and track.measure.readings[frame] is not none
    and was_measured_lately(track)
    and stays_at_rest(
      track.measure.target,
      observations_of(track),
      measured.count_before(track.measure, frame),
    )
}

// The first frame in which the pleat is steady, if it has settled.
pub spec fn steady_from(track: Track) -> Int? {
  opaque

  claim every frame in 0..track.size() {
    is_steady(track, frame)
      == (result is some(first) and first <= frame and track.measure.readings[frame] is not none)
  }

  claim if result is some(first) { 0 <= first < track.size() }

  range_list(0, track.size()).find_where(frame => is_steady(track, frame))
}

// The pleat is steady in this frame, no other was steady sooner, and none to its left as soon.
pub spec fn is_warm(tracks: [Track], pleat: Int, frame: Int) -> Bool {
  0 <= pleat < tracks.size
    and steady_from(tracks[pleat]) is some(first)
    and is_steady(tracks[pleat], frame)
    and every other, track in tracks {
      if steady_from(track) is some(rival) { first < rival or (first == rival and pleat <= other) }
    }
}

// A frame's typical reading can hold still while the rest swing, as between 100 and 140.
fn is_scattered(target: Target, logged: [Amount], center: Amount) -> Bool {
  claim result != typical.most_are_near(target, logged, center)

  near = logged.count(value => (value.units - center.units).abs() <= target.margin.units)
  2 * near <= logged.size
}

fn observe(track: Track, frames: [Int]) -> List<Observation> {
  proved require frames == measured.all_frames(track.measure)
  claim result == observations_of(track)

  frames.map(frame => {
    value = track.measure.readings[frame] else panic("a measured frame has a reading")
    Observation {
      value,
      is_scattered: is_scattered(track.measure.target, track.logged[frame], value),
    }
  })
}

// Returns the first position from which the readings stay apart.
fn start_of_closing_run(target: Target, observations: [Observation]) -> Size {
  claim stays_apart(target, observations, result)
  claim result == 0 or not stays_apart(target, observations, result - 1)
  claim result == closing_run_start(target, observations)

  last = observations.last() else return 0
  var low = last.value, high = last.value
  for at in reverse 0..observations.size {
    invariant every i in at..observations.size {
      low <= observations[i].value <= high
        and target.standing(observations[i].value) == :missed
        and not observations[i].is_scattered
    }

    invariant any i in min(at, observations.size - 1)..observations.size {
      observations[i].value == low
    }

    invariant any i in min(at, observations.size - 1)..observations.size {
      observations[i].value == high
    }

    if observations[at].is_scattered { return at + 1 }

    value = observations[at].value
    low = min(low, value)
    high = max(high, value)
    if target.standing(value) == :matched or high.units - low.units > target.margin.units {
      return at + 1
    }
  }

  0
}

// Compares each value with every later one. They're still moving if the pairs that rise and those
// that fall differ by at least half of all the pairs, equal ones included.
fn is_moving(values: [Amount]) -> Bool {
  claim result == has_trend(values)

  // An unbroken climb or fall is never taken for rest, and a level line always is.
  spec climbs = every j in 0..values.size {
    every i in 0..j { values[i] < values[j] }
  }

  spec sinks = every j in 0..values.size {
    every i in 0..j { values[i] > values[j] }
  }

  spec is_level = every value in values { value == values[0] }
  claim if climbs or sinks { result }
  claim if is_level and values.size > 1 { not result }

  var pairs = 0, rises = 0, falls = 0
  for at, earlier in values {
    invariant rises - falls == net_rises(values, at)
    invariant 2 * pairs == at * (2 * values.size - at - 1)
    invariant if climbs { rises == pairs and falls == 0 }
    invariant if sinks { falls == pairs and rises == 0 }
    invariant if is_level { rises == 0 and falls == 0 }

    later = values[at + 1..]
    pairs += later.size
    rises += later.count(value => value > earlier)
    falls += later.count(value => value < earlier)
  }

  2 * (rises - falls).abs() >= pairs
}

// The closing run is judged from its fifth reading on, by its last ten so far.
fn is_at_rest(observations: [Observation], run_start: Size, at: Size) -> Bool {
  require at < observations.size
  claim result == rests(observations, run_start, at)

  if at + 1 - run_start < frames_to_settle { return false }
  recent = observations[run_start..at + 1].last_items(readings_to_compare)
  not is_moving(recent.map(one => one.value))
}

// If the last reading is at rest, returns the position at which that unbroken rest began.
fn start_of_final_rest(target: Target, observations: [Observation]) -> Size? {
  claim if result is some(first) {
    first < observations.size and stays_apart(target, observations, first - 4)
  }

  claim every at in 0..observations.size {
    stays_at_rest(target, observations, at) == (result is some(first) and first <= at)
  }

  run_start = start_of_closing_run(target, observations)
  var rest_start = observations.size
  while rest_start > 0 and is_at_rest(observations, run_start, rest_start - 1) {
    invariant every at in rest_start..observations.size { rests(observations, run_start, at) }

    rest_start -= 1
  }

  if rest_start == observations.size { none } else { rest_start }
}

// `pleat` is a position in the log's measures, and in the footage's tracks. Its cards count from
// the frame `since`, and it's first steady in the frame `steady_at`.
pub data Settled { pleat: Size, since: Size, steady_at: Size }

// The pleat is first steady four measured frames after `since`, and stays apart from `since` on.
pub spec fn has_settled(tracks: [Track], one: Settled) -> Bool {
  if one.pleat >= tracks.size { return false }

  track = tracks[one.pleat]
  start = measured.count_before(track.measure, one.since)
  steady_from(track) == one.steady_at
    and one.since < one.steady_at
    and track.measure.readings[one.since] is not none
    and measured.count_before(track.measure, one.steady_at + 1) == start + 5
    and stays_apart(track.measure.target, observations_of(track), start)
}

fn settle(tracks: [Track], pleat: Size) -> Settled? {
  require pleat < tracks.size
  claim if result is some(one) {
    one.pleat == pleat and has_settled(tracks, one)
  } else {
    steady_from(tracks[pleat]) is none
  }

  track = tracks[pleat]
  frames = measured.frames(track.measure)
  last = try frames.last()
  if last < track.size() - blanks_to_lapse { return none }

  at = try start_of_final_rest(track.measure.target, observe(track, frames))
  Settled { pleat, since: frames[at - (frames_to_settle - 1)], steady_at: frames[at] }
}

// These are all of the pleats that have settled, each with its first steady frame. They're in
// order of that frame, and then from left to right.
pub spec fn is_ranking(tracks: [Track], settled: [Settled]) -> Bool {
  (every one in settled { has_settled(tracks, one) })
    and (every pleat, track in tracks {
      if steady_from(track) is not none {
        any one in settled { one.pleat == pleat }
      }
    })
    and every j, later in settled {
      every earlier in settled[..j] {
        earlier.steady_at < later.steady_at
          or (earlier.steady_at == later.steady_at and earlier.pleat < later.pleat)
      }
    }
}

// Returns the pleats that have settled, with the one that did so first at the front.
pub fn find(tracks: [Track]) -> List<Settled> {
  claim every settled in result {
    settled.pleat < tracks.size and settle(tracks, settled.pleat) == settled
  }

  claim is_ranking(tracks, result)

  var found = List<Settled>()
  for pleat in 0..tracks.size {
    invariant every one in found { one.pleat < pleat and has_settled(tracks, one) }

    invariant every j in 0..found.size {
      every i in 0..j { found[i].pleat < found[j].pleat }
    }

    if settle(tracks, pleat) is some(one) { found.push(one) }
  }

  found.sorted_by(settled => settled.steady_at)
}

// Nobody is told that a part is their own when it ended up matching the example, hasn't been
// measured lately, or was swinging from too tall to too low.
pub proof fn is_really_different(tracks: [Track], settled: Settled) {
  require has_settled(tracks, settled)

  spec measure = tracks[settled.pleat].measure
  spec (readings, size) = (measure.readings, measure.readings.size)
  spec (example, margin) = (measure.target.example.units, measure.target.margin.units)
  claim readings[settled.since..].count(reading => reading is not none) >= 5
  claim any frame in size - 3..size { readings[frame] is not none }
  claim (every frame in settled.since..size {
    if readings[frame] is some(a) { a.units > example + margin }
  })
    or every frame in settled.since..size {
      if readings[frame] is some(a) { a.units < example - margin }
    }
}

// Nobody is told that a swing or a blank is steady. In each frame that the cards count, most of
// what was logged is close to the reading that's shown.
pub proof fn is_really_steady(tracks: [Track], settled: Settled, frame: Size) {
  require has_settled(tracks, settled), settled.since <= frame < tracks[settled.pleat].size()

  spec track = tracks[settled.pleat]
  claim if track.measure.readings[frame] is some(shown) {
    typical.most_are_near(track.measure.target, track.logged[frame], shown)
  } else {
    not is_steady(track, frame)
  }
}

// Forgetting to measure never changes the session in which a pleat becomes steady, unless the log
// then ends with three blanks for it.
pub proof fn blank_moves_no_settling(
  usual: Footage,
  with_blank: Footage,
  pleat: Size,
  added: Size,
) {
  require usual.by is none, with_blank.by is none
  require pleat < usual.tracks.size, pleat < with_blank.tracks.size
  require measured.adds_blank(usual.log.measures[pleat], with_blank.log.measures[pleat], added)

  spec (track, longer) = (usual.tracks[pleat], with_blank.tracks[pleat])
  spec ends_blank = every reading in longer.measure.readings.last_items(3) { reading is none }
  claim if steady_from(track) is some(first) and not ends_blank {
    steady_from(longer) == measured.moved(first, added)
  } else {
    steady_from(longer) is none
  }

  footage.keeps_own_readings(usual, pleat)
  footage.keeps_own_readings(with_blank, pleat)
  measured.keeps_measured_frames(track.measure, longer.measure, added)
  prove observations_of(longer) == observations_of(track)
  prove every frame in 0..track.size() {
    is_steady(longer, measured.moved(frame, added)) == (is_steady(track, frame) and not ends_blank)
  }

  prove every frame in 0..longer.size() {
    if is_steady(longer, frame) {
      not ends_blank and is_steady(track, if frame < added { frame } else { frame - 1 })
    }
  }
}

spec fn differ_only_in_scale(a: Track, b: Track) -> Bool {
  a.logged == b.logged
    and a.measure == Measure { ..b.measure, chosen_scale: a.measure.chosen_scale }
}

// A scale never changes what matches, when a pleat is steady, or which pleat is warm.
pub proof fn scales_change_no_verdict(
  tracks: [Track],
  rescaled: [Track],
  pleat: Size,
  frame: Size,
) {
  require pleat < tracks.size, frame < tracks[pleat].size(), rescaled.size == tracks.size
  require every at, track in tracks { differ_only_in_scale(track, rescaled[at]) }

  claim tracks[pleat].measure.standing(frame) == rescaled[pleat].measure.standing(frame)
  claim steady_from(tracks[pleat]) == steady_from(rescaled[pleat])
  claim is_warm(tracks, pleat, frame) == is_warm(rescaled, pleat, frame)
}
