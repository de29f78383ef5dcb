// Finds the frames in which a pleat was measured, so that the rules can pass over its blanks.
import ./practice { Measure }

// How many of the frames before `end` were measured. For a frame that was, that's also its position
// among them.
pub spec fn count_before(measure: Measure, end: Int) -> Int {
  if not (0 <= end <= measure.readings.size) { return 0 }

  measure.readings[..end].count(reading => reading is not none)
}

// All of the measured frames before `end`, in order.
spec fn frames_before(measure: Measure, end: Int) -> [Int] {
  claim result.size == count_before(measure, end)
  claim every at, frame in result {
    0 <= frame < end and measure.readings[frame] is not none and count_before(measure, frame) == at
  }

  claim every frame, reading in measure.readings {
    if reading is not none and frame < end <= measure.readings.size {
      count_before(measure, frame) < result.size and result[count_before(measure, frame)] == frame
    }
  }

  claim every j in 0..result.size {
    every i in 0..j { result[i] < result[j] }
  }

  if not (0 < end <= measure.readings.size) { return [] }

  earlier = frames_before(measure, end - 1)
  if measure.readings[end - 1] is none { earlier } else { earlier + [end - 1] }
}

pub spec fn all_frames(measure: Measure) -> [Int] { frames_before(measure, measure.readings.size) }

pub fn frames(measure: Measure) -> List<Int> {
  claim result == all_frames(measure)

  var found = List<Int>()
  for frame, reading in measure.readings {
    if reading is not none { found.push(frame) }
  }

  found
}

// The frames that a card speaks of. They run from `start` up to, but not including, `end`, and the
// pleat was measured in `count` of them.
pub data Span { start: Size, end: Size, count: Size }

pub spec fn Span.is_of(self, measure: Measure) -> Bool {
  @start < @end <= measure.readings.size
    and @count == count_before(measure, @end) - count_before(measure, @start)
}

pub fn Span.new(measure: Measure, start: Size, end: Size) -> Span {
  require start < end <= measure.readings.size
  claim result.start == start and result.end == end and result.is_of(measure)

  Span { start, end, count: measure.readings[start..end].count(reading => reading is not none) }
}

pub fn Span.has_blank(self) -> Bool {
  claim every measure: Measure {
    if @is_of(measure) { result == measure.readings[@start..@end].has(none) }
  }

  @count < @end - @start
}

// `longer` is the same pleat with one more frame, which is blank and has the position `added`.
pub spec fn adds_blank(measure: Measure, longer: Measure, added: Int) -> Bool {
  longer.target == measure.target
    and 0 <= added < longer.readings.size
    and longer.readings[added] is none
    and longer.readings.without(added) == measure.readings
}

// Where a frame is, once another has been added.
pub spec fn moved(frame: Int, added: Int) -> Int {
  if frame < added { frame } else { frame + 1 }
}

pub proof fn keeps_measured_frames(measure: Measure, longer: Measure, added: Size) {
  require adds_blank(measure, longer, added)

  claim every frame in 0..=measure.readings.size {
    count_before(longer, moved(frame, added)) == count_before(measure, frame)
  }

  claim all_frames(longer) == all_frames(measure).map(frame => moved(frame, added))
}
