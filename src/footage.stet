// Cuts a log into frames: one for each session, or for each day, week or month that has any.
import time
import ./period { Period }
import ./practice { Amount, Measure, Practice, Session, are_in_order }
import ./typical

// A frame holds the sessions from `start` up to, but not including, `end`.
pub data Frame { start: Size, end: Size } where start < end

// One pleat's course through the reel. For each frame, `logged` has the readings that weren't left
// blank, and `measure` has the typical one. A session's own frame just has that session's reading.
pub data Track { measure: Measure, logged: List<List<Amount>> }
  where logged.size == measure.readings.size

// The number of frames.
pub fn Track.size(self) -> Size { @measure.readings.size }

// `by` is none if each session has a frame of its own.
pub type Footage {
  pub readonly log: Practice,
  pub readonly by: Period?,
  pub readonly frames: List<Frame>,
  pub readonly tracks: List<Track>,
} where not tracks.is_empty(), every track in tracks { track.size() == frames.size }
  claim are_in_order(@log.sessions) and are_end_to_end(@frames, @log.sessions.size)
  claim every frame in @frames { is_whole_period(@log.sessions, @by, frame) }
  claim if @by is none {
    @frames.size == @log.sessions.size and every at, frame in @frames { frame.start == at }
  }

  claim @tracks.size == @log.measures.size
    and every at, track in @tracks { is_track_of(@log.measures[at], @frames, track) }

// The frames hold the first `count` sessions, in order, with none left out and none held twice.
spec fn are_end_to_end(frames: [Frame], count: Int) -> Bool {
  (frames.last()?.end else 0) == count
    and (every at, frame in frames {
      frame.start == (if at == 0 { 0 } else { frames[at - 1].end }) and frame.end <= count
    })
    and every j in 0..frames.size {
      every i in 0..j { frames[i].end <= frames[j].start }
    }
}

// The frame holds all of one period's sessions, and no others.
spec fn is_whole_period(sessions: [Session], by: Period?, frame: Frame) -> Bool {
  opaque
  length = by else return frame.end == frame.start + 1
  frame.end <= sessions.size and every at, session in sessions {
    (frame.start <= at < frame.end)
      == period.are_in_one(length, sessions[frame.start].date, session.date)
  }
}

spec fn is_track_of(measure: Measure, frames: [Frame], track: Track) -> Bool {
  opaque
  track.measure == Measure { ..measure, readings: track.measure.readings }
    and track.logged.size == frames.size
    and every at, frame in frames {
      frame.end <= measure.readings.size
        and track.logged[at] == measure.readings[frame.start..frame.end].filter_map(cell => cell)
        and typical.is_typical(measure.target, track.logged[at], track.measure.readings[at])
    }
}

fn cut(sessions: [Session], by: Period?) -> List<Frame> {
  proved require are_in_order(sessions)
  claim are_end_to_end(result, sessions.size)
  claim every frame in result { is_whole_period(sessions, by, frame) }
  claim if by is none {
    result.size == sessions.size and every at, frame in result { frame.start == at }
  }

  var frames = List<Frame>(), start: Size = 0
  while start < sessions.size {
    frame = frame_from(sessions, by, start)
    frames.push(frame)
    start = frame.end
  }

  frames
}

fn frame_from(sessions: [Session], by: Period?, start: Size) -> Frame {
  var end = start + 1
  if by is some(length) {
    while end < sessions.size and length.holds_both(sessions[start].date, sessions[end].date) {
      end += 1
    }
  }

  Frame { start, end }
}

fn Track.new(measure: Measure, frames: [Frame]) -> Track {
  claim is_track_of(measure, frames, result)

  logged = frames.map(frame => measure.readings[frame.start..frame.end].filter_map(cell => cell))
  readings = logged.map(values => typical.of(measure.target, values))
  Track { measure: Measure { ..measure, readings }, logged }
}

pub fn Footage.new(take log: Practice, by: Period?) -> Footage {
  proved require are_in_order(log.sessions)
  claim result.log == old log and result.by == by

  frames = cut(log.sessions, by)
  tracks = log.measures.map(measure => Track(measure, frames))
  Footage { log, by, frames, tracks }
}

// The position of the frame that holds a session.
pub fn Footage.frame_of(self, session: Size) -> Size {
  proved require session < @log.sessions.size
  claim result < @frames.size and @frames[result].start <= session < @frames[result].end

  @frames.partition_point(frame => frame.end <= session)
}

// The date of a frame's first session.
pub fn Footage.date(self, at: Size) -> time.Date { @log.sessions[@frames[at].start].date }

// A frame's last note that isn't blank.
pub fn Footage.note(self, at: Size) -> Str? {
  frame = @frames[at]
  @log.sessions[frame.start..frame.end].last_where(session => not session.note.is_empty())?.note
}
