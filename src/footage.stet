// Cuts a log into frames: one for each session, or for each day, week or month that has any.
import time
import ./period { Period }
import ./practice { Amount, Measure, Practice, Session, are_in_order }
import ./typical

// A frame holds the sessions from `start` up to, but not including, `end`.
pub data Frame { start: Size, end: Size } where start < end

// One pleat's course through the reel. For each frame, `logged` has the readings that weren't left
// blank, and `measure` has the typical one. A session's own frame just has that session's reading.
pub data Track { measure: Measure, logged: List<List<Amount>> }
  where logged.size == measure.readings.size

// The number of frames.
pub fn Track.size(self) -> Size { @measure.readings.size }

// `by` is none if each session has a frame of its own.
pub type Footage {
  pub readonly log: Practice,
  pub readonly by: Period?,
  pub readonly frames: List<Frame>,
  pub readonly tracks: List<Track>,
} where not tracks.is_empty(), every track in tracks { track.size() == frames.size }
  claim are_in_order(@log.sessions) and are_end_to_end(@frames, @log.sessions.size)
  claim every frame in @frames { is_whole_period(@log.sessions, @by, frame) }
  claim if @by is none {
    @frames.size == @log.sessions.size and every at, frame in @frames { frame.start == at }
  }

  claim @tracks.size == @log.measures.size
    and every at, track in @tracks { is_track_of(@log.measures[at], @frames, track) }

// The frames hold the first `count` sessions, in order, with none left out and none held twice.
spec fn are_end_to_end(frames: [Frame], count: Int) -> Bool {
  (frames.last()?.end else 0) == count
    and (every at, frame in frames {
      frame.start == (if at == 0 { 0 } else { frames[at - 1].end }) and frame.end <= count
    })
    and every j in 0..frames.size {
      every i in 0..j { frames[i].end <= frames[j].start }
    }
}

// The frame holds all of one period's sessions, and no others.
spec fn is_whole_period(sessions: [Session], by: Period?, frame: Frame) -> Bool {
  opaque
  length = by else return frame.end == frame.start + 1
  frame.end <= sessions.size and every at, session in sessions {
    (frame.start <= at < frame.end)
      == period.are_in_one(length, sessions[frame.start].date, session.date)
  }
}

spec fn is_track_of(measure: Measure, frames: [Frame], track: Track) -> Bool {
  opaque
  track.measure == Measure { ..measure, readings: track.measure.readings }
    and track.logged.size == frames.size
    and every at, frame in frames {
      frame.end <= measure.readings.size
        and track.logged[at] == measure.readings[frame.start..frame.end].filter_map(cell => cell)
        and typical.is_typical(measure.target, track.logged[at], track.measure.readings[at])
        and (measure.target.standing(track.measure.readings[at]) == :matched)
          == typical.most_are_near(measure.target, track.logged[at], measure.target.example)
    }
}

fn cut(sessions: [Session], by: Period?) -> List<Frame> {
  proved require are_in_order(sessions)
  claim are_end_to_end(result, sessions.size)
  claim every frame in result { is_whole_period(sessions, by, frame) }
  claim if by is none {
    result.size == sessions.size and every at, frame in result { frame.start == at }
  }

  var frames = List<Frame>(), start: Size = 0
  while start < sessions.size {
    frame = frame_from(sessions, by, start)
    frames.push(frame)
    start = frame.end
  }

  frames
}

fn frame_from(sessions: [Session], by: Period?, start: Size) -> Frame {
  proved require are_in_order(sessions) and start < sessions.size
  proved require if by is some(length) and start > 0 {
    not period.are_in_one(length, sessions[start - 1].date, sessions[start].date)
  }

  claim result.start == start and result.end <= sessions.size
  claim is_whole_period(sessions, by, result)
  claim if by is some(length) and result.end < sessions.size {
    not period.are_in_one(length, sessions[result.end - 1].date, sessions[result.end].date)
  }

  var end = start + 1
  if by is some(length) {
    while end < sessions.size and length.holds_both(sessions[start].date, sessions[end].date) {
      end += 1
    }
  }

  Frame { start, end }
}

fn Track.new(measure: Measure, frames: [Frame]) -> Track {
  claim is_track_of(measure, frames, result)

  logged = frames.map(frame => measure.readings[frame.start..frame.end].filter_map(cell => cell))
  readings = logged.map(values => typical.of(measure.target, values))
  Track { measure: Measure { ..measure, readings }, logged }
}

pub fn Footage.new(take log: Practice, by: Period?) -> Footage {
  proved require are_in_order(log.sessions)
  claim result.log == old log and result.by == by

  frames = cut(log.sessions, by)
  tracks = log.measures.map(measure => Track(measure, frames))
  Footage { log, by, frames, tracks }
}

// The position of the frame that holds a session.
pub fn Footage.frame_of(self, session: Size) -> Size {
  proved require session < @log.sessions.size
  claim result < @frames.size and @frames[result].start <= session < @frames[result].end

  @frames.partition_point(frame => frame.end <= session)
}

// The date of a frame's first session.
pub fn Footage.date(self, at: Size) -> time.Date { @log.sessions[@frames[at].start].date }

// A frame's last note that isn't blank.
pub fn Footage.note(self, at: Size) -> Str? {
  frame = @frames[at]
  @log.sessions[frame.start..frame.end].last_where(session => not session.note.is_empty())?.note
}

// No session is lost, counted twice, or counted in a frame that's named for another period.
pub proof fn counts_each_session_once(footage: Footage, session: Size) {
  require session < footage.log.sessions.size

  spec own = footage.frame_of(session)
  claim every at, frame in footage.frames { (frame.start <= session < frame.end) == (at == own) }
  claim if footage.by is some(length) {
    every at in 0..footage.frames.size {
      period.are_in_one(length, footage.date(at), footage.log.sessions[session].date) == (at == own)
    }
  }
}

// A pleat never shows a number that wasn't logged in its frame, or hides that there were some.
pub proof fn shows_a_real_reading(footage: Footage, pleat: Size, at: Size) {
  require pleat < footage.tracks.size, at < footage.frames.size

  spec (frame, cells) = (footage.frames[at], footage.log.measures[pleat].readings)
  spec shown = footage.tracks[pleat].measure.readings[at]
  claim any session in frame.start..frame.end { cells[session] == shown }
  claim if shown is none {
    every session in frame.start..frame.end { cells[session] is none }
  }
}

// With a frame for each session, a pleat's track is just its column of the log.
pub proof fn keeps_own_readings(footage: Footage, pleat: Size) {
  require footage.by is none, pleat < footage.tracks.size

  spec track = footage.tracks[pleat]
  claim track.measure == footage.log.measures[pleat]
  claim every at, reading in track.measure.readings {
    if reading is some(value) { track.logged[at] == [value] }
  }
}
