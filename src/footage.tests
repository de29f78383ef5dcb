import ./log_file

// Out of order, across a new year, and with nothing in the week of 4 January.
const winter = """
  date, tempo, slips, note
  example, 120, 0
  2027-01-11, 112, 1
  2026-12-27, 90, 6
  2027-01-03, 104, , " "
  2026-12-28, 100, , Cold hands.
  2026-12-28, 1200, , Warmer now.
  2027-01-17, , 0
  """

fn spans(footage: Footage) -> List<Text> {
  footage.frames.map(frame => "{frame.start}..{frame.end}")
}

test "each period that has a session gets one frame, in order" {
  log = log_file.parse(winter)
  expect spans(Footage(log, :day)) == ["0..1", "1..3", "3..4", "4..5", "5..6"]
  expect spans(Footage(log, :week)) == ["0..1", "1..4", "4..6"]
  expect spans(Footage(log, :month)) == ["0..3", "3..6"]
}

test "with no period, each session keeps its own frame and readings" {
  log = log_file.parse(winter)
  footage = Footage(log, none)
  expect spans(footage) == ["0..1", "1..2", "2..3", "3..4", "4..5", "5..6"]
  expect footage.tracks.map(track => track.measure) == log.measures
}

test "a frame has the typical one of its readings, with blanks left out" {
  [tempo, slips] = Footage(log_file.parse(winter), :week).tracks else panic("there are two")
  expect tempo.logged == [[90], [100, 1200, 104], [112]]
  expect tempo.measure.readings == [90, 100, 112]
  expect slips.measure.readings == [6, none, 1]
}

test "each session is found in its own frame" {
  footage = Footage(log_file.parse(winter), :week)
  expect List.filled_by(6, session => footage.frame_of(session)) == [0, 1, 1, 1, 2, 2]
}

test "a frame's note is its last that isn't blank" {
  footage = Footage(log_file.parse(winter), :week)
  expect footage.note(0) is none and footage.note(1) == "Warmer now."
}

test "a log with no sessions has no frames" {
  expect Footage(log_file.parse("date,a\nexample,1"), each(Period.all)).frames.is_empty()
}
