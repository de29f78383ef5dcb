// Checks that blanks are passed over, and move no warmth and no card.
import ../made_up_logs { Walk, tempo_log }
import ./viewer { caption_of, cards_and_warmth, frames_of, is_warm, session_frames, words_in }

test "one blank at the end leaves the warmth where it was" {
  expect cards_and_warmth(tempo_log(List.filled(5, 100)) + "2026-03-06,") == [
    "By 5 March, the tempo had found its own place. 100 bpm, 5 sessions in a row",
    "No. 5: tempo 100 bpm ▼ 20 ◆ steady",
    "This part was yours. tempo: 100 bpm for the last 5 measured sessions, where the example was 120 bpm",
  ]

  said = cards_and_warmth(tempo_log(List.filled(19, 100)) + "2026-03-20,")
  expect said.count(words => words.ends_with("◆ steady")) == 15
}

test "a pleat settles across blank weeks, unless the last three are blank" {
  log = """
    date, left (bpm), right (bpm)
    example, 120, 120
    2026-01-05, 100, 100
    2026-01-12, 100, 101
    2026-01-19, 100,
    2026-01-26, 100, 100
    2026-02-02, 100, 101
    2026-02-09, , 100
    2026-02-16, ,
    2026-02-23, ,
    """

  expect cards_and_warmth(log, :week) == [
    "By the week of 9 February 2026, the right had found its own place. typically 100 to 101 bpm, 5 measured frames in a row",
    "No. 6: right 100 bpm ▼ 20 0 of 1 matched ◆ steady",
    "This part was yours. right: typically 100 to 101 bpm for the last 5 measured frames, where the example was 120 bpm",
  ]
}

test "the pleat that's steady first is the warm one, and no other stands in where it's blank" {
  // The run of a begins first, but b is the first to have five readings.
  rows = ["3,", ",7", ",7", "3,7", "3,7", "3,7", "3,", "3,7"]
  log = "date,a,b\nexample,0,0\n" + rows.map(cells => "2026-01-01,{cells}\n").join("")
  expect cards_and_warmth(log) == [
    "By 1 January, the b had found its own place. 7, 5 sessions in a row",
    "No. 6: b 7 ▲ 7 ◆ steady",
    "No. 8: b 7 ▲ 7 ◆ steady",
    [
      "This part was yours. b: 7 for the last 6 measured sessions, where the example was 0",
      "The a held steady too. a: 3 for the last 6 measured sessions, where the example was 0",
    ].join(" "),
  ]
}

type BlankCount = Int where 0 <= it <= 3

// Each reading has a caption of its own, to be known by. `blanks` says how many blank sessions come
// before each one, and after the last.
fn log_with_blanks(readings: [Int], blanks: [BlankCount]) -> Text {
  var log = "date,a,note\nexample,0\nmargin,2\n"
  for at in 0..=readings.size {
    log += "2026-01-01,,blank\n".repeat(blanks.get(at) else 0)
    if readings.get(at) is some(reading) { log += "2026-01-01,{reading},try {at}\n" }
  }

  log
}

fn steady_captions(log: Str) -> List<Text> {
  session_frames(log)
    .filter(frame => is_warm(frame) or words_in(frame).contains("steady"))
    .map(frame => caption_of(frame))
}

test "blank sessions never change which are steady, unless the log ends with three" (
  walk: Walk,
  blanks: [BlankCount; 17],
) {
  readings = walk.readings().filter_map(reading => reading)
  steady = steady_captions(log_with_blanks(readings, blanks))
  if blanks[readings.size] == 3 {
    expect steady.is_empty()
  } else {
    expect steady == steady_captions(log_with_blanks(readings, []))
  }
}

// Each match or drift, with the number on its card and the caption of the session that follows.
fn turns_in(log: Str) -> List<Text> {
  var turns = List<Text>()
  frames = frames_of(log)
  for at, frame in frames {
    (_, some(event)) = words_in(frame).cut_text("January, the a ") else continue
    if event.starts_with("had found") { continue }

    turns.push("{event.replace(" measured", "")}: {caption_of(frames[at + 1])}")
  }

  turns
}

type StreakSize = Int where 0 <= it <= 3

test "blank sessions never change where a pleat matches or drifts, or for how many sessions" (
  streak_sizes: [StreakSize; 7],
  blanks: [BlankCount; 22],
) {
  readings = List.filled_by(7, at => List.filled(streak_sizes[at], [9, 0][at % 2])).join([])
  expect turns_in(log_with_blanks(readings, blanks)) == turns_in(log_with_blanks(readings, []))
}
