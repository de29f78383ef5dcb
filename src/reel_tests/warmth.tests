// Checks which pleat is warm, in which frames, and what its cards say.
import ../made_up_logs { Walk, tempo_log }
import ../settling_model { model_steady_from }
import ./viewer {
  cards_and_warmth, dots_at, frames_of, has_warm_dough, is_warm, middle_of, session_frames,
  warm_words, words_in,
}

test "when two pleats settle, one is warm and the closing card names both" {
  frames = frames_of("date,a,b\nexample,0,0\n2026-01-01,1,-2\n" + "2026-01-02,3,-2\n".repeat(5))
  expect frames.filter(frame => is_warm(frame)).map(frame => warm_words(frame))
    == List.filled(2, "b -2 ▼ 2 ◆ steady")
  expect words_in(frames[frames.size - 1])
    == [
      "This part was yours. b: -2 for the last 6 sessions, where the example was 0",
      "The a held steady too. a: 3 for the last 5 sessions, where the example was 0",
    ].join(" ")
}

test "the warm dough stands above the settled pleat's label, and above no other" {
  (names, settled, value) = (["AAAA", "BBBB", "CCCC"], each(0..3), each(-9, 9))
  cells = List.filled_by(3, at => if at == settled { "{value}" } else { "0" })
  log = "date,{names.join(",")}\nexample,0,0,0\n" + "2026-01-01,{cells.join(",")}\n".repeat(5)
  frame = session_frames(log)[4]
  for at, name in names {
    dots = dots_at(frame, middle_of(frame, name))
    expect (dots[0].ink == :warm) == (at == settled)
    expect dots.any(dot => dot.ink == :warm) == (at == settled)
  }
}

test "a pleat that's still climbing or falling isn't called steady" {
  tempos: List<Int> = each(
    [100, 100, 100, 100, 101, 102, 103, 104, 105, 106],  // 39 of 45 pairs rise
    [100, 102, 101, 103, 102, 105, 104],                 // 17 of 21 rise, and 3 fall
    [100, 100, 100, 100, 99, 98, 97],                    // 15 of 21 fall
  )

  expect cards_and_warmth(tempo_log(tempos))
    == ["In the last session, 0 of 1 pleat matched the example."]
}

test "a difference of exactly half the pairs is still moving, and one less is at rest" {
  log = """
    date, left (bpm), right (bpm)
    example, 120, 120
    2026-03-01, 100, 100
    2026-03-02, 100, 100
    2026-03-03, 101, 100
    2026-03-04, 100, 100
    2026-03-05, 102, 101
    """

  expect cards_and_warmth(log) == [
    "By 5 March, the right had found its own place. 100 to 101 bpm, 5 sessions in a row",
    "No. 5: right 101 bpm ▼ 19 ◆ steady",
    "This part was yours. right: 100 to 101 bpm for the last 5 sessions, where the example was 120 bpm",
  ]
}

test "a climb that levels off is steady once its last ten readings are at rest" {
  expect cards_and_warmth(tempo_log([100, 101, 102, 103, 103, 103, 103, 103, 103, 103, 103])) == [
    "By 11 March, the tempo had found its own place. 103 bpm, 5 sessions in a row",
    "No. 11: tempo 103 bpm ▼ 17 ◆ steady",
    "This part was yours. tempo: 103 bpm for the last 5 sessions, where the example was 120 bpm",
  ]
}

test "a pleat that rests, moves and rests again is only steady in its final rest" {
  expect cards_and_warmth(tempo_log(List.filled(5, 100) + List.filled(8, 101))) == [
    "By 12 March, the tempo had found its own place. 101 bpm, 5 sessions in a row",
    "No. 12: tempo 101 bpm ▼ 19 ◆ steady",
    "No. 13: tempo 101 bpm ▼ 19 ◆ steady",
    "This part was yours. tempo: 101 bpm for the last 6 sessions, where the example was 120 bpm",
  ]
}

type Level = Int where -5 <= it <= 3
type Wobble = Int where 0 <= it <= 2

test "the warm frames and the closing card follow a plain model" (
  levels: [Level; 2],
  wobbles: [Wobble; 8],
  change_at: u8,
) {
  readings = List.filled_by(8, at => levels[if at < change_at % 8 { 0 } else { 1 }] + wobbles[at])
  log = "date,a,b\nexample,0,0\nmargin,2,0\n" + readings.map(n => "2026-01-01,{n},0\n").join("")
  frames = frames_of(log)
  warm_from = model_steady_from(readings.map(n => some(n)))
  for frame in frames {
    words = words_in(frame).words().map(word => Text(word))
    number = if words[0] == "No." { words[1].to_int() } else { none }
    should_be_warm = number is some(n) and warm_from is some(first) and n - 1 >= first
    expect is_warm(frame) == should_be_warm and has_warm_dough(frame) == should_be_warm
  }

  expect words_in(frames[frames.size - 1]).starts_with("This part was") == (warm_from is not none)
}

// The sessions from `first` on that aren't blank.
fn measured_from(readings: [Int?], first: Int) -> List<Int> {
  List.filled_by(readings.size - first, at => first + at).filter(at => readings[at] is not none)
}

type SessionCount = Int where 4 <= it <= 16

test "only a pleat at rest to the end is warm, and only settled ones get cards" (
  walks: [Walk; 2],
  sessions: SessionCount,
) {
  columns = walks.map(walk => copy walk.readings()[..sessions])
  var log = "date,a,b\nexample,0,0\nmargin,2,2\n"
  for at in 0..sessions {
    cells = columns.map(column => column[at].map(n => "{n}") else "")
    log += "2026-03-{(at + 1).zero_pad(2)},{cells.join(",")}\n"
  }

  var settled = List<(Int, Text, Size)>()
  for at, name in ["a", "b"] {
    if model_steady_from(columns[at]) is some(first) { settled.push((first, name, at)) }
  }

  settled.sort()
  said = cards_and_warmth(log)
  marked = said.filter(words => words.starts_with("No. "))
  places = said.filter(words => words.contains("own place"))
  closing = said[said.size - 1]
  some((first, warm, warm_column)) = settled.first() else {
    expect marked.is_empty() and places.is_empty() and closing.starts_with("In the last session")
    return
  }

  steady = measured_from(columns[warm_column], first)
  expect marked.size == steady.size and places.size == 1
  for at, words in marked { expect words.starts_with("No. {steady[at] + 1}: {warm} ") }
  expect places[0].contains("By {first + 1} March, the {warm} had found its own place.")
  expect closing.starts_with("This part was yours. {warm}: ")
  expect closing.count("held steady too") == settled.size - 1
  expect closing.split_text("for the last ").list()[1..].map(rest => rest.cut(' ').0.to_int())
    == settled.map(((from, _, at)) => some(measured_from(columns[at], from).size + 4))
}
