// These tests read the finished reel, as its user would. reel_tests/ has more, by subject.
import ./made_up_logs { sample }
import ./reel_tests/viewer {
  frames_of, has_warm_dough, is_warm, session_frames, warm_words, words_in,
}

const scales_log = """
  date, tempo (bpm), slips, note
  example, 120, 0
  2026-02-01, 118, , Warmer.
  2026-01-05, 96.5, 7
  """

test "each session gets a labeled frame, in order of date" {
  expect session_frames(scales_log).map(frame => words_in(frame)) == [
    "No. 1 5 January 2026 tempo slips 96.5 bpm 7 ▼ 23.5 ▲ 7",
    "No. 2 1 February 2026 tempo slips 118 bpm not matches measured “Warmer.”",
  ]
}

test "the example's frame gives its values, margins and scales" {
  expect frames_of(scales_log)
    .map(frame => words_in(frame))
    .has(
      "The one to match tempo slips 120 bpm 0 ± 6 ± 0 In every frame, one row of height stands for 20 bpm 3"
    )
}

test "the example is all silver, under a heading and a key" {
  for line in frames_of(scales_log)[1] {
    expect line.runs.all(run => run.ink is :silver | :paper | :shadow)
    expect line.runs.all(run => run.ink == :silver or not run.text.contains("⣿"))
  }
}

test "grain keeps away from the words, where it could pass for a decimal point" {
  for frame in session_frames("date,a,note\nexample,0\n" + "2026-01-01,0,x\n".repeat(60)) {
    expect frame.any(line => line.plain().contains("  “x”  "))
  }
}

test "a card has a border, and comes just before the session that it's about" {
  log = "date,a\nexample,0\n2026-01-31,1\n2026-02-01,0\n2026-02-02,0\n2026-02-03,0"
  frames = frames_of(log)
  expect frames.map(frame => frame.any(line => line.plain().contains("╔")))
    == [true, false, false, true, false, false, false, true]
  expect words_in(frames[3]).starts_with("In February, the a matched the example.")
  expect words_in(frames[4]).starts_with("No. 2 ")
}

test "the sample tells the spec's story" {
  frames = frames_of(sample.utf8_lossy())
  cards_said = frames.map(frame => words_in(frame))
  expect cards_said[0].starts_with("How She Folded Them A made-up log.")
  expect cards_said.any(words => words.starts_with("In March, the filling stayed in."))
  expect cards_said.has(
    "By 23 August, the thumbprint had found its own place. 18.5 to 19.5 mm, 5 sessions in a row"
  )
  expect cards_said.last()
    == "This part was his. thumbprint: 18.5 to 19.5 mm for the last 7 sessions, where hers was 14 mm"

  warm = frames.filter(frame => is_warm(frame))
  expect warm.map(frame => warm_words(frame)) == [
    "thumbprint 18.5 mm ▲ 4.5 ◆ steady",
    "thumbprint 19 mm ▲ 5 ◆ steady",
    "thumbprint 19 mm ▲ 5 ◆ steady",
  ]
  expect warm.all(frame => has_warm_dough(frame))
}
