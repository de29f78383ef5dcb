// A helper for tests: plays a log, and reads the reel's words, warmth and dots back as its user
// would.
import unicode
import ../footage { Footage }
import ../ink { Ink, Line }
import ../log_file
import ../period { Period }
import ../reel

pub fn frames_of(log: Str, by: Period? = none) -> List<List<Line>> {
  practice = log_file.parse(log) catch e { panic("the log has a mistake: {e.message}") }
  var all = List<List<Line>>()
  reel.play(Footage(practice, by), frame => all.push(copy frame))
  all
}

// The frame's text, without its sprocket holes, grain, borders and picture.
pub fn words_in(frame: [Line]) -> Text {
  var text = ""
  for line in frame {
    for run in line.runs {
      if run.ink == :shadow { continue }
      for c in run.text.chars {
        text.push_char(
          if c is '\u{2500}'..='\u{259f}' | '◇' | '\u{2800}'..='\u{28ff}' { ' ' } else { c }
        )
      }

      text.push(' ')
    }
  }

  text.words().list().join(" ")
}

pub fn session_frames(log: Str, by: Period? = none) -> List<List<Line>> {
  frames_of(log, by).filter(frame => words_in(frame).starts_with("No. "))
}

pub fn key_in(log: Str, by: Period? = none) -> Text {
  words = words_in(frames_of(log, by)[1])
  words.cut_text("one row of height stands for ").1 else panic("the key is missing")
}

pub fn caption_of(frame: [Line]) -> Text {
  words_in(frame).cut_text("“").1 else panic("the frame has no caption")
}

// The words that are printed in the warm color.
pub fn warm_words(frame: [Line]) -> Text {
  words_in(frame.map(line => Line { runs: line.runs.filter(run => run.ink == :warm) }))
}

pub fn has_warm_dough(frame: [Line]) -> Bool {
  frame.any(line => line.runs.any(run => run.ink == :warm and run.text.contains("⣿")))
}

pub fn is_warm(frame: [Line]) -> Bool { frame.any(line => line.runs.any(run => run.ink == :warm)) }

// In order, every card after the opening one, and each frame that's warm or marked steady.
pub fn cards_and_warmth(log: Str, by: Period? = none) -> List<Text> {
  var said = List<Text>()
  for frame in frames_of(log, by)[1..] {
    words = words_in(frame)
    if frame.any(line => line.plain().contains("╔")) {
      said.push(words)
    } else if is_warm(frame) or words.contains("steady") {
      said.push("{words.words().list().first_items(2).join(" ")}: {warm_words(frame)}")
    }
  }

  said
}

// A dot of a frame's picture. Its height counts from the picture's floor.
pub data Dot { height: Int, ink: Ink }

// The dots that are `x` dots from the film's left edge, from the top down.
pub fn dots_at(frame: [Line], x: Int) -> List<Dot> {
  floor = frame.find_last_where(
    line => line.plain().char_list().any(c => c is '\u{2801}'..='\u{28ff}')
  ) else panic("the frame has no picture")
  var dots = List<Dot>()
  for at, line in frame[..floor + 1] {
    (character, ink) = line.runs.flat_map(run => run.text.char_list().map(c => (c, run.ink)))[x / 2]
    if character is not '\u{2801}'..='\u{28ff}' { continue }
    for down, bit in [[0x01, 0x02, 0x04, 0x40], [0x08, 0x10, 0x20, 0x80]][x % 2] {
      if (Int(character) & bit) != 0 { dots.push(Dot { height: 4 * (floor - at) + 3 - down, ink }) }
    }
  }

  dots
}

// The x of the middle of a label. One that can't be centered exactly is a dot to the left.
pub fn middle_of(frame: [Line], label: Str) -> Int {
  for line in frame {
    if line.plain().cut_text(" {label} ") is (before, some(_)) {
      return 2 * (before.char_count() + 1) + label.size
    }
  }

  panic("the label {label} is missing")
}

// How many dots above the outline a pleat stands in each frame.
pub fn rises_in(log: Str, label: Str, by: Period? = none) -> List<Int> {
  example = frames_of(log, by)[1]
  x = middle_of(example, label) + 1  // The label's size is odd, and the pleat's width even.
  session_frames(log, by).map(frame => dots_at(frame, x)[0].height - dots_at(example, x)[0].height)
}

// The lines that have some of a dumpling in them, without their grain.
pub fn pictures(frames: [List<Line>]) -> List<Text> {
  frames.join([])
    .map(line => line.runs.filter(run => run.ink != :shadow).map(run => run.text).join(""))
    .filter(text => text.char_list().any(c => c is '\u{2801}'..='\u{28ff}'))
}

pub fn check_edges(log: Str, by: Period? = none) {
  lines = frames_of(log, by).join([])
  width = unicode.display_width(lines[0].plain())
  expect lines.all(line => unicode.display_width(line.plain()) == width)
}
