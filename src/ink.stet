// The reel's colors, and lines of text that are made of them.
import colors { ColorSupport }
import unicode

// The columns are a terminal's codes. The sepias are kept grayish, so that `warm` stands alone.
pub table Ink | true_color: Str    | ansi256: Str | ansi16: Str {
  sepia       | "38;2;166;146;122" | "38;5;137"   | "33"
  shadow      | "38;2;88;78;67"    | "38;5;239"   | "90"
  paper       | "38;2;222;213;198" | "38;5;253"   | "97"
  silver      | "38;2;196;206;220" | "38;5;252"   | "37"
  warm        | "38;2;255;122;48"  | "38;5;208"   | "91"
}

pub data Run { ink: Ink, text: Text }

pub data Line { runs: List<Run> = [] }

pub fn Line.of(ink: Ink, text: Str) -> Line { Line { runs: [Run { ink, text }] } }

pub fn Line.add(edit self, ink: Ink, text: Str) {
  // A space looks the same in any ink, so it needn't start a run.
  if edit @runs.last() is some(last) and (last.ink == ink or text.is_blank()) {
    last.text.add(text)
  } else {
    @runs.push(Run { ink, text })
  }
}

pub fn Line.append(edit self, other: Line) {
  for run in other.runs { @add(run.ink, run.text) }
}

pub fn Line.width(self) -> Int { @runs.sum(run => unicode.display_width(run.text)) }

pub fn Line.plain(self) -> Text { @runs.map(run => run.text).join("") }

// The film brings its own black, so that silver shows on a light terminal too.
pub fn Line.render(self, palette: ColorSupport) -> Text {
  match palette {
    :plain | :no_color => @plain()
    :ansi16 => @with_codes("40", ink => ink.ansi16)
    :ansi256 => @with_codes("48;5;233", ink => ink.ansi256)
    :true_color => @with_codes("48;2;18;17;16", ink => ink.true_color)
  }
}

fn Line.with_codes(self, background: Str, code: fn(Ink) -> Text) -> Text {
  var out = "\u{1b}[{background}m"
  for run in @runs { out.add("\u{1b}[{code(run.ink)}m{run.text}") }
  out + "\u{1b}[0m"
}

test "a line is printed in the colors that the terminal has" {
  var line = Line.of(:sepia, "a")
  line.add(:silver, " ")
  line.add(:warm, "b")
  expect line.render(each(:plain, :no_color)) == "a b"
  expect line.render(:ansi16) == "\u{1b}[40m\u{1b}[33ma \u{1b}[91mb\u{1b}[0m"
}
