// The strip of film that everything is printed on: its sprocket holes, its grain and its width.
import random
import unicode
import unicode/wrapping
import ./ink { Ink, Line }

// `columns` is the room between the sprocket holes.
pub data Film { columns: Size, frames_used: Size = 0 }

// A card's border, and any paragraph, keep this far from the sprocket holes.
const card_margin = 2
const text_margin = 5

// Breaks at spaces, and splits any word that is wider than `columns`.
pub fn wrap(text: Str, columns: Int) -> List<Text> {
  wrapping
    .at_spaces(text, F64(columns), word => F64(unicode.display_width(word)))
    .flat_map(row => split_to_fit(row, columns))
}

fn split_to_fit(text: Str, columns: Int) -> List<Text> {
  var rows = List<Text>(), row = ""
  for character in unicode.graphemes(text) {
    if unicode.display_width(row + character) > columns { rows.push(replace(edit row, "")) }
    row.add(character)
  }

  rows + [row]
}

expect wrap("resting heart rate", 13) == ["resting heart", "rate"]
expect wrap("a thumbprint", 6) == ["a", "thumbp", "rint"]
expect wrap("饺子的褶皱", 5) == ["饺子", "的褶", "皱"]

pub fn Film.paragraph(self, ink: Ink, text: Str) -> List<Line> {
  if text.is_empty() { return [] }
  wrap(text, @columns - 2 * text_margin).map(row => Line.of(ink, row))
}

// Centers the lines inside a title card's border.
pub fn Film.bordered(self, content: [Line]) -> List<Line> {
  inside = @columns - 2 * card_margin - 2
  rule = unicode.center("╡ ◇ ╞", inside, '═')
  var lines: List<Line> = [Line {}, Line.of(:sepia, "╔{rule}╗")]
  for inner in [Line {}] + content + [Line {}] {
    spare = inside - inner.width()
    var line = Line.of(:sepia, "║" + " ".repeat(spare / 2))
    line.append(inner)
    line.add(:sepia, " ".repeat(spare - spare / 2) + "║")
    lines.push(line)
  }

  lines + [Line.of(:sepia, "╚{rule}╝"), Line {}]
}

// Grain only falls beside a line, where it can't be taken for a pleat or a decimal point.
fn grain(edit rng: random.Rng, columns: Int) -> Text {
  specks = [".", "'", "`", ",", ":"]
  var text = ""
  for at in 0..columns {
    has_speck = 2 <= at < columns - 2 and rng.below(45) == 0
    text.add(if has_speck { specks[rng.below(specks.size)] } else { " " })
  }

  text
}

// Centers the lines on the next frame of film. Its grain is the same in every run.
pub fn Film.next_frame(edit self, take content: List<Line>) -> List<Line> {
  // Each sprocket hole takes two lines.
  if content.size % 2 == 0 { content.push(Line {}) }
  content.push(Line.of(:shadow, "─".repeat(@columns)))

  @frames_used += 1
  var rng = random.new(@frames_used), lines = List<Line>()
  for at, inner in content {
    edge = if at % 2 == 0 { "█▀█" } else { "█▄█" }
    spare = @columns - inner.width()
    var line = Line.of(:shadow, edge + grain(edit rng, spare / 2))
    line.append(inner)
    line.add(:shadow, grain(edit rng, spare - spare / 2) + edge)
    lines.push(line)
  }

  lines
}
