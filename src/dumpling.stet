// Draws one dumpling in Braille dots, of which a character holds two across and four down.
// Coordinates count dots from the lower left.
//
// A pleat's height is read at its tip, which is above the middle of its label. The rounding, the
// gaping and the leaning all keep clear of the tips.
import math { pi }
import ./ink { Ink, Line }
import ./scale { dots_per_row, reach }

const waist = 11  // The dumpling is widest at this height.
const crown = 40  // The top of the outline.
const rows = (crown + reach) / dots_per_row + 1

// What every dumpling in a reel has in common. A pleat needs 8 columns to keep the creases off its
// tip.
pub data Shape { pleat_count: Size, pleat_columns: Size } where pleat_count >= 1, pleat_columns >= 8

// The dough goes this far past the first and the last pleat. It grows with the dumpling, so that
// those two stay high enough on the outline to have room to slump.
fn Shape.corner_columns(self) -> Int { max(2, @pleat_count * @pleat_columns / 20) }

pub fn Shape.columns(self) -> Int { @pleat_count * @pleat_columns + 2 * @corner_columns() }

fn Shape.width(self) -> Int { 2 * @columns() }

// The x at which a pleat begins.
fn Shape.seam(self, pleat: Int) -> Int { 2 * (@corner_columns() + pleat * @pleat_columns) }

fn Shape.tip(self, pleat: Int) -> Int { @seam(pleat) + @pleat_columns }

// Runs from -1 at the left edge to 1 at the right.
fn Shape.across(self, x: Int) -> F64 { F64(2 * x + 1 - @width()) / F64(@width()) }

fn nearest(dots: F64) -> Int {
  dots.round().to_int() else panic("a coordinate is a small number")
}

fn Shape.outline(self, x: Int) -> Int {
  waist + nearest(F64(crown - waist) * (1.0 - @across(x).powi(2)).pow(0.55))
}

fn Shape.underside(self, x: Int) -> Int {
  nearest(F64(waist) * (1.0 - (1.0 - @across(x).powi(4)).sqrt()))
}

pub type Rise = Int where -reach <= it <= reach

// `rise` is none if the pleat wasn't measured, and its slice of the dumpling is then left empty.
pub data Pleat { rise: Rise?, ink: Ink }

fn Pleat.miss(self) -> F64 {
  if @rise is some(rise) { F64(rise.abs()) / F64(reach) } else { 0.0 }
}

// Returns the height of a pleat's upper edge at x. It follows the outline, and is rounded off
// toward the creases.
fn Shape.top(self, pleat: Int, rise: Rise, x: Int) -> Int {
  from_tip = x - @tip(pleat)
  if (pleat == 0 and from_tip < 0) or (pleat == @pleat_count - 1 and from_tip > 0) {
    to_corner = F64(from_tip.abs()) / F64(@tip(0))
    return @outline(x) + nearest(F64(rise) * (to_corner * pi / 2.0).cos())
  }

  to_seam = min(1.0, F64(from_tip.abs()) / F64(@pleat_columns + 1))
  shoulder = 5.0 + 0.6 * F64(max(rise, 0))
  @outline(x) + rise - nearest(shoulder * (1.0 - (1.0 - to_seam.powi(2)).sqrt()))
}

// Returns the height at which a pleat's color gives way to the belly's. It's rounded like a petal.
fn Shape.root(self, pleat: Int, x: Int) -> Int {
  to_seam = min(1.0, F64((x - @tip(pleat)).abs()) / F64(@pleat_columns))
  @outline(x) / 2 - 8 + nearest(9.0 * to_seam.powi(2))
}

// The fold between two pleats. It's open at its mouth, and curves down into the dough.
type Crease { x: F64, mouth: F64, depth: F64, curve: F64, lean: F64, gape: F64, max_drift: F64 }

// Returns the first x that's in the crease at this height, and the first that's past it.
fn Crease.span(self, y: Int) -> (Int, Int) {
  down = min(1.0, (@mouth - F64(y)) / @depth)
  closing = max(0.0, down)
  drift = (@curve * closing * (2.0 - closing) - @lean * down).clamp(-@max_drift, @max_drift)
  half_width = if closing < 1.0 { 0.5 + @gape * (1.0 - closing) } else { 0.0 }
  (nearest(@x + drift - half_width), nearest(@x + drift + half_width))
}

// The further a dumpling is from the example, the more its creases gape, and the more they lean
// toward its lower side.
fn Shape.creases(self, pleats: [Pleat]) -> List<Crease> {
  var tilt = 0.0, total_miss = 0.0
  for at, pleat in pleats {
    if pleat.rise is some(rise) { tilt += F64(rise) * @across(@tip(at)) }
    total_miss += pleat.miss()
  }

  lean = (if tilt > 0.0 { -9.0 } else { 9.0 }) * total_miss / F64(pleats.size)
  List.filled_by(pleats.size - 1, at => {
    (left, right) = (pleats[at], pleats[at + 1])
    x = @seam(at + 1)
    mouth = F64(@outline(x) + min(left.rise else 0, right.rise else 0) - 3)
    Crease {
      x: F64(x),
      mouth,
      depth: max(3.0, 0.6 * (mouth - 8.0)),
      curve: 7.0 * @across(x),
      lean,
      gape: 0.5 + 1.2 * (left.miss() + right.miss()),
      max_drift: F64(@pleat_columns - 5),
    }
  })
}

type Cell { dots: u8 = 0, ink: Ink = :sepia }

// The bit for each dot of a Braille character, by its column and then from the bottom up.
const dot_bits: [[u8; 4]; 2] = [[0x40, 0x04, 0x02, 0x01], [0x80, 0x20, 0x10, 0x08]]

// The rows go from the bottom up.
type Canvas { cells: List<List<Cell>> }

fn Canvas.paint(edit self, x: Int, y: Int, ink: Ink) {
  edit cell = @cells[y / dots_per_row][x / 2]
  cell.dots |= dot_bits[x % 2][y % dots_per_row]
  if cell.ink != :warm { cell.ink = ink }  // A character has just one color.
}

fn Canvas.erase(edit self, x: Int, y: Int) {
  @cells[y / dots_per_row][x / 2].dots &= ~dot_bits[x % 2][y % dots_per_row]
}

fn Canvas.lines(self) -> List<Line> {
  @cells.reversed().map(row => {
    var line = Line {}
    for cell in row {
      braille = Char.of(0x2800 + u32(cell.dots)) else panic("every Braille pattern is a character")
      line.add(cell.ink, if cell.dots == 0 { " " } else { "{braille}" })
    }

    line
  })
}

fn Canvas.paint_dough(edit self, shape: Shape, pleats: [Pleat], belly_ink: Ink) {
  creases = shape.creases(pleats)
  for y in 0..rows * dots_per_row {
    for at, pleat in pleats {
      start = if at == 0 { 0 } else { creases[at - 1].span(y).1 }
      end = if at == creases.size { shape.width() } else { creases[at].span(y).0 }
      for x in start..end {
        underside = shape.underside(x)
        top = if pleat.rise is some(rise) { shape.top(at, rise, x) } else { underside }
        if underside <= y <= max(top, underside) {
          @paint(x, y, if y < min(top - 4, shape.root(at, x)) { belly_ink } else { pleat.ink })
        }
      }
    }
  }
}

fn Canvas.paint_outline(edit self, shape: Shape) {
  tips = Set.of(List.filled_by(shape.pleat_count, at => shape.tip(at)))
  for x in 0..shape.width() {
    // The outline skips the tips, so that the highest dot there is always the pleat's own.
    if tips.has(x) { continue }

    height = shape.outline(x)
    outward = if 2 * x < shape.width() { x - 1 } else { x + 1 }
    step = if 0 <= outward < shape.width() { shape.outline(outward) + 1 } else { waist }
    for y in min(step, height)..=height { @paint(x, y, :silver) }

    // These pinholes show where the outline crosses a tall pleat, even with no color.
    if x % 2 == 0 { @erase(x, height + 1) }
  }
}

// Returns the picture from the top down. Each line is `shape.columns()` wide.
pub fn draw(shape: Shape, pleats: [Pleat], belly_ink: Ink) -> List<Line> {
  require pleats.size == shape.pleat_count

  var canvas = Canvas { cells: List.filled(rows, List.filled(shape.columns(), Cell {})) }
  canvas.paint_dough(shape, pleats, belly_ink)
  canvas.paint_outline(shape)
  canvas.lines()
}
