// Reads a dot back from the printed characters, by Unicode's numbering of Braille dots.
fn has_dot(picture: [Line], x: Int, y: Int) -> Bool {
  character = picture[picture.size - 1 - y / 4].plain().char_list()[x / 2]
  bit = [[6, 2, 1, 0], [7, 5, 4, 3]][x % 2][y % 4]
  character != ' ' and (((Int(character) - 0x2800) >> bit) & 1) == 1
}

fn highest_dot(picture: [Line], x: Int) -> Int {
  for y in reverse 0..4 * picture.size {
    if has_dot(picture, x, y) { return y }
  }

  panic("the column is empty")
}

fn check_tips(rises: [Rise?], pleat_columns: Size) {
  shape = Shape { pleat_count: rises.size, pleat_columns }
  picture = draw(shape, rises.map(rise => Pleat { rise, ink: :sepia }), :sepia)
  expect picture.all(line => line.width() == shape.columns())
  for at, measured in rises {
    x = shape.tip(at)
    expected = if measured is some(rise) { shape.outline(x) + rise } else { shape.underside(x) }
    expect highest_dot(picture, x) == expected

    // Even the lowest pleat can be told from one that's missing.
    expect shape.outline(x) - reach > shape.underside(x) + 2
  }
}

type PleatColumns = Int where 8 <= it <= 48

test "each tip is exactly its rise from the outline, whatever stands beside it" (
  first: Rise?,
  others: List<Rise?>,
  pleat_columns: PleatColumns,
) {
  check_tips([first] + others.first_items(7), pleat_columns)
}

test "the tallest and the lowest pleats fit, however many there are" {
  (even, odd) = (each(-reach, reach), each(-reach, reach))
  rises: List<Rise?> = List.filled_by(each(1, 2, 7, 60), at => if at % 2 == 0 { even } else { odd })
  check_tips(rises, each(8, 11))
}

test "the outline is in the same place in every picture" (rises: [Rise?; 3]) {
  shape = Shape { pleat_count: 3, pleat_columns: 16 }
  picture = draw(shape, rises.map(rise => Pleat { rise, ink: :sepia }), :sepia)
  expect picture.any(line => line.runs.any(run => run.ink == :silver))
  for x in 0..shape.width() {
    if not [0, 1, 2].any(at => shape.tip(at) == x) { expect has_dot(picture, x, shape.outline(x)) }
  }
}

test "all of the outline is silver, unless it shares a character with the warm pleat" (
  rises: [Rise?; 3],
) {
  shape = Shape { pleat_count: 3, pleat_columns: 16 }
  pleats =
    List.filled_by(3, at => Pleat { rise: rises[at], ink: if at == 1 { :warm } else { :sepia } })
  inks = draw(shape, pleats, :sepia)
    .reversed()
    .map(line => line.runs.flat_map(run => List.filled(run.text.char_count(), run.ink)))

  for x in 0..shape.width() {
    if [0, 1, 2].any(at => shape.tip(at) == x) { continue }
    ink = inks[shape.outline(x) / 4][x / 2]
    expect ink == :silver or (ink == :warm and shape.tip(0) < x < shape.tip(2))
  }
}

// The dots that are missing between two pleats, this far below the lower one's top. Each is given
// as its distance to the right of their seam.
fn crease_between(left: Rise, right: Rise, depth: Int) -> List<Int> {
  shape = Shape { pleat_count: 2, pleat_columns: 24 }
  picture =
    draw(shape, [Pleat { rise: left, ink: :sepia }, Pleat { rise: right, ink: :sepia }], :sepia)
  y = crown + min(left, right) - depth
  List.filled_by(21, at => at - 10).filter(x => not has_dot(picture, shape.seam(1) + x, y))
}

test "a dumpling gapes more the further it is from the outline" {
  sign = each(-1, 1)
  widths = [0, 6, 12].map(miss => crease_between(sign * miss, sign * miss, 8).size)
  expect 0 < widths[0] <= widths[1] <= widths[2] and widths[0] < widths[2]
}

test "a crease leans toward the lower side, and further for a wider miss" {
  feet = [(0, -12), (0, -6), (0, 0), (-6, 0), (-12, 0)].map(
    ((left, right)) => crease_between(left, right, 12)[0]
  )
  expect feet[0] < feet[1] < feet[2] < feet[3] < feet[4]
}
