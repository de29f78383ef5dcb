// Reads a dot back from the printed characters, by Unicode's numbering of Braille dots.
fn has_dot(picture: [Line], x: Int, y: Int) -> Bool {
  character = picture[picture.size - 1 - y / 4].plain().char_list()[x / 2]
  bit = [[6, 2, 1, 0], [7, 5, 4, 3]][x % 2][y % 4]
  character != ' ' and (((Int(character) - 0x2800) >> bit) & 1) == 1
}

fn highest_dot(picture: [Line], x: Int) -> Int {
  for y in reverse 0..4 * picture.size {
    if has_dot(picture, x, y) { return y }
  }

  panic("the column is empty")
}

fn check_tips(rises: [Rise?], pleat_columns: Size) {
  shape = Shape { pleat_count: rises.size, pleat_columns }
  picture = draw(shape, rises.map(rise => Pleat { rise, ink: :sepia }), :sepia)
  expect picture.all(line => line.width() == shape.columns())
  for at, measured in rises {
    x = shape.tip(at)
    expected = if measured is some(rise) { shape.outline(x) + rise } else { shape.underside(x) }
    expect highest_dot(picture, x) == expected

    // Even the lowest pleat can be told from one that's missing.
    expect shape.outline(x) - reach > shape.underside(x) + 2
  }
}

type PleatColumns = Int where 8 <= it <= 48

test "each tip is exactly its rise from the outline, whatever stands beside it" (
  first: Rise?,
  others: List<Rise?>,
  pleat_columns: PleatColumns,
) {
  check_tips([first] + others.first_items(7), pleat_columns)
}

test "the tallest and the lowest pleats fit, however many there are" {
  (even, odd) = (each(-reach, reach), each(-reach, reach))
  rises: List<Rise?> = List.filled_by(each(1, 2, 7, 60), at => if at % 2 == 0 { even } else { odd })
  check_tips(rises, each(8, 11))
}

test "the outline is in the same place in every picture" (rises: [Rise?; 3]) {
  shape = Shape { pleat_count: 3, pleat_columns: 16 }
  picture = draw(shape, rises.map(rise => Pleat { rise, ink: :sepia }), :sepia)
  expect picture.any(line => line.runs.any(run => run.ink == :silver))
  for x in 0..shape.width() {
    if not [0, 1, 2].any(at => shape.tip(at) == x) { expect has_dot(picture, x, shape.outline(x)) }
  }
}
