import ./practice { Amount, Target }

// In a pattern, = is a match, x is a miss and _ is a blank.
fn turns_in(pattern: Str) -> List<Text> {
  readings: List<Amount?> = pattern.char_list().map(c => match c {
    '=' => 0
    'x' => 1
    else => none
  })

  find(Measure { name: "a", target: Target { example: 0, margin: 0 }, readings })
    .map(turn => "{turn.standing.name} {turn.span.start}..{turn.span.end}")
}

test "three matches in a row after a miss are a turn" {
  expect turns_in("x===") == ["matched 1..4"]
  expect turns_in("x=x==x====x") == ["matched 6..10"]
}

test "luck, blanks and a match from the start are no turn" {
  expect turns_in(each("", "x==", "x==x==", "x==_", "=====", "___===", "=xxx", "===x_x", "===___"))
    == []
}

test "a streak goes on across blanks, and ends with its last reading" {
  expect turns_in("x==_=") == ["matched 1..5"]
  expect turns_in("===xx_x") == ["missed 3..7"]
  expect turns_in("x_=___==__xxx_") == ["matched 2..8", "missed 10..13"]
}

test "a short lapse doesn't repeat the card, but a long one does" {
  expect turns_in("x===xx===") == ["matched 1..4"]
  expect turns_in("===xxx=xxx===") == ["missed 3..6", "matched 10..13"]
}
