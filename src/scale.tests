import ./practice { ChosenScale, Target }

fn scale_for(example: Amount, margin: Amount, readings: List<Amount?>) -> Scale {
  for_measure(Measure { name: "a", target: Target { example, margin }, readings })
}

test "the widest miss sets the scale" {
  scale = scale_for(30, 0.5, [22, none, 41, 30])
  expect scale.per_row == 4
  expect [scale.rise(22), scale.rise(41), scale.rise(30)] == [-8, 11, 0]
  expect [scale.rise(30.5), scale.rise(29.5), scale.rise(30.4)] == [1, -1, 0]
}

test "misses within the margin aren't magnified" {
  expect scale_for(30, 1, [30.1, 29.9]).rise(30.1) == 0
}

test "a row is two margins, rounded up to one digit, unless a miss needs more" {
  margins: List<Amount> = [1, 1.5, 1.6, 0.026, 46]
  expect margins.map(margin => scale_for(30, margin, [30]).per_row) == [2, 3, 4, 0.06, 100]
  expect scale_for(30, 1, [36]).per_row == 2 and scale_for(30, 1, [36.000001]).per_row == 3
}

test "a log with no misses still has a scale" {
  expect scale_for(0, 0, []).per_row == 1
  expect scale_for(0, 0, [0, none]).per_row == 1
}

test "the largest and the smallest differences can be drawn" {
  expect scale_for(-1_000_000_000, 0, [1_000_000_000]).rise(1_000_000_000) == 11
  expect scale_for(0, 0, [-0.000001]).rise(-0.000001) == -4
}

test "the widest miss is at least a row high, so the pleats aren't flattened" (
  example: Amount,
  reading: Amount,
) {
  if reading != example {
    expect scale_for(example, 0, [reading]).rise(reading).abs() >= dots_per_row
  }
}

test "the scale that a refusal suggests can be chosen, and fits" (
  example: Amount,
  readings: List<Amount?>,
) {
  var measure = Measure { name: "a", target: Target { example, margin: 0 }, readings }
  measure.chosen_scale = ChosenScale { per_row: 0.000001, line: 3 }
  check_fits(measure) catch mistake {
    suggested = Number.read(mistake.message.words().list().last_items(3)[0])
      else panic("no scale is suggested")
    measure.chosen_scale = ChosenScale { per_row: suggested, line: 3 }
    check_fits(measure)
  }
}
