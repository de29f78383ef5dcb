const tempo = Target { example: 120, margin: 6 }

test "the typical reading is the middle one, from nearest the example to farthest" {
  expect of(tempo, [100, 101, 100, 99, 100]) == 100
  expect of(tempo, [126, 90, 119]) == 126
  expect of(tempo, [100, 1200, 104]) == 100
}

test "of two in the middle, it's the later" {
  expect of(tempo, [100, 118]) == 100 and of(tempo, [118, 100]) == 100
}

test "in a tie, the lower comes first" {
  expect of(tempo, [130, 110]) == 130 and of(tempo, [110, 130]) == 130
  expect of(tempo, [130, 120, 110]) == 110
}

test "one reading is typical of itself, and none has no typical one" {
  expect of(tempo, [7]) == 7
  expect of(tempo, []) is none
}

test "the largest differences can be ranked" {
  lowest = Target { example: -1_000_000_000, margin: 0 }
  expect of(lowest, [1_000_000_000, -1_000_000_000]) == 1_000_000_000
}
