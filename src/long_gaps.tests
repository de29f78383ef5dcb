fn long_gaps_in(days: [Int]) -> List<Gap> {
  first = time.Date { year: 2026, month: 1, day: 1 }
  find(days.map(day => Session { date: first.plus_days(day) else panic("that's a date") }))
}

test "a gap has to be long for this log" {
  expect long_gaps_in([0, 1, 2, 23]) == [Gap { ends_at: 3, days: 21 }]
  expect long_gaps_in([0, 1, 2, 22]) == []
  expect long_gaps_in([0, 0, 0, 30, 30, 30, 60, 60]) == []
  expect long_gaps_in([0]) == [] and long_gaps_in([]) == []
}

test "a long gap is at least three times the usual gap" {
  expect long_gaps_in([0, 14, 28, 42, each(42..84)]) == []
  expect long_gaps_in([0, 14, 28, 42, 84]) == [Gap { ends_at: 4, days: 42 }]
}

test "the usual gap is the median, or the shorter of two in the middle" {
  expect long_gaps_in([0, 1, 12, 42]) == []
  expect long_gaps_in([0, 1, 11, 41]) == [Gap { ends_at: 3, days: 30 }]
  expect long_gaps_in([0, 1, 11, 41, 61]) == [Gap { ends_at: 3, days: 30 }]
}
