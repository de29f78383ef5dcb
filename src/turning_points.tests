// In a pattern, = is a match, x is a miss and _ is a blank.
fn turns_in(pattern: Str) -> List<Text> {
  standings: List<Standing> = pattern.char_list().map(c => match c {
    '=' => :matched
    'x' => :missed
    else => :unmeasured
  })

  turns(standings).map(turn => "{turn.standing.name} {turn.start}..{turn.end}")
}

test "three matches in a row after a miss are a turn" {
  expect turns_in("x===") == ["matched 1..4"]
  expect turns_in("x=x==x====x") == ["matched 6..10"]
}

test "luck, blanks and a match from the start are no turn" {
  expect turns_in(each("", "x==", "x==x==", "x==_=", "=====", "___===", "=xxx", "===xx_x")) == []
}

test "a short lapse doesn't repeat the card, but a long one does" {
  expect turns_in("x===xx===") == ["matched 1..4"]
  expect turns_in("===xxx=xxx===") == ["missed 3..6", "matched 10..13"]
}

fn pauses_after(days: [Int]) -> List<Pause> {
  first = time.Date { year: 2026, month: 1, day: 1 }
  pauses(days.map(day => Session { date: first.plus_days(day) else panic("that's a date") }))
}

test "a pause is long for this log" {
  expect pauses_after([0, 1, 2, 23]) == [Pause { ends_at: 3, days: 21 }]
  expect pauses_after([0, 1, 2, 22]) == []
  expect pauses_after([0, 0, 0, 30, 30, 30, 60, 60]) == []
  expect pauses_after([0]) == [] and pauses_after([]) == []
}

test "a pause is at least three times the usual gap" {
  expect pauses_after([0, 14, 28, 42, each(42..84)]) == []
  expect pauses_after([0, 14, 28, 42, 84]) == [Pause { ends_at: 4, days: 42 }]
}

test "the usual gap is the median, or the shorter of two in the middle" {
  expect pauses_after([0, 1, 12, 42]) == []
  expect pauses_after([0, 1, 11, 41]) == [Pause { ends_at: 3, days: 30 }]
  expect pauses_after([0, 1, 11, 41, 61]) == [Pause { ends_at: 3, days: 30 }]
}
