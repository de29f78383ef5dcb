fn on(text: Str) -> time.Date { time.Date.parse(text) else panic("that's no date") }

test "a week runs from Monday to Sunday, even into a new year" {
  expect Period.week.holds_both(on("2026-12-28"), on("2027-01-03"))
  expect not Period.week.holds_both(on("2026-12-27"), on("2026-12-28"))
  expect not Period.week.holds_both(on("2027-01-03"), on("2027-01-04"))
}

test "the same day of another year is in another period" {
  period = each(Period.all)
  expect period.holds_both(on("2026-03-08"), on("2026-03-08"))
  expect not period.holds_both(on("2026-03-08"), on("2027-03-08"))
}

test "a period is named in full, with its year" {
  expect Period.all.map(period => period.heading(on("2026-03-08")))
    == ["8 March 2026", "Week of 2 March 2026", "March 2026"]
  expect Period.all.map(period => period.phrase(on("2026-03-08")))
    == ["8 March 2026", "the week of 2 March 2026", "March 2026"]
  expect Period.week.heading(on("2027-01-01")) == "Week of 28 December 2026"
}

test "the calendar's first and last days have a week" {
  expect Period.week.heading(on("0000-01-02")) == "Week of 1 January 0"
  expect Period.week.heading(on("0000-01-03")) == "Week of 3 January 0"
  expect Period.week.heading(on("9999-12-31")) == "Week of 27 December 9999"
}
