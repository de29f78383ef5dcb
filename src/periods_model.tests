// A helper for tests: README.md's rules for --by, worked out the slow way.
import time
import ./period { Period }

pub const months = [
  "January", "February", "March", "April", "May", "June", "July", "August", "September", "October",
  "November", "December",
]

// Two dates are in the same period exactly if it has the same name.
pub fn period_name(by: Period, date: time.Date) -> Text {
  var first = date
  while by == :week and first.weekday() != 1 {
    first = first.plus_days(-1) else panic("that's a date")
  }

  month = "{months[first.month - 1]} {first.year}"
  match by {
    :day => "{first.day} {month}"
    :week => "Week of {first.day} {month}"
    :month => month
  }
}

// For each frame, the positions of its sessions.
pub fn sessions_by_frame(by: Period?, dates: [time.Date]) -> List<List<Size>> {
  var frames = Map<Text, List<Size>>()
  for at, date in dates {
    frames.get_or_insert(by.map(period => period_name(period, date)) else "{at}", []).push(at)
  }

  frames.values()
}

// Sets aside the nearest reading and the farthest, until one or two are left.
pub fn typical_of(example: Int, readings: [Int]) -> Int? {
  var left = readings.sorted().sorted_by(reading => (reading - example).abs())
  while left.size > 2 { left = copy left[1..left.size - 1] }
  left.last()
}
