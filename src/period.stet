// The calendar periods that sessions can be gathered by, and what each is called.
import time
import ./practice { date_text }

pub type Period = day | week | month

// Weeks run from Monday to Sunday. Day number 4 is Monday, 5 January 1970.
pub spec fn are_in_one(period: Period, a: time.Date, b: time.Date) -> Bool {
  match period {
    :day => a == b
    :week => (a.day_number() - 4).floor_div(7) == (b.day_number() - 4).floor_div(7)
    :month => a.year == b.year and a.month == b.month
  }
}

pub fn Period.holds_both(self, a: time.Date, b: time.Date) -> Bool {
  claim result == are_in_one(self, a, b)

  match self {
    :day => a == b
    :week => a.monday() == b.monday()
    :month => a.year_month() == b.year_month()
  }
}

// Names the period that holds the date, for a frame's heading.
pub fn Period.heading(self, date: time.Date) -> Text {
  match self {
    :day => date_text(date)
    :week => "Week of {date_text(date.monday())}"
    :month => "{time.month_names[date.month - 1]} {date.year}"
  }
}

// The same name, as it's written after "On", "In" or "By".
pub fn Period.phrase(self, date: time.Date) -> Text {
  if self == :week { "the week of {date_text(date.monday())}" } else { @heading(date) }
}
