// All that `--by` changes in the cards' words. A card about periods names the whole period, counts
// frames, and mustn't claim for every session what's only typical.
import time
import ./footage { Footage }
import ./measured { Span }

pub data Wording {
  basis: Text,       // What the frames show, for the opening card.
  preposition: Str,  // It goes before a frame's name.
  frame_noun: Str,
  reel_noun: Str,
  typically: Str,  // It goes before a distance or a range.
  how_often: Str,  // It goes before a match.
  full_match: Text,
}

pub fn Wording.new(footage: Footage) -> Wording {
  theirs = footage.log.credits.theirs
  match footage.by {
    none => Wording {
      basis: "",
      preposition: "On",
      frame_noun: "session",
      reel_noun: "log",
      typically: "",
      how_often: "",
      full_match: "every pleat matched {theirs}",
    }
    some(period) => Wording {
      basis: "the typical reading of each {period.name}",
      preposition: if period == :day { "On" } else { "In" },
      frame_noun: "frame",
      reel_noun: "reel",
      typically: "typically ",
      how_often: "more often than not, ",
      full_match: "each pleat matched {theirs} more often than not",
    }
  }
}

// As in "8 March" or "the week of 2 March 2026".
pub fn frame_name(footage: Footage, at: Size) -> Text {
  date = footage.date(at)
  match footage.by {
    none => "{date.day} {month_name(footage, at)}"
    some(period) => period.phrase(date)
  }
}

// The year is only given if the log has more than one.
pub fn month_name(footage: Footage, at: Size) -> Text {
  (sessions, date) = (footage.log.sessions, footage.date(at))
  month = time.month_names[date.month - 1]
  is_one_year = sessions[0].date.year == sessions[sessions.size - 1].date.year
  if is_one_year { month } else { "{month} {date.year}" }
}

// As in "On 8 March" or "In the week of 2 March 2026".
pub fn Wording.during(self, footage: Footage, at: Size) -> Text {
  "{@preposition} {frame_name(footage, at)}"
}

// As in "5 sessions", or "5 measured sessions" if a blank was passed over.
pub fn Wording.count(self, span: Span) -> Text {
  which = if span.has_blank() { "measured " } else { "" }
  "{span.count} {which}{@frame_noun}s"
}
