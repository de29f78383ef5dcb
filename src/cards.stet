// Words the title cards. Each statement comes with the numbers that it rests on. wording.stet has
// the words that `--by` changes.
import ./facts { Fact, Spread }
import ./footage { Footage }
import ./practice { Measure, Standing, date_text, number_text }
import ./settling { Settled }
import ./turns { Turn }
import ./wording { Wording, frame_name, month_name }

pub data Statement { words: Text, evidence: Text = "" }

pub fn opening(footage: Footage) -> List<Statement> {
  practice = footage.log
  title = Statement { words: practice.credits.title, evidence: practice.credits.subtitle }
  first = practice.sessions.first() else return [title]
  last = practice.sessions[practice.sessions.size - 1]
  count = practice.sessions.size.with_noun("session", "sessions")
  span = if first.date == last.date {
    "on {date_text(first.date)}"
  } else {
    "from {date_text(first.date)} to {date_text(last.date)}"
  }

  [title, Statement { words: "{count}, {span}", evidence: Wording(footage).basis }]
}

// What happened in a turn. The log may have its own words for a match.
fn turn_event(wording: Wording, measure: Measure, standing: Standing, theirs: Str) -> Text {
  match standing {
    :matched => wording.how_often + (measure.card_words else "the {measure.name} matched {theirs}")
    :missed => "the {measure.name} drifted from {theirs}"
  }
}

// How far a turn's readings were from the example, as in "within 0.5 g of".
fn distance_text(measure: Measure, standing: Standing) -> Text {
  margin = measure.with_unit(measure.target.margin)
  is_exact = measure.target.margin == 0
  match standing {
    :matched => if is_exact { "the same as" } else { "within {margin} of" }
    :missed => if is_exact { "different from" } else { "more than {margin} from" }
  }
}

// A log's own words may already end their sentence.
fn with_full_stop(words: Str) -> Text {
  if [".", "!", "?"].any(mark => words.ends_with(mark)) { words } else { "{words}." }
}

fn turn_statement(footage: Footage, pleat: Size, turn: Turn, is_whole_month: Bool) -> Statement {
  (wording, theirs) = (Wording(footage), footage.log.credits.theirs)
  (measure, at) = (footage.tracks[pleat].measure, turn.span.start)
  when = if is_whole_month { "In {month_name(footage, at)}" } else { wording.during(footage, at) }
  distance = "{wording.typically}{distance_text(measure, turn.standing)} {theirs}"
  Statement {
    words: with_full_stop("{when}, {turn_event(wording, measure, turn.standing, theirs)}"),
    evidence: "{measure.name}: {distance}, {wording.count(turn.span)} in a row",
  }
}

fn full_match_statement(footage: Footage, at: Size) -> Statement {
  wording = Wording(footage)
  Statement {
    words: "{wording.during(footage, at)}, {wording.full_match}.",
    evidence: "for the first time in this {wording.reel_noun}",
  }
}

fn own_place_statement(footage: Footage, at: Size, spread: Spread) -> Statement {
  (wording, measure) = (Wording(footage), footage.tracks[spread.pleat].measure)
  Statement {
    words: "By {frame_name(footage, at)}, the {measure.name} had found its own place.",
    evidence: "{range_text(wording, measure, spread)}, {wording.count(spread.span)} in a row",
  }
}

fn statement_of(footage: Footage, fact: Fact) -> Statement {
  match fact.event {
    :long_gap(gap) => Statement { words: "The log was quiet for {gap.days} days." }
    :turn(pleat, turn, is_whole_month) => turn_statement(footage, pleat, turn, is_whole_month)
    :full_match => full_match_statement(footage, fact.at)
    :own_place(spread) => own_place_statement(footage, fact.at, spread)
  }
}

// Returns, for each frame, what the card before it says. Most have no card.
pub fn at_turning_points(footage: Footage, settled: [Settled]) -> List<List<Statement>> {
  proved require settling.is_ranking(footage.tracks, settled)
  claim result.size == footage.frames.size

  var cards = List.filled(footage.frames.size, List<Statement>())
  for fact in facts.find(footage, settled) { cards[fact.at].push(statement_of(footage, fact)) }

  cards
}

fn range_text(wording: Wording, measure: Measure, spread: Spread) -> Text {
  range = if spread.low == spread.high {
    measure.with_unit(spread.low)
  } else {
    "{number_text(spread.low)} to {measure.with_unit(spread.high)}"
  }

  "{wording.typically}{range}"
}

fn settled_evidence(footage: Footage, settled: Settled) -> Text {
  proved require settling.has_settled(footage.tracks, settled)

  (wording, measure) = (Wording(footage), footage.tracks[settled.pleat].measure)
  spread = facts.spread_until(footage.tracks, settled, footage.frames.size)
  range = range_text(wording, measure, spread)
  example = measure.with_unit(measure.target.example)
  stretch = "the last {wording.count(spread.span)}"
  "{measure.name}: {range} for {stretch}, where {footage.log.credits.theirs} was {example}"
}

pub fn closing(footage: Footage, settled: [Settled]) -> List<Statement> {
  proved require settling.is_ranking(footage.tracks, settled)

  first = settled.first() else return [last_frame_statement(footage)]
  own = Statement {
    words: "This part was {footage.log.credits.yours}.",
    evidence: settled_evidence(footage, first),
  }

  [own] + settled[1..].map(other => Statement {
    words: "The {footage.tracks[other.pleat].measure.name} held steady too.",
    evidence: settled_evidence(footage, other),
  })
}

fn last_frame_statement(footage: Footage) -> Statement {
  if footage.frames.is_empty() { return Statement { words: "No sessions yet." } }

  last = footage.frames.size - 1
  matched = footage.tracks.count(track => track.measure.standing(last) == :matched)
  blank = footage.tracks.count(track => track.measure.standing(last) is none)
  pleats = footage.tracks.size.with_noun("pleat", "pleats")
  (noun, theirs) = (Wording(footage).frame_noun, footage.log.credits.theirs)
  Statement {
    words: "In the last {noun}, {matched} of {pleats} matched {theirs}.",
    evidence: if blank == 0 { "" } else { "{blank.with_noun("was", "were")} not measured" },
  }
}
