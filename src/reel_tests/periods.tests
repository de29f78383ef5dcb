// Checks the reel that --by gives, with one frame for each day, week or month.
import time
import ../period { Period }
import ../periods_model { period_name, sessions_by_frame, typical_of }
import ../settling_model { model_steady_from }
import ./viewer {
  cards_and_warmth, check_edges, frames_of, is_warm, pictures, session_frames, words_in,
}

const evenings = """
  date, tempo (bpm), note
  example, 120
  2026-03-01, 100, Cold hands.
  2026-03-01, 101
  2026-03-01, 100, Warmer now.
  2026-03-01, 99
  2026-03-01, 100
  2026-03-02, 130
  2026-03-02, 110
  2026-03-03, 100
  2026-03-03, 118
  2026-03-04, 126
  2026-03-04, 90
  2026-03-04, 119
  """

test "a day's frame numbers its sessions, and has their typical reading, tally and last note" {
  expect session_frames(evenings, :day).map(frame => words_in(frame)) == [
    "No. 1 to 5 1 March 2026 tempo 100 bpm ▼ 20 0 of 5 matched “Warmer now.”",
    "No. 6 to 7 2 March 2026 tempo 130 bpm ▲ 10 0 of 2 matched",
    "No. 8 to 9 3 March 2026 tempo 100 bpm ▼ 20 1 of 2 matched",
    "No. 10 to 12 4 March 2026 tempo 126 bpm matches 2 of 3 matched",
  ]
}

const new_year = """
  date, tempo (bpm), slips
  example, 120, 0
  2027-01-11, 112, 1
  2026-12-27, 90, 6
  2027-01-03, 104,
  2026-12-28, 100,
  2026-12-31, 1200,
  2027-01-17, , 0
  """

test "a week's frame is named for its Monday, and a pleat that's not measured has no tally" {
  expect session_frames(new_year, :week).map(frame => words_in(frame)) == [
    "No. 1 Week of 21 December 2026 tempo slips 90 bpm 6 ▼ 30 ▲ 6 0 of 1 matched 0 of 1 matched",
    "No. 2 to 4 Week of 28 December 2026 tempo slips 100 bpm not ▼ 20 measured 0 of 3 matched",
    "No. 5 to 6 Week of 11 January 2027 tempo slips 112 bpm 1 ▼ 8 ▲ 1 0 of 1 matched 1 of 2 matched",
  ]
}

test "a wild reading that isn't typical changes no scale, width or height" {
  wild = new_year.replace("1200", each("1200", "999999999.999999"))
  expect words_in(frames_of(wild, :week)[1]).ends_with("stands for 20 bpm 2")

  only_typical =
    "date,tempo (bpm),slips\nexample,120,0\n2026-12-27,90,6\n2026-12-28,100,\n2027-01-11,112,1"
  expect pictures(frames_of(wild, :week)) == pictures(frames_of(only_typical))
}

test "a tally wraps under a narrow pleat" {
  log = "date,a,b,c,d,e\nexample,0,0,0,0,0\n2026-03-01,0,1,,1,1\n2026-03-02,0,0,,1,"
  rows = session_frames(log, :month)[0].map(line => words_in([line])).filter(row => row != "")
  expect rows.last_items(2) == ["2 of 2 1 of 2 0 of 2 0 of 1", "matched matched matched matched"]
  check_edges(log, each(Period.all))
}

test "five tries in one evening aren't steady, and the closing card counts the last frame" {
  expect cards_and_warmth(evenings.cut_text("2026-03-02").0, :day)
    == ["In the last frame, 0 of 1 pleat matched the example."]
  expect cards_and_warmth(evenings, :day)
    == ["In the last frame, 1 of 1 pleat matched the example."]
  expect cards_and_warmth(new_year, :week)
    == ["In the last frame, 0 of 2 pleats matched the example."]
}

test "a month's card says what happened more often than not, after any gap in that month" {
  log = """
    theirs, hers
    date, height (mm), spill (g)
    example, 32, 0
    margin, 2, 0.5
    card, , the filling stayed in
    2026-01-30, 25, 6
    2026-01-31, 32, 0
    2026-02-01, 31, 3
    2026-02-02, 33, 0
    2026-02-28, 27, 0.5
    2026-03-01, 32, 0
    2026-04-01, 30, 0
    """

  expect frames_of(log, :month)[2..].map(frame => words_in(frame)) == [
    "No. 1 to 2 January 2026 height spill 25 mm 6 g ▼ 7 ▲ 6 1 of 2 matched 1 of 2 matched",
    [
      "The log was quiet for 26 days.",
      "In February 2026, more often than not, the height matched hers.",
      "height: typically within 2 mm of hers, 3 frames in a row",
      "In February 2026, more often than not, the filling stayed in.",
      "spill: typically within 0.5 g of hers, 3 frames in a row",
      "In February 2026, each pleat matched hers more often than not.",
      "for the first time in this reel",
    ].join(" "),
    "No. 3 to 5 February 2026 height spill 33 mm 0.5 g matches matches 2 of 3 matched 2 of 3 matched",
    "No. 6 March 2026 height spill 32 mm 0 g matches matches 1 of 1 matched 1 of 1 matched",
    "The log was quiet for 31 days.",
    "No. 7 April 2026 height spill 30 mm 0 g matches matches 1 of 1 matched 1 of 1 matched",
    "In the last frame, 2 of 2 pleats matched hers.",
  ]
}

test "weeks drift and then settle, in spite of a week off and two stray readings" {
  log = """
    date, tempo (bpm)
    example, 120
    2026-03-02, 120
    2026-03-09, 118
    2026-03-16, 121
    2026-03-23, 100
    2026-03-24, 101
    2026-03-25, 80
    2026-03-30, 101
    2026-04-13, 100
    2026-04-20, 102
    2026-04-21, 101
    2026-04-27, 100
    2026-04-28, 99
    2026-04-29, 119
    """

  expect cards_and_warmth(log, :week) == [
    "In the week of 23 March 2026, the tempo drifted from the example. tempo: typically more than 6 bpm from the example, 5 frames in a row",
    "By the week of 27 April 2026, the tempo had found its own place. typically 100 to 101 bpm, 5 frames in a row",
    "No. 11: tempo 100 bpm ▼ 20 1 of 3 matched ◆ steady",
    "This part was yours. tempo: typically 100 to 101 bpm for the last 5 frames, where the example was 120 bpm",
  ]
}

test "a pleat that swings each day is never warm, and one that mostly holds is" {
  var log = "date,left (bpm),right (bpm)\nexample,120,120\n"
  for day in 1..=5 {
    for cells in ["100,100", "140,106", ",80"] { log += "2026-03-0{day},{cells}\n" }
  }

  expect session_frames(log, :day).all(frame => words_in(frame).contains("140 bpm 100 bpm"))
  expect cards_and_warmth(log, :day) == [
    "By 5 March 2026, the right had found its own place. typically 100 bpm, 5 frames in a row",
    "No. 13: right 100 bpm ▼ 20 0 of 3 matched ◆ steady",
    "This part was yours. right: typically 100 bpm for the last 5 frames, where the example was 120 bpm",
  ]
}

// Most tries are 3, 4 or 5, so that pleats often settle toward an example of 0 with a margin of 2.
const tries: [Int?; 16] = [4, 4, 3, 5, 4, 4, 4, 3, 4, 4, 6, 7, -4, 2, -1, none]

type ExtraSessions = Int where 0 <= it <= 2

// A few sessions, mostly in one period, and about a period after those before them.
data Burst { extra: ExtraSessions, tries: [u8; 3], has_note: [Bool; 3], is_late: Bool }
data Row { date: time.Date, reading: Int?, note: Text }

fn rows_of(bursts: [Burst], by: Period) -> List<Row> {
  var rows = List<Row>(), day = 0
  for burst in bursts {
    day += [1, 7, 31][Int(by)] + Int(burst.is_late)
    for at in 0..=burst.extra {
      offset = if by == :day { 0 } else { at }
      rows.push(Row {
        date: time.Date { year: 2026, month: 11, day: 27 }.plus_days(day + offset)
          else panic("that's a date"),
        reading: tries[burst.tries[at] % 16],
        note: if burst.has_note[at] { "note{rows.size}" } else { "" },
      })
    }
  }

  rows
}

fn model_labels(readings: [Int]) -> Text {
  value = typical_of(0, readings) else return "not measured"
  matched = readings.count(reading => reading.abs() <= 2)
  miss = if value > 0 { "▲ {value}" } else { "▼ {-value}" }
  "{value} {if 2 * matched > readings.size { "matches" } else { miss }} {matched} of {readings.size} matched"
}

test "the frames of days, weeks and months, and their warmth, follow a plain model" (
  bursts: [Burst; 8],
  by: Period,
) {
  rows = rows_of(bursts, by)
  var log = "date,a,note\nexample,0\nmargin,2\n"
  for row in rows {
    log += "{row.date},{row.reading.map(n => "{n}") else ""},{row.note}\n"
  }

  sessions = sessions_by_frame(by, rows.map(row => row.date))
  readings = sessions.map(held => held.filter_map(at => rows[at].reading))

  // A scattered frame ends a closing run, as a match does.
  steady_from = model_steady_from(readings.map(values => {
    middle = try typical_of(0, values)
    near = values.count(value => (value - middle).abs() <= 2)
    if near > values.size - near { some(middle) } else { some(0) }
  }))

  frames = session_frames(log, by)
  expect frames.size == sessions.size
  for at, held in sessions {
    numbers = if held.size == 1 {
      "{held[0] + 1}"
    } else {
      "{held[0] + 1} to {held[0] + held.size}"
    }

    var words = "No. {numbers} {period_name(by, rows[held[0]].date)} a {model_labels(readings[at])}"
    is_steady = steady_from is some(first) and at >= first and not readings[at].is_empty()
    if is_steady { words += " ◆ steady" }
    if held.last_where(row => rows[row].note != "") is some(row) { words += " “{rows[row].note}”" }

    expect words_in(frames[at]) == words
    expect is_warm(frames[at]) == is_steady
  }
}
