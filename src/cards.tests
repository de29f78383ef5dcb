import time
import ./log_file
import ./made_up_logs { daily }
import ./period { Period }

fn read(log: Str, by: Period? = none) -> Footage {
  practice = log_file.parse(log) catch e { panic("the log has a mistake: {e.message}") }
  Footage(practice, by)
}

// Each statement, after the number of the frame that it comes before.
fn said(log: Str, by: Period? = none) -> List<Text> {
  footage = read(log, by)
  var all = List<Text>()
  for at, card in at_turning_points(footage, settling.find(footage.tracks)) {
    for statement in card {
      all.push("{at + 1}: {statement.words} [{statement.evidence}]")
    }
  }

  all
}

const spills = """
  theirs,hers
  date,spill (g)
  example,0
  margin,0.5
  card,the filling stayed in
  2026-02-22,3
  2026-03-01,0
  2026-03-08,0.5
  2026-03-15,0

  """

test "a month is named if all of its sessions bear the card out" {
  expect said(spills + each("", "2026-04-01,9"))
    == ["2: In March, the filling stayed in. [spill: within 0.5 g of hers, 3 sessions in a row]"]
}

test "one spill or one blank in the month, and the card only speaks for a day" {
  expect said(spills + each("2026-03-22,9", "2026-03-22,"))[0]
    .starts_with("2: On 1 March, the filling stayed in.")
  expect said(spills.replace("02-22", "03-01"))[0].starts_with("2: On 1 March,")
}

test "a blank in a later month doesn't keep the card from naming its own" {
  expect said(spills + "2026-04-01,\n2026-04-02,0\n2026-04-03,") == [
    "2: In March, the filling stayed in. [spill: within 0.5 g of hers, 4 measured sessions in a row]",
  ]
}

test "a match that's lost gets a card too, and years are named if there are several" {
  expect said(spills + "2027-03-01,2\n2027-03-02,2\n2027-03-03,2") == [
    "2: In March 2026, the filling stayed in. [spill: within 0.5 g of hers, 3 sessions in a row]",
    "5: The log was quiet for 351 days. []",
    "5: In March 2027, the spill drifted from hers. [spill: more than 0.5 g from hers, 3 sessions in a row]",
  ]
}

test "the first session in which everything matched" {
  expect said("date,a,b\nexample,1,1\n2026-01-01,1,\n2026-01-02,1,1\n2026-01-03,1,1")
    == ["2: On 2 January, every pleat matched the example. [for the first time in this log]"]
}

test "the opening and closing cards count what's there" {
  footage = read("title,T\ndate,a,b,c\nexample,1,1,1\n2026-01-01,1,,2")
  expect opening(footage).map(item => item.words) == ["T", "1 session, on 1 January 2026"]
  expect closing(footage, []) == [
    Statement {
      words: "In the last session, 1 of 3 pleats matched the example.",
      evidence: "1 was not measured",
    },
  ]
  expect closing(read("date,a\nexample,1"), []) == [Statement { words: "No sessions yet." }]
}

test "the opening card gives the earliest and the latest date" {
  footage = read("date,a\nexample,1\n2026-03-08,1\n2027-01-02,1\n2025-12-31,1\n2026-05-05,1")
  expect opening(footage)[1].words == "4 sessions, from 31 December 2025 to 2 January 2027"
  expect opening(read("date,a\nexample,1\n2026-03-08,1\n2026-03-08,2"))[1].words
    == "2 sessions, on 8 March 2026"
}

test "with a margin of 0, a match is the same as the example, and a drift is different" {
  expect said("date,slips\nexample,0\n" + daily([1, 0, 0, 0, 2, 1, 2])) == [
    "2: On 2 March, the slips matched the example. [slips: the same as the example, 3 sessions in a row]",
    "5: On 5 March, the slips drifted from the example. [slips: different from the example, 3 sessions in a row]",
  ]
}

test "a log's own words get one full stop, and a percent sign no space" {
  (words, stop) = each(("it held", "."), ("it held.", ""), ("it held!", ""), ("did it hold?", ""))
  expect said("date,a (%)\nexample,0\nmargin,1\ncard,{words}\n" + daily([2, 0, 0, 0]))
    == ["2: On 2 March, {words}{stop} [a: within 1% of the example, 3 sessions in a row]"]
}

test "each card for a settled pleat gives the range of just the sessions that it counts" {
  log = "date,tempo\nexample,120\n" + daily([90, 101, 102, 101, 102, 101, 104, 99, 101])
  expect said(log)
    == ["6: By 6 March, the tempo had found its own place. [101 to 102, 5 sessions in a row]"]

  footage = read(log)
  expect closing(footage, settling.find(footage.tracks))[0].evidence
    == "tempo: 99 to 104 for the last 8 sessions, where the example was 120"
}

test "a card about days gives the year, and says what's typical before a margin of 0" {
  expect said("date,slips\nexample,0\n" + daily([1, 0, 0, 0, 2, 1, 2]), :day) == [
    "2: On 2 March 2026, more often than not, the slips matched the example. [slips: typically the same as the example, 3 frames in a row]",
    "5: On 5 March 2026, the slips drifted from the example. [slips: typically different from the example, 3 frames in a row]",
  ]
}

test "gaps before a month and inside it are told in order, before its frame" {
  expect said("date,a\nexample,0\n" + daily([1, 1, 1, 1]) + "2026-04-02,1\n2026-04-30,1", :month)
    == ["2: The log was quiet for 29 days. []", "2: The log was quiet for 28 days. []"]
  expect said("date,a\nexample,0\n" + daily([1, 1, 1]) + "2026-03-31,1", :month)
    == ["1: The log was quiet for 28 days. []"]
}

test "the opening card counts sessions, and says what the frames show" {
  period = each(Period.all)
  expect opening(read("date,a\nexample,1\n" + daily([1, 2, 3]), period))[1] == Statement {
    words: "3 sessions, from 1 March 2026 to 3 March 2026",
    evidence: "the typical reading of each {period.name}",
  }
}

type Gap = Int where 0 <= it <= 25

// The readings come in streaks, since single ones would seldom make a turn.
data Stretch { is_match: Bool?, gaps: [Gap; 3], is_cut_short: Bool }

test "no session in the log contradicts a card" (stretches: List<Stretch>) {
  var date = time.Date { year: 2026, month: 1, day: 1 }, log = "date,a\nexample,0\n"
  var entries = List<(time.Date, Bool?)>()
  for stretch in stretches.first_items(10) {
    for gap in stretch.gaps.first_items(if stretch.is_cut_short { 1 } else { 3 }) {
      date = date.plus_days(gap) else panic("that's a date")
      entries.push((date, stretch.is_match))
      log += "{date},{stretch.is_match.map(is_match => if is_match { "0" } else { "1" }) else ""}\n"
    }
  }

  for at, card in at_turning_points(read(log), []) {
    day = entries[at].0
    for statement in card {
      if statement.words.starts_with("The log was quiet") {
        expect statement.words.contains(" {time.days_between(entries[at - 1].0, day)} days")
        continue
      }

      says_matched = statement.words.contains("matched")
      month = time.month_names[day.month - 1]
      if statement.words.starts_with("In {month}") {
        same_month = entries.filter(entry => entry.0.year_month() == day.year_month())
        expect same_month.all(entry => entry.1 == says_matched)
      } else {
        expect statement.words.starts_with("On {day.day} {month}")
      }

      count = statement.evidence.words().filter_map(word => word.to_int())[0]
      counted_entries = if statement.evidence.contains("measured") {
        entries[at..].filter(entry => entry.1 is not none)
      } else {
        copy entries[at..]
      }

      expect entries[at].1 == says_matched
      expect count >= 3 and counted_entries[..count].all(entry => entry.1 == says_matched)
    }
  }
}

test "a blank doesn't put off a drift or a match, and no month is named that has one" {
  log = """
    date, tempo (bpm), slips
    example, 120, 0
    2026-01-01, 120, 2
    2026-01-08, 120, 0
    2026-01-15, 120,
    2026-01-29, 100, 0
    2026-02-15, 100, 0
    2026-03-10, , 1
    2026-04-01, 100, 0
    2026-04-15, 90, 1
    2026-04-29, 100, 2
    """

  expect said(log) == [
    "2: On 8 January, the slips matched the example. [slips: the same as the example, 3 measured sessions in a row]",
    "2: On 8 January, every pleat matched the example. [for the first time in this log]",
    "4: On 29 January, the tempo drifted from the example. [tempo: more than 6 bpm from the example, 5 measured sessions in a row]",
  ]
}
