// A helper for tests: the logs and readings that several files of tests use.

pub const sample: [u8] = embed "../sample/dumplings.csv"

// Daily sessions from 1 March 2026.
pub fn daily(readings: [Int]) -> Text {
  List.filled_by(readings.size, at => "2026-03-{(at + 1).zero_pad(2)},{readings[at]}\n").join("")
}

// Daily sessions toward 120 bpm, with the default margin of 6.
pub fn tempo_log(tempos: [Int]) -> Text { "date,tempo (bpm)\nexample,120\n" + daily(tempos) }

// Most steps stay within the margin, so that runs outlast the ten readings that are compared.
pub type Step = Int where 0 <= it <= 30
pub data Walk { steps: [Step; 16], is_falling: Bool }

// A walk wanders, holds and drifts among 3, 4 and 5. Now and then it matches, strays or is blank.
pub fn Walk.readings(self) -> List<Int?> {
  var level = 0, readings = List<Int?>()
  for step in @steps {
    if step is 1..=5 { level = min(level + 1, 2) }
    if step is 6..=8 { level = max(level - 1, 0) }
    readings.push(match step {
      20 => none
      21 => 2
      22 => 6
      else => if @is_falling { 5 - level } else { 3 + level }
    })
  }

  readings
}
