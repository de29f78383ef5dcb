// Reads the pleats' heights back from the printed dots, on worked-out scales and then chosen ones.
import ../ink { Line }
import ../made_up_logs { Walk, tempo_log }
import ../mistake { Mistake }
import ../period { Period }
import ../practice { Amount, Number }
import ./viewer {
  cards_and_warmth, check_edges, dots_at, frames_of, has_warm_dough, key_in, middle_of, rises_in,
  session_frames, warm_words, words_in,
}

// A column of a log. The length of its name and its numbers decides how wide the pleats are.
data Column { name_size: Size, example: Amount, margin: Amount, readings: List<Amount?> }

fn name_of(columns: [Column], at: Size) -> Text {
  "{Char(u8(65 + at))}".repeat(columns[at].name_size)
}

fn log_of(columns: [Column]) -> Text {
  names = List.filled_by(columns.size, at => name_of(columns, at))
  var log = "date,{names.join(",")}\n"
  log += "example,{columns.map(column => "{column.example}").join(",")}\n"
  log += "margin,{columns.map(column => "{column.margin}").join(",")}\n"
  for at in 0..columns[0].readings.size {
    cells = columns.map(column => column.readings[at].map(reading => "{reading}") else "")
    log += "2026-01-01,{cells.join(",")}\n"
  }

  log
}

// In each session, the highest dot at `x` is as far from the example's as the reading is, to the
// nearest dot. A blank leaves just the dumpling's underside.
fn is_true_at(
  x: Int,
  column: Column,
  per_row: Number,
  example: [Line],
  sessions: [List<Line>],
) -> Bool {
  outline = dots_at(example, x)[0].height
  for at, reading in column.readings {
    dots = dots_at(sessions[at], x)
    if (dots.size == 1) != (reading is none) { return false }

    value = reading else continue
    error = (dots[0].height - outline) * per_row.units - 4 * (value.units - column.example.units)
    if 2 * error.abs() > per_row.units { return false }
  }

  true
}

fn check_heights(columns: [Column], scale_row: Str = "") {
  names = List.filled_by(columns.size, at => name_of(columns, at))
  frames = frames_of(log_of(columns) + scale_row)
  example = frames[1]
  sessions = frames.filter(frame => frame[0].plain().contains("No. "))
  key = words_in(example).words().list().last_items(columns.size).map(word => Text(word))
  for at, column in columns {
    per_row = Number.read(key[at]) else panic("the key is made of numbers")
    middle = middle_of(example, names[at])
    expect sessions.all(frame => middle_of(frame, names[at]) == middle)
    expect [middle, middle + 1].any(x => is_true_at(x, column, per_row, example, sessions))
  }
}

type Small = Int where -500 <= it <= 500
type Margin = Int where 0 <= it <= 2
type NameSize = Int where 1 <= it <= 15
type Places = Int where 0 <= it <= 6

// Its numbers are whole multiples of its last decimal place.
data Drawn {
  name_size: NameSize,
  places: Places,
  example: Small,
  margin: Margin,
  readings: [Small?; 3],
}

fn Drawn.number(self, n: Int) -> Amount { Number.units(n * Int(10).pow(6 - @places)) }

fn Drawn.column(self) -> Column {
  Column {
    name_size: @name_size,
    example: @number(@example),
    margin: @number(@margin),
    readings: @readings.map(reading => reading.map(n => @number(n))),
  }
}

test "printed heights follow the numbers, by the printed scale" (readings: [(Small, Small); 3]) {
  var log = "date,X,Z\nexample,10,-3\nmargin,0,0\n"
  for (x, z) in readings { log += "2026-01-01,{x},{z}\n" }

  key = key_in(log).words().map(word => word.to_float() else panic("the key is made of numbers"))
  (x_rises, z_rises) = (rises_in(log, "X"), rises_in(log, "Z"))
  for at, (x, z) in readings {
    expect (F64(x_rises[at]) - 4.0 * F64(x - 10) / key[0]).abs() <= 0.500001
    expect (F64(z_rises[at]) - 4.0 * F64(z + 3) / key[1]).abs() <= 0.500001
  }
}

test "printed heights are true for any number of pleats, with any width, decimals and blanks" (
  first: Drawn,
  others: List<Drawn>,
) {
  check_heights(([first] + others.first_items(7)).map(drawn => drawn.column()))
}

test "printed heights are true for the largest and the smallest numbers" {
  columns = [
    Column { name_size: 2, example: -1_000_000_000, margin: 0, readings: [1_000_000_000, 0, none] },
    Column { name_size: 3, example: 0, margin: 0, readings: [-0.000003, none, 0.000001] },
    Column {
      name_size: 4,
      example: 5,
      margin: 1_000_000_000,
      readings: [none, -999_999_999.999999, 5],
    },
  ]

  check_heights(columns[each(0..3)..])
}

test "a chosen scale isn't rounded, and a blank one is worked out" {
  log = """
    date, tempo (bpm), slips
    example, 120, 0
    scale, 12.5,
    2026-01-05, 95, 9
    2026-01-06, 130, 3
    2026-01-07, 120, 1
    """

  expect key_in(log) == "12.5 bpm 3"
  expect rises_in(log, "tempo") == [-8, 3, 0]
  expect rises_in(log, "slips") == [12, 4, 1]
}

test "a chosen scale may be less than two margins" {
  log = tempo_log([110, 114, 121]) + "Scale,4"
  expect key_in(log) == "4 bpm"
  expect rises_in(log, "tempo") == [-10, -6, 1]
  expect session_frames(log).map(frame => words_in(frame).ends_with("matches"))
    == [false, true, true]
}

test "a chosen scale only has to fit each week's typical reading" {
  log = """
    date, tempo (bpm)
    example, 120
    scale, 10
    2026-01-05, 100
    2026-01-06, 96
    2026-01-07, 104
    2026-01-12, 115
    2026-01-13, 118
    """

  expect key_in(log, :week) == "10 bpm"
  expect rises_in(log, "tempo", :week) == [-8, -2]
  expect words_in(session_frames(log, :week)[1]).contains("115 bpm matches")

  wild = log.replace("96", "960")
  expect frames_of(wild, :week) == frames_of(log, :week)
  expect frames_of(wild, each(none, :day)) fails Mistake { line: 3, .. }
}

test "a scale row that's all blank changes nothing" {
  log = "date,tempo (bpm),slips\nexample,120,0\nscale,,\n2026-01-05,95,9"
  expect frames_of(log) == frames_of(log.replace("scale,,\n", ""))
}

test "a chosen scale is only refused once a height rounds to more than three rows" {
  (sign, rise) = each(("", 12), ("-", -12))
  log = "date,tempo\nexample,0\nscale,8\n2026-01-05,{sign}"
  expect rises_in("{log}24.999999", "tempo") == [rise]
  expect frames_of("{log}25") fails Mistake { line: 3, .. }
}

test "the largest and the smallest scales can be chosen" {
  log = "date,tempo\nexample,-1000000000\n"
  expect rises_in("{log}scale,1000000000\n2026-01-05,1000000000", "tempo") == [8]
  expect key_in("{log}scale,0.000001") == "0.000001"
  expect rises_in("{log}scale,0.000001\n2026-01-05,-999999999.999997", "tempo") == [12]
  expect frames_of("{log}scale,0.000001\n2026-01-05,1000000000") fails Mistake { line: 3, .. }
}

type PerRow = Int where 1 <= it <= 1000

test "a scale row is refused if a pleat wouldn't fit, and otherwise sets just the scales it gives" (
  pleats: [(Drawn, PerRow?); 3],
) {
  columns = pleats.map(((drawn, _)) => drawn.column())
  scales = pleats.map(((drawn, per_row)) => per_row.map(n => drawn.number(n)))
  log = log_of(columns)
  scale_row = "scale,{scales.map(scale => scale.map(n => "{n}") else "").join(",")}"

  // Three rows and half a dot would round to a thirteenth dot.
  is_too_small = pleats.any(((drawn, per_row)) => {
    limit = 3.125 * F64(per_row else return false)
    drawn.readings.any(reading => reading is some(n) and F64(n - drawn.example).abs() >= limit)
  })

  if is_too_small {
    expect frames_of(log + scale_row) fails Mistake { line: 7, .. }
    return
  }

  check_heights(columns, scale_row)
  usual = key_in(log).words().map(word => Number.read(word))
  for at, shown in key_in(log + scale_row).words().map(word => Number.read(word)) {
    expect shown == if scales[at] is some(chosen) { some(Number(chosen)) } else { usual[at] }
  }
}

test "a blank pleat keeps its heights when another's long scale widens the dumpling" {
  log = "date,tempo,slips,pitch\nexample,120,0,0\n2026-01-05,95,9,-7\n2026-01-06,130,3,2\n"
  widened = log + "scale,,999999999.99999,"
  expect middle_of(frames_of(widened)[1], "pitch") > middle_of(frames_of(log)[1], "pitch")
  for label in ["tempo", "pitch"] { expect rises_in(widened, label) == rises_in(log, label) }
  expect key_in(widened) == "20 999999999.99999 3"
  check_edges(widened)
}

test "a pleat settles even if its scale makes it nearly flat" {
  without_scale = tempo_log([100, 101, 100, 101, 100])
  log = without_scale + "scale,40"
  expect rises_in(log, "tempo") == [-2, -2, -2, -2, -2]
  expect cards_and_warmth(log).has("No. 5: tempo 100 bpm ▼ 20 ◆ steady")
  expect cards_and_warmth(log) == cards_and_warmth(without_scale)
}

type ScaleChoice = Int where 0 <= it <= 3

test "a scale changes no match, no card and no warmth" (
  walks: [Walk; 2],
  scales: [ScaleChoice; 2],
  by: Period?,
) {
  columns = walks.map(walk => walk.readings())
  var log = "date,a,b\nexample,0,0\nmargin,2,3\n"
  for at in 0..16 {
    cells = columns.map(column => column[at].map(n => "{n}") else "")
    log += "2026-0{at / 2 + 1}-0{at % 2 + 1},{cells.join(",")}\n"
  }

  scale_row = "scale,{scales.map(at => ["", "2", "12.5", "1000"][at]).join(",")}"
  (usual, scaled) = (frames_of(log, by), frames_of(log + scale_row, by))
  expect scaled.size == usual.size
  for at, frame in scaled {
    expect words_in(frame).cut_text("stands for").0 == words_in(usual[at]).cut_text("stands for").0
    expect warm_words(frame) == warm_words(usual[at])
    expect has_warm_dough(frame) == has_warm_dough(usual[at])
  }
}
