// Turns a measure's numbers into pleat heights. A measure gets one scale for the whole reel.
import ./mistake { Mistake }
import ./practice { Amount, Measure, Number }

// A row of text holds four dots of the picture.
pub const dots_per_row = 4

// The picture has room for a pleat to end this many rows above or below the outline.
const reach_rows = 3
pub const reach = reach_rows * dots_per_row

pub data Scale { example: Amount, per_row: Number } where 0 < per_row <= 4_000_000_000

// Returns how many dots above the outline a reading stands. A low one gives a negative number.
pub fn Scale.rise(self, reading: Amount) -> Int {
  // The height is the exact one, to the nearest dot.
  spec exact = dots_per_row * (reading.units - @example.units)
  claim 2 * (result * @per_row.units - exact).abs() <= @per_row.units

  difference = reading.units - @example.units
  dots = (2 * dots_per_row * difference.abs() + @per_row.units) / (2 * @per_row.units)
  if difference < 0 { -dots } else { dots }
}

// The picture never ranks two readings the wrong way round, or puts one on the wrong side of the
// outline.
pub proof fn heights_keep_their_order(scale: Scale, low: Amount, high: Amount) {
  require low <= high
  claim scale.rise(low) <= scale.rise(high)
  claim scale.rise(scale.example) == 0
}

// Rounds up to one significant digit, so that a scale is easy to read.
fn round_up_to_one_digit(n: Int) -> Int {
  require n >= 1
  claim n <= result < 2 * n

  var place = 1
  while place <= n / 10 { place *= 10 }

  n.round_up(place)
}

fn widest_miss(measure: Measure) -> Int {
  claim result >= 0
  claim every reading in measure.readings {
    if reading is some(value) { (value.units - measure.target.example.units).abs() <= result }
  }

  var widest = 0
  for reading in measure.readings {
    if reading is some(value) {
      widest = max(widest, (value.units - measure.target.example.units).abs())
    }
  }

  widest
}

// The scale for a pleat whose log doesn't choose one.
fn worked_out(measure: Measure) -> Scale {
  claim result.example == measure.target.example

  // No reading is cut off.
  claim every reading in measure.readings {
    if reading is some(value) { -reach <= result.rise(value) <= reach }
  }

  // A match is within half a row of the outline, so that a small miss can't look like a large one.
  claim result.per_row >= measure.target.margin * 2

  needed = max(widest_miss(measure).ceil_div(reach_rows), 2 * measure.target.margin.units)
  Scale {
    example: measure.target.example,
    per_row: if needed == 0 { 1 } else { Number.units(round_up_to_one_digit(needed)) },
  }
}

pub fn for_measure(measure: Measure) -> Scale {
  claim result.example == measure.target.example
  claim if measure.chosen_scale is some(given) {
    result.per_row == given.per_row
  } else {
    result == worked_out(measure)
  }

  chosen = measure.chosen_scale else return worked_out(measure)
  Scale { example: measure.target.example, per_row: chosen.per_row }
}

// The picture has room for each of the measure's readings.
pub spec fn fits(measure: Measure) -> Bool {
  every reading in measure.readings {
    if reading is some(value) { -reach <= for_measure(measure).rise(value) <= reach }
  }
}

// A pleat is never cut off, and a chosen scale is never changed. So one that's too small for the
// picture is a mistake in the log.
pub fn check_fits(measure: Measure) {
  claim succeeds == fits(measure)
  claim if measure.chosen_scale is none { succeeds }

  scale = for_measure(measure)
  chosen = measure.chosen_scale else return
  if measure.readings.any(reading => reading is some(value) and scale.rise(value).abs() > reach) {
    fail Mistake { line: chosen.line, message: too_small_message(measure) }
  }
}

fn too_small_message(measure: Measure) -> Text {
  widest = widest_miss(measure)
  miss = measure.with_unit(Number.units(widest))
  enough = measure.with_unit(Number.units(round_up_to_one_digit(widest.ceil_div(reach_rows))))
  "the scale for {measure.name} is too small to draw a miss of {miss} within {reach_rows} rows. A scale of {enough} would fit"
}
