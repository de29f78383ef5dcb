// Lays out a frame: its heading, its dumpling, and a label under each pleat.
import unicode
import ./cards { Statement }
import ./dumpling { Pleat, Shape }
import ./film { Film }
import ./ink { Ink, Line }
import ./practice { Amount, Measure, Number, Practice, date_text, number_text }
import ./scale { Scale }
import ./settling

// What stays the same through a reel. It's worked out once, from the whole log.
pub type Stage { pub readonly film: Film, shape: Shape, scales: List<Scale> }

const min_film_columns = 66
const min_dumpling_columns = 48
const min_pleat_columns = 10
const longest_unsplit_word = 15

// A number is never split, and gets room for a mark and a space before it.
fn columns_needed(measure: Measure, scale: Scale) -> Int {
  target = measure.target
  var numbers: List<Number> = [target.example, target.margin, scale.per_row]
  for reading in measure.readings {
    if reading is some(value) { numbers.extend([Number(value), miss(measure, value)]) }
  }

  var widest = 0
  for number in numbers { widest = max(widest, number_text(number).size + 2) }
  for word in "{measure.name} {measure.unit}".words() {
    widest = max(widest, min(unicode.display_width(word), longest_unsplit_word))
  }

  widest + 1
}

// Each pleat has the scale that its whole column of the log gives it.
pub spec fn Stage.is_for(self, practice: Practice) -> Bool {
  @scales.size == practice.measures.size
    and every at, measure in practice.measures { @scales[at] == scale.for_measure(measure) }
}

pub fn Stage.new(practice: Practice) -> Stage {
  claim result.is_for(practice)

  scales = practice.measures.map(measure => scale.for_measure(measure))
  var pleat_columns = max(min_pleat_columns, min_dumpling_columns / scales.size)
  for at, measure in practice.measures {
    pleat_columns = max(pleat_columns, columns_needed(measure, scales[at]))
  }

  shape = Shape { pleat_count: scales.size, pleat_columns }
  Stage { film: Film { columns: max(min_film_columns, shape.columns() + 2) }, shape, scales }
}

// Prints one text under each pleat, on as many lines as the longest needs.
fn Stage.labels(self, pleats: [Pleat], texts: [Text]) -> List<Line> {
  columns = @shape.pleat_columns
  wrapped = texts.map(text => film.wrap(text, columns - 1))
  List.filled_by(wrapped.map(rows => rows.size).max() else 0, row => {
    var line = Line {}
    for at, pleat in pleats {
      line.add(pleat.ink, unicode.center(wrapped[at].get(row) else "", columns))
    }

    line
  })
}

fn Stage.heading(self, left: Str, right: Str) -> Line {
  Line.of(:paper, unicode.pad_end(left, @film.columns - 4 - right.size) + right)
}

fn miss(measure: Measure, reading: Amount) -> Number {
  (Number(reading) - measure.target.example).abs()
}

fn comparison(measure: Measure, reading: Amount?) -> Text {
  value = reading else return "measured"
  if measure.target.standing(value) == :matched { return "matches" }

  arrow = if value > measure.target.example { "▲" } else { "▼" }
  "{arrow} {number_text(miss(measure, value))}"
}

// `warm` is the position of the pleat that has the warm color in this frame.
pub fn Stage.session_frame(self, practice: Practice, at: Size, warm: Size?) -> List<Line> {
  proved require if warm is some(pleat) {
    pleat < practice.measures.size and settling.is_steady(practice.measures[pleat], at)
  }

  // It's the right pleat, and it's only none if no pleat should be warm.
  proved require every pleat in 0..practice.measures.size {
    (warm == pleat) == settling.is_warm(practice.measures, pleat, at)
  }

  // Each pleat is drawn at its own reading's height, and only the warm one in the warm ink.
  proved require @is_for(practice)
  claim before dumpling.draw(_, drawn, belly_ink) {
    belly_ink != :warm and drawn.size == practice.measures.size and every column, pleat in drawn {
      measure = practice.measures[column]
      (pleat.ink == :warm) == (warm == column)
        and if measure.readings[at] is some(reading) {
          pleat.rise == scale.for_measure(measure).rise(reading)
        } else {
          pleat.rise is none
        }
    }
  }

  claim dumpling.draw.calls.size == 1

  session = practice.sessions[at]
  measures = practice.measures
  pleats = List.filled_by(measures.size, column => Pleat {
    rise: measures[column].readings[at].map(reading => @scales[column].rise(reading)),
    ink: if warm == column { :warm } else { :sepia },
  })

  values = measures.map(measure => {
    if measure.readings[at] is some(reading) { measure.with_unit(reading) } else { "not" }
  })

  var lines: List<Line> = [@heading("No. {at + 1}", date_text(session.date))]
  lines += dumpling.draw(@shape, pleats, :sepia)
  lines += @labels(pleats, measures.map(measure => measure.name))
  lines += @labels(pleats, values)
  lines += @labels(pleats, measures.map(measure => comparison(measure, measure.readings[at])))

  // This picks the warm pleat out where there's no color.
  marks: List<Text> = pleats.map(pleat => if pleat.ink == :warm { "◆ steady" } else { "" })
  if warm is not none { lines += @labels(pleats, marks) }
  if not session.note.is_empty() {
    lines += [Line {}] + @film.paragraph(:paper, "“{session.note}”")
  }

  lines
}

// Shows the example by itself, with the key to the scales.
pub fn Stage.example_frame(self, practice: Practice) -> List<Line> {
  measures = practice.measures
  pleats = List.filled(measures.size, Pleat { rise: 0, ink: :silver })
  per_row = List.filled_by(measures.size, at => measures[at].with_unit(@scales[at].per_row))

  var lines: List<Line> = [@heading("The one to match", "")]
  lines += dumpling.draw(@shape, pleats, :silver)
  lines += @labels(pleats, measures.map(measure => measure.name))
  lines += @labels(pleats, measures.map(measure => measure.with_unit(measure.target.example)))
  lines += @labels(pleats, measures.map(measure => "± {number_text(measure.target.margin)}"))
  lines += [Line {}] + @film.paragraph(:paper, "In every frame, one row of height stands for")
  lines + @labels(pleats, per_row)
}

pub fn Stage.card(self, statements: [Statement]) -> List<Line> {
  paragraphs = statements.map(
    statement => @film.paragraph(:paper, statement.words)
      + @film.paragraph(:sepia, statement.evidence)
  )
  @film.bordered(paragraphs.join([Line {}]))
}
