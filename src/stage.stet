// Lays out what's printed on the film: each frame of the footage, with its heading, its dumpling
// and a label under each pleat, and also the example and the cards.
import unicode
import ./cards { Statement }
import ./dumpling { Pleat, Shape }
import ./film { Film }
import ./footage { Footage, Track }
import ./ink { Ink, Line }
import ./practice { Amount, Measure, Number, date_text, number_text }
import ./scale { Scale }
import ./settling

// What stays the same through a reel. It's worked out once, from the whole log.
pub type Stage { pub readonly film: Film, shape: Shape, scales: List<Scale> }

const min_film_columns = 66
const min_dumpling_columns = 48
const min_pleat_columns = 10
const longest_unsplit_word = 15

// A number is never split, and gets room for a mark and a space before it.
fn columns_needed(measure: Measure, scale: Scale) -> Int {
  target = measure.target
  var numbers: List<Number> = [target.example, target.margin, scale.per_row]
  for reading in measure.readings {
    if reading is some(value) { numbers.extend([Number(value), miss(measure, value)]) }
  }

  var widest = 0
  for number in numbers { widest = max(widest, number_text(number).size + 2) }
  for word in "{measure.name} {measure.unit}".words() {
    widest = max(widest, min(unicode.display_width(word), longest_unsplit_word))
  }

  widest + 1
}

// Each pleat has the scale that all of its frames give it.
pub spec fn Stage.is_for(self, footage: Footage) -> Bool {
  @scales.size == footage.tracks.size
    and every at, track in footage.tracks { @scales[at] == scale.for_measure(track.measure) }
}

pub fn Stage.new(footage: Footage) -> Stage {
  proved require every track in footage.tracks { scale.fits(track.measure) }
  claim result.is_for(footage)

  scales = footage.tracks.map(track => scale.for_measure(track.measure))
  var pleat_columns = max(min_pleat_columns, min_dumpling_columns / scales.size)
  for at, track in footage.tracks {
    pleat_columns = max(pleat_columns, columns_needed(track.measure, scales[at]))
  }

  shape = Shape { pleat_count: scales.size, pleat_columns }
  Stage { film: Film { columns: max(min_film_columns, shape.columns() + 2) }, shape, scales }
}

// Prints one text under each pleat, on as many lines as the longest needs.
fn Stage.labels(self, pleats: [Pleat], texts: [Text]) -> List<Line> {
  columns = @shape.pleat_columns
  wrapped = texts.map(text => film.wrap(text, columns - 1))
  List.filled_by(wrapped.map(rows => rows.size).max() else 0, row => {
    var line = Line {}
    for at, pleat in pleats {
      line.add(pleat.ink, unicode.center(wrapped[at].get(row) else "", columns))
    }

    line
  })
}

fn Stage.heading(self, left: Str, right: Str) -> Line {
  Line.of(:paper, unicode.pad_end(left, @film.columns - 4 - right.size) + right)
}

fn miss(measure: Measure, reading: Amount) -> Number {
  (Number(reading) - measure.target.example).abs()
}

// The two rows of a pleat's label that tell of its reading, as in "27 mm" above "▼ 5".
data ReadingLabel { value: Text, comparison: Text }

fn ReadingLabel.new(measure: Measure, at: Size) -> ReadingLabel {
  claim (result.comparison == "matches") == (measure.standing(at) == :matched)

  // "not measured" gets a word on each row. On one, it would wrap under a narrow pleat, and make
  // the frame taller.
  reading = measure.readings[at] else return ReadingLabel { value: "not", comparison: "measured" }
  value = measure.with_unit(reading)
  if measure.standing(at) == :matched { return ReadingLabel { value, comparison: "matches" } }

  arrow = if reading > measure.target.example { "▲" } else { "▼" }
  ReadingLabel { value, comparison: "{arrow} {number_text(miss(measure, reading))}" }
}

// As in "4 of 7 matched".
fn tally(track: Track, at: Size) -> Text {
  logged = track.logged[at]
  matched = logged.count(reading => track.measure.target.standing(reading) == :matched)
  if logged.is_empty() { "" } else { "{matched} of {logged.size} matched" }
}

fn Stage.frame_heading(self, footage: Footage, at: Size) -> Line {
  (frame, date) = (footage.frames[at], footage.date(at))
  (first, last) = (frame.start + 1, frame.end)
  @heading(
    if first == last { "No. {first}" } else { "No. {first} to {last}" },
    if footage.by is some(period) { period.heading(date) } else { date_text(date) },
  )
}

// `warm` is the position of the pleat that has the warm color in this frame.
pub fn Stage.frame(self, footage: Footage, at: Size, warm: Size?) -> List<Line> {
  proved require if warm is some(pleat) {
    pleat < footage.tracks.size and settling.is_steady(footage.tracks[pleat], at)
  }

  // It's the right pleat, and it's only none if no pleat should be warm.
  proved require every pleat in 0..footage.tracks.size {
    (warm == pleat) == settling.is_warm(footage.tracks, pleat, at)
  }

  // Each pleat is drawn at its own reading's height, and only the warm one in the warm ink.
  proved require @is_for(footage)
  claim before dumpling.draw(_, drawn, belly_ink) {
    belly_ink != :warm and drawn.size == footage.tracks.size and every pleat, one in drawn {
      measure = footage.tracks[pleat].measure
      (one.ink == :warm) == (warm == pleat)
        and if measure.readings[at] is some(reading) {
          one.rise == scale.for_measure(measure).rise(reading)
        } else {
          one.rise is none
        }
    }
  }

  claim dumpling.draw.calls.size == 1

  tracks = footage.tracks
  pleats = List.filled_by(tracks.size, pleat => Pleat {
    rise: tracks[pleat].measure.readings[at].map(reading => @scales[pleat].rise(reading)),
    ink: if warm == pleat { :warm } else { :sepia },
  })

  reading_labels = tracks.map(track => ReadingLabel(track.measure, at))

  var lines: List<Line> = [@frame_heading(footage, at)]
  lines += dumpling.draw(@shape, pleats, :sepia)
  lines += @labels(pleats, tracks.map(track => track.measure.name))
  lines += @labels(pleats, reading_labels.map(label => label.value))
  lines += @labels(pleats, reading_labels.map(label => label.comparison))
  if footage.by is not none {
    lines += @labels(pleats, tracks.map(track => tally(track, at)))
  }

  // This picks the warm pleat out where there's no color.
  marks: List<Text> = pleats.map(pleat => if pleat.ink == :warm { "◆ steady" } else { "" })
  if warm is not none { lines += @labels(pleats, marks) }
  if footage.note(at) is some(note) { lines += [Line {}] + @film.paragraph(:paper, "“{note}”") }

  lines
}

// Shows the example by itself, with the key to the scales.
pub fn Stage.example_frame(self, footage: Footage) -> List<Line> {
  measures = footage.log.measures
  pleats = List.filled(measures.size, Pleat { rise: 0, ink: :silver })
  per_row = List.filled_by(measures.size, at => measures[at].with_unit(@scales[at].per_row))

  var lines: List<Line> = [@heading("The one to match", "")]
  lines += dumpling.draw(@shape, pleats, :silver)
  lines += @labels(pleats, measures.map(measure => measure.name))
  lines += @labels(pleats, measures.map(measure => measure.with_unit(measure.target.example)))
  lines += @labels(pleats, measures.map(measure => "± {number_text(measure.target.margin)}"))
  lines += [Line {}] + @film.paragraph(:paper, "In every frame, one row of height stands for")
  lines + @labels(pleats, per_row)
}

pub fn Stage.card(self, statements: [Statement]) -> List<Line> {
  paragraphs = statements.map(
    statement => @film.paragraph(:paper, statement.words)
      + @film.paragraph(:sepia, statement.evidence)
  )
  @film.bordered(paragraphs.join([Line {}]))
}
