// Puts a practice log on film.
import ./dumpling { Pleat, Shape }
import ./ink { Line }
import ./practice { Practice }
import ./scale

// Passes each frame to `show` as it's made.
pub fn play(practice: Practice, show: fn([Line])) {
  scales = practice.measures.map(measure => scale.for_measure(measure))
  shape = Shape { pleat_count: scales.size, pleat_columns: max(11, 48 / scales.size) }
  for at, session in practice.sessions {
    pleats = List.filled_by(scales.size, column => Pleat {
      rise: practice.measures[column].readings[at].map(reading => scales[column].rise(reading)),
      ink: :sepia,
    })

    show([Line.of(:paper, "{session.date}")])
    show(dumpling.draw(shape, pleats, :sepia))
  }
}
