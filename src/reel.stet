// Puts a practice log on film.
import ./cards
import ./film { Film }
import ./footage { Footage, Track }
import ./ink { Line }
import ./scale
import ./settling { Settled }
import ./stage { Stage }

// Only the pleat that was steady first is warm, from then on, in the frames where it was measured.
fn warm_pleat(tracks: [Track], settled: [Settled], frame: Size) -> Size? {
  proved require settling.is_ranking(tracks, settled)
  claim if result is some(pleat) { pleat < tracks.size }
  claim every pleat in 0..tracks.size {
    (result == pleat) == settling.is_warm(tracks, pleat, frame)
  }

  first = try settled.first()
  is_measured = tracks[first.pleat].measure.readings[frame] is not none
  if is_measured and frame >= first.steady_at { first.pleat } else { none }
}

// Passes each frame and each card to `show` as it's made. If a chosen scale is too small, it fails
// with that mistake before it shows anything.
pub fn play(footage: Footage, show: fn([Line])) {
  // Each of the footage's frames is made once, in order.
  claim before Stage.frame(at: made) { made == Stage.frame.calls.size } except [show]

  claim if succeeds { Stage.frame.calls.size == footage.frames.size } except [show]

  // A log is refused exactly if a pleat would be cut off, and then none of its reel is shown.
  claim succeeds == every track in footage.tracks { scale.fits(track.measure) }
  claim if fails { Film.next_frame never called } except [show]

  for track in footage.tracks { scale.check_fits(track.measure) }

  stage = Stage(footage)
  settled = settling.find(footage.tracks)
  var film = copy stage.film
  show(film.next_frame(stage.card(cards.opening(footage))))
  show(film.next_frame(stage.example_frame(footage)))
  for at, statements in cards.at_turning_points(footage, settled) {
    if not statements.is_empty() { show(film.next_frame(stage.card(statements))) }
    show(film.next_frame(stage.frame(footage, at, warm_pleat(footage.tracks, settled, at))))
  }

  show(film.next_frame(stage.card(cards.closing(footage, settled))))
}
