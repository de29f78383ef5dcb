// Puts a practice log on film.
import ./cards
import ./frames { Stage }
import ./ink { Line }
import ./practice { Practice, are_in_order }
import ./settling { Settled }

// Only the pleat that settled first is warm, and only once it has shown itself to be steady.
fn warm_pleat(settled: [Settled], session: Size) -> Size? {
  claim if result is some(pleat) {
    settled.size > 0 and pleat == settled[0].measure and session >= settled[0].since + 4
  }

  claim (result is none) == (settled.is_empty() or session < settled[0].since + 4)

  first = try settled.first()
  if session >= first.steady_at() { first.measure } else { none }
}

// Passes each frame and each card to `show` as it's made.
pub fn play(practice: Practice, show: fn([Line])) {
  proved require are_in_order(practice.sessions)

  // Each session gets one frame, in the log's order.
  claim before Stage.session_frame(at: session) {
    session == Stage.session_frame.calls.size
  } except [show]

  claim Stage.session_frame.calls.size == practice.sessions.size except [show]

  stage = Stage(practice)
  settled = settling.find(practice.measures)
  var film = copy stage.film
  show(film.next_frame(stage.card(cards.opening(practice))))
  show(film.next_frame(stage.example_frame(practice)))
  for at, statements in cards.at_turning_points(practice, settled) {
    if not statements.is_empty() { show(film.next_frame(stage.card(statements))) }
    show(film.next_frame(stage.session_frame(practice, at, warm_pleat(settled, at))))
  }

  show(film.next_frame(stage.card(cards.closing(practice, settled))))
}
