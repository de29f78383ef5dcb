// Puts a practice log on film.
import ./cards
import ./frames { Stage }
import ./ink { Line }
import ./practice { Practice }

// Passes each frame and each card to `show` as it's made.
pub fn play(practice: Practice, show: fn([Line])) {
  stage = Stage(practice)
  var film = copy stage.film
  show(film.next_frame(stage.card(cards.opening(practice))))
  show(film.next_frame(stage.example_frame(practice)))
  for at, statements in cards.at_turning_points(practice) {
    if not statements.is_empty() { show(film.next_frame(stage.card(statements))) }
    show(film.next_frame(stage.session_frame(practice, at)))
  }

  show(film.next_frame(stage.card(cards.closing(practice))))
}
