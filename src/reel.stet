// Puts a practice log on film.
import ./frames { Stage }
import ./ink { Line }
import ./practice { Practice }

// Passes each frame to `show` as it's made.
pub fn play(practice: Practice, show: fn([Line])) {
  stage = Stage(practice)
  show(stage.film.frame(stage.example_frame(practice), -1))
  for at in 0..practice.sessions.size {
    show(stage.film.frame(stage.session_frame(practice, at), at))
  }
}
