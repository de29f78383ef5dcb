// Finds the first frame in which every pleat matched.
import ./footage { Footage }

spec fn all_match(footage: Footage, at: Int) -> Bool {
  0 <= at < footage.frames.size and every track in footage.tracks {
    measure = track.measure
    measure.readings[at] is some(value)
      and (value.units - measure.target.example.units).abs() <= measure.target.margin.units
  }
}

pub spec fn is_first(footage: Footage, at: Int) -> Bool {
  all_match(footage, at) and every earlier in 0..at { not all_match(footage, earlier) }
}

pub fn first(footage: Footage) -> Size? {
  claim if result is some(at) {
    is_first(footage, at)
  } else {
    every at in 0..footage.frames.size { not all_match(footage, at) }
  }

  for at in 0..footage.frames.size {
    if footage.tracks.all(track => track.measure.standing(at) == :matched) { return at }
  }

  none
}
