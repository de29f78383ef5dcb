// Picks the one reading that stands for several.
import ./practice { Amount, Target }

spec fn distance(a: Amount, b: Amount) -> Int { (a.units - b.units).abs() }

// `a` is nearer the example than `b`, or as near and lower.
spec fn comes_before(target: Target, a: Amount, b: Amount) -> Bool {
  (to_a, to_b) = (distance(a, target.example), distance(b, target.example))
  to_a < to_b or (to_a == to_b and a < b)
}

// It's one of the readings, and in that order it's the middle one, or the later of two.
pub spec fn is_typical(target: Target, readings: [Amount], typical: Amount?) -> Bool {
  value = typical else return readings.size == 0
  readings.has(value)
    and 2 * readings.count(other => comes_before(target, other, value)) <= readings.size
    and 2 * readings.count(other => comes_before(target, value, other)) < readings.size
}

// More than half of the readings are within one margin of `center`.
pub spec fn most_are_near(target: Target, readings: [Amount], center: Amount) -> Bool {
  2 * readings.count(reading => distance(reading, center) <= target.margin.units) > readings.size
}

pub fn of(target: Target, readings: [Amount]) -> Amount? {
  claim is_typical(target, readings, result)

  // A few good tries can't pass for a match, and a few bad ones can't spoil one.
  claim (target.standing(result) == :matched) == most_are_near(target, readings, target.example)

  if readings.is_empty() { return none }

  sorted = readings.sorted_by(value => ((value.units - target.example.units).abs(), value.units))
  middle = readings.size / 2

  // The matches sort first, so they take in the middle reading only if they're most of them.
  spec (example, margin) = (target.example, target.margin.units)
  prove if distance(sorted[middle], example) <= margin {
    sorted[..middle + 1].count(reading => distance(reading, example) <= margin) == middle + 1
  } else {
    sorted[middle..].count(reading => distance(reading, example) <= margin) == 0
  }

  sorted[middle]
}
