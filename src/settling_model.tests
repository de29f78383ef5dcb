// A helper for tests: README.md's rule for settling, worked out the slow way.

// Returns the position of the first steady session, for an example of 0 with a margin of 2.
pub fn model_steady_from(readings: [Int?]) -> Int? {
  if readings.last_items(3).all(reading => reading is none) { return none }

  var run = List<Int>(), sessions = List<Int>()
  for start in reverse 0..readings.size {
    rest = readings[start..].filter_map(reading => reading)
    if readings[start] is not none and rest.all(a => a.abs() > 2 and rest.all(b => a - b <= 2)) {
      run = rest
      sessions.insert(0, start)
    }
  }

  var steady_from: Int? = none
  for count in 5..=run.size {
    ten = run[max(count - 10, 0)..count]
    var signs = List<Int>()
    for j in 0..ten.size {
      for i in 0..j { signs.push((ten[j] - ten[i]).sign()) }
    }

    if F64(signs.sum().abs()) >= F64(signs.size) / 2.0 {
      steady_from = none
    } else if steady_from is none {
      steady_from = sessions[count - 1]
    }
  }

  steady_from
}
