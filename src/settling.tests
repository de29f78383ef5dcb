import ./practice { Measure }

// The example is 14, give or take 1. Each reading has a frame to itself.
fn thumb(readings: List<Amount?>) -> Track {
  Track {
    measure: Measure { name: "thumb", target: Target { example: 14, margin: 1 }, readings },
    logged: readings.map(reading => [reading].filter_map(value => value)),
  }
}

fn settled_since(track: Track) -> Size? { settle([track], 0)?.since }

test "five close readings away from the example have settled" {
  expect settled_since(thumb([9, 21, 19, 19.5, 19, 18.5, 19])) == 2
  expect settled_since(thumb([10, 10, 10, 10, 10, 10])) == 0
  expect settled_since(thumb([19, 19, 19, 19, 19.5])) == 0
}

test "a difference that isn't steady hasn't settled" {
  readings: List<Amount?> = each(
    [],
    [19, 19, 19, 19],              // too few
    [15, 15, 15, 15, 15],          // a match
    [19, 9, 19, 9, 19],            // the same distance, on both sides
    [19, 20.1, 19, 19, 19],        // too scattered
    [19, 18.9, 18.8, 18.8, 18.7],  // still on its way
    [19, 19, 19, none, 19],        // a blank isn't a fifth reading
    [none, none],
    [19, 19, 19, 19, 19, 19, 14],  // it didn't last
    [15.2, 15.1, 15.2, 15.1, 15],  // it came within the margin
  )

  expect settled_since(thumb(readings)) is none
}

test "blanks are passed over, unless the last three frames have them" {
  run: List<Amount?> = [9, none, 19, 19, 19, none, none, none, 19, 19]
  expect settle([thumb(run + List.filled(each(0..=2), none))], 0)
    == Settled { pleat: 0, since: 2, steady_at: 9 }
  expect settled_since(thumb(run + [none, none, none])) is none
  expect settled_since(thumb([19, 19, 19, none, 19, 19])) == 0
}

test "a creep settles once it stops" {
  creep: List<Amount?> = [19.3, 19.2, 19.1, 19, 19, 19, 19, 19, 19, 19, 19]
  expect settled_since(thumb(copy creep[..each(5..=10)])) is none
  expect settled_since(thumb(creep)) == 6
}

// These are limits of the rule, which README.md owns up to.
test "a very slow climb passes, as does one after a dip, and a level pleat can miss" {
  expect settled_since(thumb([19, 19, 19, 19, 19, 19, 19, 19, 19.1, 19.2])) == 0
  expect settled_since(thumb([19.6, 19.6, 19.6, 19, 19.1, 19.2, 19.3, 19.4, 19.5, 19.6])) == 1
  expect settled_since(thumb([19, 19, 19, 19.1, 19.1])) is none
}

test "the measure that settled first comes first, and ties keep their order" {
  late = thumb([0, 19, 19, 19, 19, 19])
  early = thumb([9, 9, 9, 9, 9, 9])
  expect find([late, early, thumb([14, 14, 14, 14, 14, 14]), early]).map(settled => settled.pleat)
    == [1, 3, 0]
}

// Each frame has several readings, toward 120 with a margin of 6.
fn tempo(logged: List<List<Amount>>) -> Track {
  target = Target { example: 120, margin: 6 }
  readings = logged.map(values => typical.of(target, values))
  Track { measure: Measure { name: "tempo", target, readings }, logged }
}

test "frames settle if more than half of each one's readings are near its typical one" {
  frame: List<Amount> = each([100, 106, 80], [100, 94, 119], [100, 100, 100, 140])
  expect settled_since(tempo(List.filled(5, frame))) == 0
}

test "frames whose readings swing never settle, though their typical ones hold still" {
  frame: List<Amount> = each([100, 140], [100, 106.000001, 80], [100, 100, 140, 140])
  expect settled_since(tempo(List.filled(5, frame))) is none
}

test "one scattered frame starts the closing run again" {
  level: List<List<Amount>> = List.filled(5, [100])
  expect settled_since(tempo(level + [[100, 119]] + level)) == 6
  expect settled_since(tempo(level + [[100, 119]] + level[1..])) is none
}
