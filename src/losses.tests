import ./basics { Counts, Lots, Swarm, colony_count }
import ./samples { lots_in_order }

test "exact shares need no rounding" {
  expect share([100, 50, 0, 30, 20], 60, lots_in_order) == [30, 15, 0, 9, 6]
}

test "the largest fractions are rounded up" {
  // The exact shares are 1.4, 1.6 and 7.
  expect share([14, 16, 70, 0, 0], 10, [4, 3, 2, 1, 0]) == [1, 2, 7, 0, 0]
}

test "lots decide a tie" {
  expect share([10; 5], 7, lots_in_order) == [1, 1, 1, 2, 2]
  expect share([10; 5], 7, [3, 0, 4, 2, 1]) == [2, 1, 2, 1, 1]
}

test "an empty sky, and every ant eaten" {
  expect share([0; 5], 0, lots_in_order) == [0; 5]
  expect share([300; 5], 1500, lots_in_order) == [300; 5]
}

test "matches the largest remainder method" (flying: Counts, appetite: Swarm, lots: Lots) {
  total = flying.sum()
  if total == 0 { return }

  eaten = min(appetite, total)
  var expected = flying.map(ants => ants * eaten / total)
  var order = List.filled_by(colony_count, colony => colony)
  order.sort_by(colony => (flying[colony] * eaten % total, lots[colony], -colony))
  for colony in order.last_items(eaten - expected.sum()) { expected[colony] += 1 }
  expect share(flying, eaten, lots).map(ants => Int(ants)) == expected
}
