import ./basics { Plans, colonies, colony_count, day_count }
import ./samples { home, lots_in_order }
import ./weather { Weather }

const fine = Weather { air: :sultry, rain_from: none, appetite: 50 }

test "60 ants are ready on Monday, and the whole brood by Sunday" {
  var ledger = Ledger.new(), ready = List<Int>()
  while not ledger.is_over() {
    ready.push(ledger.ready(0))
    _ = ledger.fly([home; colony_count], fine, lots_in_order)
  }

  expect ready == [60, 100, 140, 180, 220, 260, 300]
  expect ledger.winners() == [0, 1, 2, 3, 4]
}

test "a flight is entered in the accounts, and ants that were rained off go on waiting" {
  var ledger = Ledger.new()
  plans: Plans = [[50, 0, 0, 0, 0, 10], [50, 0, 0, 0, 0, 0], home, home, home]
  _ = ledger.fly(plans, Weather { ..fine, rain_from: 5 }, lots_in_order)
  expect ledger.broods[0] == Brood { waiting: 250, eaten: 25, survived: 25, nests: 10 }
  expect ledger.ready(0) == 50
  expect ledger.winners() == [0, 1]
}

test "the most nests win, and not the most survivors" {
  var ledger = Ledger.new()
  plans: Plans = [
    [0, 0, 0, 0, 0, 60],
    [50, 0, 0, 0, 0, 0],
    [0, 0, 20, 0, 0, 0],
    [0, 0, 10, 10, 0, 0],
    home,
  ]
  _ = ledger.fly(plans, fine, lots_in_order)
  expect ledger.broods.map(brood => Int(brood.nests)) == [0, 0, 5, 6, 0]
  expect ledger.winners() == [3]
}

test "the whole of every brood can fly at once" {
  var ledger = Ledger.new()
  for _ in 1..day_count { _ = ledger.fly([home; colony_count], fine, lots_in_order) }
  _ = ledger.fly([[300, 0, 0, 0, 0, 0]; colony_count], fine, lots_in_order)
  for colony in colonies {
    expect ledger.broods[colony] == Brood { waiting: 0, eaten: 10, survived: 290, nests: 116 }
  }
}
