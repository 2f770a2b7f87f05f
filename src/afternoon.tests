import ./basics { Plan, Plans, Swarm, colony_count }
import ./samples { home, lots_in_order }
import ./weather { Weather }

fn dry(appetite: Swarm) -> Weather { Weather { air: :sultry, rain_from: none, appetite } }

fn totals(grid: Grid) -> List<Int> { List.filled_by(colony_count, at => colony_total(grid, at)) }

test "colonies that fly together share the birds and found nests" {
  plans: Plans = [[0, 100, 0, 0, 0, 0], [0, 200, 0, 0, 0, 0], home, home, home]
  afternoon = fly(plans, dry(60), lots_in_order)
  expect totals(afternoon.eaten) == [20, 40, 0, 0, 0]

  // The larger flight has only 80 strangers for its 160 survivors.
  expect totals(afternoon.nests) == [32, 32, 0, 0, 0]
}

test "a colony that flies an hour late finds the birds full, and a third as many mates" {
  early: Plan = [100, 0, 0, 0, 0, 0]
  afternoon = fly([early, early, early, early, [0, 150, 0, 0, 0, 0]], dry(100), lots_in_order)
  expect totals(afternoon.eaten) == [25, 25, 25, 25, 0]
  expect totals(afternoon.nests) == [30, 30, 30, 30, 40]
}

test "birds that are still hungry go on eating" {
  plans: Plans = [[30, 0, 0, 0, 0, 0], [0, 0, 50, 0, 0, 0], [0, 0, 0, 0, 0, 50], home, home]
  expect totals(fly(plans, dry(100), lots_in_order).eaten) == [30, 50, 20, 0, 0]
}

test "a colony founds nothing alone, two hours from the others, or beside ants that were eaten" {
  other: Plan = each(home, [0, 0, 0, 0, 0, 100], [10, 0, 0, 0, 0, 0])
  afternoon = fly([[0, 100, 100, 100, 0, 0], other, home, home, home], dry(10), lots_in_order)
  expect totals(afternoon.nests) == [0, 0, 0, 0, 0]
}

test "rain keeps the later flights at home" {
  weather = Weather { air: :gusty, rain_from: 2, appetite: 50 }
  afternoon = fly([[0, 60, 40, 0, 0, 10]; colony_count], weather, lots_in_order)
  expect totals(afternoon.flying) == [60, 60, 60, 60, 60]
  expect totals(afternoon.nests) == [10, 10, 10, 10, 10]
}

test "no seat is favored" (plans: Plans, weather: Weather) {
  turned = fly([plans[1], plans[2], plans[3], plans[4], plans[0]], weather, [1, 2, 3, 4, 0])
  afternoon = fly(plans, weather, lots_in_order)
  for colony in 0..colony_count {
    seat = (colony + 1) % colony_count
    expect colony_total(turned.eaten, colony) == colony_total(afternoon.eaten, seat)
    expect colony_total(turned.nests, colony) == colony_total(afternoon.nests, seat)
  }
}
