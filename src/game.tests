import ./basics { Ants, Plan, colonies, colony_count, day_count, hour_count }
import ./promises { Promise }

// One day's choices. Whatever is beyond the ants that are ready is cut off.
data Move { promise: Promise, wanted: Plan }

fn Move.plan(self, game: Game) -> Plan {
  var plan = copy @wanted, left = game.ledger.ready(player)
  for edit ants in plan {
    ants = min(ants, left)
    left -= ants
  }

  plan
}

test "the week's reports add up to the accounts, whatever the player does" (
  seed: u64,
  moves: [Move; day_count],
) {
  var game = Game.new(seed), eaten = 0, nests = 0
  for move in moves {
    forecast = game.forecast()
    report = game.play_day(move.promise, move.plan(game))
    meal = report.afternoon.eaten.sum(counts => counts.sum())
    expect meal <= forecast.appetite + 20
    eaten += meal
    nests += report.afternoon.nests.sum(counts => counts.sum())
  }

  expect game.ledger.is_over()
  expect game.ledger.broods.sum(brood => brood.eaten) == eaten
  expect game.ledger.broods.sum(brood => brood.nests) == nests
}

test "the player's releases change neither the rivals' nor the weather" (
  seed: u64,
  monday: Move,
  tuesday: Move,
) {
  var game = Game.new(seed)
  _ = game.play_day(monday.promise, monday.plan(game))
  var twin = copy game
  report = game.play_day(tuesday.promise, tuesday.plan(game))
  other = twin.play_day(tuesday.promise, [0; hour_count])
  expect report.plans[1..] == other.plans[1..]
  expect report.weather == other.weather
}

test "what was said before the player's turn stays said" (seed: u64, promise: Promise) {
  game = Game.new(seed)
  words = game.words(promise)
  for colony, said in game.meeting(none) {
    if words[colony].turn < words[player].turn {
      expect said == words[colony]
    } else {
      expect said is none
    }
  }
}

test "each temperament is dealt once" (seed: u64) {
  game = Game.new(seed)
  expect colonies[1..].map(rival => Int(game.temperament(rival))).sorted() == [0, 1, 2, 3]
}

test "the lots and the order of speaking favor no colony" {
  draw = each(Draw.lots, Draw.speaking_order)
  var counts = [[0; colony_count]; colony_count]
  for seed in 0..5000 {
    for at, value in Game.new(u64(seed)).shuffled_colonies(draw) { counts[at][value] += 1 }
  }

  expect counts.all(row => row.all(count => 900 < count < 1100))
}

test "a colony that joins a whispered hour keeps the secret" {
  var meeting: Meeting = [none; colony_count]
  meeting[1] = Word {
    promise: :fly(50, 2),
    turn: 0,
    hidden_from: [true, false, false, false, false],
  }

  expect Game.new(1).kept_in_dark(2, :fly(40, 2), meeting) == [true, false, false, false, false]
  expect Game.new(1).kept_in_dark(2, :fly(40, 4), meeting) == [false; colony_count]
}
