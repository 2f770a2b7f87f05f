// Plays whole days. The tests of each part of the game are beside that part.
import random
import ./basics { Hour, Plan, Rival, colonies, day_count, hour_count }
import ./promises { Promise }
import ./samples { word_breaking_plan }

// The tests of the game's parts use this too.
fn Game.rival_who_is(self, temperament: Temperament) -> Rival {
  colonies[1..].first_where(rival => @temperament(rival) == temperament)
    else panic("each temperament is dealt")
}

// One day's choices. Whatever is beyond the ants that are ready is cut off.
data Move { promise: Promise, wanted: Plan }

fn Move.plan(self, game: Game) -> Plan {
  var plan = copy @wanted, left = game.ledger.ready(player)
  for edit ants in plan {
    ants = min(ants, left)
    left -= ants
  }

  plan
}

test "the week's reports add up to the accounts, whatever the player does" (
  seed: u64,
  moves: [Move; day_count],
) {
  var game = Game.new(seed), eaten = 0, nests = 0
  for move in moves {
    forecast = game.forecast()
    report = game.play_day(move.promise, move.plan(game))
    meal = report.afternoon.eaten.sum(counts => counts.sum())
    expect meal <= forecast.appetite + 20
    eaten += meal
    nests += report.afternoon.nests.sum(counts => counts.sum())
  }

  expect game.ledger.is_over()
  expect game.ledger.broods.sum(brood => brood.eaten) == eaten
  expect game.ledger.broods.sum(brood => brood.nests) == nests
}

test "the player's releases change neither the rivals' nor the weather" (
  seed: u64,
  monday: Move,
  tuesday: Move,
) {
  var game = Game.new(seed)
  _ = game.play_day(monday.promise, monday.plan(game))
  var twin = copy game
  report = game.play_day(tuesday.promise, tuesday.plan(game))
  other = twin.play_day(tuesday.promise, [0; hour_count])
  expect report.plans[1..] == other.plans[1..]
  expect report.weather == other.weather
}

test "the steady rival never breaks its word, whatever is whispered around it" {
  set_time_limit(120s)
  var days_in_the_dark = 0
  for seed in 0..300 {
    var game = Game.new(u64(seed)), rng = random.new(seed)
    steady = game.rival_who_is(:steady)
    while not game.ledger.is_over() {
      promise = Promise.fly(20, Hour(rng.below(hour_count)))
      report =
        game.play_day(promise, if rng.chance(0.7) { promise.plan() } else { word_breaking_plan })
      expect promises.kept_word(report.words, steady, report.plans[steady])
      if report.words.any(word => word.heard_by(steady) is :whisper(_)) { days_in_the_dark += 1 }
    }
  }

  expect days_in_the_dark >= 50
}
