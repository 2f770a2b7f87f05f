// Plays many weeks in simple styles, to check that no mindless one spoils the game.
import random
import ./basics { Hour, Plan, colonies, day_count, player }
import ./game { Game }
import ./promises { Promise, Promised, kept_word }
import ./rivals { Temperament }

// Enough to measure a chance of winning to within about two points.
const weeks = 500

type Style =
  | honest        // Chooses as a steady colony would.
  | late_traitor  // The same, but goes an hour after its word on Saturday and Sunday.
  | liar          // Goes an hour after its word every time.
  | hanger_back   // Openly names the hour after the one that it would have joined.
  | hoarder       // Stays home until Sunday.
  | spendthrift   // Sends everything at 1pm every day.

fn an_hour_later(promise: Promise) -> Promise {
  if promise is :fly(ants, hour) and Hour.of(hour + 1) is some(next) {
    :fly(ants, next)
  } else {
    promise
  }
}

fn Style.choose(self, game: Game, edit rng: random.Rng) -> (Promise, Plan) {
  day = game.ledger.today()
  steady = Temperament.steady.announce(game.opening(), edit rng)
  promise: Promise = match self {
    :honest | :late_traitor | :liar => steady
    :hanger_back => an_hour_later(steady)
    :hoarder => if day == day_count - 1 { steady } else { :stay_home }
    :spendthrift => :fly(Promised(game.ledger.ready(player)), 0)
  }

  if self is :liar or (self is :late_traitor and day >= 5) {
    return (promise, an_hour_later(promise).plan())
  }

  (
    promise,
    Temperament.steady.release(
      game.view(player, game.meeting(promise), :release),
      promise,
      edit rng,
    ),
  )
}

data Totals {
  wins: Int = 0,
  nests: Int = 0,
  flights: Int = 0,
  betrayals: Int = 0,
  circles: Int = 0,
}

fn play_weeks(style: Style) -> Totals {
  var totals = Totals {}, rng = random.new(0)
  for seed in 0..weeks {
    var game = Game.new(u64(seed)), saw_circle = false
    while not game.ledger.is_over() {
      saw_circle = saw_circle or not game.trust.circles().is_empty()
      (promise, plan) = style.choose(game, edit rng)
      report = game.play_day(promise, plan)
      if report.plans.count(released => released.sum() > 0) >= 2 { totals.flights += 1 }
      totals.betrayals += colonies[1..].count(
        rival => not kept_word(report.words, rival, report.plans[rival])
      )
    }

    if game.ledger.winners().has(player) { totals.wins += 1 }
    if saw_circle { totals.circles += 1 }
    totals.nests += game.ledger.broods[player].nests
  }

  totals
}

test "an honest player has a fair chance, and sees flights, circles and betrayals" {
  set_time_limit(120s)
  honest = play_weeks(:honest)
  expect weeks / 10 <= honest.wins <= weeks / 3
  expect honest.flights >= 4 * weeks
  expect honest.circles >= weeks * 9 / 10
  expect weeks <= honest.betrayals <= 3 * weeks
}

test "a well-timed betrayal wins far more often than never lying, or always lying" {
  set_time_limit(120s)
  expect 3 * play_weeks(each(Style.honest, Style.liar)).wins < 2 * play_weeks(:late_traitor).wins
}

test "no simple style wins half of its games" {
  set_time_limit(120s)
  expect play_weeks(each(Style.all)).wins < weeks / 2
}

test "always lying, hoarding or ignoring the others costs a quarter of the nests" {
  set_time_limit(120s)
  style = each(Style.liar, Style.hoarder, Style.spendthrift)
  expect 4 * play_weeks(style).nests < 3 * play_weeks(:honest).nests
}

test "hanging back every day founds no more nests than honesty" {
  set_time_limit(120s)
  expect play_weeks(:hanger_back).nests < play_weeks(:honest).nests
}
