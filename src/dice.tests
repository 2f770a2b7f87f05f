// Measures the week's luck: that it's fair, and that one draw says nothing about another.
import ./basics { hour_count, hours }
import ./samples { spoken }

test "the weather that comes is one that the morning's forecast allowed" (seed: u64) {
  var game = Game.new(seed)
  while not game.ledger.is_over() {
    forecast = game.forecast()
    ahead = game.days_ahead()
    came = game.play_day(:stay_home, [0; hour_count]).weather
    expect (came.appetite - forecast.appetite).abs() <= 20
    expect (Int(came.air) - Int(forecast.air)).abs() <= 1
    if ahead.first() is some(tomorrow) {
      expect game.forecast().sky == tomorrow.sky
      expect (Int(game.forecast().air) - Int(tomorrow.air)).abs() <= 1
      expect game.days_ahead() == ahead[1..]
    }
  }
}

test "no two draws of a week share their dice" (seed: u64) {
  var firsts = Set<u64>()
  for draw in Draw.all {
    for day in 0..day_count {
      for colony in colonies {
        var rng = Game.new(seed).dice(draw, day, colony)
        firsts.add(rng.next())
      }
    }
  }

  expect firsts.size == Draw.all.size * day_count * colony_count
}

test "each temperament is dealt once" (seed: u64) {
  game = Game.new(seed)
  expect colonies[1..].map(rival => Int(game.temperament(rival))).sorted() == [0, 1, 2, 3]
}

test "no rival's temperament can be told from its seat" {
  var counts = [[0; 4]; 4]
  for seed in 0..2000 {
    for rival in colonies[1..] {
      counts[rival - 1][Int(Game.new(u64(seed)).temperament(rival))] += 1
    }
  }

  expect counts.all(row => row.all(count => is_about(count, 500)))
}

test "in play, the rain comes and the air turns as often as the forecast and the help say" {
  days = 4000
  var dry = 0, dry_forecast = 0.0, air_turned = 0
  for seed in 0..days {
    game = Game.new(u64(seed))
    dry_forecast += game.forecast().sky.dry_chance(hour_count - 1)
    if game.weather().rain_from is none { dry += 1 }
    if game.weather().air != game.forecast().air { air_turned += 1 }
  }

  expect (F64(dry) - dry_forecast).abs() < 0.03 * F64(days)
  expect is_about(air_turned, days / 4)
}

test "the lots and the order of speaking favor no colony" {
  draw = each(Draw.lots, Draw.speaking_order)
  var counts = [[0; colony_count]; colony_count]
  for seed in 0..5000 {
    for at, value in Game.new(u64(seed)).shuffled_colonies(draw) { counts[at][value] += 1 }
  }

  expect counts.all(row => row.all(count => 900 < count < 1100))
}

// Five equal flights, of which the birds eat one ant. Returns the colony that loses it.
fn loser_of_tie(game: Game) -> Colony {
  lost = losses.share([10; colony_count], 1, game.lots())
  colonies.first_where(colony => lost[colony] == 1) else panic("one ant was eaten")
}

fn is_about(count: Int, expected: Int) -> Bool { (count - expected).abs() < expected / 5 }

test "on every day, each colony is as likely to lose a tie or speak first, whoever did the day before" {
  set_time_limit(120s)
  weeks = 1000
  var losers = [[0; colony_count]; day_count], openers = copy losers
  var same_loser = 0, same_opener = 0, opener_loses = 0
  for seed in 0..weeks {
    var game = Game.new(u64(seed)), last_loser: Colony? = none, last_opener: Colony? = none
    for day in 0..day_count {
      loser = loser_of_tie(game)
      words = game.play_day(:stay_home, [0; hour_count]).words
      opener = colonies.min_by(colony => words[colony].turn) else panic("there are five colonies")
      losers[day][loser] += 1
      openers[day][opener] += 1
      if last_loser == loser { same_loser += 1 }
      if last_opener == opener { same_opener += 1 }
      if opener == loser { opener_loses += 1 }
      last_loser = loser
      last_opener = opener
    }
  }

  one_in_five = weeks / colony_count
  expect losers.all(day => day.all(count => is_about(count, one_in_five)))
  expect openers.all(day => day.all(count => is_about(count, one_in_five)))
  expect is_about(same_loser, (day_count - 1) * one_in_five)
  expect is_about(same_opener, (day_count - 1) * one_in_five)
  expect is_about(opener_loses, day_count * one_in_five)
}

// Whether two things happen together about as often as they would by chance. Each trial says which
// of them happened. It allows 4.5 standard deviations, as a test may compare hundreds of pairs.
fn are_independent(trials: [(Bool, Bool)]) -> Bool {
  size = F64(trials.size)
  first = F64(trials.count(trial => trial.0)) / size
  second = F64(trials.count(trial => trial.1)) / size
  both = F64(trials.count(trial => trial.0 and trial.1)) / size
  deviation = (first * (1.0 - first) * second * (1.0 - second) / size).sqrt()
  (both - first * second).abs() <= 4.5 * deviation
}

// Moves on to the next morning, with no ant flown and no opinion changed.
fn Game.skip_day(edit self) {
  _ = @ledger.fly([[0; hour_count]; colony_count], @weather(), @lots())
}

// Whether the rival goes an hour after 30 that it promised beside four flights of 60. That pays
// under any forecast, so only its luck decides.
fn Game.would_betray(self, temperament: Temperament) -> Bool {
  rival = @rival_who_is(temperament)
  words = spoken(per_colony(colony => Promise.fly(if colony == rival { 30 } else { 60 }, 0)))
  @rival_plan(rival, words)[1] > 0
}

test "a rival's betrayal says nothing about another's, or about its own on another day" {
  set_time_limit(120s)
  liars = [Temperament.eager, :wary, :sly]
  weeks = List.filled_by(1000, seed => {
    var game = Game.new(u64(seed)), betrayals = List<Bool>()
    while not game.ledger.is_over() {
      for liar in liars { betrayals.push(game.would_betray(liar)) }
      game.skip_day()
    }

    betrayals
  })

  for one in 0..day_count * liars.size {
    is_sunday = one / liars.size == day_count - 1
    chance = liars[one % liars.size].treachery * if is_sunday { 2.0 } else { 1.0 }
    expect (F64(weeks.count(week => week[one])) / F64(weeks.size) - chance).abs() < 0.05
    for other in 0..one {
      expect are_independent(weeks.map(week => (week[one], week[other])))
    }
  }
}

// Something that may happen today, with the chance that the forecast and the help give it.
data Bet { on: Text, chance: F64, won: Bool }

fn Game.bets(self) -> List<Bet> {
  forecast = @forecast()
  came = @weather()
  extra = came.appetite - forecast.appetite
  [
    Bet { on: "a change of air", chance: 0.25, won: came.air != forecast.air },
    Bet { on: "hungrier birds", chance: 20.0 / 41.0, won: extra > 0 },
    Bet { on: "birds near either limit", chance: 20.0 / 41.0, won: extra.abs() > 10 },
  ]
    + hours.map(hour => Bet {
      on: "a dry {hour + 1}pm",
      chance: forecast.sky.dry_chance(hour),
      won: not came.is_raining(hour),
    })
}

// What a player can see this morning, and might read the weather from.
fn Game.clues(self) -> List<Text> {
  today = @forecast()
  [
    "day {@ledger.today()}",
    "{today.sky} sky",
    "appetite {today.appetite}",
    "{today.air} air after an outlook of {@outlook(@ledger.today()).air}",
    "colony {@shuffled_colonies(:speaking_order)[0]} speaks first",
  ] + @days_ahead().first_items(1).map(next => "{next.air} and {next.sky} tomorrow")
}

// How many more bets were won than their chances said, and the variance that luck would give that.
data Winnings { excess: F64 = 0.0, variance: F64 = 0.0 }

test "nothing that the morning shows gives better odds on the weather than the forecast states" {
  set_time_limit(120s)
  var winnings = Map<Text, Winnings>()
  for seed in 0..2000 {
    var game = Game.new(u64(seed)), yesterday = List<Text>()
    while not game.ledger.is_over() {
      bets = game.bets()
      for clue in game.clues() + yesterday {
        for bet in bets {
          edit sum = winnings.get_or_insert("{bet.on}, given {clue}", Winnings {})
          sum.excess += (if bet.won { 1.0 } else { 0.0 }) - bet.chance
          sum.variance += bet.chance * (1.0 - bet.chance)
        }
      }

      yesterday = bets.filter(bet => bet.won).map(bet => "{bet.on} yesterday")
      game.skip_day()
    }
  }

  // There are some 450 sums, so luck is allowed 4.5 standard deviations.
  expect winnings.filter((_, sum) => sum.excess.abs() > 4.5 * sum.variance.sqrt()).keys() == []
}
