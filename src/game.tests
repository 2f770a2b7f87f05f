import random
import ./basics { Hour, Plan, Rival, colonies, colony_count, day_count, hour_count, hours }
import ./pacts { Pact }
import ./promises { Promise }
import ./samples { spoken, word_breaking_plan }

// One day's choices. Whatever is beyond the ants that are ready is cut off.
data Move { promise: Promise, wanted: Plan }

fn Move.plan(self, game: Game) -> Plan {
  var plan = copy @wanted, left = game.ledger.ready(player)
  for edit ants in plan {
    ants = min(ants, left)
    left -= ants
  }

  plan
}

test "the week's reports add up to the accounts, whatever the player does" (
  seed: u64,
  moves: [Move; day_count],
) {
  var game = Game.new(seed), eaten = 0, nests = 0
  for move in moves {
    forecast = game.forecast()
    report = game.play_day(move.promise, move.plan(game))
    meal = report.afternoon.eaten.sum(counts => counts.sum())
    expect meal <= forecast.appetite + 20
    eaten += meal
    nests += report.afternoon.nests.sum(counts => counts.sum())
  }

  expect game.ledger.is_over()
  expect game.ledger.broods.sum(brood => brood.eaten) == eaten
  expect game.ledger.broods.sum(brood => brood.nests) == nests
}

test "the player's releases change neither the rivals' nor the weather" (
  seed: u64,
  monday: Move,
  tuesday: Move,
) {
  var game = Game.new(seed)
  _ = game.play_day(monday.promise, monday.plan(game))
  var twin = copy game
  report = game.play_day(tuesday.promise, tuesday.plan(game))
  other = twin.play_day(tuesday.promise, [0; hour_count])
  expect report.plans[1..] == other.plans[1..]
  expect report.weather == other.weather
}

test "what was said before the player's turn stays said" (seed: u64, promise: Promise) {
  game = Game.new(seed)
  words = game.meeting(promise)
  earlier = colonies.sorted_by(colony => words[colony].turn).first_items(words[player].turn)
  expect game.opening().calls
    == earlier.map(speaker => Call { speaker, heard: words[speaker].heard_by(player) })

  stopped = game.take_turns(none)
  for colony in colonies {
    expect stopped[colony] == if earlier.has(colony) { words[colony] } else { blank }
  }
}

test "the weather that comes is one that the morning's forecast allowed" (seed: u64) {
  var game = Game.new(seed)
  while not game.ledger.is_over() {
    forecast = game.forecast()
    ahead = game.days_ahead()
    came = game.play_day(:stay_home, [0; hour_count]).weather
    expect (came.appetite - forecast.appetite).abs() <= 20
    expect (Int(came.air) - Int(forecast.air)).abs() <= 1
    if ahead.first() is some(tomorrow) {
      expect game.forecast().sky == tomorrow.sky
      expect (Int(game.forecast().air) - Int(tomorrow.air)).abs() <= 1
      expect game.days_ahead() == ahead[1..]
    }
  }
}

test "no two draws of a week share their dice" (seed: u64) {
  var firsts = Set<u64>()
  for draw in Draw.all {
    for day in 0..day_count {
      for colony in colonies {
        var rng = Game.new(seed).dice(draw, day, colony)
        firsts.add(rng.next())
      }
    }
  }

  expect firsts.size == Draw.all.size * day_count * colony_count
}

test "each temperament is dealt once" (seed: u64) {
  game = Game.new(seed)
  expect colonies[1..].map(rival => Int(game.temperament(rival))).sorted() == [0, 1, 2, 3]
}

test "the steady rival never breaks its word, whatever is whispered around it" {
  set_time_limit(120s)
  var days_in_the_dark = 0
  for seed in 0..300 {
    var game = Game.new(u64(seed)), rng = random.new(seed)
    steady = game.rival_who_is(:steady)
    while not game.ledger.is_over() {
      promise = Promise.fly(20, Hour(rng.below(hour_count)))
      report =
        game.play_day(promise, if rng.chance(0.7) { promise.plan() } else { word_breaking_plan })
      expect promises.kept_word(report.words, steady, report.plans[steady])
      if report.words.any(word => word.heard_by(steady) is :whisper(_)) { days_in_the_dark += 1 }
    }
  }

  expect days_in_the_dark >= 50
}

test "no rival's temperament can be told from its seat" {
  var counts = [[0; 4]; 4]
  for seed in 0..2000 {
    for rival in colonies[1..] {
      counts[rival - 1][Int(Game.new(u64(seed)).temperament(rival))] += 1
    }
  }

  expect counts.all(row => row.all(count => is_about(count, 500)))
}

test "in play, the rain comes and the air turns as often as the forecast and the help say" {
  days = 4000
  var dry = 0, dry_forecast = 0.0, air_turned = 0
  for seed in 0..days {
    game = Game.new(u64(seed))
    dry_forecast += game.forecast().sky.dry_chance(hour_count - 1)
    if game.weather().rain_from is none { dry += 1 }
    if game.weather().air != game.forecast().air { air_turned += 1 }
  }

  expect (F64(dry) - dry_forecast).abs() < 0.03 * F64(days)
  expect is_about(air_turned, days / 4)
}

test "the lots and the order of speaking favor no colony" {
  draw = each(Draw.lots, Draw.speaking_order)
  var counts = [[0; colony_count]; colony_count]
  for seed in 0..5000 {
    for at, value in Game.new(u64(seed)).shuffled_colonies(draw) { counts[at][value] += 1 }
  }

  expect counts.all(row => row.all(count => 900 < count < 1100))
}

// Five equal flights, of which the birds eat one ant. Returns the colony that loses it.
fn loser_of_tie(game: Game) -> Colony {
  lost = losses.share([10; colony_count], 1, game.lots())
  colonies.first_where(colony => lost[colony] == 1) else panic("one ant was eaten")
}

fn is_about(count: Int, expected: Int) -> Bool { (count - expected).abs() < expected / 5 }

test "on every day, each colony is as likely to lose a tie or speak first, whoever did the day before" {
  set_time_limit(120s)
  weeks = 1000
  var losers = [[0; colony_count]; day_count], openers = copy losers
  var same_loser = 0, same_opener = 0, opener_loses = 0
  for seed in 0..weeks {
    var game = Game.new(u64(seed)), last_loser: Colony? = none, last_opener: Colony? = none
    for day in 0..day_count {
      loser = loser_of_tie(game)
      words = game.play_day(:stay_home, [0; hour_count]).words
      opener = colonies.min_by(colony => words[colony].turn) else panic("there are five colonies")
      losers[day][loser] += 1
      openers[day][opener] += 1
      if last_loser == loser { same_loser += 1 }
      if last_opener == opener { same_opener += 1 }
      if opener == loser { opener_loses += 1 }
      last_loser = loser
      last_opener = opener
    }
  }

  one_in_five = weeks / colony_count
  expect losers.all(day => day.all(count => is_about(count, one_in_five)))
  expect openers.all(day => day.all(count => is_about(count, one_in_five)))
  expect is_about(same_loser, (day_count - 1) * one_in_five)
  expect is_about(same_opener, (day_count - 1) * one_in_five)
  expect is_about(opener_loses, day_count * one_in_five)
}

// Whether two things happen together about as often as they would by chance. Each trial says which
// of them happened. It allows 4.5 standard deviations, as a test may compare hundreds of pairs.
fn are_independent(trials: [(Bool, Bool)]) -> Bool {
  size = F64(trials.size)
  first = F64(trials.count(trial => trial.0)) / size
  second = F64(trials.count(trial => trial.1)) / size
  both = F64(trials.count(trial => trial.0 and trial.1)) / size
  deviation = (first * (1.0 - first) * second * (1.0 - second) / size).sqrt()
  (both - first * second).abs() <= 4.5 * deviation
}

// Moves on to the next morning, with no ant flown and no opinion changed.
fn Game.skip_day(edit self) {
  _ = @ledger.fly([[0; hour_count]; colony_count], @weather(), @lots())
}

// Whether the rival goes an hour after 30 that it promised beside four flights of 60. That pays
// under any forecast, so only its luck decides.
fn Game.would_betray(self, temperament: Temperament) -> Bool {
  rival = @rival_who_is(temperament)
  words = spoken(per_colony(colony => Promise.fly(if colony == rival { 30 } else { 60 }, 0)))
  @rival_plan(rival, words)[1] > 0
}

test "a rival's betrayal says nothing about another's, or about its own on another day" {
  set_time_limit(120s)
  liars = [Temperament.eager, :wary, :sly]
  weeks = List.filled_by(1000, seed => {
    var game = Game.new(u64(seed)), betrayals = List<Bool>()
    while not game.ledger.is_over() {
      for liar in liars { betrayals.push(game.would_betray(liar)) }
      game.skip_day()
    }

    betrayals
  })

  for one in 0..day_count * liars.size {
    is_sunday = one / liars.size == day_count - 1
    chance = liars[one % liars.size].treachery * if is_sunday { 2.0 } else { 1.0 }
    expect (F64(weeks.count(week => week[one])) / F64(weeks.size) - chance).abs() < 0.05
    for other in 0..one {
      expect are_independent(weeks.map(week => (week[one], week[other])))
    }
  }
}

// Something that may happen today, with the chance that the forecast and the help give it.
data Bet { on: Text, chance: F64, won: Bool }

fn Game.bets(self) -> List<Bet> {
  forecast = @forecast()
  came = @weather()
  extra = came.appetite - forecast.appetite
  [
    Bet { on: "a change of air", chance: 0.25, won: came.air != forecast.air },
    Bet { on: "hungrier birds", chance: 20.0 / 41.0, won: extra > 0 },
    Bet { on: "birds near either limit", chance: 20.0 / 41.0, won: extra.abs() > 10 },
  ]
    + hours.map(hour => Bet {
      on: "a dry {hour + 1}pm",
      chance: forecast.sky.dry_chance(hour),
      won: not came.is_raining(hour),
    })
}

// What a player can see this morning, and might read the weather from.
fn Game.clues(self) -> List<Text> {
  today = @forecast()
  [
    "day {@ledger.today()}",
    "{today.sky} sky",
    "appetite {today.appetite}",
    "{today.air} air after an outlook of {@outlook(@ledger.today()).air}",
    "colony {@shuffled_colonies(:speaking_order)[0]} speaks first",
  ] + @days_ahead().first_items(1).map(next => "{next.air} and {next.sky} tomorrow")
}

// How many more bets were won than their chances said, and the variance that luck would give that.
data Winnings { excess: F64 = 0.0, variance: F64 = 0.0 }

test "nothing that the morning shows gives better odds on the weather than the forecast states" {
  set_time_limit(120s)
  var winnings = Map<Text, Winnings>()
  for seed in 0..2000 {
    var game = Game.new(u64(seed)), yesterday = List<Text>()
    while not game.ledger.is_over() {
      bets = game.bets()
      for clue in game.clues() + yesterday {
        for bet in bets {
          edit sum = winnings.get_or_insert("{bet.on}, given {clue}", Winnings {})
          sum.excess += (if bet.won { 1.0 } else { 0.0 }) - bet.chance
          sum.variance += bet.chance * (1.0 - bet.chance)
        }
      }

      yesterday = bets.filter(bet => bet.won).map(bet => "{bet.on} yesterday")
      game.skip_day()
    }
  }

  // There are some 450 sums, so luck is allowed 4.5 standard deviations.
  expect winnings.filter((_, sum) => sum.excess.abs() > 4.5 * sum.variance.sqrt()).keys() == []
}

test "a rival that's shunned hears how many will fly, but not when" {
  var words: Words = [blank; colony_count]
  words[player] = Word {
    promise: :fly(50, 2),
    turn: 0,
    hidden_from: [false, false, false, true, false],
  }

  expect Game.new(1).view(2, words, :promise).calls
    == [Call { speaker: player, heard: :fly(50, 2) }]
  expect Game.new(1).view(3, words, :promise).calls
    == [Call { speaker: player, heard: :whisper(50) }]
}

// A Monday on which the colonies of each side are friends, and some have a grudge against others.
fn game_with_sides(seed: u64, sides: [Int; colony_count], edit rng: random.Rng) -> Game {
  var game = Game.new(seed)
  for a in colonies {
    for b in colonies.filter(other => other != a) {
      if sides[a] == sides[b] {
        game.trust.levels[a][b] = 3
      } else if rng.chance(0.15) {
        game.trust.levels[a][b] = -1
      }
    }
  }

  game
}

test "one who joins a whispered hour tells all of its circle, and keeps the secret from the rest" {
  set_time_limit(120s)
  var rng = random.new(0), told = 0, kept = 0
  for seed in 0..1000 {
    var sides = [0; colony_count]
    for edit side in sides { side = rng.below(3) }
    words = game_with_sides(u64(seed), sides, edit rng).meeting(:fly(40, Hour(rng.below(2))))
    for speaker, word in words {
      hour = word.promise.hour() else continue
      joined = words.filter(
        call => call.turn < word.turn and call.heard_by(speaker) is :fly(_, at) and at == hour
      )
      for listener in colonies {
        was_secret = joined.any(call => call.heard_by(listener) is :whisper(_))
        if sides[listener] == sides[speaker] {
          expect word.heard_by(listener) is :fly(_, _)
          if was_secret { told += 1 }
        } else if was_secret {
          expect word.heard_by(listener) is :whisper(_)
          kept += 1
        }
      }
    }
  }

  expect told >= 100 and kept >= 100
}

test "a colony that joins a whispered hour keeps the secret" {
  var words: Words = [blank; colony_count]
  words[1] = Word { promise: :fly(50, 2), turn: 0, hidden_from: [true, false, false, false, false] }

  expect Game.new(1).kept_in_dark(2, :fly(40, 2), words) == [true, false, false, false, false]
  expect Game.new(1).kept_in_dark(2, :fly(40, 4), words) == [false; colony_count]
}

fn Game.rival_who_is(self, temperament: Temperament) -> Rival {
  colonies[1..].first_where(rival => @temperament(rival) == temperament)
    else panic("each temperament is dealt")
}

test "a rival weighs a plot by just the promises whose hours it and the player both heard" {
  game = Game.new(77)
  partner = game.rival_who_is(:eager)
  plot = Pact { partner, hour: 1 }
  var words = spoken([:fly(60, 0); colony_count])
  expect game.answer(words, plot) == :agrees(plot)

  // Going late only pays if the others feed the birds first.
  listener = each(player, partner)
  for other in colonies[1..].filter(rival => rival != partner) {
    words[other].hidden_from[listener] = true
  }

  expect game.answer(words, plot) == :refuses(partner)
}

// Plays 100 weeks, and on each day tries every offer that the player could make. `check` gets the
// morning's game, the offer, and the day as it goes without and with it.
fn for_each_offer(check: fn(Game, Pact, Report, Report)) {
  for seed in 0..100 {
    var game = Game.new(u64(seed)), rng = random.new(seed)
    while not game.ledger.is_over() {
      promise = Promise.fly(40, Hour(rng.below(3)))
      plan: Plan = if rng.chance(0.85) { promise.plan() } else { word_breaking_plan }
      morning = copy game
      without = game.play_day(promise, plan)
      for partner in colonies[1..].filter(rival => pacts.can_ask(without.words, rival)) {
        for hour in hours {
          var twin = copy morning
          offer = Pact { partner, hour }
          check(morning, offer, without, twin.play_day(promise, plan, offer))
        }
      }
    }
  }
}

test "an offer changes the releases of a rival that agrees and isn't sly, and nothing else" {
  set_time_limit(120s)
  var moved = Set<Temperament>(), sly_moves_promised = 0
  for_each_offer((game, offer, without, report) => {
    temperament = game.temperament(offer.partner)
    var expected = without.plans
    if report.answer is some(:agrees(_)) {
      var agreed: Plan = [0; hour_count]
      agreed[offer.hour] = without.words[offer.partner].promise.plan().sum()
      if temperament is not :sly {
        if agreed != expected[offer.partner] { moved.add(temperament) }
        expected[offer.partner] = agreed
      } else if agreed != expected[offer.partner] {
        sly_moves_promised += 1
      }
    }

    expect report.plans == expected
    expect report.words == without.words and report.weather == without.weather
    if temperament is :steady {
      expect promises.kept_word(report.words, offer.partner, report.plans[offer.partner])
    }
  })

  expect moved.size == 3 and sly_moves_promised >= 100
}

// The partner's nests by the forecast, from the promises whose hours both sides heard. With
// `is_plotted`, both sides go at the pact's hour instead.
fn nests_reckoned(game: Game, words: Words, offer: Pact, is_plotted: Bool) -> Int {
  var plans: Plans = [[0; hour_count]; colony_count]
  for colony, word in words {
    :fly(ants, hour) = word.promise else continue
    if is_plotted and (colony == player or colony == offer.partner) {
      plans[colony][offer.hour] = ants
    } else if not word.hidden_from[player] and not word.hidden_from[offer.partner] {
      plans[colony][hour] = ants
    }
  }

  forecast = game.forecast()
  dry_day = Weather { air: forecast.air, rain_from: none, appetite: forecast.appetite }
  afternoon.fly(plans, dry_day, [0; colony_count]).nests.sum(counts => counts[offer.partner])
}

// The answer that the rules call for, worked out without the rivals' code.
fn answer_due(game: Game, words: Words, offer: Pact) -> Answer {
  own_hour = words[offer.partner].promise.hour() else panic("it promised a flight")
  temperament = game.temperament(offer.partner)
  if offer.hour == own_hour { return :agrees(offer) }
  if temperament is :steady { return :will_tell(offer.partner) }
  if temperament is :wary and game.trust.levels[offer.partner][player] < 3 {
    return :refuses(offer.partner)
  }

  sky = game.forecast().sky
  plotted = F64(nests_reckoned(game, words, offer, true)) * sky.dry_chance(offer.hour)
  honest = F64(nests_reckoned(game, words, offer, false)) * sky.dry_chance(own_hour)
  if plotted > honest + 1e-9 { :agrees(offer) } else { :refuses(offer.partner) }
}

test "every answer is the one that a plain reckoning gives, on days with whispers too" {
  set_time_limit(120s)
  var kept_from_player = 0, kept_from_partner = 0, kept_by_player = 0
  for_each_offer((game, offer, _, report) => {
    words = report.words
    expect report.answer == answer_due(game, words, offer)

    if words.any(word => word.heard_by(player) is :whisper(_)) { kept_from_player += 1 }
    if words[1..].any(word => word.heard_by(offer.partner) is :whisper(_)) {
      kept_from_partner += 1
    }

    if words[player].hidden_from[offer.partner] { kept_by_player += 1 }
  })

  expect kept_from_player >= 100 and kept_from_partner >= 100 and kept_by_player >= 100
}
