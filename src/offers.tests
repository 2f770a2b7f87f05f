// Tries every offer in many weeks, against a plain reckoning of what the rival should do.
import ./basics { Hour, hour_count, hours }
import ./samples { spoken, word_breaking_plan }

test "a rival weighs a plot by just the promises whose hours it and the player both heard" {
  game = Game.new(77)
  partner = game.rival_who_is(:eager)
  plot = Pact { partner, hour: 1 }
  var words = spoken([:fly(60, 0); colony_count])
  expect game.answer(words, plot) == :agrees(plot)

  // Going late only pays if the others feed the birds first.
  listener = each(player, partner)
  for other in colonies[1..].filter(rival => rival != partner) {
    words[other].hidden_from[listener] = true
  }

  expect game.answer(words, plot) == :refuses(partner)
}

// Plays 100 weeks, and on each day tries every offer that the player could make. `check` gets the
// morning's game, the offer, and the day as it goes without and with it.
fn for_each_offer(check: fn(Game, Pact, Report, Report)) {
  for seed in 0..100 {
    var game = Game.new(u64(seed)), rng = random.new(seed)
    while not game.ledger.is_over() {
      promise = Promise.fly(40, Hour(rng.below(3)))
      plan: Plan = if rng.chance(0.85) { promise.plan() } else { word_breaking_plan }
      morning = copy game
      without = game.play_day(promise, plan)
      for partner in colonies[1..].filter(rival => pacts.can_ask(without.words, rival)) {
        for hour in hours {
          var twin = copy morning
          offer = Pact { partner, hour }
          check(morning, offer, without, twin.play_day(promise, plan, offer))
        }
      }
    }
  }
}

test "an offer changes the releases of a rival that agrees and isn't sly, and nothing else" {
  set_time_limit(120s)
  var moved = Set<Temperament>(), sly_moves_promised = 0
  for_each_offer((game, offer, without, report) => {
    temperament = game.temperament(offer.partner)
    var expected = without.plans
    if report.answer is some(:agrees(_)) {
      var agreed: Plan = [0; hour_count]
      agreed[offer.hour] = without.words[offer.partner].promise.plan().sum()
      if temperament is not :sly {
        if agreed != expected[offer.partner] { moved.add(temperament) }
        expected[offer.partner] = agreed
      } else if agreed != expected[offer.partner] {
        sly_moves_promised += 1
      }
    }

    expect report.plans == expected
    expect report.words == without.words and report.weather == without.weather
    if temperament is :steady {
      expect promises.kept_word(report.words, offer.partner, report.plans[offer.partner])
    }
  })

  expect moved.size == 3 and sly_moves_promised >= 100
}

// The partner's nests by the forecast, from the promises whose hours both sides heard. With
// `is_plotted`, both sides go at the pact's hour instead.
fn nests_reckoned(game: Game, words: Words, offer: Pact, is_plotted: Bool) -> Int {
  var plans: Plans = [[0; hour_count]; colony_count]
  for colony, word in words {
    :fly(ants, hour) = word.promise else continue
    if is_plotted and (colony == player or colony == offer.partner) {
      plans[colony][offer.hour] = ants
    } else if not word.hidden_from[player] and not word.hidden_from[offer.partner] {
      plans[colony][hour] = ants
    }
  }

  forecast = game.forecast()
  dry_day = Weather { air: forecast.air, rain_from: none, appetite: forecast.appetite }
  afternoon.fly(plans, dry_day, [0; colony_count]).nests.sum(counts => counts[offer.partner])
}

// The answer that the rules call for, worked out without the rivals' code.
fn answer_due(game: Game, words: Words, offer: Pact) -> Answer {
  own_hour = words[offer.partner].promise.hour() else panic("it promised a flight")
  temperament = game.temperament(offer.partner)
  if offer.hour == own_hour { return :agrees(offer) }
  if temperament is :steady { return :will_tell(offer.partner) }
  if temperament is :wary and game.trust.levels[offer.partner][player] < 3 {
    return :refuses(offer.partner)
  }

  sky = game.forecast().sky
  plotted = F64(nests_reckoned(game, words, offer, true)) * sky.dry_chance(offer.hour)
  honest = F64(nests_reckoned(game, words, offer, false)) * sky.dry_chance(own_hour)
  if plotted > honest + 1e-9 { :agrees(offer) } else { :refuses(offer.partner) }
}

test "every answer is the one that a plain reckoning gives, on days with whispers too" {
  set_time_limit(120s)
  var kept_from_player = 0, kept_from_partner = 0, kept_by_player = 0
  for_each_offer((game, offer, _, report) => {
    words = report.words
    expect report.answer == answer_due(game, words, offer)

    if words.any(word => word.heard_by(player) is :whisper(_)) { kept_from_player += 1 }
    if words[1..].any(word => word.heard_by(offer.partner) is :whisper(_)) {
      kept_from_partner += 1
    }

    if words[player].hidden_from[offer.partner] { kept_by_player += 1 }
  })

  expect kept_from_player >= 100 and kept_from_partner >= 100 and kept_by_player >= 100
}
