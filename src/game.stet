// A week's game, and how a day of it is played. The rest is in parts, and not in modules of their
// own, so that the seed and the weather that will come stay private.
part dice, meeting, offers, views, whispers

import random
import ./afternoon { Afternoon }
import ./basics {
  Colony, Day, Lots, Plan, Plans, colonies, colony_count, day_count, per_colony, player,
}
import ./ledger { Ledger }
import ./losses
import ./pacts { Answer, Pact }
import ./promises { Heard, Promise, Word, Words }
import ./rivals { Call, Temperament, View }
import ./trust { Trust }
import ./weather { Forecast, Outlook, Weather }

pub type Game { seed: u64, pub readonly ledger: Ledger, pub readonly trust: Trust }

// All that's revealed in the evening.
pub data Report {
  words: Words,
  answer: Answer?,
  plans: Plans,
  weather: Weather,
  afternoon: Afternoon,
}

pub fn Game.new(seed: u64) -> Game { Game { seed, ledger: Ledger.new(), trust: Trust.new() } }

// A rival's releases follow from the morning alone. Nobody's releases are among the arguments.
fn Game.rival_plan(self, rival: Colony, words: Words) -> Plan {
  claim result.sum() <= words[rival].promise.plan().sum()
  claim never uses Game.weather
  claim never uses Forecast.draw_weather

  var rng = @dice(:plan, @ledger.today(), rival)
  view = @view(rival, words, :release)
  @temperament(rival).release(view, words[rival].promise, edit rng)
}

// Takes the player's promise, releases and any offer, and only then reveals the others' releases.
pub fn Game.play_day(edit self, promise: Promise, plan: Plan, offer: Pact? = none) -> Report {
  require not @ledger.is_over(), plan.sum() <= @ledger.ready(player)
  claim result.plans[player] == plan and result.words[player].promise == promise
  claim result.words == (old self).meeting(promise)
  claim match offer {
    some(pact) => result.answer == (old self).answer(result.words, pact)
    none => result.answer is none
  }

  // A rival that agreed releases just as agreed, unless it's the sly one.
  claim every rival in 1..colony_count {
    result.plans[rival]
      == if result.answer is some(:agrees(pact))
          and pact.partner == rival
          and (old self).temperament(rival) is not :sly {
            pact.side(result.words[rival].promise).plan()
          } else {
            (old self).rival_plan(rival, result.words)
          }
  }

  // An offer is a secret from the rivals who weren't asked.
  claim every rival in 1..colony_count {
    if offer?.partner != rival {
      result.plans[rival] == (old self).rival_plan(rival, result.words)
    }
  }

  // The afternoon that's reported is the one that those releases make.
  claim result.afternoon == afternoon.fly(result.plans, result.weather, (old self).lots())

  // The weather and the birds were settled before the player chose.
  claim result.weather == (old self).weather() and @seed == old @seed

  // The accounts and the opinions change by the day that's reported.
  claim @ledger.is_day_after(old @ledger, result.afternoon)
  claim @trust == (old @trust).after(result.words, result.plans, result.answer)

  words = @meeting(promise)
  var plans: Plans = [plan; colony_count]
  for rival in 1..colony_count { plans[rival] = @rival_plan(rival, words) }

  answer = offer.map(pact => @answer(words, pact))
  if answer is some(:agrees(pact)) and @temperament(pact.partner) is not :sly {
    plans[pact.partner] = pact.side(words[pact.partner].promise).plan()
  }

  todays_weather = @weather()
  flight = @ledger.fly(plans, todays_weather, @lots())
  @trust = @trust.after(words, plans, answer)
  Report { words, answer, plans, weather: todays_weather, afternoon: flight }
}
