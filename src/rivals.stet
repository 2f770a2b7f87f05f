// How a computer colony decides. It gets only a View, which holds what a player could know too.
import random
import ./afternoon
import ./basics { Ants, Colony, Hour, Plan, Plans, colony_count, hour_count, hours, player }
import ./pacts { Answer, Pact }
import ./promises { Heard, Promise, Promised }
import ./trust { Trust, circle_level, serious_flight }
import ./weather { Forecast, Outlook, Weather }

// `haste` is added to its wish to fly. `treachery` is the chance that it goes an hour late when
// that would pay, and `spite` is added to the chance if it distrusts a colony that promised its
// hour.
pub table Temperament | haste: Int | treachery: F64 | spite: F64 {
  steady              | 0          | 0.0            | 0.0
  eager               | 5          | 0.2            | 0.1
  wary                | -2         | 0.05           | 0.6
  sly                 | 0          | 0.4            | 0.3
}

pub data Call { speaker: Colony, heard: Heard }

pub data View {
  me: Colony,
  ready: Ants,
  forecast: Forecast,
  days_ahead: List<Outlook>,
  trust: Trust,
  calls: List<Call>,  // What the other colonies have said so far today.
}

fn View.distrusts(self, colony: Colony) -> Bool { @trust.levels[@me][colony] < 0 }

fn View.speakers_to_come(self) -> Int { colony_count - 1 - @calls.size }

fn View.is_last_day(self) -> Bool { @days_ahead.is_empty() }

fn View.heard_whispers(self) -> Bool { @calls.any(call => call.heard is :whisper(_)) }

// How many ants we count on at this hour. The word of our own circle weighs most.
fn View.company_at(self, hour: Hour) -> Int {
  circle = @trust.circle_of(@me)
  @calls.sum(call => {
    :fly(ants, promised_hour) = call.heard else return 0
    if promised_hour != hour { return 0 }
    if circle.has(call.speaker) {
      2 * ants
    } else if @distrusts(call.speaker) {
      ants / 10
    } else {
      ants
    }
  })
}

// The announced hour that's best to join, if any is worth it.
fn View.hour_to_join(self) -> Hour? {
  hour = try hours.max_by(at => F64(@company_at(at)) * @forecast.sky.dry_chance(at))
  if @company_at(hour) == 0 { return none }

  // With others still to speak, a call of our own can do better than a thin or rainy one.
  is_poor = @company_at(hour) < serious_flight or @forecast.sky.dry_chance(hour) < 0.5
  if is_poor and @speakers_to_come() >= 2 { none } else { hour }
}

// Picks an hour that's likely to be dry, hard to guess, and away from those we distrust.
fn View.draw_hour(self, edit rng: random.Rng) -> Hour {
  weights = hours.map(hour => {
    is_near_foe = @calls.any(call => {
      @distrusts(call.speaker) and call.heard is :fly(_, theirs) and (theirs - hour).abs() <= 1
    })

    dry = @forecast.sky.dry_chance(hour).powi(if @is_last_day() { 6 } else { 2 })
    if is_near_foe { dry / 5.0 } else { dry }
  })

  rng.weighted(weights) else panic("every hour has some chance of being dry")
}

// How much better today looks than the best day ahead, in nests for each hundred ants.
fn View.advantage(self) -> Int {
  best_ahead = @days_ahead.map(day => day.air.nest_percent - day.sky.rain_percent / 2).max() else 0
  @forecast.air.nest_percent - best_ahead - (@forecast.appetite - 100) / 10
}

pub fn Temperament.announce(self, view: View, edit rng: random.Rng) -> Promise {
  claim if result is :fly(ants, _) { ants <= view.ready }

  joined = view.hour_to_join()
  pull = if joined is some(hour) {
    min(view.company_at(hour) / 15, 12)
  } else if view.heard_whispers() {
    -10  // We'd only be guessing at their hour.
  } else {
    0
  }

  wish = view.advantage() + pull + @haste + rng.between(-4, 4)
  if wish < -6 and not view.is_last_day() { return :stay_home }

  // On a middling day it holds some back for a better one.
  share = if wish >= 6 or view.is_last_day() { view.ready } else { view.ready * 2 / 3 / 5 * 5 }
  ants = Promised.of(share) else return :stay_home
  promise = Promise.fly(ants, joined else view.draw_hour(edit rng))
  if view.speakers_to_come() == 0 and view.is_wasted(promise) { :stay_home } else { promise }
}

// Whether this flight would do little but feed the birds, when the ants could wait for another day.
fn View.is_wasted(self, promise: Promise) -> Bool {
  if @heard_whispers() { return false }

  nests = @expected_nests(promise.plan())
  if @is_last_day() { nests == 0.0 } else { nests < 0.1 * F64(promise.plan().sum()) }
}

// The nests that this plan would found if it stayed dry and everyone we heard kept their word.
fn View.expected_nests(self, plan: Plan) -> F64 {
  var plans: Plans = [[0; hour_count]; colony_count]
  for call in @calls {
    if call.heard is :fly(ants, hour) { plans[call.speaker][hour] = ants }
  }

  plans[@me] = plan
  expected = Weather { air: @forecast.air, rain_from: none, appetite: @forecast.appetite }
  F64(afternoon.colony_total(afternoon.fly(plans, expected, [0; colony_count]).nests, @me))
}

// What a flight is worth, for comparing it with another: its nests, weighted by the odds of no
// rain.
fn View.worth(self, ants: Promised, hour: Hour) -> F64 {
  @expected_nests(Promise.fly(ants, hour).plan()) * F64(@forecast.sky.dry_odds(hour))
}

// Chooses the secret releases, once everyone has spoken.
pub fn Temperament.release(self, view: View, promise: Promise, edit rng: random.Rng) -> Plan {
  claim result.sum() <= promise.plan().sum()

  :fly(ants, hour) = promise else return promise.plan()
  partners = view.calls.filter(call => call.heard is :fly(_, theirs) and theirs == hour)
  if partners.is_empty() and view.is_wasted(promise) { return Promise.stay_home.plan() }

  next_hour = Hour.of(hour + 1) else return promise.plan()
  late = Promise.fly(ants, next_hour).plan()
  pays = view.worth(ants, next_hour) > view.worth(ants, hour)

  // A good name is worth less as the week runs out.
  var chance = @treachery * if view.is_last_day() { 2.0 } else { 1.0 }
  if partners.any(call => view.distrusts(call.speaker)) { chance += @spite }
  if pays and rng.float() < chance { late } else { promise.plan() }
}

// Answers the player, who offers to bring `players_ants` to the pact's hour.
pub fn Temperament.answer(
  self,
  view: View,
  promise: Promise,
  offer: Pact,
  players_ants: Promised,
) -> Answer {
  :fly(ants, hour) = promise else panic("only a rival that promised a flight is asked")
  if offer.hour == hour { return :agrees(offer) }

  is_willing = match self {
    :steady => return :will_tell(offer.partner)
    :wary => view.trust.levels[view.me][player] >= circle_level
    :eager | :sly => true
  }

  var plotted = copy view
  for edit call in plotted.calls {
    if call.speaker == player { call.heard = :fly(players_ants, offer.hour) }
  }

  pays = plotted.worth(ants, offer.hour) > view.worth(ants, hour)
  if is_willing and pays { :agrees(offer) } else { :refuses(offer.partner) }
}
