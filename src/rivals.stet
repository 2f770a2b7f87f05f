// How a computer colony decides. It gets only a View, which holds what a player could know too.
import random
import ./afternoon
import ./basics { Ants, Colony, Hour, Plan, Plans, colony_count, hour_count, hours, player }
import ./pacts { Answer, Pact }
import ./promises { Heard, Promise, Promised }
import ./trust { Trust, circle_level, serious_flight }
import ./weather { Forecast, Outlook, Weather }

// `haste` is added to its wish to fly. `treachery` is the chance that it goes an hour late when
// that would pay, and `spite` is added to the chance if it distrusts a colony that promised its
// hour.
pub table Temperament | haste: Int | treachery: F64 | spite: F64 {
  steady              | 0          | 0.0            | 0.0
  eager               | 5          | 0.2            | 0.1
  wary                | -2         | 0.05           | 0.6
  sly                 | 0          | 0.4            | 0.3
}

// A colony's wish to fly is counted in points. One is worth a nest for each hundred ants that mate.
const wish_to_fly = -6      // Below this it stays home. It's negative, since a later day is unsure.
const wish_to_send_all = 6  // Below this it holds some ants back for a better day.
const mood_swing = 4        // Luck moves the wish by up to this, so that colonies don't act as one.

// Company adds to the wish, but only so far, or a crowd would draw it out on any day.
const company_per_point = 15
const max_company_points = 12

// What it takes off if it has only whispers to go by, and would be guessing at their hour.
const guessing_cost = 10

// Birds that want more than the average take from the wish, and those that want less add to it.
const average_appetite = 100
const appetite_per_point = 10

// A flight that holds ants back is rounded down to a multiple of this, as a person would round it.
const round_number = 5

pub data Call { speaker: Colony, heard: Heard }

pub data View {
  me: Colony,
  ready: Ants,
  forecast: Forecast,
  days_ahead: List<Outlook>,
  trust: Trust,
  calls: List<Call>,  // What the other colonies have said so far today.
}

fn View.distrusts(self, colony: Colony) -> Bool { @trust.levels[@me][colony] < 0 }

fn View.speakers_to_come(self) -> Int { colony_count - 1 - @calls.size }

fn View.is_last_day(self) -> Bool { @days_ahead.is_empty() }

fn View.heard_whispers(self) -> Bool { @calls.any(call => call.heard is :whisper(_)) }

// How many ants we count on at this hour. Our own circle's count double, so that we favor its call.
// Those of a colony that we distrust count a tenth, since they may well not come.
fn View.company_at(self, hour: Hour) -> Int {
  circle = @trust.circle_of(@me)
  @calls.sum(call => {
    :fly(ants, promised_hour) = call.heard else return 0
    if promised_hour != hour { return 0 }
    if circle.has(call.speaker) {
      2 * ants
    } else if @distrusts(call.speaker) {
      ants / 10
    } else {
      ants
    }
  })
}

// The announced hour that's best to join, if any is worth it.
fn View.hour_to_join(self) -> Hour? {
  hour = try hours.max_by(at => F64(@company_at(at)) * @forecast.sky.dry_chance(at))
  if @company_at(hour) == 0 { return none }

  // With others still to speak, a call of our own can do better than a thin or rainy one.
  is_poor = @company_at(hour) < serious_flight or @forecast.sky.dry_chance(hour) < 0.5
  if is_poor and @speakers_to_come() >= 2 { none } else { hour }
}

// Picks an hour that's likely to be dry, hard to guess, and away from those we distrust.
fn View.draw_hour(self, edit rng: random.Rng) -> Hour {
  // Raising each hour's chance of being dry to this power favors the early hours, without ruling
  // any out. Rain matters far more on the last day, when ants that are rained off can't try again.
  fear_of_rain = if @is_last_day() { 6 } else { 2 }
  weights = hours.map(hour => {
    is_near_foe = @calls.any(call => {
      @distrusts(call.speaker) and call.heard is :fly(_, theirs) and (theirs - hour).abs() <= 1
    })

    dry = @forecast.sky.dry_chance(hour).powi(fear_of_rain)

    // A foe nearby could mate with our ants, or let them feed the birds, so we seldom go there.
    if is_near_foe { dry / 5.0 } else { dry }
  })

  rng.weighted(weights) else panic("every hour has some chance of being dry")
}

// What a later day promises, in points. Rain may spoil it, so it's marked down by half of its sky's
// hourly chance of rain: 1 point if it's clear, and 8 if it's stormy.
fn prospect(day: Outlook) -> Int { day.air.nest_percent - day.sky.rain_percent / 2 }

// How much better today looks than the best day ahead, in points. Today's sky isn't held against
// it, since trying is free: ants that are rained off still wait for that day.
fn View.advantage(self) -> Int {
  best_ahead = @days_ahead.map(day => prospect(day)).max() else 0
  hunger = (@forecast.appetite - average_appetite) / appetite_per_point
  @forecast.air.nest_percent - hunger - best_ahead
}

// The points that the meeting adds to the wish, given the hour that we'd join.
fn View.pull(self, joined: Hour?) -> Int {
  if joined is some(hour) {
    return min(@company_at(hour) / company_per_point, max_company_points)
  }

  if @heard_whispers() { -guessing_cost } else { 0 }
}

// How many ants this wish sends. On the last day there's nothing to save them for.
fn View.ants_to_send(self, wish: Int) -> Ants {
  if @is_last_day() or wish >= wish_to_send_all { return @ready }
  if wish < wish_to_fly { return 0 }

  two_thirds = @ready * 2 / 3
  two_thirds - two_thirds % round_number
}

pub fn Temperament.announce(self, view: View, edit rng: random.Rng) -> Promise {
  claim if result is :fly(ants, _) { ants <= view.ready }

  joined = view.hour_to_join()
  wish = view.advantage() + view.pull(joined) + @haste + rng.between(-mood_swing, mood_swing)
  ants = Promised.of(view.ants_to_send(wish)) else return :stay_home
  promise = Promise.fly(ants, joined else view.draw_hour(edit rng))
  if view.speakers_to_come() == 0 and view.is_wasted(promise) { :stay_home } else { promise }
}

// Whether this flight would do little but feed the birds, when the ants could wait for another day.
fn View.is_wasted(self, promise: Promise) -> Bool {
  if @heard_whispers() { return false }

  // A nest for ten ants is half of what the worst air gives. On the last day, any nest is worth it.
  nests = @expected_nests(promise.plan())
  if @is_last_day() { nests == 0.0 } else { nests < 0.1 * F64(promise.plan().sum()) }
}

// The nests that this plan would found if it stayed dry and everyone we heard kept their word.
fn View.expected_nests(self, plan: Plan) -> F64 {
  var plans: Plans = [[0; hour_count]; colony_count]
  for call in @calls {
    if call.heard is :fly(ants, hour) { plans[call.speaker][hour] = ants }
  }

  plans[@me] = plan
  expected = Weather { air: @forecast.air, rain_from: none, appetite: @forecast.appetite }
  F64(afternoon.colony_total(afternoon.fly(plans, expected, [0; colony_count]).nests, @me))
}

// What a flight is worth, for comparing it with another: its nests, weighted by the odds of no
// rain.
fn View.worth(self, ants: Promised, hour: Hour) -> F64 {
  @expected_nests(Promise.fly(ants, hour).plan()) * F64(@forecast.sky.dry_odds(hour))
}

// Chooses the secret releases, once everyone has spoken.
pub fn Temperament.release(self, view: View, promise: Promise, edit rng: random.Rng) -> Plan {
  claim result.sum() <= promise.plan().sum()

  :fly(ants, hour) = promise else return promise.plan()
  partners = view.calls.filter(call => call.heard is :fly(_, theirs) and theirs == hour)
  if partners.is_empty() and view.is_wasted(promise) { return Promise.stay_home.plan() }

  next_hour = Hour.of(hour + 1) else return promise.plan()
  late = Promise.fly(ants, next_hour).plan()
  pays = view.worth(ants, next_hour) > view.worth(ants, hour)

  // A good name is worth less as the week runs out.
  var chance = @treachery * if view.is_last_day() { 2.0 } else { 1.0 }
  if partners.any(call => view.distrusts(call.speaker)) { chance += @spite }
  if pays and rng.float() < chance { late } else { promise.plan() }
}

// Answers the player, who offers to bring `players_ants` to the pact's hour.
pub fn Temperament.answer(
  self,
  view: View,
  promise: Promise,
  offer: Pact,
  players_ants: Promised,
) -> Answer {
  :fly(ants, hour) = promise else panic("only a rival that promised a flight is asked")
  if offer.hour == hour { return :agrees(offer) }

  // Any other hour is a plot.
  is_willing = match self {
    :steady => false
    :wary => view.trust.levels[view.me][player] >= circle_level
    :eager | :sly => true
  }

  if is_willing and view.plot_pays(ants, hour, offer, players_ants) { return :agrees(offer) }
  if self is :steady { :will_tell(offer.partner) } else { :refuses(offer.partner) }
}

// Whether our ants would do better beside the player's at the plot's hour, than at our own hour
// with everyone keeping their word.
fn View.plot_pays(
  self,
  ants: Promised,
  own_hour: Hour,
  plot: Pact,
  players_ants: Promised,
) -> Bool {
  var plotted = copy self
  for edit call in plotted.calls {
    if call.speaker == player { call.heard = :fly(players_ants, plot.hour) }
  }

  plotted.worth(ants, plot.hour) > @worth(ants, own_hour)
}
