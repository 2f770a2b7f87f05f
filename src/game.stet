// A week's game. Everything random comes from the seed, so a seed and the player's choices replay
// it.
import random
import ./afternoon { Afternoon }
import ./basics {
  Colony, Day, Lots, Plan, Plans, colonies, colony_count, day_count, per_colony, player,
}
import ./ledger { Ledger }
import ./losses
import ./pacts { Answer, Pact }
import ./promises { Heard, Promise, Word, Words }
import ./rivals { Call, Temperament, View }
import ./trust { Trust }
import ./weather { Forecast, Outlook, Weather }

pub type Game { seed: u64, pub readonly ledger: Ledger, pub readonly trust: Trust }

// All that's revealed in the evening.
pub data Report {
  words: Words,
  answer: Answer?,
  plans: Plans,
  weather: Weather,
  afternoon: Afternoon,
}

// Each draw has a stream of its own, so that no choice can change the weather or another's dice.
type Draw = temperaments | outlook | forecast | weather | speaking_order | lots | promise | plan

fn Game.dice(self, draw: Draw, day: Day, colony: Colony = 0) -> random.Rng {
  random.stream(@seed, (Int(draw) * day_count + day) * colony_count + colony)
}

pub fn Game.new(seed: u64) -> Game { Game { seed, ledger: Ledger.new(), trust: Trust.new() } }

// The four rivals have one temperament each, dealt in secret.
pub fn Game.temperament(self, rival: Colony) -> Temperament {
  require rival != player

  var dealt = copy Temperament.all, rng = @dice(:temperaments, 0)
  rng.shuffle(edit dealt)
  dealt[rival - 1]
}

fn Game.outlook(self, day: Day) -> Outlook {
  var rng = @dice(:outlook, day)
  weather.draw_outlook(edit rng)
}

pub fn Game.days_ahead(self) -> List<Outlook> {
  tomorrow = @ledger.today() + 1
  List.filled_by(day_count - tomorrow, later => @outlook(tomorrow + later))
}

pub fn Game.forecast(self) -> Forecast {
  var rng = @dice(:forecast, @ledger.today())
  @outlook(@ledger.today()).draw_forecast(edit rng)
}

fn Game.weather(self) -> Weather {
  var rng = @dice(:weather, @ledger.today())
  @forecast().draw_weather(edit rng)
}

fn Game.shuffled_colonies(self, draw: Draw) -> [Colony; colony_count] {
  claim every colony in 0..colony_count { result.has(colony) }

  var order = copy colonies, rng = @dice(draw, @ledger.today())
  rng.shuffle(edit order)
  order
}

fn Game.lots(self) -> Lots {
  // No two colonies draw the same lot, so a tie is never left to their seats.
  claim losses.are_distinct(result)

  order = @shuffled_colonies(:lots)
  per_colony(colony => order[colony])
}

// The seed and the day settle the weather and the lots, however the week has gone.
pub proof fn luck_ignores_the_score(one: Game, other: Game) {
  require one.seed == other.seed, one.ledger.days_done == other.ledger.days_done
  require not one.ledger.is_over()
  claim one.weather() == other.weather() and one.lots() == other.lots()
}

// What a colony decides in a day.
pub type Decision = promise | answer | release

// Whether this colony's decision goes by what the speaker said.
fn Decision.heeds(self, words: Words, me: Colony, speaker: Colony) -> Bool {
  claim if self is :promise { result == (words[speaker].turn < words[me].turn) }
  claim if self is :release { result }

  match self {
    :promise => words[speaker].turn < words[me].turn

    // An answer that went by an hour that was kept from the player could give that hour away.
    :answer => words[speaker].heard_by(player) is not :whisper(_)
    :release => true
  }
}

// What this colony knows when it makes this decision.
pub fn Game.view(self, me: Colony, words: Words, decision: Decision) -> View {
  // It holds what this colony heard from those it heeds, all of that, and nothing else.
  claim every call in result.calls {
    call.speaker != me
      and decision.heeds(words, me, call.speaker)
      and call.heard == words[call.speaker].heard_by(me)
  }

  claim every other in 0..colony_count {
    if other != me and decision.heeds(words, me, other) {
      result.calls.any(call => call.speaker == other)
    }
  }

  // The rest is what the player's screen shows in the morning.
  claim result.me == me and result.ready == @ledger.ready(me) and result.trust == @trust
  claim result.forecast == @forecast() and result.days_ahead == @days_ahead()
  claim never uses Game.weather
  claim never uses Forecast.draw_weather

  View {
    me,
    ready: @ledger.ready(me),
    forecast: @forecast(),
    days_ahead: @days_ahead(),
    trust: @trust,
    calls: @calls(me, overheard(words, me, decision)),
  }
}

// Each announcement that the listener heeds, as it got it.
type Overheard = [Heard?; colony_count]

fn overheard(words: Words, listener: Colony, decision: Decision) -> Overheard {
  per_colony(speaker => {
    if decision.heeds(words, listener, speaker) { words[speaker].heard_by(listener) } else { none }
  })
}

// The others' announcements, in the order in which they were made.
fn Game.calls(self, me: Colony, heard: Overheard) -> List<Call> {
  others = @shuffled_colonies(:speaking_order).filter(speaker => speaker != me)
  others.filter_map(speaker => Call { speaker, heard: try heard[speaker] })
}

// This colony chose its promise from what it had heard before its turn, and whispered by the rules.
spec fn Game.spoke_in_turn(self, speaker: Colony, words: Words) -> Bool {
  word = words[speaker]
  (speaker == player or word.promise == @rival_promise(speaker, words))
    and word.hidden_from == @kept_in_dark(speaker, word.promise, words)
}

// Every member of a circle heard every other in full.
spec fn Game.is_open_within_circles(self, words: Words) -> Bool {
  every circle in @trust.circles() {
    every speaker in circle {
      every listener in circle { words[speaker].heard_by(listener) is not :whisper(_) }
    }
  }
}

// What the player knows when its turn comes.
pub fn Game.opening(self) -> View { @view(player, @take_turns(none), :promise) }

// What every colony says this morning, if the player promises this.
pub fn Game.meeting(self, players_promise: Promise) -> Words {
  claim result[player].promise == players_promise
  claim every colony in 0..colony_count { result[colony] == @take_turns(players_promise)[colony] }

  @take_turns(players_promise)
}

// Holds a colony's place until it speaks. Its turn is after all of theirs, so no promise heeds it.
const blank = Word { promise: :stay_home, turn: colony_count, hidden_from: [false; colony_count] }

// The colonies speak in turn. Without the player's promise, it stops at the player's turn.
fn Game.take_turns(self, players_promise: Promise?) -> Words {
  claim if players_promise is some(promise) { result[player].promise == promise }
  claim every speaker in 0..colony_count {
    if players_promise is not none or result[speaker].turn < result[player].turn {
      @spoke_in_turn(speaker, result)
    }
  }

  claim @is_open_within_circles(result)
  claim every rival in 1..colony_count {
    result[rival].promise.plan().sum() <= @ledger.ready(rival)
  }

  var words: Words = [blank; colony_count]
  order = @shuffled_colonies(:speaking_order)
  for turn, speaker in order {
    // Everyone who has spoken had an earlier turn, so a new word leaves their choices as they were.
    invariant every at in 0..colony_count {
      words[at] == blank or (0 <= words[at].turn < turn and order[words[at].turn] == at)
    }

    invariant every earlier in 0..turn { words[order[earlier]].turn == earlier }
    invariant every at in 0..colony_count {
      if words[at].turn < turn { @spoke_in_turn(at, words) }
    }

    invariant if words[player].turn < turn { players_promise == words[player].promise }

    promise = if speaker == player {
      players_promise else return words
    } else {
      @rival_promise(speaker, words)
    }

    spec so_far = words
    words[speaker] = Word { promise, turn, hidden_from: @kept_in_dark(speaker, promise, words) }

    // The new word is in nobody's past.
    prove so_far[speaker] == blank
    prove every at in 0..colony_count {
      if words[at].turn <= turn {
        overheard(words, at, :promise) == overheard(so_far, at, :promise)
      }
    } by {
      only_earlier_words_count(at, words, so_far)
    }
  }

  prove every at in 0..colony_count { words[at].turn < colony_count }
  words
}

// The same colonies spoke before the listener in both meetings, and it heard the same from them.
// The meetings may differ in hours that were kept from it, and in all that came later.
spec fn sound_alike(one: Words, other: Words, listener: Colony) -> Bool {
  every speaker in 0..colony_count {
    is_earlier = one[speaker].turn < one[listener].turn
    is_earlier == (other[speaker].turn < other[listener].turn)
      and (not is_earlier or one[speaker].heard_by(listener) == other[speaker].heard_by(listener))
  }
}

proof fn only_earlier_words_count(listener: Colony, one: Words, other: Words) {
  require sound_alike(one, other, listener)
  claim overheard(one, listener, :promise) == overheard(other, listener, :promise)
}

fn Game.rival_promise(self, rival: Colony, words: Words) -> Promise {
  claim if result is :fly(ants, _) { ants <= @ledger.ready(rival) }
  claim never uses Game.weather
  claim never uses Forecast.draw_weather

  var rng = @dice(:promise, @ledger.today(), rival)
  @temperament(rival).announce(@view(rival, words, :promise), edit rng)
}

// Those whom the speaker shuns. If it joins an hour that was whispered to it, it keeps that secret
// too. But it keeps nothing from its own circle.
fn Game.kept_in_dark(
  self,
  speaker: Colony,
  promise: Promise,
  words: Words,
) -> [Bool; colony_count] {
  claim every listener in 0..colony_count {
    keeps_a_secret = any word in words {
      word.turn < words[speaker].turn
        and word.heard_by(speaker) is :fly(_, hour)
        and promise.hour() == hour
        and word.hidden_from[listener]
    }

    is_outsider = not @trust.circle_of(speaker).has(listener)
    result[listener] == (is_outsider and (@trust.shunned_by(speaker)[listener] or keeps_a_secret))
  }

  joined = words
    .filter(word => word.turn < words[speaker].turn)
    .filter(word => word.heard_by(speaker) is :fly(_, hour) and promise.hour() == hour)
  shunned = @trust.shunned_by(speaker)
  circle = @trust.circle_of(speaker)
  per_colony(listener => {
    if circle.has(listener) { return false }
    shunned[listener] or joined.any(word => word.hidden_from[listener])
  })
}

// A rival's releases follow from the morning alone. Nobody's releases are among the arguments.
fn Game.rival_plan(self, rival: Colony, words: Words) -> Plan {
  claim result.sum() <= words[rival].promise.plan().sum()
  claim never uses Game.weather
  claim never uses Forecast.draw_weather

  var rng = @dice(:plan, @ledger.today(), rival)
  view = @view(rival, words, :release)
  @temperament(rival).release(view, words[rival].promise, edit rng)
}

// Moving an hour that was whispered away from a colony changes nothing that it knows or promises.
// Nor does anything that's said after its turn.
pub proof fn whispers_do_not_sway_promises(game: Game, me: Colony, one: Words, other: Words) {
  require not game.ledger.is_over(), sound_alike(one, other, me)
  claim if game.view(me, one, :promise) returns first {
    if game.view(me, other, :promise) returns second { first == second }
  }

  claim if me != player {
    if game.rival_promise(me, one) returns first {
      if game.rival_promise(me, other) returns second { first == second }
    }
  }
}

// Moving such an hour doesn't change what a rival knows after the meeting, or what it releases.
pub proof fn whispers_do_not_sway_releases(game: Game, rival: Colony, one: Words, other: Words) {
  require not game.ledger.is_over(), rival != player, one[rival].promise == other[rival].promise
  require every speaker in 0..colony_count {
    one[speaker].heard_by(rival) == other[speaker].heard_by(rival)
  }

  claim if game.view(rival, one, :release) returns first {
    if game.view(rival, other, :release) returns second { first == second }
  }

  claim if game.rival_plan(rival, one) returns first {
    if game.rival_plan(rival, other) returns second { first == second }
  }

  prove overheard(one, rival, :release) == overheard(other, rival, :release)
}

// What the rival says to the player's offer.
pub fn Game.answer(self, words: Words, offer: Pact) -> Answer {
  require pacts.can_ask(words, offer.partner)
  claim never uses Game.weather
  claim never uses Forecast.draw_weather

  // Everyone agrees to its own hour, and just the steady rival tells of a plot.
  claim {
    is_plot = words[offer.partner].promise.hour() != offer.hour
    is_steady = @temperament(offer.partner) is :steady
    match result {
      :agrees(pact) => pact == offer and not (is_plot and is_steady)
      :refuses(rival) => rival == offer.partner and is_plot and not is_steady
      :will_tell(rival) => rival == offer.partner and is_plot and is_steady
    }
  }

  :fly(players_ants, _) = words[player].promise else panic("an offer needs a promised flight")
  view = @view(offer.partner, words, :answer)
  @temperament(offer.partner).answer(view, words[offer.partner].promise, offer, players_ants)
}

// Moving an hour that was kept from either side changes neither who can be asked, nor the answer.
pub proof fn whispers_do_not_sway_answers(
  game: Game,
  offer: Pact,
  side: Colony,
  one: Words,
  other: Words,
) {
  require not game.ledger.is_over(), side == player or side == offer.partner
  require one[side].promise == other[side].promise
  require every speaker in 0..colony_count {
    one[speaker].heard_by(side) == other[speaker].heard_by(side)
      and one[speaker].hidden_from == other[speaker].hidden_from
  }

  claim pacts.can_ask(one, offer.partner) == pacts.can_ask(other, offer.partner)
  claim if pacts.can_ask(one, offer.partner) {
    if game.answer(one, offer) returns first {
      if game.answer(other, offer) returns second { first == second }
    }
  }

  prove overheard(one, offer.partner, :answer) == overheard(other, offer.partner, :answer)
}

// Takes the player's promise, releases and any offer, and only then reveals the others' releases.
pub fn Game.play_day(edit self, promise: Promise, plan: Plan, offer: Pact? = none) -> Report {
  require not @ledger.is_over(), plan.sum() <= @ledger.ready(player)
  claim result.plans[player] == plan and result.words[player].promise == promise
  claim result.words == (old self).meeting(promise)
  claim match offer {
    some(pact) => result.answer == (old self).answer(result.words, pact)
    none => result.answer is none
  }

  // A rival that agreed releases just as agreed, unless it's the sly one.
  claim every rival in 1..colony_count {
    result.plans[rival]
      == if result.answer is some(:agrees(pact))
          and pact.partner == rival
          and (old self).temperament(rival) is not :sly {
            pact.side(result.words[rival].promise).plan()
          } else {
            (old self).rival_plan(rival, result.words)
          }
  }

  // An offer is a secret from the rivals who weren't asked.
  claim every rival in 1..colony_count {
    if offer?.partner != rival {
      result.plans[rival] == (old self).rival_plan(rival, result.words)
    }
  }

  // The afternoon that's reported is the one that those releases make.
  claim result.afternoon == afternoon.fly(result.plans, result.weather, (old self).lots())

  // The weather and the birds were settled before the player chose.
  claim result.weather == (old self).weather() and @seed == old @seed

  // The accounts and the opinions change by the day that's reported.
  claim @ledger.is_day_after(old @ledger, result.afternoon)
  claim @trust == (old @trust).after(result.words, result.plans, result.answer)

  words = @meeting(promise)
  var plans: Plans = [plan; colony_count]
  for rival in 1..colony_count { plans[rival] = @rival_plan(rival, words) }

  answer = offer.map(pact => @answer(words, pact))
  if answer is some(:agrees(pact)) and @temperament(pact.partner) is not :sly {
    plans[pact.partner] = pact.side(words[pact.partner].promise).plan()
  }

  todays_weather = @weather()
  flight = @ledger.fly(plans, todays_weather, @lots())
  @trust = @trust.after(words, plans, answer)
  Report { words, answer, plans, weather: todays_weather, afternoon: flight }
}
