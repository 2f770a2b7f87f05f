// A week's game. Everything random comes from the seed, so a seed and the player's choices replay
// it.
import random
import ./afternoon { Afternoon }
import ./basics {
  Colony, Day, Lots, Plan, Plans, colonies, colony_count, day_count, per_colony, player,
}
import ./ledger { Ledger }
import ./losses
import ./pacts { Answer, Pact }
import ./promises { Heard, Promise, Word, Words }
import ./rivals { Call, Temperament, View }
import ./trust { Trust }
import ./weather { Forecast, Outlook, Weather }

pub type Game { seed: u64, pub readonly ledger: Ledger, pub readonly trust: Trust }

// All that's revealed in the evening.
pub data Report {
  words: Words,
  answer: Answer?,
  plans: Plans,
  weather: Weather,
  afternoon: Afternoon,
}

// Each draw has a stream of its own, so that no choice can change the weather or another's dice.
type Draw = temperaments | outlook | forecast | weather | speaking_order | lots | promise | plan

fn Game.dice(self, draw: Draw, day: Day, colony: Colony = 0) -> random.Rng {
  random.stream(@seed, (Int(draw) * day_count + day) * colony_count + colony)
}

pub fn Game.new(seed: u64) -> Game { Game { seed, ledger: Ledger.new(), trust: Trust.new() } }

// The four rivals have one temperament each, dealt in secret.
pub fn Game.temperament(self, rival: Colony) -> Temperament {
  require rival != player

  var dealt = copy Temperament.all, rng = @dice(:temperaments, 0)
  rng.shuffle(edit dealt)
  dealt[rival - 1]
}

fn Game.outlook(self, day: Day) -> Outlook {
  var rng = @dice(:outlook, day)
  weather.draw_outlook(edit rng)
}

pub fn Game.days_ahead(self) -> List<Outlook> {
  tomorrow = @ledger.today() + 1
  List.filled_by(day_count - tomorrow, later => @outlook(tomorrow + later))
}

pub fn Game.forecast(self) -> Forecast {
  var rng = @dice(:forecast, @ledger.today())
  @outlook(@ledger.today()).draw_forecast(edit rng)
}

fn Game.weather(self) -> Weather {
  var rng = @dice(:weather, @ledger.today())
  @forecast().draw_weather(edit rng)
}

fn Game.shuffled_colonies(self, draw: Draw) -> [Colony; colony_count] {
  claim every colony in 0..colony_count { result.has(colony) }

  var order = copy colonies, rng = @dice(draw, @ledger.today())
  rng.shuffle(edit order)
  order
}

fn Game.lots(self) -> Lots {
  // No two colonies draw the same lot, so a tie is never left to their seats.
  claim losses.are_distinct(result)

  order = @shuffled_colonies(:lots)
  per_colony(colony => order[colony])
}

// The seed and the day settle the weather and the lots, however the week has gone.
pub proof fn luck_ignores_the_score(one: Game, other: Game) {
  require one.seed == other.seed, one.ledger.days_done == other.ledger.days_done
  require not one.ledger.is_over()
  claim one.weather() == other.weather() and one.lots() == other.lots()
}

// What has been said so far this morning.
pub type Meeting = [Word?; colony_count]

// What this colony knows, at this point in the meeting.
pub fn Game.view(self, me: Colony, meeting: Meeting) -> View {
  // It holds what this colony heard from the others, all of that, and nothing that it didn't hear.
  claim every call in result.calls {
    call.speaker != me and meeting[call.speaker] is some(word) and call.heard == word.heard_by(me)
  }

  claim every other in 0..colony_count {
    if other != me and meeting[other] is not none {
      result.calls.any(call => call.speaker == other)
    }
  }

  // The rest is what the player's screen shows in the morning.
  claim result.me == me and result.ready == @ledger.ready(me) and result.trust == @trust
  claim result.forecast == @forecast() and result.days_ahead == @days_ahead()
  claim never uses Game.weather
  claim never uses Forecast.draw_weather

  View {
    me,
    ready: @ledger.ready(me),
    forecast: @forecast(),
    days_ahead: @days_ahead(),
    trust: @trust,
    calls: @calls(me, overheard(meeting, me)),
  }
}

// Each colony's announcement, as this listener got it.
type Overheard = [Heard?; colony_count]

fn overheard(meeting: Meeting, listener: Colony) -> Overheard {
  per_colony(speaker => meeting[speaker]?.heard_by(listener))
}

// The others' announcements, in the order in which they were made.
fn Game.calls(self, me: Colony, heard: Overheard) -> List<Call> {
  others = @shuffled_colonies(:speaking_order).filter(speaker => speaker != me)
  others.filter_map(speaker => Call { speaker, heard: try heard[speaker] })
}

// No rival has promised more ants than it has ready.
spec fn Game.can_be_honored(self, meeting: Meeting) -> Bool {
  every rival in 1..colony_count {
    if meeting[rival] is some(word) and word.promise is :fly(ants, _) {
      ants <= @ledger.ready(rival)
    }
  }
}

// The part of the meeting that came before this turn.
spec fn said_before(meeting: Meeting, turn: Int) -> Meeting {
  per_colony(at => if meeting[at] is some(word) and word.turn < turn { word } else { none })
}

// Each rival chose its promise from what had been said before its turn, whispers and all.
spec fn Game.was_held_in_turn(self, meeting: Meeting) -> Bool {
  every speaker in 0..colony_count {
    if meeting[speaker] is some(word) {
      so_far = said_before(meeting, word.turn)
      (speaker == player or word.promise == @rival_promise(speaker, so_far))
        and word.hidden_from == @kept_in_dark(speaker, word.promise, so_far)
    }
  }
}

// Whoever has spoken was heard in full by every member of its circle.
spec fn Game.is_open_within_circles(self, meeting: Meeting) -> Bool {
  every circle in @trust.circles() {
    every speaker in circle {
      every listener in circle {
        if meeting[speaker] is some(word) { word.heard_by(listener) is not :whisper(_) }
      }
    }
  }
}

// The colonies speak in turn. Without the player's promise, it stops at the player's turn.
pub fn Game.meeting(self, players_promise: Promise?) -> Meeting {
  claim @can_be_honored(result)
  claim @was_held_in_turn(result)
  claim @is_open_within_circles(result)
  claim if result[player] is some(word) { players_promise == word.promise }

  var meeting: Meeting = [none; colony_count]
  order = @shuffled_colonies(:speaking_order)
  for turn, speaker in order {
    // Everyone who has spoken had an earlier turn, so a new word leaves their choices as they were.
    invariant @was_held_in_turn(meeting)
    invariant every at in 0..colony_count {
      if meeting[at] is some(word) { 0 <= word.turn < turn and order[word.turn] == at }
    }

    promise = if speaker == player {
      players_promise else return meeting
    } else {
      @rival_promise(speaker, meeting)
    }

    spec so_far = meeting
    meeting[speaker] = Word { promise, turn, hidden_from: @kept_in_dark(speaker, promise, meeting) }

    // The new word is in nobody's past. Saying so keeps the proof about turns quick.
    prove so_far[speaker] is none
    prove said_before(meeting, turn) == so_far
    prove every at in 0..colony_count {
      if so_far[at] is some(word) {
        said_before(meeting, word.turn) == said_before(so_far, word.turn)
      }
    }
  }

  meeting
}

fn Game.rival_promise(self, rival: Colony, so_far: Meeting) -> Promise {
  claim if result is :fly(ants, _) { ants <= @ledger.ready(rival) }
  claim never uses Game.weather
  claim never uses Forecast.draw_weather

  var rng = @dice(:promise, @ledger.today(), rival)
  @temperament(rival).announce(@view(rival, so_far), edit rng)
}

// Those whom the speaker shuns. If it joins an hour that was whispered to it, it keeps that secret
// too. But it keeps nothing from its own circle.
fn Game.kept_in_dark(
  self,
  speaker: Colony,
  promise: Promise,
  meeting: Meeting,
) -> [Bool; colony_count] {
  claim every listener in 0..colony_count {
    keeps_a_secret = any said in meeting {
      said is some(word)
        and word.heard_by(speaker) is :fly(_, hour)
        and promise.hour() == hour
        and word.hidden_from[listener]
    }

    is_outsider = not @trust.circle_of(speaker).has(listener)
    result[listener] == (is_outsider and (@trust.shunned_by(speaker)[listener] or keeps_a_secret))
  }

  joined = meeting
    .filter_map(said => said)
    .filter(word => word.heard_by(speaker) is :fly(_, hour) and promise.hour() == hour)
  shunned = @trust.shunned_by(speaker)
  circle = @trust.circle_of(speaker)
  per_colony(listener => {
    if circle.has(listener) { return false }
    shunned[listener] or joined.any(word => word.hidden_from[listener])
  })
}

pub fn Game.words(self, players_promise: Promise) -> Words {
  claim result[player].promise == players_promise
  claim every colony in 0..colony_count { @meeting(players_promise)[colony] == result[colony] }
  claim every rival in 1..colony_count {
    result[rival].promise.plan().sum() <= @ledger.ready(rival)
  }

  meeting = @meeting(players_promise)
  per_colony(colony => meeting[colony] else panic("everyone speaks once the player has"))
}

fn whole_meeting(words: Words) -> Meeting { per_colony(colony => words[colony]) }

// A rival's releases follow from the morning alone. Nobody's releases are among the arguments.
fn Game.rival_plan(self, rival: Colony, words: Words) -> Plan {
  claim result.sum() <= words[rival].promise.plan().sum()
  claim never uses Game.weather
  claim never uses Forecast.draw_weather

  var rng = @dice(:plan, @ledger.today(), rival)
  view = @view(rival, whole_meeting(words))
  @temperament(rival).release(view, words[rival].promise, edit rng)
}

// The listener heard the same in both meetings. They may differ in hours that were kept from it.
spec fn sound_alike(one: Meeting, other: Meeting, listener: Colony) -> Bool {
  every speaker in 0..colony_count {
    one[speaker]?.heard_by(listener) == other[speaker]?.heard_by(listener)
  }
}

// Moving an hour that was whispered away from a colony changes nothing that it knows or promises.
pub proof fn whispers_do_not_sway_promises(game: Game, me: Colony, one: Meeting, other: Meeting) {
  require not game.ledger.is_over(), sound_alike(one, other, me)
  claim if game.view(me, one) returns first {
    if game.view(me, other) returns second { first == second }
  }

  claim if me != player {
    if game.rival_promise(me, one) returns first {
      if game.rival_promise(me, other) returns second { first == second }
    }
  }
}

// Nor does it change what a rival releases.
pub proof fn whispers_do_not_sway_releases(game: Game, rival: Colony, one: Words, other: Words) {
  require not game.ledger.is_over(), rival != player, one[rival].promise == other[rival].promise
  require every speaker in 0..colony_count {
    one[speaker].heard_by(rival) == other[speaker].heard_by(rival)
  }

  claim if game.rival_plan(rival, one) returns first {
    if game.rival_plan(rival, other) returns second { first == second }
  }

  prove overheard(whole_meeting(one), rival) == overheard(whole_meeting(other), rival)
}

// The meeting without the announcements whose hours were kept from the player.
fn open_to_player(words: Words) -> Meeting {
  per_colony(at => if words[at].heard_by(player) is :whisper(_) { none } else { words[at] })
}

// The rival leaves out the hours that were kept from the player, or its answer could reveal them.
pub fn Game.answer(self, words: Words, offer: Pact) -> Answer {
  require pacts.can_ask(words, offer.partner)
  claim never uses Game.weather
  claim never uses Forecast.draw_weather

  // Everyone agrees to its own hour, and just the steady rival tells of a plot.
  claim {
    is_plot = words[offer.partner].promise.hour() != offer.hour
    is_steady = @temperament(offer.partner) is :steady
    match result {
      :agrees(pact) => pact == offer and not (is_plot and is_steady)
      :refuses(rival) => rival == offer.partner and is_plot and not is_steady
      :will_tell(rival) => rival == offer.partner and is_plot and is_steady
    }
  }

  :fly(players_ants, _) = words[player].promise else panic("an offer needs a promised flight")
  view = @view(offer.partner, open_to_player(words))
  @temperament(offer.partner).answer(view, words[offer.partner].promise, offer, players_ants)
}

// Moving an hour that was kept from either side changes neither who can be asked, nor the answer.
pub proof fn whispers_do_not_sway_answers(
  game: Game,
  offer: Pact,
  side: Colony,
  one: Words,
  other: Words,
) {
  require not game.ledger.is_over(), side == player or side == offer.partner
  require one[side].promise == other[side].promise
  require every speaker in 0..colony_count {
    one[speaker].heard_by(side) == other[speaker].heard_by(side)
      and one[speaker].hidden_from == other[speaker].hidden_from
  }

  claim pacts.can_ask(one, offer.partner) == pacts.can_ask(other, offer.partner)
  claim if pacts.can_ask(one, offer.partner) {
    if game.answer(one, offer) returns first {
      if game.answer(other, offer) returns second { first == second }
    }
  }
}

// Takes the player's promise, releases and any offer, and only then reveals the others' releases.
pub fn Game.play_day(edit self, promise: Promise, plan: Plan, offer: Pact? = none) -> Report {
  require not @ledger.is_over(), plan.sum() <= @ledger.ready(player)
  claim result.plans[player] == plan and result.words[player].promise == promise
  claim result.words == (old self).words(promise)
  claim match offer {
    some(pact) => result.answer == (old self).answer(result.words, pact)
    none => result.answer is none
  }

  // A rival that agreed releases just as agreed, unless it's the sly one.
  claim every rival in 1..colony_count {
    result.plans[rival]
      == if result.answer is some(:agrees(pact))
          and pact.partner == rival
          and (old self).temperament(rival) is not :sly {
            pact.side(result.words[rival].promise).plan()
          } else {
            (old self).rival_plan(rival, result.words)
          }
  }

  // An offer is a secret from the rivals who weren't asked.
  claim every rival in 1..colony_count {
    if offer?.partner != rival {
      result.plans[rival] == (old self).rival_plan(rival, result.words)
    }
  }

  // The afternoon that's reported is the one that those releases make.
  claim result.afternoon == afternoon.fly(result.plans, result.weather, (old self).lots())

  // The weather and the birds were settled before the player chose.
  claim result.weather == (old self).weather() and @seed == old @seed

  // The accounts and the opinions change by the day that's reported.
  claim @ledger.is_day_after(old @ledger, result.afternoon)
  claim @trust == (old @trust).after(result.words, result.plans, result.answer)

  words = @words(promise)
  var plans: Plans = [plan; colony_count]
  for rival in 1..colony_count { plans[rival] = @rival_plan(rival, words) }

  answer = offer.map(pact => @answer(words, pact))
  if answer is some(:agrees(pact)) and @temperament(pact.partner) is not :sly {
    plans[pact.partner] = pact.side(words[pact.partner].promise).plan()
  }

  todays_weather = @weather()
  flight = @ledger.fly(plans, todays_weather, @lots())
  @trust = @trust.after(words, plans, answer)
  Report { words, answer, plans, weather: todays_weather, afternoon: flight }
}
