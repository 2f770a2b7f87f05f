// What a colony knows when it decides. A rival is given nothing else.
part of game

// What a colony decides in a day.
pub type Decision = promise | answer | release

// Whether this colony's decision goes by what the speaker said.
fn Decision.heeds(self, words: Words, me: Colony, speaker: Colony) -> Bool {
  claim if self is :promise { result == (words[speaker].turn < words[me].turn) }
  claim if self is :release { result }

  match self {
    :promise => words[speaker].turn < words[me].turn

    // An answer that went by an hour that was kept from the player could give that hour away.
    :answer => words[speaker].heard_by(player) is not :whisper(_)
    :release => true
  }
}

// What this colony knows when it makes this decision.
pub fn Game.view(self, me: Colony, words: Words, decision: Decision) -> View {
  // It holds what this colony heard from those it heeds, all of that, and nothing else.
  claim every call in result.calls {
    call.speaker != me
      and decision.heeds(words, me, call.speaker)
      and call.heard == words[call.speaker].heard_by(me)
  }

  claim every other in 0..colony_count {
    if other != me and decision.heeds(words, me, other) {
      result.calls.any(call => call.speaker == other)
    }
  }

  // The rest is what the player's screen shows in the morning.
  claim result.me == me and result.ready == @ledger.ready(me) and result.trust == @trust
  claim result.forecast == @forecast() and result.days_ahead == @days_ahead()
  claim never uses Game.weather
  claim never uses Forecast.draw_weather

  View {
    me,
    ready: @ledger.ready(me),
    forecast: @forecast(),
    days_ahead: @days_ahead(),
    trust: @trust,
    calls: @calls(me, overheard(words, me, decision)),
  }
}

// Each announcement that the listener heeds, as it got it.
type Overheard = [Heard?; colony_count]

fn overheard(words: Words, listener: Colony, decision: Decision) -> Overheard {
  per_colony(speaker => {
    if decision.heeds(words, listener, speaker) { words[speaker].heard_by(listener) } else { none }
  })
}

// The others' announcements, in the order in which they were made.
fn Game.calls(self, me: Colony, heard: Overheard) -> List<Call> {
  others = @shuffled_colonies(:speaking_order).filter(speaker => speaker != me)
  others.filter_map(speaker => Call { speaker, heard: try heard[speaker] })
}

// The same colonies spoke before the listener in both meetings, and it heard the same from them.
// The meetings may differ in hours that were kept from it, and in all that came later.
spec fn sound_alike(one: Words, other: Words, listener: Colony) -> Bool {
  every speaker in 0..colony_count {
    is_earlier = one[speaker].turn < one[listener].turn
    is_earlier == (other[speaker].turn < other[listener].turn)
      and (not is_earlier or one[speaker].heard_by(listener) == other[speaker].heard_by(listener))
  }
}

proof fn only_earlier_words_count(listener: Colony, one: Words, other: Words) {
  require sound_alike(one, other, listener)
  claim overheard(one, listener, :promise) == overheard(other, listener, :promise)
}
