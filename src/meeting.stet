// The morning's meeting, at which the colonies promise in turn.
part of game

// This colony chose its promise from what it had heard before its turn, and whispered by the rules.
spec fn Game.spoke_in_turn(self, speaker: Colony, words: Words) -> Bool {
  word = words[speaker]
  (speaker == player or word.promise == @rival_promise(speaker, words))
    and word.hidden_from == @kept_in_dark(speaker, word.promise, words)
}

// Every member of a circle heard every other in full.
spec fn Game.is_open_within_circles(self, words: Words) -> Bool {
  every circle in @trust.circles() {
    every speaker in circle {
      every listener in circle { words[speaker].heard_by(listener) is not :whisper(_) }
    }
  }
}

// What the player knows when its turn comes.
pub fn Game.opening(self) -> View { @view(player, @take_turns(none), :promise) }

// What every colony says this morning, if the player promises this.
pub fn Game.meeting(self, players_promise: Promise) -> Words {
  claim result[player].promise == players_promise
  claim every colony in 0..colony_count { result[colony] == @take_turns(players_promise)[colony] }

  @take_turns(players_promise)
}

// Holds a colony's place until it speaks. Its turn is after all of theirs, so no promise heeds it.
const blank = Word { promise: :stay_home, turn: colony_count, hidden_from: [false; colony_count] }

// The colonies speak in turn. Without the player's promise, it stops at the player's turn.
fn Game.take_turns(self, players_promise: Promise?) -> Words {
  claim if players_promise is some(promise) { result[player].promise == promise }
  claim every speaker in 0..colony_count {
    if players_promise is not none or result[speaker].turn < result[player].turn {
      @spoke_in_turn(speaker, result)
    }
  }

  claim @is_open_within_circles(result)
  claim every rival in 1..colony_count {
    result[rival].promise.plan().sum() <= @ledger.ready(rival)
  }

  var words: Words = [blank; colony_count]
  order = @shuffled_colonies(:speaking_order)
  for turn, speaker in order {
    // Everyone who has spoken had an earlier turn, so a new word leaves their choices as they were.
    invariant every at in 0..colony_count {
      words[at] == blank or (0 <= words[at].turn < turn and order[words[at].turn] == at)
    }

    invariant every earlier in 0..turn { words[order[earlier]].turn == earlier }
    invariant every at in 0..colony_count {
      if words[at].turn < turn { @spoke_in_turn(at, words) }
    }

    invariant if words[player].turn < turn { players_promise == words[player].promise }

    promise = if speaker == player {
      players_promise else return words
    } else {
      @rival_promise(speaker, words)
    }

    spec so_far = words
    words[speaker] = Word { promise, turn, hidden_from: @kept_in_dark(speaker, promise, words) }

    // The new word is in nobody's past.
    prove so_far[speaker] == blank
    prove every at in 0..colony_count {
      if words[at].turn <= turn {
        overheard(words, at, :promise) == overheard(so_far, at, :promise)
      }
    } by {
      only_earlier_words_count(at, words, so_far)
    }
  }

  prove every at in 0..colony_count { words[at].turn < colony_count }
  words
}

fn Game.rival_promise(self, rival: Colony, words: Words) -> Promise {
  claim if result is :fly(ants, _) { ants <= @ledger.ready(rival) }
  claim never uses Game.weather
  claim never uses Forecast.draw_weather

  var rng = @dice(:promise, @ledger.today(), rival)
  @temperament(rival).announce(@view(rival, words, :promise), edit rng)
}
