// Whom an hour is kept from, and the proofs that it makes no difference to them.
part of game

// Those whom the speaker shuns. If it joins an hour that was whispered to it, it keeps that secret
// too. But it keeps nothing from its own circle.
fn Game.kept_in_dark(
  self,
  speaker: Colony,
  promise: Promise,
  words: Words,
) -> [Bool; colony_count] {
  claim every listener in 0..colony_count {
    keeps_a_secret = any word in words {
      word.turn < words[speaker].turn
        and word.heard_by(speaker) is :fly(_, hour)
        and promise.hour() == hour
        and word.hidden_from[listener]
    }

    is_outsider = not @trust.circle_of(speaker).has(listener)
    result[listener] == (is_outsider and (@trust.shunned_by(speaker)[listener] or keeps_a_secret))
  }

  joined = words
    .filter(word => word.turn < words[speaker].turn)
    .filter(word => word.heard_by(speaker) is :fly(_, hour) and promise.hour() == hour)
  shunned = @trust.shunned_by(speaker)
  circle = @trust.circle_of(speaker)
  per_colony(listener => {
    if circle.has(listener) { return false }
    shunned[listener] or joined.any(word => word.hidden_from[listener])
  })
}

// Moving an hour that was whispered away from a colony changes nothing that it knows or promises.
// Nor does anything that's said after its turn.
pub proof fn whispers_do_not_sway_promises(game: Game, me: Colony, one: Words, other: Words) {
  require not game.ledger.is_over(), sound_alike(one, other, me)
  claim if game.view(me, one, :promise) returns first {
    if game.view(me, other, :promise) returns second { first == second }
  }

  claim if me != player {
    if game.rival_promise(me, one) returns first {
      if game.rival_promise(me, other) returns second { first == second }
    }
  }
}

// Moving such an hour doesn't change what a rival knows after the meeting, or what it releases.
pub proof fn whispers_do_not_sway_releases(game: Game, rival: Colony, one: Words, other: Words) {
  require not game.ledger.is_over(), rival != player, one[rival].promise == other[rival].promise
  require every speaker in 0..colony_count {
    one[speaker].heard_by(rival) == other[speaker].heard_by(rival)
  }

  claim if game.view(rival, one, :release) returns first {
    if game.view(rival, other, :release) returns second { first == second }
  }

  claim if game.rival_plan(rival, one) returns first {
    if game.rival_plan(rival, other) returns second { first == second }
  }

  prove overheard(one, rival, :release) == overheard(other, rival, :release)
}
