// The secret pact that the player may offer one rival each day.
import ./basics { Colony, Hour, Plans, Rival, colony_count, hour_count, player }
import ./promises { Promise, Words }

// The player and the partner are each to release their promised number at this hour.
pub data Pact { partner: Rival, hour: Hour }

// `will_tell` is a refusal too.
pub type Answer = agrees(Pact) | refuses(Rival) | will_tell(Rival)

// The player's offer, and what the rival said to it.
pub data Exchange { offer: Pact, answer: Answer }

// An offer needs a flight on both sides, and the player has to have heard the rival's hour.
pub fn can_ask(words: Words, rival: Rival) -> Bool {
  words[player].promise is :fly(_, _) and words[rival].heard_by(player) is :fly(_, _)
}

// What the pact asks of the side that made this public promise.
pub fn Pact.side(self, promise: Promise) -> Promise {
  claim every hour in 0..hour_count {
    result.plan()[hour] == if hour == @hour { promise.plan().sum() } else { 0 }
  }

  if promise is :fly(ants, _) { :fly(ants, @hour) } else { :stay_home }
}

// How one colony's day looked to another, as far as a pact goes.
pub type Faith = no_pact | kept | broken

// Only the partner judges a side. Unlike a public promise, it can't be called off.
pub fn faith(
  answer: Answer?,
  words: Words,
  plans: Plans,
  observer: Colony,
  subject: Colony,
) -> Faith {
  claim (result is not :no_pact)
    == (answer is some(:agrees(pact))
      and observer != subject
      and every colony in [observer, subject] { colony == player or colony == pact.partner })

  // The rule under PACTS in the game's help.
  claim if result is not :no_pact
      and answer is some(:agrees(pact))
      and words[subject].promise is :fly(promised, _) {
    released = plans[subject][pact.hour]
    (result is :kept)
      == (100 * released >= 75 * promised and 100 * released >= 75 * plans[subject].sum())
  }

  some(:agrees(pact)) = answer else return :no_pact
  pair = (observer, subject)
  if pair != (player, pact.partner) and pair != (pact.partner, player) { return :no_pact }
  if pact.side(words[subject].promise).is_kept_by(plans[subject]) { :kept } else { :broken }
}

// The rival that tells everyone of the player's plot this evening, if any does.
pub fn informer(answer: Answer?, plans: Plans) -> Rival? {
  claim every rival in 1..colony_count {
    (result == rival)
      == (answer is some(:will_tell(who))
        and who == rival
        and any ants in plans[player] { ants > 0 })
  }

  if answer is some(:will_tell(rival)) and plans[player].sum() > 0 { rival } else { none }
}
