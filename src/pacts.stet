// The secret pact that the player may offer one rival each day.
import ./basics { Hour, Rival, hour_count, player }
import ./promises { Promise, Words }

// The player and the partner are each to release their promised number at this hour.
pub data Pact { partner: Rival, hour: Hour }

// `will_tell` is a refusal too.
pub type Answer = agrees(Pact) | refuses(Rival) | will_tell(Rival)

// An offer needs a flight on both sides, and the player has to have heard the rival's hour.
pub fn can_ask(words: Words, rival: Rival) -> Bool {
  words[player].promise is :fly(_, _) and words[rival].heard_by(player) is :fly(_, _)
}

// What the pact asks of the side that made this public promise.
pub fn Pact.side(self, promise: Promise) -> Promise {
  claim every hour in 0..hour_count {
    result.plan()[hour] == if hour == @hour { promise.plan().sum() } else { 0 }
  }

  if promise is :fly(ants, _) { :fly(ants, @hour) } else { :stay_home }
}
