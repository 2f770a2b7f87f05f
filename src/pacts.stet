// The secret pact that the player may offer one rival each day.
import ./basics { Hour, Rival, player }
import ./promises { Words }

// The player and the partner are each to release their promised number at this hour.
pub data Pact { partner: Rival, hour: Hour }

// `will_tell` is a refusal too.
pub type Answer = agrees(Pact) | refuses(Rival) | will_tell(Rival)

// An offer needs a flight on both sides, and the player has to have heard the rival's hour.
pub fn can_ask(words: Words, rival: Rival) -> Bool {
  words[player].promise is :fly(_, _) and words[rival].heard_by(player) is :fly(_, _)
}
