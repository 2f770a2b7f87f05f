// What colonies announce in the morning, what the others hear, and what counts as keeping to it.
import ./basics { Ants, Colony, Hour, Plan, colonies, colony_count, hour_count }

pub type Promised = Ants where it > 0

pub type Promise = stay_home | fly(ants: Promised, hour: Hour)

// One colony's announcement. `turn` is its place in the order of speaking.
pub data Word { promise: Promise, turn: Int, hidden_from: [Bool; colony_count] }

pub type Words = [Word; colony_count]

// An announcement as one listener gets it. A whisper leaves out the hour.
pub type Heard = stay_home | fly(ants: Promised, hour: Hour) | whisper(ants: Promised)

pub fn Word.heard_by(self, listener: Colony) -> Heard {
  claim if @hidden_from[listener] { result is not :fly(_, _) }

  // What is heard is what was said, and only a hidden hour is left out.
  claim match result {
    :stay_home => @promise is :stay_home
    :fly(ants, hour) => @promise == :fly(ants, hour)
    :whisper(ants) => @hidden_from[listener] and @promise is :fly(promised, _) and promised == ants
  }

  match @promise {
    :stay_home => :stay_home
    :fly(ants, _) if @hidden_from[listener] => :whisper(ants)
    :fly(ants, hour) => :fly(ants, hour)
  }
}

pub fn Promise.hour(self) -> Hour? {
  claim every hour in 0..hour_count { (result == hour) == (self is :fly(_, at) and at == hour) }

  match self {
    :stay_home => none
    :fly(_, hour) => hour
  }
}

// The releases that do exactly what was promised.
pub fn Promise.plan(self) -> Plan {
  claim every hour in 0..hour_count {
    result[hour] == if self is :fly(ants, at) and at == hour { ants } else { 0 }
  }

  var plan: Plan = [0; hour_count]
  if self is :fly(ants, hour) { plan[hour] = ants }
  plan
}

// Promises are loose, and this is how loose.
fn reaches_three_quarters(part: Int, whole: Int) -> Bool { 4 * part >= 3 * whole }

// Whether the promised hour got too few of the promised number.
pub fn Promise.falls_short(self, plan: Plan) -> Bool {
  self is :fly(ants, hour) and not reaches_three_quarters(plan[hour], ants)
}

// The promised hour needs three quarters of the promised number, and three quarters of all that the
// colony releases that day. It's the releases that count, even if rain then keeps the ants at home.
pub fn Promise.is_kept_by(self, plan: Plan) -> Bool {
  claim if plan == @plan() { result }
  claim if self is :fly(_, hour) and plan[hour] == 0 { not result }

  match self {
    :stay_home => plan.sum() == 0
    :fly(_, hour) => not @falls_short(plan) and reaches_three_quarters(plan[hour], plan.sum())
  }
}

// Whether some other colony promised the same hour as this one.
fn was_answered(words: Words, colony: Colony) -> Bool {
  hour = words[colony].promise.hour()
  colonies.any(other => other != colony and words[other].promise.hour() == hour)
}

// The rule under WORD in the game's help.
spec fn is_true_to_word(words: Words, colony: Colony, plan: Plan) -> Bool {
  stayed_home = every ants in plan { ants == 0 }
  :fly(promised, hour) = words[colony].promise else return stayed_home
  if stayed_home {
    return every other in 0..colony_count {
      if words[other].promise is :fly(_, theirs) and theirs == hour { other == colony }
    }
  }

  100 * plan[hour] >= 75 * promised and 100 * plan[hour] >= 75 * plan.sum()
}

// Nobody has to feed the birds alone, so a call that no one answered may be called off.
pub fn kept_word(words: Words, colony: Colony, plan: Plan) -> Bool {
  claim result == is_true_to_word(words, colony, plan)
  claim if plan == words[colony].promise.plan() { result }

  // Leaving a partner to fly without you is never keeping your word.
  claim every partner in 0..colony_count {
    if partner != colony
        and words[colony].promise is :fly(_, hour)
        and words[partner].promise.hour() == hour
        and plan[hour] == 0 {
      not result
    }
  }

  words[colony].promise.is_kept_by(plan) or (plan.sum() == 0 and not was_answered(words, colony))
}
