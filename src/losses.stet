// How the ants that the birds eat in one hour are shared among the colonies that were flying.
import ./basics { Colony, Counts, Lots, Swarm, colony_count, per_colony }

// How far a colony's loss falls short of its exact share, in units of 1 / (all the ants flying).
pub spec fn shortfall(flying: Counts, eaten: Int, lost: Counts, colony: Colony) -> Int {
  flying[colony] * eaten - lost[colony] * flying.sum()
}

// Every loss is less than one ant away from the colony's exact share.
pub spec fn is_proportional(flying: Counts, eaten: Int, lost: Counts) -> Bool {
  every colony in 0..colony_count {
    flying.sum() == 0 or shortfall(flying, eaten, lost, colony).abs() < flying.sum()
  }
}

// The shares that were rounded up are those with the largest fractions, and lots broke the ties.
pub spec fn is_rounded_fairly(flying: Counts, eaten: Int, lost: Counts, lots: Lots) -> Bool {
  every loser in 0..colony_count {
    every other in 0..colony_count {
      if lost[loser] > 0 {
        before_last_loss = shortfall(flying, eaten, lost, loser) + flying.sum()
        theirs = shortfall(flying, eaten, lost, other)
        theirs < before_last_loss or (theirs == before_last_loss and lots[other] <= lots[loser])
      }
    }
  }
}

pub spec fn are_distinct(lots: Lots) -> Bool {
  every a in 0..colony_count {
    every b in 0..colony_count { a == b or lots[a] != lots[b] }
  }
}

// Takes each ant from the colony that's furthest below its exact share. That gives the same answer
// as the largest remainder method.
pub fn share(flying: Counts, eaten: Swarm, lots: Lots) -> Counts {
  require eaten <= flying.sum()
  claim result.sum() == eaten
  claim every colony in 0..colony_count { result[colony] <= flying[colony] }
  claim is_proportional(flying, eaten, result)
  claim is_rounded_fairly(flying, eaten, result, lots)

  total = flying.sum()
  var lost: Counts = [0; colony_count]
  for taken in 0..eaten {
    invariant lost.sum() == taken
    invariant every colony in 0..colony_count {
      lost[colony] == 0 or shortfall(flying, eaten, lost, colony) > -total
    }

    invariant is_rounded_fairly(flying, eaten, lost, lots)

    owed: [Int; colony_count] = per_colony(at => flying[at] * eaten - lost[at] * total)
    proof shortfalls_add_up(flying, eaten, lost)
    next = next_to_lose(owed, lots)
    prove owed[next] > 0
    lost[next] += 1
  }

  proof shortfalls_add_up(flying, eaten, lost)
  lost
}

// Rounding favors no seat. If two colonies trade their numbers and their lots, they trade their
// losses too, and nobody else's change.
pub proof fn seats_do_not_matter(flying: Counts, eaten: Swarm, lots: Lots, a: Colony, b: Colony) {
  require eaten <= flying.sum(), are_distinct(lots)
  claim share(traded(flying, a, b), eaten, traded(lots, a, b))
    == traded(share(flying, eaten, lots), a, b)

  lost = share(flying, eaten, lots)
  their_flying = traded(flying, a, b)
  their_lots = traded(lots, a, b)
  prove their_flying.sum() == flying.sum()
  prove every at in 0..colony_count {
    shortfall(their_flying, eaten, traded(lost, a, b), at)
      == shortfall(flying, eaten, lost, if at == a { b } else if at == b { a } else { at })
  }

  only_one_rounding_is_fair(
    their_flying,
    eaten,
    their_lots,
    share(their_flying, eaten, their_lots),
    traded(lost, a, b),
  )
}

// If two roundings differed, each would have passed over a colony that the other one picked. Those
// two colonies would have to be tied, and on their lots as well.
proof fn only_one_rounding_is_fair(
  flying: Counts,
  eaten: Swarm,
  lots: Lots,
  one: Counts,
  other: Counts,
) {
  require are_distinct(lots), flying.sum() >= eaten, one.sum() == eaten, other.sum() == eaten
  require is_rounded_fairly(flying, eaten, one, lots), is_rounded_fairly(flying, eaten, other, lots)
  claim one == other

  prove every at in 0..colony_count {
    if one[at] > other[at] {
      shortfall(flying, eaten, other, at) >= shortfall(flying, eaten, one, at) + flying.sum()
    }
  }

  prove every at in 0..colony_count {
    if other[at] > one[at] {
      shortfall(flying, eaten, one, at) >= shortfall(flying, eaten, other, at) + flying.sum()
    }
  }
}

fn traded<T: Plain>(values: [T; colony_count], a: Colony, b: Colony) -> [T; colony_count] {
  per_colony(at => values[if at == a { b } else if at == b { a } else { at }])
}

// Sending fewer ants than another colony never costs more ants than it loses.
pub proof fn fewer_fliers_lose_no_more(
  flying: Counts,
  eaten: Swarm,
  lots: Lots,
  a: Colony,
  b: Colony,
) {
  require eaten <= flying.sum(), flying[a] < flying[b]
  claim share(flying, eaten, lots)[a] <= share(flying, eaten, lots)[b]
}

fn next_to_lose(owed: [Int; colony_count], lots: Lots) -> Colony {
  claim every other in 0..colony_count {
    owed[other] < owed[result] or (owed[other] == owed[result] and lots[other] <= lots[result])
  }

  var next: Colony = 0
  for colony in 1..colony_count {
    if (owed[colony], lots[colony]) > (owed[next], lots[next]) { next = colony }
  }

  next
}

// So while ants are left to take, some colony is below its share. At the end, the shortfalls
// cancel.
proof fn shortfalls_add_up(flying: Counts, eaten: Int, lost: Counts) {
  claim shortfall(flying, eaten, lost, 0)
      + shortfall(flying, eaten, lost, 1)
      + shortfall(flying, eaten, lost, 2)
      + shortfall(flying, eaten, lost, 3)
      + shortfall(flying, eaten, lost, 4)
    == (eaten - lost.sum()) * flying.sum()
}
