// How the ants that the birds eat in one hour are shared among the colonies that were flying.
import ./basics { Colony, Counts, Lots, Swarm, colony_count, per_colony }

// How far a colony's loss falls short of its exact share, in units of 1 / (all the ants flying).
pub spec fn shortfall(flying: Counts, eaten: Int, lost: Counts, colony: Colony) -> Int {
  flying[colony] * eaten - lost[colony] * flying.sum()
}

// Every loss is less than one ant away from the colony's exact share.
pub spec fn is_proportional(flying: Counts, eaten: Int, lost: Counts) -> Bool {
  every colony in 0..colony_count {
    flying.sum() == 0 or shortfall(flying, eaten, lost, colony).abs() < flying.sum()
  }
}

// The shares that were rounded up are those with the largest fractions, and lots broke the ties.
pub spec fn is_rounded_fairly(flying: Counts, eaten: Int, lost: Counts, lots: Lots) -> Bool {
  every loser in 0..colony_count {
    every other in 0..colony_count {
      if lost[loser] > 0 {
        before_last_loss = shortfall(flying, eaten, lost, loser) + flying.sum()
        theirs = shortfall(flying, eaten, lost, other)
        theirs < before_last_loss or (theirs == before_last_loss and lots[other] <= lots[loser])
      }
    }
  }
}

// Takes each ant from the colony that's furthest below its exact share. That gives the same answer
// as the largest remainder method.
pub fn share(flying: Counts, eaten: Swarm, lots: Lots) -> Counts {
  require eaten <= flying.sum()
  claim result.sum() == eaten
  claim every colony in 0..colony_count { result[colony] <= flying[colony] }
  claim is_proportional(flying, eaten, result)
  claim is_rounded_fairly(flying, eaten, result, lots)

  total = flying.sum()
  var lost: Counts = [0; colony_count]
  for taken in 0..eaten {
    invariant lost.sum() == taken
    invariant every colony in 0..colony_count {
      lost[colony] == 0 or shortfall(flying, eaten, lost, colony) > -total
    }

    invariant is_rounded_fairly(flying, eaten, lost, lots)

    owed: [Int; colony_count] = per_colony(at => flying[at] * eaten - lost[at] * total)
    proof shortfalls_add_up(flying, eaten, lost)
    next = next_to_lose(owed, lots)
    prove owed[next] > 0
    lost[next] += 1
  }

  proof shortfalls_add_up(flying, eaten, lost)
  lost
}

fn next_to_lose(owed: [Int; colony_count], lots: Lots) -> Colony {
  claim every other in 0..colony_count {
    owed[other] < owed[result] or (owed[other] == owed[result] and lots[other] <= lots[result])
  }

  var next: Colony = 0
  for colony in 1..colony_count {
    if (owed[colony], lots[colony]) > (owed[next], lots[next]) { next = colony }
  }

  next
}

// So while ants are left to take, some colony is below its share. At the end, the shortfalls
// cancel.
proof fn shortfalls_add_up(flying: Counts, eaten: Int, lost: Counts) {
  claim shortfall(flying, eaten, lost, 0)
      + shortfall(flying, eaten, lost, 1)
      + shortfall(flying, eaten, lost, 2)
      + shortfall(flying, eaten, lost, 3)
      + shortfall(flying, eaten, lost, 4)
    == (eaten - lost.sum()) * flying.sum()
}
