// One afternoon's flight: who got into the air, who was eaten, and who founded nests.
import ./basics {
  Ants, Colony, Counts, Hour, Lots, Plans, Swarm, colony_count, hour_count, per_colony,
}
import ./losses
import ./weather { Air, Weather }

// A number of ants for each hour and colony.
pub type Grid = [Counts; hour_count]

pub data Afternoon { flying: Grid, eaten: Grid, survived: Grid, nests: Grid }

pub fn colony_total(grid: Grid, colony: Colony) -> Int {
  claim result == range_list(0, hour_count).sum(hour => grid[hour][colony])

  grid.sum(counts => counts[colony])
}

// The ants of every colony, over the hours before `end`.
pub spec fn total_before(grid: Grid, end: Int) -> Int {
  range_list(0, hour_count).sum(hour => if hour < end { grid[hour].sum() } else { 0 })
}

// Whether another colony had survivors in the air within an hour of this one.
pub spec fn met_stranger(survived: Grid, hour: Hour, colony: Colony) -> Bool {
  any near in 0..hour_count {
    any other in 0..colony_count {
      other != colony and hour - 1 <= near <= hour + 1 and survived[near][other] > 0
    }
  }
}

// The other colonies' survivors at this hour. There are none before 1pm or after 6pm.
spec fn strangers_at(survived: Grid, hour: Int, colony: Colony) -> Int {
  if hour < 0 or hour >= hour_count { return 0 }
  range_list(0, colony_count).sum(other => if other == colony { 0 } else { survived[hour][other] })
}

// The nests that the game's help promises for one colony's survivors of one hour.
pub spec fn nests_due(survived: Grid, hour: Hour, colony: Colony, air: Air) -> Int {
  beside = strangers_at(survived, hour, colony)
  nearby = strangers_at(survived, hour - 1, colony) + strangers_at(survived, hour + 1, colony)
  mated = min(Int(survived[hour][colony]), (3 * beside + nearby) / 3)
  match air {
    :sultry => mated * 40 / 100
    :mild => mated * 30 / 100
    :gusty => mated * 20 / 100
  }
}

pub fn fly(plans: Plans, weather: Weather, lots: Lots) -> Afternoon {
  // Hour by hour, the birds eat until they're full, and no more.
  claim every end in 0..=hour_count {
    total_before(result.eaten, end) == min(weather.appetite, total_before(result.flying, end))
  }

  // Each hour's losses are shared fairly.
  claim every hour in 0..hour_count {
    eaten = result.eaten[hour]
    flying = result.flying[hour]
    losses.is_proportional(flying, eaten.sum(), eaten)
      and losses.is_rounded_fairly(flying, eaten.sum(), eaten, lots)
  }

  // An ant that's released flies unless it's raining, and is then eaten or survives.
  claim every hour in 0..hour_count {
    every colony in 0..colony_count {
      flying = result.flying[hour][colony]
      flying == if weather.is_raining(hour) { 0 } else { plans[colony][hour] }
        and flying == result.eaten[hour][colony] + result.survived[hour][colony]
    }
  }

  // Only a survivor who met another colony's flier founds a nest.
  claim every hour in 0..hour_count {
    every colony in 0..colony_count {
      nests = result.nests[hour][colony]
      nests <= result.survived[hour][colony]
        and (nests == 0 or met_stranger(result.survived, hour, colony))
    }
  }

  // Those who do meet one found all the nests that they're due.
  claim every hour in 0..hour_count {
    every colony in 0..colony_count {
      result.nests[hour][colony] == nests_due(result.survived, hour, colony, weather.air)
    }
  }

  var flying: Grid = [[0; colony_count]; hour_count]
  var eaten = flying, survived = flying, nests = flying
  var hunger: Swarm = weather.appetite
  for hour in 0..hour_count {
    // Saying what the birds have had so far keeps the proof about their appetite quick.
    invariant hunger == weather.appetite - total_before(eaten, hour)
    invariant every end in 0..=hour {
      total_before(eaten, end) == min(weather.appetite, total_before(flying, end))
    }

    if not weather.is_raining(hour) { flying[hour] = per_colony(at => plans[at][hour]) }
    meal = min(hunger, flying[hour].sum())
    eaten[hour] = losses.share(flying[hour], meal, lots)
    survived[hour] = per_colony(at => flying[hour][at] - eaten[hour][at])
    hunger -= meal
  }

  for hour in 0..hour_count {
    nests[hour] = per_colony(colony => nests_founded(survived, hour, colony, weather.air))
  }

  Afternoon { flying, eaten, survived, nests }
}

// Each survivor needs a stranger in the air. Those who flew an hour apart count as a third.
fn nests_founded(survived: Grid, hour: Hour, colony: Colony, air: Air) -> Ants {
  claim result <= survived[hour][colony]
  claim result == 0 or met_stranger(survived, hour, colony)
  claim result == nests_due(survived, hour, colony, air)

  earlier = if hour > 0 { strangers(survived[hour - 1], colony) } else { 0 }
  later = if hour + 1 < hour_count { strangers(survived[hour + 1], colony) } else { 0 }
  mates = strangers(survived[hour], colony) + (earlier + later) / 3
  min(survived[hour][colony], mates) * air.nest_percent / 100
}

fn strangers(counts: Counts, colony: Colony) -> Int { counts.sum() - counts[colony] }
