// The account of every colony's ants over the week, and who is winning.
import ./afternoon { Afternoon, colony_total }
import ./basics {
  Ants, Colony, Day, Lots, Plans, brood_size, colonies, colony_count, day_count, per_colony,
}
import ./weather { Weather }

// How many more of a colony's ants get their wings each morning after Monday.
pub const daily_hatch = 40

pub type Brood {
  pub readonly waiting: Ants = brood_size,
  pub readonly eaten: Ants = 0,
  pub readonly survived: Ants = 0,
  pub readonly nests: Ants = 0,
}
  claim @waiting + @eaten + @survived == brood_size
  claim @nests <= @survived

pub type Ledger {
  pub readonly broods: [Brood; colony_count],
  pub readonly days_done: Int where 0 <= it <= day_count,
}
  // No ant has flown before it had wings.
  claim every brood in @broods { brood.waiting >= unhatched(min(@days_done, day_count - 1)) }

// The waiting ants of one colony that are still too young to fly.
fn unhatched(day: Day) -> Ants { daily_hatch * (day_count - 1 - day) }

pub fn Ledger.new() -> Ledger {
  claim result.days_done == 0 and every brood in result.broods { brood.waiting == 300 }

  Ledger { broods: [Brood {}; colony_count], days_done: 0 }
}

pub fn Ledger.is_over(self) -> Bool { @days_done == day_count }

pub fn Ledger.today(self) -> Day {
  require not @is_over()

  @days_done
}

// The most ants that a colony can release today.
pub fn Ledger.ready(self, colony: Colony) -> Ants {
  require not @is_over()

  // 60 have wings on Monday and 40 more each morning, and none that has flown is ready again.
  claim result == 60 + 40 * @days_done - @broods[colony].eaten - @broods[colony].survived

  @broods[colony].waiting - unhatched(@today())
}

// One more day is done, and each brood has changed by just what happened in that afternoon.
pub spec fn Ledger.is_day_after(self, earlier: Ledger, flight: Afternoon) -> Bool {
  @days_done == earlier.days_done + 1 and every colony in 0..colony_count {
    was = earlier.broods[colony]
    now = @broods[colony]
    now.waiting == was.waiting - colony_total(flight.flying, colony)
      and now.eaten == was.eaten + colony_total(flight.eaten, colony)
      and now.survived == was.survived + colony_total(flight.survived, colony)
      and now.nests == was.nests + colony_total(flight.nests, colony)
  }
}

// Plays today's afternoon, enters it in the accounts and moves on to tomorrow.
pub fn Ledger.fly(edit self, plans: Plans, weather: Weather, lots: Lots) -> Afternoon {
  require not @is_over()
  proved require every colony in 0..colony_count { plans[colony].sum() <= @ready(colony) }
  claim result == afternoon.fly(plans, weather, lots)
  claim @is_day_after(old self, result)

  flight = afternoon.fly(plans, weather, lots)
  prove every colony in 0..colony_count {
    colony_total(flight.flying, colony) <= plans[colony].sum()
  }

  @broods = per_colony(colony => @broods[colony].after(flight, colony))
  @days_done += 1
  flight
}

fn Brood.after(self, flight: Afternoon, colony: Colony) -> Brood {
  proved require colony_total(flight.flying, colony)
    == colony_total(flight.eaten, colony) + colony_total(flight.survived, colony)
  proved require colony_total(flight.nests, colony) <= colony_total(flight.survived, colony)

  Brood {
    waiting: @waiting - colony_total(flight.flying, colony),
    eaten: @eaten + colony_total(flight.eaten, colony),
    survived: @survived + colony_total(flight.survived, colony),
    nests: @nests + colony_total(flight.nests, colony),
  }
}

// The colonies with the most nests. There are several if they're tied.
pub fn Ledger.winners(self) -> List<Colony> {
  claim not result.is_empty()
  claim every colony in 0..colony_count {
    result.has(colony) == every brood in @broods { brood.nests <= @broods[colony].nests }
  }

  colonies.filter(colony => @broods.all(brood => brood.nests <= @broods[colony].nests))
}
