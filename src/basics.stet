// The sizes of the game, and the small types that every module shares.

pub const colony_count = 5
pub const day_count = 7
pub const hour_count = 6
pub const brood_size = 300
pub const all_ants = colony_count * brood_size

pub type Colony = Int where 0 <= it < colony_count

pub const colonies: [Colony; colony_count] = [0, 1, 2, 3, 4]

pub const player: Colony = 0

pub type Rival = Colony where it != player

// Day 0 is Monday.
pub type Day = Int where 0 <= it < day_count

// Hour 0 is 1pm.
pub type Hour = Int where 0 <= it < hour_count

pub const hours: [Hour; hour_count] = [0, 1, 2, 3, 4, 5]

// A number of one colony's ants.
pub type Ants = Int where 0 <= it <= brood_size

// A number of ants from any colonies.
pub type Swarm = Int where 0 <= it <= all_ants

// A number of ants for each colony.
pub type Counts = [Ants; colony_count]

// How many ants a colony releases at each hour of one day.
pub type Plan = [Ants; hour_count]

pub type Plans = [Plan; colony_count]

// A lot for each colony. The highest comes first.
pub type Lots = [Int; colony_count]

pub fn per_colony<T>(value: fn(Colony) -> T) -> [T; colony_count] {
  [value(0), value(1), value(2), value(3), value(4)]
}
