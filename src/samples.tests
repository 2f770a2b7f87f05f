// Values that the tests of several modules start from.
import ./basics { Colony, Lots, Plan, Plans, colonies, colony_count, hour_count, per_colony }
import ./promises { Promise, Word, Words }
import ./trust { Trust }

pub const lots_in_order: Lots = [0, 1, 2, 3, 4]

pub const home: Plan = [0; hour_count]

// One ant at every hour. That's no day at home, and no hour gets three quarters of it.
pub const word_breaking_plan: Plan = [1; hour_count]

test "the word-breaking plan breaks any promise" (words: Words) {
  expect not promises.kept_word(words, 0, word_breaking_plan)
}

// A meeting in which the colonies speak in the order of their seats, and hide nothing.
pub fn spoken(said: [Promise; colony_count]) -> Words {
  per_colony(turn => Word { promise: said[turn], turn, hidden_from: [false; colony_count] })
}

pub fn as_promised(words: Words) -> Plans { per_colony(colony => words[colony].promise.plan()) }

// Three colonies promise serious flights at 2pm, and a fourth a token one.
pub const three_meet: [Promise; colony_count] = [
  :fly(50, 1),
  :fly(50, 1),
  :fly(50, 1),
  :fly(19, 1),
  :stay_home,
]

// What each colony thinks of this one.
pub fn opinions_of(trust: Trust, subject: Colony) -> List<Int> {
  colonies.map(observer => Int(trust.levels[observer][subject]))
}
