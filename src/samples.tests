// Values that the tests of several modules start from.
import ./basics { Lots, Plan, colony_count, hour_count, per_colony }
import ./promises { Promise, Word, Words }

pub const lots_in_order: Lots = [0, 1, 2, 3, 4]

pub const home: Plan = [0; hour_count]

// One ant at every hour. That's no day at home, and no hour gets three quarters of it.
pub const word_breaking_plan: Plan = [1; hour_count]

test "the word-breaking plan breaks any promise" (words: Words) {
  expect not promises.kept_word(words, 0, word_breaking_plan)
}

// A meeting in which the colonies speak in the order of their seats, and hide nothing.
pub fn spoken(said: [Promise; colony_count]) -> Words {
  per_colony(turn => Word { promise: said[turn], turn, hidden_from: [false; colony_count] })
}
