import ./basics { Plans, colonies, colony_count, per_colony }
import ./promises { Promise }
import ./samples { as_promised, opinions_of, spoken, three_meet }

test "a kept promise counts most with those who flew too, and a token flight earns nothing" {
  words = spoken(three_meet)
  trust = Trust.new().after(words, as_promised(words))
  expect opinions_of(trust, 0) == [0, 2, 2, 2, 1]
  expect opinions_of(trust, 3) == [0, 0, 0, 0, 0]
  expect opinions_of(trust, 4) == [0, 0, 0, 0, 0]
}

test "a liar is shunned, most of all by those it left to the birds, and can make amends" {
  words = spoken(three_meet)
  var plans = as_promised(words)
  plans[0] = [0, 0, 50, 0, 0, 0]
  var trust = Trust.new().after(words, plans)
  expect opinions_of(trust, 0) == [0, -5, -5, -5, -2]
  expect trust.shunned_by(4) == [true, false, false, false, false]

  quiet = spoken([:stay_home; colony_count])
  for _ in 0..3 { trust = trust.after(quiet, as_promised(quiet)) }
  expect opinions_of(trust, 0) == [0, -2, -2, -2, 0]
  expect trust.shunned_by(4) == [false; colony_count]
}

test "naming the hour after another's is resented only if that hour had been heard" {
  var words = spoken([:fly(50, 2), :fly(50, 1), :fly(50, 2), :fly(50, 2), :stay_home])
  words[1].hidden_from[3] = true
  plans = as_promised(words)
  expect conduct(words, plans, 1, 0) == :flew_apart
  expect conduct(words, plans, 1, 2) == :hung_back
  expect conduct(words, plans, 1, 3) == :flew_apart
}

test "flying at the next hour costs 4 even in a whisper, calling it off nothing, and a lie 2 or 5" {
  var words = spoken([:fly(50, 1), :fly(50, 2), :stay_home, :stay_home, :stay_home])
  words[1].hidden_from[0] = each(false, true)
  var plans = as_promised(words)
  expect opinions_of(Trust.new().after(words, plans), 1) == [-4, 0, 1, 1, 1]

  plans[1] = [0; 6]
  expect opinions_of(Trust.new().after(words, plans), 1) == [0, 0, 0, 0, 0]

  plans[1] = [0, 0, 0, 0, 0, 1]
  expect opinions_of(Trust.new().after(words, plans), 1) == [-2, 0, -2, -2, -2]

  plans[1] = [0, 0, 1, 0, 0, 0]
  expect opinions_of(Trust.new().after(words, plans), 1) == [-5, 0, -2, -2, -2]
}

test "one ant at the next hour deepens a grudge, and calling it off wears the grudge down" {
  words = spoken([:fly(50, 1), :fly(1, 2), :stay_home, :stay_home, :stay_home])
  var trust = Trust.new(), plans = as_promised(words)
  trust.levels[0][1] = -1
  expect trust.after(words, plans).levels[0][1] == -5

  plans[1] = [0; 6]
  expect trust.after(words, plans).levels[0][1] == 0
}

test "two flights together make a circle" {
  words = spoken(three_meet)
  once = Trust.new().after(words, as_promised(words))
  expect once.circles().is_empty()
  expect once.after(words, as_promised(words)).circles() == [[0, 1, 2]]
}

test "a circle shuns anyone whom one of its members distrusts" {
  var trust = Trust.new()
  for (a, b) in [(0, 3), (3, 0), (1, 2), (2, 1)] { trust.levels[a][b] = 3 }
  trust.levels[1][2] = 5
  trust.levels[3][4] = -1
  expect trust.circles() == [[1, 2], [0, 3]]
  expect trust.shunned_by(0) == [false, false, false, false, true]
  expect trust.shunned_by(1) == [false; colony_count]
}

test "one member's grudge is enough, whoever holds it and however large the circle" {
  size = each(1..colony_count)
  holder = each(0..size)
  outsider = colony_count - 1
  var trust = Trust {
    levels: per_colony(a => per_colony(b => if a != b and max(a, b) < size { 3 } else { 0 })),
  }

  trust.levels[holder][outsider] = -1
  for speaker in colonies {
    expect trust.shunned_by(speaker)
      == per_colony(listener => speaker < size and listener == outsider)
  }
}

test "circles don't overlap, hold only friends, and leave no two friends out" (
  likes: [[Bool; colony_count]; colony_count],
) {
  trust = Trust { levels: per_colony(a => per_colony(b => if likes[a][b] { 3 } else { 2 })) }

  for a in colonies {
    expect trust.circles().count(circle => circle.has(a)) <= 1
    for b in colonies.filter(other => other != a) {
      are_friends = likes[a][b] and likes[b][a]
      if trust.circle_of(a).has(b) { expect are_friends }
      if trust.circle_of(a).size == 1 and trust.circle_of(b).size == 1 { expect not are_friends }
    }
  }
}

test "the largest group of friends forms its circle first, however warm a smaller one is" {
  var trust = Trust.new()
  for a in 0..3 {
    for b in 0..3 {
      if a != b { trust.levels[a][b] = 3 }
    }
  }

  trust.levels[2][4] = 5
  trust.levels[4][2] = 5
  expect trust.circles() == [[0, 1, 2]]

  for friend in [0, 1] {
    trust.levels[friend][4] = 3
    trust.levels[4][friend] = 3
  }

  expect trust.circles() == [[0, 1, 2, 4]]
}

test "of two groups as large and as warm, the one with the table's later colony loses" {
  (winner, loser) = each(([0, 1, 2], [0, 1, 3]), ([1, 2, 3], [0, 1, 4]))
  var trust = Trust.new()
  for group in [winner, loser] {
    for a in group {
      for b in group {
        if a != b { trust.levels[a][b] = 3 }
      }
    }
  }

  expect trust.circles()[0] == winner
}

test "a call that nobody answered can be called off, but not moved" {
  words = spoken([:fly(50, 4), :fly(50, 1), :fly(50, 1), :stay_home, :stay_home])
  var plans: Plans = [[0; 6]; colony_count]
  expect conduct(words, plans, 3, 0) == :stayed_out
  expect conduct(words, plans, 3, 1) == :lied

  plans[0] = [0, 50, 0, 0, 0, 0]
  expect conduct(words, plans, 3, 0) == :lied
}

test "no lie makes it cheaper to fly an hour behind the swarm" (cover: Promise) {
  words = spoken([:fly(50, 1), :fly(50, 1), :stay_home, :stay_home, cover])
  var plans = as_promised(words)
  plans[4] = [0, 0, 50, 0, 0, 0]
  expect Trust.new().after(words, plans).levels[0][4] <= -4
}
