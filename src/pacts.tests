// When a pact counts as kept, and what it does to trust. Whole weeks are in pact_stories.tests.
import ./samples { as_promised, opinions_of, spoken, three_meet }
import ./trust { Trust }

// The player and Wood, who both promised 2pm in `three_meet`, plot to go at 3pm.
const plot = Answer.agrees(Pact { partner: 1, hour: 2 })

test "a kept pact spares the partner's trust, and a broken one costs 5, whichever side it is" {
  (keeper, breaker) = each((0, 1), (1, 0))
  words = spoken(three_meet)
  var plans = as_promised(words)
  plans[keeper] = [0, 0, 50, 0, 0, 0]
  trust = Trust.new().after(words, plans, plot)
  expect trust.levels[breaker][keeper] == 0 and trust.levels[keeper][breaker] == -5

  // The others judge only the public promises.
  expect opinions_of(trust, keeper)[2..] == [-5, -5, -2]
  expect opinions_of(trust, breaker)[2..] == [2, 2, 1]
}

test "a pact needs three quarters of the promised number, and of all that's released" {
  (at_hour, later, opinion) = each((38, 12, 0), (37, 0, -5), (38, 13, -5), (100, 0, 0))
  words = spoken(three_meet)
  var plans = as_promised(words)
  plans[0] = [0, 0, at_hour, 0, 0, later]
  expect Trust.new().after(words, plans, plot).levels[1][0] == opinion
}

test "a pact can't be called off, and keeping it cancels the cost of hanging back" {
  var words = spoken([:fly(50, 2), :fly(50, 1), :fly(50, 1), :stay_home, :stay_home])
  words[0].turn = 5
  var plans = as_promised(words)
  expect opinions_of(Trust.new().after(words, plans, plot), 0) == [0, 0, -4, 1, 1]

  plans[0] = [0; 6]
  expect opinions_of(Trust.new().after(words, plans, plot), 0) == [0, -5, 0, 0, 0]
}

test "a pact that both keep at their promised hour earns the usual trust" {
  words = spoken(three_meet)
  plans = as_promised(words)
  expect Trust.new().after(words, plans, Answer.agrees(Pact { partner: 1, hour: 1 }))
    == Trust.new().after(words, plans)
}

test "a plot that's told costs 2 with every rival, after the day's change and its limits" {
  words = spoken(three_meet)
  var trust = Trust.new(), plans = as_promised(words)
  trust.levels[1][0] = 5
  trust.levels[4][0] = -5
  expect opinions_of(trust.after(words, plans, Answer.will_tell(2)), 0) == [0, 3, 0, 0, -5]
  expect trust.after(words, plans, Answer.refuses(2)) == trust.after(words, plans)

  plans[0] = [0; 6]
  expect trust.after(words, plans, Answer.will_tell(2)) == trust.after(words, plans)
}
