import ./basics { Ants, Plan, hours }
import ./samples { spoken }

test "promises" {
  expect parse_promise("40 at 3", 60) == :fly(40, 2)
  expect parse_promise("  ALL  at 6 PM ", 60) == :fly(60, 5)
  expect parse_promise("Home", 60) == :stay_home
  expect parse_promise("0 at 1pm", 60) == :stay_home
  expect parse_promise("20 at 1, 20 at 2", 60) fails :several_hours
  expect parse_promise("keep", 60) fails :not_understood
}

test "releases" {
  expect parse_releases("keep", 60, :fly(40, 2), none) == [0, 0, 40, 0, 0, 0]
  expect parse_releases("home", 60, :fly(40, 2), none) == [0; 6]
  expect parse_releases("45 at 3pm and rest at 4pm", 60, :stay_home, none) == [0, 0, 45, 15, 0, 0]
  expect parse_releases("10 at 1,10 at 1", 60, :stay_home, none) == [20, 0, 0, 0, 0, 0]
  expect parse_releases(
    each("keep 10", "keep, 10 at 4"),
    60,
    :fly(40, 2),
    none,
  ) fails :not_understood
}

test "mistakes" {
  expect parse_plan(each("61 at 1", "30 at 1, 31 at 2", "all at 1, 1 at 2"), 60) fails :too_many(60)
  expect parse_plan(each("5 at 0", "5 at 7pm"), 60) fails :no_such_hour
  garbled = each("", "5", "5 at", "-5 at 1", "5 at 1,", "five at 1", "5 at 1am", "é at é")
  expect parse_plan(garbled, 60) fails :not_understood
  expect parse_plan("99999999999999999999 at 1", 60) fails :not_understood
}

// The player promised 40 at 2pm. Wood stays home, and Meadow keeps its hour from the player.
fn meeting() -> Words {
  var words = spoken([:fly(40, 1); 5])
  words[1].promise = :stay_home
  words[2].hidden_from[player] = true
  words
}

test "offers" {
  line = each("ask Fire at 3", "  ASK  fIRE AT 3PM ", "ask fire at 3 pm")
  expect parse_move(line, 60, meeting(), none) == :offer(Pact { partner: 3, hour: 2 })
  expect parse_promise(line, 60) fails :no_flight
}

test "an unknown rival or a bad hour comes before any other mistake in an offer" (
  words: Words,
  answer: Answer?,
) {
  garbled =
    each("ask you at 2", "ask Bob at 7", "ask Fire", "ask Fire at noon", "ask Fire at 2 or 3")
  expect parse_move(garbled, 300, words, answer) fails :not_understood
  expect parse_promise(garbled, 300) fails :not_understood
  expect parse_move("ask Wood at 7", 300, words, answer) fails :no_such_hour
  expect parse_promise("ask Wood at 0", 300) fails :no_such_hour
}

test "an offer needs a promised flight, then no earlier answer, and then an hour that was told" (
  answer: Answer,
) {
  var words = meeting()
  expect parse_move("ask Wood at 2", 60, words, none) fails :no_hour_told(1)
  expect parse_move("ask Meadow at {each(1..=6)}", 60, words, none) fails :no_hour_told(2)
  expect parse_move("ask Wood at 2", 60, words, answer) fails :offer_made
  expect parse_move("ask Fire at 2", 60, words, answer) fails :offer_made

  words[player].promise = :stay_home
  expect parse_move("ask Wood at 2", 60, words, answer) fails :no_flight
}

test "\"pact\" moves the promised number to the pact's hour, and \"keep\" doesn't" {
  agreed = Answer.agrees(Pact { partner: 3, hour: 4 })
  expect parse_move(" Pact ", 60, meeting(), agreed) == :release([0, 0, 0, 0, 40, 0])
  expect parse_move("keep", 60, meeting(), agreed) == :release([0, 40, 0, 0, 0, 0])
  expect parse_move("pact", 60, meeting(), none) fails :no_pact
  expect parse_move(
    "pact",
    60,
    meeting(),
    each(Answer.refuses(3), Answer.will_tell(3)),
  ) fails :no_pact
  expect parse_promise("pact", 60) fails :not_understood
}

test "\"undo\" has to be the whole line" {
  line = each("undo it", "un do", "undone", "undo, 40 at 2")
  expect parse_aside(line) is none
  expect parse_promise(line, 60) fails :not_understood
  expect parse_move(line, 60, meeting(), none) fails :not_understood
}

test "asides" {
  expect parse_aside(" Quit ") == :quit
  expect parse_aside(each("undo", "  UnDo\t")) == :undo
  expect parse_aside("quite") is none
}

test "any plan can be typed, if that many ants are ready" (wanted: Plan, ready: Ants) {
  var plan = copy wanted
  for edit ants in plan { ants /= 6 }
  line = hours.map(hour => "{plan[hour]} at {hour + 1}").join(", ")
  if plan.sum() <= ready {
    expect parse_plan(line, ready) == plan
  } else {
    expect parse_plan(line, ready) fails :too_many(_)
  }
}

test "no line causes a panic" (line: Text, ready: Ants) {
  _ = parse_promise(line, ready) catch _ { return }
}

test "no line causes a panic at the release question" (line: Text, words: Words, answer: Answer?) {
  _ = parse_move("{each("", "ask ", "ask Fire at ")}{line}", 300, words, answer) catch _ { return }
}
