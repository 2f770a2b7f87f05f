import ./basics { Ants, Plan, hours }

test "promises" {
  expect parse_promise("40 at 3", 60) == :fly(40, 2)
  expect parse_promise("  ALL  at 6 PM ", 60) == :fly(60, 5)
  expect parse_promise("Home", 60) == :stay_home
  expect parse_promise("0 at 1pm", 60) == :stay_home
  expect parse_promise("20 at 1, 20 at 2", 60) fails :several_hours
  expect parse_promise("keep", 60) fails :not_understood
}

test "releases" {
  expect parse_releases("keep", 60, :fly(40, 2)) == [0, 0, 40, 0, 0, 0]
  expect parse_releases("home", 60, :fly(40, 2)) == [0; 6]
  expect parse_releases("45 at 3pm and rest at 4pm", 60, :stay_home) == [0, 0, 45, 15, 0, 0]
  expect parse_releases("10 at 1,10 at 1", 60, :stay_home) == [20, 0, 0, 0, 0, 0]
  expect parse_releases(each("keep 10", "keep, 10 at 4"), 60, :fly(40, 2)) fails :not_understood
}

test "mistakes" {
  expect parse_plan(each("61 at 1", "30 at 1, 31 at 2", "all at 1, 1 at 2"), 60) fails :too_many(60)
  expect parse_plan(each("5 at 0", "5 at 7pm"), 60) fails :no_such_hour
  garbled = each("", "5", "5 at", "-5 at 1", "5 at 1,", "five at 1", "5 at 1am", "é at é")
  expect parse_plan(garbled, 60) fails :not_understood
  expect parse_plan("99999999999999999999 at 1", 60) fails :not_understood
}

test "asides" {
  expect parse_aside(" Quit ") == :quit
  expect parse_aside("quite") is none
}

test "any plan can be typed, if that many ants are ready" (wanted: Plan, ready: Ants) {
  var plan = copy wanted
  for edit ants in plan { ants /= 6 }
  line = hours.map(hour => "{plan[hour]} at {hour + 1}").join(", ")
  if plan.sum() <= ready {
    expect parse_plan(line, ready) == plan
  } else {
    expect parse_plan(line, ready) fails :too_many(_)
  }
}

test "no line causes a panic" (line: Text, ready: Ants) {
  _ = parse_promise(line, ready) catch _ { return }
}
