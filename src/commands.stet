// Reads the lines that the player types.
import ./basics { Ants, Hour, Plan, hour_count, hours }
import ./promises { Promise, Promised }

pub type Mistake = not_understood | no_such_hour | too_many(ready: Ants) | several_hours

pub fn Mistake.message(self) -> Text {
  match self {
    :not_understood => "I didn't follow that. Type \"help\" for the rules."
    :no_such_hour => "The hours are 1pm to 6pm."
    :too_many(ready) => "You have only {ready} ants ready today."
    :several_hours =>
      "A promise names just one hour. You can split your ants when you release them."
  }
}

// What can be typed at any prompt, in place of an answer.
pub type Aside = help | trust | quit

pub fn parse_aside(line: Str) -> Aside? { Aside.from_name(line.trim().lower_ascii()) }

// Reads "home", or one flight such as "40 at 3".
pub fn parse_promise(line: Str, ready: Ants) -> Promise {
  claim if succeeds { result.plan().sum() <= ready }

  plan = parse_plan(line, ready)
  match hours.filter(hour => plan[hour] > 0) {
    [] => :stay_home
    [hour] => :fly(Promised(plan[hour]), hour)
    else => fail Mistake.several_hours
  }
}

// Reads "keep", "home", or flights such as "40 at 3, rest at 4pm".
pub fn parse_releases(line: Str, ready: Ants, promise: Promise) -> Plan {
  require promise.plan().sum() <= ready
  claim if succeeds { result.sum() <= ready }

  if line.trim().equals_no_case_ascii("keep") { promise.plan() } else { parse_plan(line, ready) }
}

fn parse_plan(line: Str, ready: Ants) -> Plan {
  claim if succeeds { result.sum() <= ready }

  text = line.trim().lower_ascii()
  var plan: Plan = [0; hour_count]
  if text == "home" { return plan }

  for flight in text.replace(" and ", ",").split(',') {
    (amount, hour) = match flight.words().list() {
      [amount, "at", hour] | [amount, "at", hour, "pm"] => (amount, parse_hour(hour))
      else => fail Mistake.not_understood
    }

    left = ready - plan.sum()
    ants = if amount is "all" | "rest" { left } else { parse_number(amount) }
    if ants > left { fail Mistake.too_many(ready) }
    plan[hour] += ants
  }

  plan
}

fn parse_hour(word: Str) -> Hour {
  Hour.of(parse_number(word.trim_suffix("pm")) - 1) else fail Mistake.no_such_hour
}

fn parse_number(word: Str) -> Size {
  number = word.to_int() else fail Mistake.not_understood
  Size.of(number) else fail Mistake.not_understood
}
