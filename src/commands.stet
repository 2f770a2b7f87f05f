// Reads the lines that the player types.
import ./basics { Ants, Hour, Plan, Rival, colonies, hour_count, hours, player }
import ./pacts { Answer, Pact, can_ask }
import ./promises { Promise, Promised, Words }
import ./wording { name }

pub type Mistake =
  | not_understood
  | no_such_hour
  | too_many(ready: Ants)
  | several_hours
  | no_flight
  | offer_made
  | no_hour_told(Rival)
  | no_pact

pub fn Mistake.message(self) -> Text {
  match self {
    :not_understood => "I didn't follow that. Type \"help\" for the rules."
    :no_such_hour => "The hours are 1pm to 6pm."
    :too_many(ready) => "You have only {ready} ants ready today."
    :several_hours =>
      "A promise names just one hour. You can split your ants when you release them."
    :no_flight => "Promise a flight first."
    :offer_made => "You have made your offer for today."
    :no_hour_told(rival) => "{name(rival)} has told you no hour."
    :no_pact => "You have no pact today."
  }
}

// What can be typed at any prompt, in place of an answer.
pub type Aside = help | trust | undo | quit

pub fn parse_aside(line: Str) -> Aside? {
  claim (result == :undo) == line.trim().equals_no_case_ascii("undo")

  Aside.from_name(line.trim().lower_ascii())
}

// Reads "home", or one flight such as "40 at 3".
pub fn parse_promise(line: Str, ready: Ants) -> Promise {
  claim if succeeds { result.plan().sum() <= ready }

  if parse_offer(line) is not none { fail Mistake.no_flight }

  plan = parse_plan(line, ready)
  match hours.filter(hour => plan[hour] > 0) {
    [] => :stay_home
    [hour] => :fly(Promised(plan[hour]), hour)
    else => fail Mistake.several_hours
  }
}

// What can be typed at the release question.
pub type Move = release(Plan) | offer(Pact)

// `answer` is the one to today's offer, if the player has made one.
pub fn parse_move(line: Str, ready: Ants, words: Words, answer: Answer?) -> Move {
  require words[player].promise.plan().sum() <= ready
  claim if succeeds {
    match result {
      :release(plan) => plan.sum() <= ready
      :offer(pact) => answer is none and can_ask(words, pact.partner)
    }
  }

  promise = words[player].promise
  offer = parse_offer(line) else return :release(parse_releases(line, ready, promise, answer))
  if promise is :stay_home { fail Mistake.no_flight }
  if answer is not none { fail Mistake.offer_made }
  if not can_ask(words, offer.partner) { fail Mistake.no_hour_told(offer.partner) }
  :offer(offer)
}

// Reads "ask Fire at 3". It returns none for a line of any other shape.
fn parse_offer(line: Str) -> Pact? {
  text = line.lower_ascii()
  match text.words().list() {
    ["ask", rival, "at", hour] | ["ask", rival, "at", hour, "pm"] => Pact {
      partner: parse_rival(rival),
      hour: parse_hour(hour),
    }
    else => none
  }
}

// Reads "keep", "pact", "home", or flights such as "40 at 3, rest at 4pm".
fn parse_releases(line: Str, ready: Ants, promise: Promise, answer: Answer?) -> Plan {
  require promise.plan().sum() <= ready
  claim if succeeds { result.sum() <= ready }

  if line.trim().equals_no_case_ascii("pact") {
    some(:agrees(pact)) = answer else fail Mistake.no_pact
    return pact.side(promise).plan()
  }

  if line.trim().equals_no_case_ascii("keep") { promise.plan() } else { parse_plan(line, ready) }
}

fn parse_plan(line: Str, ready: Ants) -> Plan {
  claim if succeeds { result.sum() <= ready }

  text = line.trim().lower_ascii()
  var plan: Plan = [0; hour_count]
  if text == "home" { return plan }

  for flight in text.replace(" and ", ",").split(',') {
    (amount, hour) = match flight.words().list() {
      [amount, "at", hour] | [amount, "at", hour, "pm"] => (amount, parse_hour(hour))
      else => fail Mistake.not_understood
    }

    left = ready - plan.sum()
    ants = if amount is "all" | "rest" { left } else { parse_number(amount) }
    if ants > left { fail Mistake.too_many(ready) }
    plan[hour] += ants
  }

  plan
}

fn parse_rival(word: Str) -> Rival {
  colonies[1..].first_where(rival => name(rival).equals_no_case_ascii(word))
    else fail Mistake.not_understood
}

fn parse_hour(word: Str) -> Hour {
  Hour.of(parse_number(word.trim_suffix("pm")) - 1) else fail Mistake.no_such_hour
}

fn parse_number(word: Str) -> Size {
  number = word.to_int() else fail Mistake.not_understood
  Size.of(number) else fail Mistake.not_understood
}
