// What the player sees once the releases are revealed, and at the end of the week.
import ./afternoon { colony_total }
import ./basics { Colony, Hour, colonies, hours, player }
import ./game { Game, Report }
import ./morning_screen { standings }
import ./pacts { faith, informer }
import ./promises { kept_word }
import ./rivals { Temperament }
import ./trust { Trust, conduct }
import ./wording { clock, columns, heading, name, names, paragraph }

// `before` and `after` are what the colonies thought of each other in the morning, and think now.
pub fn dusk(report: Report, before: Trust, after: Trust) -> Text {
  var parts: List<Text> = if report.plans.all(plan => plan.sum() == 0) {
    ["Nobody flies. The birds go hungry."]
  } else {
    [story(report).join("\n"), flights(report)]
  }

  var gossip = colonies.filter_map(colony => complaint(report, colony))
  if pact_news(report) is some(line) { gossip.push(line) }
  gossip += reputation(before, after)
  if not gossip.is_empty() { parts.push(gossip.map(line => paragraph(line)).join("\n")) }
  parts.join("\n\n")
}

fn story(report: Report) -> List<Text> {
  weather = report.weather
  var lines: List<Text> = [
    "The air turns out {weather.air}, and the birds want {weather.appetite} ants.",
  ]
  var hunger = Int(weather.appetite)
  for hour in hours {
    flying = report.afternoon.flying[hour].sum()
    eaten = report.afternoon.eaten[hour].sum()
    hunger -= eaten
    if weather.rain_from == hour {
      lines.push("  {clock(hour)}  Rain sets in, and nobody else can fly.")
    }

    if flying > 0 {
      lines.push(
        "  {clock(hour)}  {flying.with_noun("ant rises", "ants rise")}. {meal(eaten, hunger)}"
      )
    }
  }

  lines
}

fn meal(eaten: Int, hunger_left: Int) -> Text {
  if eaten == 0 { return "The birds are too full to move." }
  if hunger_left == 0 {
    "The birds eat {eaten}, and are full."
  } else {
    "The birds leave none, and want more."
  }
}

fn flights(report: Report) -> Text {
  var rows: List<List<Text>> = [
    ["", "Promised"] + hours.map(hour => clock(hour)) + ["Eaten", "Survived", "Nests"],
  ]
  for colony in colonies {
    promised: Text = match report.words[colony].promise {
      :stay_home => "home"
      :fly(ants, hour) => "{ants} at {clock(hour)}"
    }

    totals = [report.afternoon.eaten, report.afternoon.survived, report.afternoon.nests].map(
      grid => "{colony_total(grid, colony)}"
    )
    rows.push([name(colony), promised] + hours.map(hour => released(report, colony, hour)) + totals)
  }

  grid = columns(rows, "lrrrrrrrrrr")
  start = report.weather.rain_from else return grid
  if report.plans.all(plan => plan[start..].sum() == 0) { return grid }
  "{grid}\n  The ants released from {clock(start)} on were rained off, and are still waiting."
}

fn released(report: Report, colony: Colony, hour: Hour) -> Text {
  ants = report.plans[colony][hour]
  if ants == 0 { "." } else { "{ants}" }
}

// What the others hold against this colony, if anything.
fn complaint(report: Report, colony: Colony) -> Text? {
  others = colonies.filter(other => other != colony and not kept_pact(report, colony, other))
  let_down =
    others.filter(other => conduct(report.words, report.plans, other, colony) is :let_us_down)
  tailed = others.filter(other => conduct(report.words, report.plans, other, colony) is :hung_back)
  whose = if colony == player { "your" } else { "its" }
  if not let_down.is_empty() {
    return "{name(colony)} broke {whose} word, and let down {names(let_down)}."
  }

  if not kept_word(report.words, colony, report.plans[colony]) {
    return "{name(colony)} broke {whose} word."
  }

  if not tailed.is_empty() {
    return "{name(colony)} hung back an hour, which annoyed {names(tailed)}."
  }

  none
}

fn kept_pact(report: Report, colony: Colony, partner: Colony) -> Bool {
  faith(report.answer, report.words, report.plans, partner, colony) is :kept
}

fn pact_news(report: Report) -> Text? {
  if report.answer is some(:agrees(pact)) {
    yours = if kept_pact(report, player, pact.partner) { "kept" } else { "broke" }
    theirs = if kept_pact(report, pact.partner, player) { "kept" } else { "broke" }
    return "Pact for {clock(pact.hour)}: you {yours} it, and {name(pact.partner)} {theirs} it."
  }

  "{name(try informer(report.answer, report.plans))} tells everyone of your plot."
}

fn reputation(before: Trust, after: Trust) -> List<Text> {
  lost = colonies.filter(rival => after.levels[rival][player] < 0 <= before.levels[rival][player])
  won = colonies.filter(rival => before.levels[rival][player] < 0 <= after.levels[rival][player])
  var lines = List<Text>()
  if not lost.is_empty() { lines.push("You have lost the trust of {names(lost)}.") }
  if not won.is_empty() { lines.push("You are forgiven by {names(won)}.") }
  lines
}

table character(temperament: Temperament) -> Str {
  :steady => "steady: never lies"
  :eager  => "eager: hates to wait"
  :wary   => "wary: pays liars back"
  :sly    => "sly: lies when it pays"
}

pub fn finale(game: Game, past: [Report]) -> Text {
  // The verdict is given for the true winners, and with their score.
  claim before verdict(named, score) {
    named == game.ledger.winners()
      and every winner in named { game.ledger.broods[winner].nests == score }
  }

  final = standings(game, past, "Temperament", rival => character(game.temperament(rival)))
  winners = game.ledger.winners()
  "{heading("The week is over")}\n\n{final}\n\n{verdict(winners, game.ledger.broods[winners[0]].nests)}"
}

fn verdict(winners: [Colony], nests: Int) -> Text {
  score = nests.with_noun("new nest", "new nests")
  match winners {
    [only] if only == player => "You win, with {score}!"
    [only] => "{name(only)} wins, with {score}."
    else => paragraph("The win is shared by {names(winners)}, with {score} each.")
  }
}
