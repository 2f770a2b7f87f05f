// What the player sees before choosing: the standings, the forecast and the announcements.
import ./basics {
  Ants, Colony, Hour, Plans, Rival, colonies, colony_count, day_count, hours, player,
}
import ./game { Game, Report }
import ./pacts { Answer, can_ask }
import ./promises { Heard, Words, kept_word }
import ./rivals { Call }
import ./trust { Level, Trust, circle_level, is_hanging_back }
import ./weather { appetite_spread }
import ./wording { clock, columns, day_name, heading, name, names }

pub fn dawn(game: Game, past: [Report]) -> Text {
  // Nobody has spoken yet.
  claim never uses Game.opening
  claim never uses Game.meeting

  today = game.ledger.today()
  var parts: List<Text> = [heading("{day_name(today)}, day {today + 1} of {day_count}")]
  if not past.is_empty() {
    ranks =
      standings(game, past, "Thinks of you", rival => opinion(game.trust.levels[rival][player]))
    parts.push("{ranks}\n{circles(game.trust)}")
  }

  parts.push(forecast(game))
  if not game.days_ahead().is_empty() { parts.push(outlook(game)) }
  parts.join("\n\n")
}

fn forecast(game: Game) -> Text {
  today = game.forecast()
  rain = hours.map(hour => "{(100.0 * (1.0 - today.sky.dry_chance(hour))).round()}%")
  [
    "Forecast: {today.sky} sky, {today.air} air ({today.air.nest_percent} nests for 100 ants who mate).",
    "The birds will want {today.appetite - appetite_spread} to {today.appetite + appetite_spread} ants.",
    "",
    columns([["Hour"] + hours.map(hour => clock(hour)), ["Chance of rain"] + rain], "lrrrrrr"),
  ].join("\n")
}

fn outlook(game: Game) -> Text {
  var days: List<Text> = ["Outlook"], airs: List<Text> = ["Air"], skies: List<Text> = ["Sky"]
  for later, day in game.days_ahead() {
    days.push(day_name(game.ledger.today() + 1 + later).first_bytes(3))
    airs.push(day.air.name)
    skies.push(day.sky.name)
  }

  columns([days, airs, skies], "l")
}

// The colonies by their nests. The last column has `title`, and a remark on each rival.
pub fn standings(game: Game, past: [Report], title: Str, remark: fn(Colony) -> Text) -> Text {
  var rows: List<List<Text>> = [["", "Nests", "Waiting", "Eaten", "Survived", "Word", title]]
  for colony in colonies.sorted_by(colony => -game.ledger.broods[colony].nests) {
    brood = game.ledger.broods[colony]
    rows.push([
      name(colony),
      "{brood.nests}",
      "{brood.waiting}",
      "{brood.eaten}",
      "{brood.survived}",
      record(past, colony),
      if colony == player { "" } else { remark(colony) },
    ])
  }

  columns(rows, "lrrrrll")
}

// A mark for each day: + for a promised flight, . for a day at home and X for a broken word.
fn record(past: [Report], colony: Colony) -> Text {
  past
    .map(day => {
      plan = day.plans[colony]
      if not kept_word(day.words, colony, plan) { "X" } else if plan.sum() > 0 { "+" } else { "." }
    })
    .join("")
}

fn opinion(level: Level) -> Text {
  if level < 0 {
    "distrust ({level})"
  } else if level < circle_level {
    "open ({level})"
  } else {
    "friend ({level})"
  }
}

fn circles(trust: Trust) -> Text {
  all = trust.circles()
  if all.is_empty() { return "  There are no circles." }
  all.map(circle => "  Circle: {names(circle)}.").join("\n")
}

pub fn trust_table(trust: Trust) -> Text {
  var rows: List<List<Text>> = [["Trust in:"] + colonies.map(colony => name(colony))]
  for observer in colonies {
    levels = colonies.map(subject => if subject == observer {
      "."
    } else {
      "{trust.levels[observer][subject]}"
    })

    rows.push([name(observer)] + levels)
  }

  "{columns(rows, "lrrrrr")}\n{circles(trust)}"
}

pub fn announcement(call: Call) -> Text {
  said = match call.heard {
    :stay_home => "\"We stay home today.\""
    :fly(ants, hour) => "\"{ants} of ours fly at {clock(hour)}.\""
    :whisper(ants) => "\"{ants} of ours fly.\" The hour is whispered, and not to you."
  }

  "  {"{name(call.speaker)}:".pad_end(9)} {said}"
}

// The example joins the latest call, so that a new player who copies it has company.
pub fn promise_question(ready: Ants, earlier: [Call]) -> Text {
  var example: Hour = 1
  for call in earlier {
    if call.heard is :fly(_, hour) { example = hour }
  }

  "You have {ready} ants ready. What do you promise? (\"{ready} at {example + 1}\" or \"home\")"
}

// The player's own word, and what the colonies that speak after it say.
pub fn replies(words: Words) -> Text {
  word = words[player]
  var lines: List<Text> = [announcement(Call { speaker: player, heard: word.heard_by(player) })]
  shunned = colonies.filter(colony => word.heard_by(colony) is :whisper(_))
  if not shunned.is_empty() {
    lines.push("            You keep the hour from {names(shunned)}.")
  }

  later = colonies.filter(colony => words[colony].turn > word.turn)
  for speaker in later.sorted_by(colony => words[colony].turn) {
    lines.push(announcement(Call { speaker, heard: words[speaker].heard_by(player) }))
  }

  lines += advice(words)

  if colonies[1..].first_where(rival => can_ask(words, rival)) is some(first)
      and words[first].heard_by(player) is :fly(_, hour) {
    lines.push("You may offer a secret pact, such as \"ask {name(first)} at {hour + 1}\".")
  }

  lines.join("\n")
}

// Whether the player may call off its flight, and who would mind if it went ahead.
fn advice(words: Words) -> List<Text> {
  claim if not annoyed_by_flight(words).is_empty() {
    result.last() is some(line) and line.ends_with(" will annoy {names(annoyed_by_flight(words))}.")
  }

  hour = words[player].promise.hour() else return []
  var lines = List<Text>()

  // A whisper might have named the same hour, and saying whether it did would give that away.
  is_excused = not colonies[1..].any(rival => may_be_at(words[rival].heard_by(player), hour))
  if is_excused {
    lines.push("Nobody else promised {clock(hour)}, so you may stay home without blame.")
  }

  annoyed = annoyed_by_flight(words)
  if not annoyed.is_empty() {
    flying = if is_excused { "But flying" } else { "Flying" }
    lines.push("{flying} at {clock(hour)} will annoy {names(annoyed)}.")
  }

  lines
}

fn annoyed_by_flight(words: Words) -> List<Colony> {
  colonies.filter(rival => is_hanging_back(words, rival, player))
}

// If the player keeps its word and any pact, and isn't told on, it was warned of any loss of trust.
pub proof fn no_loss_without_warning(
  trust: Trust,
  words: Words,
  plans: Plans,
  answer: Answer?,
  rival: Rival,
) {
  require kept_word(words, player, plans[player]), pacts.informer(answer, plans) is none
  require pacts.faith(answer, words, plans, rival, player) is not :broken
  claim if trust.after(words, plans, answer).levels[rival][player] < trust.levels[rival][player] {
    annoyed_by_flight(words).has(rival)
  }
}

// Moving an hour that was kept from the player changes no word of the advice.
pub proof fn whispers_do_not_sway_advice(one: Words, other: Words) {
  require one[player].promise == other[player].promise
  require every speaker in 0..colony_count {
    one[speaker].heard_by(player) == other[speaker].heard_by(player)
      and one[speaker].turn == other[speaker].turn
  }

  claim advice(one) == advice(other)
}

fn may_be_at(heard: Heard, hour: Hour) -> Bool {
  heard is :whisper(_) or (heard is :fly(_, theirs) and theirs == hour)
}

pub fn reply_to_offer(answer: Answer) -> Text {
  match answer {
    :agrees(pact) =>
      "{name(pact.partner)} agrees to {clock(pact.hour)}. Type \"pact\" to keep your side."
    :refuses(rival) => "{name(rival)} refuses."
    :will_tell(rival) => "{name(rival)} refuses, and will tell the others if you release any ants."
  }
}
