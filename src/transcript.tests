// Plays whole weeks through the real main, and checks what it prints against the days that were
// played. It uses none of the screens' code, and keeps its own totals rather than the ledger's.
import random
import server/scenarios
import ./basics { Colony, Hour, Plan, colonies, colony_count, day_count, hour_count, hours, player }
import ./game { Game, Report }
import ./pacts { Pact, can_ask }
import ./page { expect_fits, mentions, plain_lines, rows_under }
import ./promises { Promise, Promised, Words }
import ./rivals { Temperament }
import ./tool { printed }

const names: [Str; colony_count] = ["You", "Wood", "Meadow", "Fire", "Honeypot"]

// `morning` is the game as it stood before the day was played.
data PlayedDay { morning: Game, report: Report, screen: Text }

data Week { days: List<PlayedDay>, end: Game, last_screen: Text }

// Mostly plays as a steady colony would, so that it can win, but also goes its own way and lies.
fn choose(game: Game, edit rng: random.Rng) -> (Promise, Plan) {
  ready = game.ledger.ready(player)
  promise = if rng.chance(0.8) {
    Temperament.steady.announce(game.opening(), edit rng)
  } else {
    Promise.fly(Promised(rng.between(1, ready)), Hour(rng.below(hour_count)))
  }

  if rng.chance(0.8) { return (promise, promise.plan()) }

  var plan: Plan = [0; hour_count]
  for _ in 0..rng.below(4) {
    plan[rng.below(hour_count)] += rng.below(ready - plan.sum() + 1)
  }

  (promise, plan)
}

fn promise_in_words(promise: Promise) -> Text {
  if promise is :fly(ants, hour) { "{ants} at {hour + 1}pm" } else { "home" }
}

fn releases_in_words(promise: Promise, plan: Plan) -> Text {
  if plan == promise.plan() { return "keep" }
  if plan.sum() == 0 { return "home" }
  hours.filter(hour => plan[hour] > 0).map(hour => "{plan[hour]} at {hour + 1}").join(", ")
}

// Asks any rival that can be asked, for its own hour or one near it.
fn choose_offer(words: Words, edit rng: random.Rng) -> Pact? {
  partner = try rng.choice(colonies[1..].filter(rival => can_ask(words, rival)))
  own_hour = try words[partner].promise.hour()
  Pact { partner, hour: Hour.of(own_hour + rng.between(-1, 2)) else own_hour }
}

// Plays a week directly, and then types the same choices into main.
fn play(seed: Int, makes_offers: Bool) -> Week {
  var game = Game.new(u64(seed)), rng = random.new(seed), days = List<PlayedDay>(), typed = ""
  for _ in 0..day_count {
    (promise, usual_plan) = choose(game, edit rng)
    typed.add("{promise_in_words(promise)}\n")

    var plan = copy usual_plan, releases = releases_in_words(promise, usual_plan)
    offer = if makes_offers { choose_offer(game.meeting(promise), edit rng) } else { none }
    if offer is some(pact) {
      typed.add("ask {names[pact.partner]} at {pact.hour + 1}\n")
      if game.answer(game.meeting(promise), pact) is :agrees(_) and rng.chance(0.6) {
        plan = [0; hour_count]
        plan[pact.hour] = promise.plan().sum()
        releases = "pact"
      }
    }

    typed.add("{releases}\n")
    morning = copy game
    days.push(PlayedDay { morning, report: game.play_day(promise, plan, offer), screen: "" })
  }

  shown = printed(seed, typed)
  expect_fits(shown)
  screens = shown.split_text("\n== ").list()
  expect screens.size == 1 + day_count + 1
  for at, edit day in days { day.screen = screens[1 + at] }
  Week { days, end: game, last_screen: screens[1 + day_count] }
}

fn for_each_week(check: fn(Week), makes_offers: Bool = false) {
  for seed in 0..100 { check(play(seed, makes_offers)) }
}

data Tally { nests: Int = 0, eaten: Int = 0, survived: Int = 0 }

fn tally(days: [PlayedDay], colony: Colony) -> Tally {
  var sum = Tally {}
  for day in days {
    for hour in hours {
      sum.nests += day.report.afternoon.nests[hour][colony]
      sum.eaten += day.report.afternoon.eaten[hour][colony]
      sum.survived += day.report.afternoon.survived[hour][colony]
    }
  }

  sum
}

fn mark(report: Report, colony: Colony) -> Text {
  if not promises.kept_word(report.words, colony, report.plans[colony]) { return "X" }
  if report.plans[colony].sum() == 0 { "." } else { "+" }
}

// Expects a row for each colony, with the most nests first.
fn expect_standings(screen: Str, past: [PlayedDay], title: Str, remark: fn(Colony) -> Text) {
  expected = colonies.sorted_by(colony => -tally(past, colony).nests).map(colony => {
    Tally { nests, eaten, survived } = tally(past, colony)
    marks = past.map(day => mark(day.report, colony)).join("")
    row = "{names[colony]} {nests} {300 - eaten - survived} {eaten} {survived} {marks}"
    if colony == player { row } else { "{row} {remark(colony)}" }
  })

  expect rows_under("Nests Waiting Eaten Survived Word {title}", screen) == expected
}

table attitude(level: Int) -> Str {
  -5..=-1 => "distrust"
  0..=2   => "open"
  else    => "friend"
}

// Expects the standings of each morning after Monday, and those of the week's end.
fn expect_all_standings(week: Week) {
  for today in 1..day_count {
    levels = week.days[today].morning.trust.levels
    expect_standings(week.days[today].screen, week.days[..today], "Thinks of you", rival => {
      "{attitude(levels[rival][player])} ({levels[rival][player]})"
    })
  }

  expect_standings(week.last_screen, week.days, "Temperament", rival => {
    match week.end.temperament(rival) {
      :steady => "steady: never lies"
      :eager => "eager: hates to wait"
      :wary => "wary: pays liars back"
      :sly => "sly: lies when it pays"
    }
  })
}

test "the standings add up the days so far, each number under its own heading" with scenarios {
  set_time_limit(120s)
  for_each_week(week => expect_all_standings(week))
}

test "the verdict names every colony with the most nests, and no other" with scenarios {
  set_time_limit(120s)
  var sole_winners = Set<Colony>(), ties = 0
  for_each_week(week => {
    most = colonies.map(colony => tally(week.days, colony).nests).max() else 0
    best = colonies.filter(colony => tally(week.days, colony).nests == most)
    verdict = week.last_screen.lines().first_where(line => line.contains(" new nest")) else ""
    expect verdict.contains("with {most} new nest")
    expect colonies.filter(colony => verdict.lower_ascii().contains(names[colony].lower_ascii()))
      == best
    if best is [only] { sole_winners.add(only) } else { ties += 1 }
  })

  expect sole_winners.keys().sorted() == [0, 1, 2, 3, 4]
  expect ties > 0
}

test "the evening's table shows what each colony promised and released, and what came of it"
    with scenarios {
  set_time_limit(120s)
  for_each_week(
    week => for at, day in week.days {
      if day.report.plans.all(plan => plan.sum() == 0) {
        expect day.screen.contains("Nobody flies.")
        continue
      }

      expected = colonies.map(colony => {
        promised = promise_in_words(day.report.words[colony].promise)
        released = day.report.plans[colony].map(ants => if ants == 0 { "." } else { "{ants}" })
        Tally { nests, eaten, survived } = tally(week.days[at..at + 1], colony)
        "{names[colony]} {promised} {released.join(" ")} {eaten} {survived} {nests}"
      })

      expect rows_under("Promised 1pm 2pm 3pm 4pm 5pm 6pm Eaten Survived Nests", day.screen)
        == expected
    }
  )
}

// The lines from the one that starts with `first`, up to the one that starts with `end`.
fn lines_between(screen: Str, first: Str, end: Str) -> List<Text> {
  lines = plain_lines(screen)
  from = lines.find_where(line => line.starts_with(first)) else panic("no {first} in:\n{screen}")
  to = lines.find_where(line => line.starts_with(end)) else panic("no {end} in:\n{screen}")
  copy lines[from..to]
}

// The hour that this colony promised, unless it was kept from the player.
fn hour_heard(words: Words, speaker: Colony) -> Hour? {
  if words[speaker].hidden_from[player] { none } else { words[speaker].promise.hour() }
}

fn speech(words: Words, speaker: Colony) -> Text {
  :fly(ants, _) = words[speaker].promise else return "{names[speaker]}: \"We stay home today.\""
  if hour_heard(words, speaker) is some(hour) {
    "{names[speaker]}: \"{ants} of ours fly at {hour + 1}pm.\""
  } else {
    "{names[speaker]}: \"{ants} of ours fly.\" The hour is whispered, and not to you."
  }
}

fn listed(group: [Colony]) -> Text {
  [.., last] = group else return "nobody"
  others = group[..group.size - 1].map(colony => names[colony]).join(", ")
  if group.size == 1 {
    names[last]
  } else {
    "{others} and {if last == player { "you" } else { names[last] }}"
  }
}

// Those whom this colony heard name an hour, before it named the next one.
fn leaders_of(words: Words, follower: Colony) -> List<Colony> {
  hour = words[follower].promise.hour() else return []
  colonies.filter(leader => {
    word = words[leader]
    word.turn < words[follower].turn
      and not word.hidden_from[follower]
      and word.promise.hour() == hour - 1
  })
}

// Every line of the meeting. It's made without any release, or any hour that was kept from the
// player.
fn meeting_lines(words: Words, ready: Int) -> List<Text> {
  mine = words[player]
  var lines: List<Text> = [
    if mine.turn == 0 { "The colonies meet, and you speak first." } else { "The colonies meet." },
  ]
  var example: Hour = 1
  for speaker in colonies.sorted_by(colony => words[colony].turn) {
    if speaker == player {
      lines.push(
        "You have {ready} ants ready. What do you promise? (\"{ready} at {example + 1}\" or \"home\")"
      )
    }

    lines.push(speech(words, speaker))
    example = hour_heard(words, speaker) else example
    if speaker == player and mine.promise is :fly(_, _) and mine.hidden_from.has(true) {
      lines.push("You keep the hour from {listed(colonies.filter(at => mine.hidden_from[at]))}.")
    }
  }

  hour = mine.promise.hour() else return lines
  fliers = colonies[1..].filter(rival => words[rival].promise is :fly(_, _))
  leaders = leaders_of(words, player)
  if fliers.all(rival => hour_heard(words, rival) is some(theirs) and theirs != hour) {
    lines.push("Nobody else promised {hour + 1}pm, so you may stay home without blame.")
    if not leaders.is_empty() {
      lines.push("But flying at {hour + 1}pm will annoy {listed(leaders)}.")
    }
  } else if not leaders.is_empty() {
    lines.push("Flying at {hour + 1}pm will annoy {listed(leaders)}.")
  }

  for rival in fliers {
    theirs = hour_heard(words, rival) else continue
    lines.push("You may offer a secret pact, such as \"ask {names[rival]} at {theirs + 1}\".")
    break
  }

  lines
}

test "the meeting shows each announcement in its turn, and nothing that's still a secret"
    with scenarios {
  set_time_limit(120s)
  var whispers = 0
  for_each_week(
    week => for at, day in week.days {
      so_far = tally(week.days[..at], player)
      ready = 60 + 40 * at - so_far.eaten - so_far.survived
      expect lines_between(day.screen, "The colonies meet", "What do you secretly release?")
        == meeting_lines(day.report.words, ready)
      whispers += day.screen.count("The hour is whispered")
    }
  )

  expect whispers >= 100
}

test "the morning gives the forecast, and the evening the weather that came" with scenarios {
  set_time_limit(120s)
  for_each_week(
    week => for day in week.days {
      forecast = day.morning.forecast()
      rain = match forecast.sky {
        :clear => "3% 6% 9% 11% 14% 17%"
        :cloudy => "8% 15% 22% 28% 34% 39%"
        :stormy => "16% 29% 41% 50% 58% 65%"
      }

      lines = lines_between(day.screen, "Forecast:", "The colonies meet")
      expect lines[..4] == [
        "Forecast: {forecast.sky} sky, {forecast.air} air ({forecast.air.nest_percent} nests for 100 ants who mate).",
        "The birds will want {forecast.appetite - 20} to {forecast.appetite + 20} ants.",
        "Hour 1pm 2pm 3pm 4pm 5pm 6pm",
        "Chance of rain {rain}",
      ]

      ahead = day.morning.days_ahead()
      if ahead.is_empty() {
        expect lines.size == 4
      } else {
        expect lines[4..] == [
          "Outlook {["Tue", "Wed", "Thu", "Fri", "Sat", "Sun"].last_items(ahead.size).join(" ")}",
          "Air {ahead.map(later => later.air.name).join(" ")}",
          "Sky {ahead.map(later => later.sky.name).join(" ")}",
        ]
      }

      came = day.report.weather
      expect day.screen.contains("Nobody flies.")
        or day.screen.contains("turns out {came.air}, and the birds want {came.appetite} ants.")
    }
  )
}

// Each hour's news, from the releases and the weather alone.
fn story_lines(report: Report) -> List<Text> {
  var lines = List<Text>(), risen = 0
  appetite = report.weather.appetite
  for hour in hours {
    if report.weather.rain_from == hour {
      lines.push("{hour + 1}pm Rain sets in, and nobody else can fly.")
      break
    }

    ants = report.plans.sum(plan => plan[hour])
    if ants == 0 { continue }

    birds: Text = if risen >= appetite {
      "are too full to move"
    } else if risen + ants >= appetite {
      "eat {appetite - risen}, and are full"
    } else {
      "leave none, and want more"
    }

    lines.push("{hour + 1}pm {ants.with_noun("ant rises", "ants rise")}. The birds {birds}.")
    risen += ants
  }

  lines
}

test "the evening follows the last question, and tells of each hour's birds and rain"
    with scenarios {
  set_time_limit(120s)
  for_each_week(
    week => for day in week.days {
      if day.report.plans.all(plan => plan.sum() == 0) { continue }

      lines = lines_between(day.screen, "What do you secretly release?", "Promised")
      expect lines[1].starts_with("The air turns out") and lines[2..] == story_lines(day.report)

      rain = day.report.weather.rain_from
      if rain is some(start) and day.report.plans.any(plan => plan[start..].sum() > 0) {
        expect day.screen.contains("released from {start + 1}pm on were rained off")
      } else {
        expect not day.screen.contains("rained off")
      }
    }
  )
}

test "a colony is said to have broken its word just when it did" with scenarios {
  set_time_limit(120s)
  var liars = Set<Colony>()
  for_each_week(
    week => for day in week.days {
      for colony in colonies {
        did_break = mark(day.report, colony) == "X"
        expect day.screen.contains("{names[colony]} broke ") == did_break
        if did_break { liars.add(colony) }
      }
    }
  )

  expect liars.size == colony_count
}

test "a colony is said to have hung back just when it flew as promised, behind an hour it had heard"
    with scenarios {
  set_time_limit(120s)
  var flown = 0, called_off = 0
  for_each_week(
    week => for day in week.days {
      for colony in colonies {
        leaders = leaders_of(day.report.words, colony).sorted_by(leader => leader == player)
        if not leaders.is_empty() and mark(day.report, colony) == "+" {
          expect day.screen.contains(
            "{names[colony]} hung back an hour, which annoyed {listed(leaders).replace("You", "you")}."
          )
          flown += 1
        } else {
          expect not day.screen.contains("{names[colony]} hung back")
          if not leaders.is_empty() and mark(day.report, colony) == "." { called_off += 1 }
        }
      }
    }
  )

  expect flown > 0 and called_off > 0
}

test "the player is told whose trust was lost that day, and who forgave" with scenarios {
  set_time_limit(120s)
  for_each_week(
    week => for at, day in week.days {
      evening = if at + 1 < day_count { week.days[at + 1].morning.trust } else { week.end.trust }
      was_wary = colonies.filter(rival => day.morning.trust.levels[rival][player] < 0)
      is_wary = colonies.filter(rival => evening.levels[rival][player] < 0)
      for (news, rivals) in [
        ("You have lost the trust of", is_wary.filter(rival => not was_wary.has(rival))),
        ("You are forgiven by", was_wary.filter(rival => not is_wary.has(rival))),
      ] {
        if rivals.is_empty() {
          expect not day.screen.contains(news)
        } else {
          expect day.screen.contains("{news} {listed(rivals)}.")
        }
      }
    }
  )
}

test "each morning after Monday lists the circles that have formed" with scenarios {
  set_time_limit(120s)
  var seen = 0
  for_each_week(
    week => for day in week.days[1..] {
      circles = day.morning.trust.circles()
      expect day.screen.contains("There are no circles.") == circles.is_empty()
      expect plain_lines(day.screen).filter(line => line.starts_with("Circle:"))
        == circles.map(circle => {
          "Circle: {listed(circle.sorted_by(colony => colony == player))}."
        })

      seen += circles.size
    }
  )

  expect seen >= 100
}

fn side_in_words(report: Report, colony: Colony, hour: Hour) -> Text {
  plan = report.plans[colony]
  needed = max(report.words[colony].promise.plan().sum(), plan.sum())
  if 100 * plan[hour] >= 75 * needed { "kept" } else { "broke" }
}

// What the rival answers, and what the evening says of it.
fn offer_lines(report: Report) -> List<Text> {
  match report.answer {
    none => []
    some(:refuses(rival)) => ["{names[rival]} refuses."]
    some(:will_tell(rival)) => {
      threat = "{names[rival]} refuses, and will tell the others if you release any ants."
      if report.plans[player].sum() == 0 { return [threat] }
      [threat, "{names[rival]} tells everyone of your plot."]
    }
    some(:agrees(Pact { partner, hour })) => {
      mine = side_in_words(report, player, hour)
      theirs = side_in_words(report, partner, hour)
      [
        "{names[partner]} agrees to {hour + 1}pm. Type \"pact\" to keep your side.",
        "Pact for {hour + 1}pm: you {mine} it, and {names[partner]} {theirs} it.",
      ]
    }
  }
}

test "in weeks with offers, each answer and its outcome are told, and the standings follow"
    with scenarios {
  set_time_limit(120s)
  var outcomes = Set<(Text, Text)>()
  for_each_week(makes_offers: true, check: week => {
    expect_all_standings(week)
    for day in week.days {
      about_offer = plain_lines(day.screen)
        .filter(line => mentions(line, [" agrees ", " refuses", "Pact for", "your plot"]))
      expect about_offer == offer_lines(day.report)
      if day.report.answer is some(:agrees(Pact { partner, hour })) {
        outcomes.add(
          (side_in_words(day.report, player, hour), side_in_words(day.report, partner, hour))
        )
      }
    }
  })

  expect outcomes.size == 4
}
