// Plays whole weeks through the real main, and checks what it prints against the days that were
// played. It uses none of the screens' code, and keeps its own totals rather than the ledger's.
import random
import server/scenarios { run_command }
import ./basics { Colony, Hour, Plan, colonies, colony_count, day_count, hour_count, hours }
import ./game { Game, Report, player }
import ./main
import ./promises { Promise, Promised }
import ./rivals { Temperament }

const names: [Str; colony_count] = ["You", "Wood", "Meadow", "Fire", "Honeypot"]

// `morning` is the game as it stood before the day was played.
data PlayedDay { morning: Game, report: Report, screen: Text }

data Week { days: List<PlayedDay>, end: Game, last_screen: Text }

// Mostly plays as a steady colony would, so that it can win, but also goes its own way and lies.
fn choose(game: Game, edit rng: random.Rng) -> (Promise, Plan) {
  ready = game.ledger.ready(player)
  promise = if rng.chance(0.8) {
    Temperament.steady.announce(game.view(player, game.meeting(none)), edit rng)
  } else {
    Promise.fly(Promised(rng.between(1, ready)), Hour(rng.below(hour_count)))
  }

  if rng.chance(0.8) { return (promise, promise.plan()) }

  var plan: Plan = [0; hour_count]
  for _ in 0..rng.below(4) {
    plan[rng.below(hour_count)] += rng.below(ready - plan.sum() + 1)
  }

  (promise, plan)
}

fn promise_in_words(promise: Promise) -> Text {
  if promise is :fly(ants, hour) { "{ants} at {hour + 1}pm" } else { "home" }
}

fn releases_in_words(promise: Promise, plan: Plan) -> Text {
  if plan == promise.plan() { return "keep" }
  if plan.sum() == 0 { return "home" }
  hours.filter(hour => plan[hour] > 0).map(hour => "{plan[hour]} at {hour + 1}").join(", ")
}

// Plays a week directly, and then types the same choices into main.
fn play(seed: u64) -> Week {
  var game = Game.new(seed), rng = random.new(seed), days = List<PlayedDay>(), typed = ""
  for _ in 0..day_count {
    (promise, plan) = choose(game, edit rng)
    typed.add("{promise_in_words(promise)}\n{releases_in_words(promise, plan)}\n")
    morning = copy game
    days.push(PlayedDay { morning, report: game.play_day(promise, plan), screen: "" })
  }

  printed = run_command("--seed {seed}", input: typed).stdout
  screens = printed.split_text("\n== ").list()
  expect screens.size == 1 + day_count + 1
  for at, edit day in days { day.screen = screens[1 + at] }
  Week { days, end: game, last_screen: screens[1 + day_count] }
}

fn for_each_week(check: fn(Week)) {
  scenarios.run(main.main, autostart: false, () => for seed in 0..100 { check(play(u64(seed))) })
}

// The lines that aren't blank, without the spaces that line up their columns.
fn plain_lines(text: Str) -> List<Text> {
  text.lines().filter(line => not line.is_blank()).map(line => line.words().list().join(" "))
}

// The rows of a table that has one for each colony.
fn rows_under(header: Str, screen: Str) -> List<Text> {
  lines = plain_lines(screen)
  at = lines.find_where(line => line == header) else panic("no \"{header}\" in:\n{screen}")
  copy lines[at + 1..at + 1 + colony_count]
}

data Tally { nests: Int = 0, eaten: Int = 0, survived: Int = 0 }

fn tally(days: [PlayedDay], colony: Colony) -> Tally {
  var sum = Tally {}
  for day in days {
    for hour in hours {
      sum.nests += day.report.afternoon.nests[hour][colony]
      sum.eaten += day.report.afternoon.eaten[hour][colony]
      sum.survived += day.report.afternoon.survived[hour][colony]
    }
  }

  sum
}

fn mark(report: Report, colony: Colony) -> Text {
  if not promises.kept_word(report.words, colony, report.plans[colony]) { return "X" }
  if report.plans[colony].sum() == 0 { "." } else { "+" }
}

// Expects a row for each colony, with the most nests first.
fn expect_standings(screen: Str, past: [PlayedDay], title: Str, remark: fn(Colony) -> Text) {
  expected = colonies.sorted_by(colony => -tally(past, colony).nests).map(colony => {
    Tally { nests, eaten, survived } = tally(past, colony)
    marks = past.map(day => mark(day.report, colony)).join("")
    row = "{names[colony]} {nests} {300 - eaten - survived} {eaten} {survived} {marks}"
    if colony == player { row } else { "{row} {remark(colony)}" }
  })

  expect rows_under("Nests Waiting Eaten Survived Word {title}", screen) == expected
}

table attitude(level: Int) -> Str {
  -5..=-1 => "distrust"
  0..=2   => "open"
  else    => "friend"
}

test "the standings add up the days so far, each number under its own heading" with scenarios {
  set_time_limit(120s)
  for_each_week(week => {
    for today in 1..day_count {
      levels = week.days[today].morning.trust.levels
      expect_standings(week.days[today].screen, week.days[..today], "Thinks of you", rival => {
        "{attitude(levels[rival][player])} ({levels[rival][player]})"
      })
    }

    expect_standings(week.last_screen, week.days, "Temperament", rival => {
      match week.end.temperament(rival) {
        :steady => "steady: never lies"
        :eager => "eager: hates to wait"
        :wary => "wary: pays liars back"
        :sly => "sly: lies when it pays"
      }
    })
  })
}

test "the verdict names every colony with the most nests, and no other" with scenarios {
  set_time_limit(120s)
  var sole_winners = Set<Colony>(), ties = 0
  for_each_week(week => {
    most = colonies.map(colony => tally(week.days, colony).nests).max() else 0
    best = colonies.filter(colony => tally(week.days, colony).nests == most)
    verdict = week.last_screen.lines().first_where(line => line.contains(" new nest")) else ""
    expect verdict.contains("with {most} new nest")
    expect colonies.filter(colony => verdict.lower_ascii().contains(names[colony].lower_ascii()))
      == best
    if best is [only] { sole_winners.add(only) } else { ties += 1 }
  })

  expect sole_winners.keys().sorted() == [0, 1, 2, 3, 4]
  expect ties > 0
}

test "the evening's table shows what each colony promised and released, and what came of it"
    with scenarios {
  set_time_limit(120s)
  for_each_week(
    week => for at, day in week.days {
      if day.report.plans.all(plan => plan.sum() == 0) {
        expect day.screen.contains("Nobody flies.")
        continue
      }

      expected = colonies.map(colony => {
        promised = promise_in_words(day.report.words[colony].promise)
        released = day.report.plans[colony].map(ants => if ants == 0 { "." } else { "{ants}" })
        Tally { nests, eaten, survived } = tally(week.days[at..at + 1], colony)
        "{names[colony]} {promised} {released.join(" ")} {eaten} {survived} {nests}"
      })

      expect rows_under("Promised 1pm 2pm 3pm 4pm 5pm 6pm Eaten Survived Nests", day.screen)
        == expected
    }
  )
}
