// antsfly [--seed N]
//
// Plays one week, reading and printing whole lines. This is the only module that uses ports.
import cli
import io
import system
import ./basics { Plan, player }
import ./commands
import ./evening_screen
import ./game { Game, Report }
import ./help
import ./morning_screen
import ./pacts { Answer, Pact }
import ./promises { Promise }
import ./rivals { Call }
import ./weather
import ./wording

// The Day the Ants Fly: a game of timing and loose promises among ant colonies.
data Options {
  seed: u64?,  // play the week with this number again
}

Options is cli.Cli { seed as "--seed N" }

// Only a played day reveals the rivals' releases, and play_week says when that may happen.
claim never uses Game.play_day except [play_week]

// Nothing else works out those releases, or the weather that will come.
claim never uses rivals.Temperament.release except [Game.play_day]
claim never uses weather.Forecast.draw_weather except [Game.play_day]

// A rival is sounded out only by the day's offer.
claim never uses rivals.Temperament.answer except [ask_releases, Game.play_day]

// The player quit, or the input ended.
type Left {}

fn show(text: Str) { Console.print("\n{text}") }

// Asks until the player gives an answer that `parse` accepts.
fn ask<T: Owned>(game: Game, question: Str, parse: fn(Str) -> T fails commands.Mistake) -> T {
  loop {
    show(question)
    typed = io.read_stdin_line(system.no_limit) else fail Left {}
    line = typed.utf8_lossy()
    match commands.parse_aside(line) {
      some(:help) => show(help.rules)
      some(:trust) => show(morning_screen.trust_table(game.trust))
      some(:quit) => fail Left {}
      none => {
        return parse(line) catch mistake {
          Console.print(mistake.message())
          continue
        }
      }
    }
  }
}

// Shows what is said before the player's turn, and returns it.
fn open_meeting(game: Game) -> List<Call> {
  earlier = game.view(player, game.meeting(none)).calls
  show(
    if earlier.is_empty() {
      "The colonies meet, and you speak first."
    } else {
      "The colonies meet."
    }
  )
  for call in earlier { Console.print(morning_screen.announcement(call)) }

  earlier
}

fn ask_promise(game: Game, earlier: [Call], is_undo_used: Bool) -> Promise {
  claim if succeeds {
    last commands.parse_promise returned parsed and parsed == result
  }

  claim before commands.parse_promise(line, ready, day, was_used) {
    last io.read_stdin_line returned some(typed)
      and line == typed.utf8_lossy()
      and ready == game.ledger.ready(player)
      and day == game.ledger.days_done
      and was_used == is_undo_used
  }

  ready = game.ledger.ready(player)
  question = morning_screen.promise_question(ready, earlier)
  today = game.ledger.today()
  promise = ask(game, question, line => commands.parse_promise(line, ready, today, is_undo_used))
  show(morning_screen.replies(game, promise))
  promise
}

// Returns the player's releases, and the offer that it made before choosing them, if any. It
// returns none if the player takes the promise back.
fn ask_releases(game: Game, promise: Promise, is_undo_used: Bool) -> (Plan, Pact?)? {
  claim if succeeds {
    match result {
      some((plan, _)) => last commands.parse_move returned :release(parsed) and parsed == plan
      none => last commands.parse_move returned :undo and not is_undo_used
    }
  }

  claim before commands.parse_move(line, ready, said, answered, was_used) {
    last io.read_stdin_line returned some(typed)
      and line == typed.utf8_lossy()
      and ready == game.ledger.ready(player)
      and said[player].promise == promise
      and (answered is none) == (Game.answer.calls.size == 0)
      and was_used == is_undo_used
  }

  // At most one offer is answered. It's the one that was typed, and the one that's returned.
  claim Game.answer.calls.size <= 1
  claim before Game.answer(_, _, asked) {
    last commands.parse_move returned :offer(parsed) and parsed == asked
  }

  claim if succeeds {
    match result {
      some((_, some(made))) => last Game.answer(_, _, asked) returned _ and asked == made
      else => Game.answer never called
    }
  }

  question = `What do you secretly release? ("keep" your word, "20 at 3, rest at 4", "home")`
  words = game.words(promise)
  var offer: Pact? = none, answer: Answer? = none
  loop {
    invariant Game.answer.calls.size == if answer is none { 0 } else { 1 }

    move = ask(
      game,
      question,
      line => commands.parse_move(line, game.ledger.ready(player), words, answer, is_undo_used),
    )
    match move {
      :release(plan) => return (plan, offer)
      :undo => return none
      :offer(pact) => {
        reply = game.answer(words, pact)
        Console.print(morning_screen.reply_to_offer(reply))
        offer = pact
        answer = reply
      }
    }
  }
}

// The game doesn't change until the day is played, so there's nothing to put back.
fn take_back(edit is_undo_used: Bool) {
  is_undo_used = true
  Console.print("You take that back.")
}

// Asks the day's two questions. Returns the promise, the releases and any offer.
fn ask_choices(game: Game, edit is_undo_used: Bool) -> (Promise, Plan, Pact?) {
  claim if succeeds {
    last ask_promise returned promised
      and promised == result.0
      and last ask_releases(_, to_keep, _) returned some(chosen)
      and chosen == (result.1, result.2)
      and to_keep == result.0
  }

  claim Game.answer.calls.size <= 1

  // The promise is asked for again only after an undo, and never once a rival has heard an offer.
  claim before ask_promise(_, _, _) { ask_promise.calls.size == take_back.calls.size }
  claim before take_back(_) { last ask_releases returned none and Game.answer never called }

  // An undo is had only if it's unused, and nothing else uses it up.
  claim take_back.calls.size <= if old is_undo_used { 0 } else { 1 }
  claim is_undo_used == (old is_undo_used or take_back called)

  earlier = open_meeting(game)
  loop {
    invariant take_back.calls.size == if is_undo_used and not old is_undo_used { 1 } else { 0 }

    promise = ask_promise(game, earlier, is_undo_used)
    if ask_releases(game, promise, is_undo_used) is some((plan, offer)) {
      return (promise, plan, offer)
    }

    take_back(edit is_undo_used)
  }
}

fn play_week(seed: u64) {
  // Each day is played once, after the player has chosen, and with just what the player chose.
  claim before Game.play_day(_, played_promise, played_plan, played_offer) {
    Game.play_day.calls.size + 1 == ask_choices.calls.size
      and last ask_choices returned chosen
      and chosen == (played_promise, played_plan, played_offer)
  }

  // Each day starts from the game that the last one left, so a promise that was taken back leaves
  // no trace, and no day is played again once its releases have been shown.
  claim before Game.play_day(morning, _, _, _) {
    morning.ledger.days_done == Game.play_day.calls.size
      and if Game.play_day called {
        last Game.play_day(evening, _, _, _) returned _ and evening == morning
      } else {
        morning == Game.new(seed)
      }
  }

  // There is one undo a week.
  claim take_back.calls.size <= 1
  claim before ask_choices(_, was_used) { was_used == (take_back called) }

  // The evening shows the day that was just played.
  claim before evening_screen.dusk(shown, _, _) {
    last Game.play_day returned played and played == shown
  }

  var game = Game.new(seed), past = List<Report>(), is_undo_used = false
  while not game.ledger.is_over() {
    invariant take_back.calls.size == if is_undo_used { 1 } else { 0 }
    invariant Game.play_day.calls.size == ask_choices.calls.size

    show(morning_screen.dawn(game, past))
    (promise, plan, offer) = ask_choices(game, edit is_undo_used)
    morning_trust = game.trust
    report = game.play_day(promise, plan, offer)
    show(evening_screen.dusk(report, morning_trust, game.trust))
    past.push(report)
  }

  show(evening_screen.finale(game, past))
}

// Says what went wrong on standard error, and returns the exit code.
fn complain(code: u8, message: Str) -> u8 {
  io.print_error(wording.paragraph(message))
  code
}

fn main() -> u8 {
  options = cli.read<Options>("antsfly") catch e {
    return complain(e.exit_code(), "antsfly: {e} (see --help)")
  }

  seed = options.seed else u64(Random.below(1_000_000))
  Console.print(help.introduction)
  play_week(seed) catch e {
    match e {
      Left(_) => show("You leave before the week is over.")
      io.Error(reason) => return complain(1, "antsfly: {reason}")
    }
  }

  Console.print("To play this week again, use --seed {seed}.")
  0
}
