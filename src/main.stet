// antsfly [--seed N]
//
// Plays one week, reading and printing whole lines. This is the only module that uses ports.
import cli
import io
import system
import ./basics { Plan, player }
import ./commands
import ./evening_screen
import ./game { Game, Report }
import ./help
import ./morning_screen
import ./pacts { Exchange, Pact }
import ./promises { Promise }
import ./rivals { Call }
import ./undo { LastAnswer }
import ./weather
import ./wording

// The Day the Ants Fly: a game of timing and loose promises among ant colonies.
data Options {
  seed: u64?,  // play the week with this number again
}

Options is cli.Cli { seed as "--seed N" }

// Only a played day reveals the rivals' releases, and play_week says when that may happen.
claim never uses Game.play_day except [play_week]

// Nothing else works out those releases, or the weather that will come.
claim never uses rivals.Temperament.release except [Game.play_day]
claim never uses weather.Forecast.draw_weather except [Game.play_day]

// A rival is sounded out only by the day's offer.
claim never uses rivals.Temperament.answer except [Session.ask_releases, Game.play_day]

// The player quit, or the input ended.
type Left {}

// The player typed "undo", and may have it.
type TakenBack {}

// The week that's being played at the terminal.
type Session { game: Game, is_undo_used: Bool = false }

// All that the player chose in one day.
data Choices { promise: Promise, plan: Plan, offer: Pact? }

fn show(text: Str) { Console.print("\n{text}") }

// Asks until the player gives an answer that `parse` accepts, leaves, or takes back `last_answer`.
fn Session.ask<T: Owned>(
  self,
  question: Str,
  last_answer: LastAnswer,
  parse: fn(Str) -> T fails commands.Mistake,
) -> T {
  // A line that says "undo" goes to the rule on undo, and is never taken for an answer.
  claim before commands.parse_aside(line) {
    last io.read_stdin_line returned some(typed) and line == typed.utf8_lossy()
  }

  claim after commands.parse_aside returned some(:undo) { undo.refusal called }
  claim if succeeds { last commands.parse_aside returned none }

  loop {
    show(question)
    typed = io.read_stdin_line(system.no_limit) else fail Left {}
    line = typed.utf8_lossy()
    match commands.parse_aside(line) {
      some(:help) => show(help.rules)
      some(:trust) => show(morning_screen.trust_table(@game.trust))
      some(:undo) => {
        refusal = undo.refusal(@is_undo_used, last_answer) else fail TakenBack {}
        Console.print(refusal.message)
      }
      some(:quit) => fail Left {}
      none => {
        return parse(line) catch mistake {
          Console.print(mistake.message())
          continue
        }
      }
    }
  }
}

// Shows what is said before the player's turn, and returns it.
fn open_meeting(game: Game) -> List<Call> {
  earlier = game.opening().calls
  show(
    if earlier.is_empty() {
      "The colonies meet, and you speak first."
    } else {
      "The colonies meet."
    }
  )
  for call in earlier { Console.print(morning_screen.announcement(call)) }

  earlier
}

fn Session.ask_promise(self, earlier: [Call]) -> Promise {
  claim if succeeds {
    last commands.parse_promise returned parsed and parsed == result
  }

  claim before commands.parse_promise(line, ready) {
    last io.read_stdin_line returned some(typed)
      and line == typed.utf8_lossy()
      and ready == @game.ledger.ready(player)
  }

  // An undo here is always turned away, since any answer before it is yesterday's release.
  claim never fails TakenBack
  claim before undo.refusal(was_used, last_answer) {
    was_used == @is_undo_used
      and last_answer == if @game.ledger.days_done == 0 { :nothing } else { :release }
  }

  ready = @game.ledger.ready(player)
  question = morning_screen.promise_question(ready, earlier)
  last_answer: LastAnswer = if @game.ledger.today() == 0 { :nothing } else { :release }
  @ask(question, last_answer, line => commands.parse_promise(line, ready))
}

// Shows the replies to this promise, and asks what the player releases. It may make an offer first.
fn Session.ask_releases(self, promise: Promise) -> Choices {
  claim if succeeds {
    result.promise == promise
      and last commands.parse_move returned :release(parsed)
      and parsed == result.plan
  }

  claim before commands.parse_move(line, ready, said, answered) {
    last io.read_stdin_line returned some(typed)
      and line == typed.utf8_lossy()
      and ready == @game.ledger.ready(player)
      and said[player].promise == promise
      and (answered is none) == (Game.answer.calls.size == 0)
  }

  // At most one offer is answered. It's the one that was typed, and the one that's returned.
  claim Game.answer.calls.size <= 1
  claim before Game.answer(_, _, asked) {
    last commands.parse_move returned :offer(parsed) and parsed == asked
  }

  claim if succeeds {
    match result.offer {
      some(made) => last Game.answer(_, _, asked) returned _ and asked == made
      none => Game.answer never called
    }
  }

  // An unused undo takes the promise back, until a rival has answered an offer.
  claim (fails TakenBack)
    == (last commands.parse_aside returned some(:undo)
      and not @is_undo_used
      and Game.answer never called)
  claim before undo.refusal(was_used, last_answer) {
    was_used == @is_undo_used and last_answer == if Game.answer called { :offer } else { :promise }
  }

  words = @game.meeting(promise)
  show(morning_screen.replies(words))

  question = `What do you secretly release? ("keep" your word, "20 at 3, rest at 4", "home")`
  ready = @game.ledger.ready(player)
  var exchange: Exchange? = none
  loop {
    invariant Game.answer.calls.size == if exchange is none { 0 } else { 1 }

    last_answer: LastAnswer = if exchange is none { :promise } else { :offer }
    move =
      @ask(question, last_answer, line => commands.parse_move(line, ready, words, exchange?.answer))
    match move {
      :release(plan) => return Choices { promise, plan, offer: exchange?.offer }
      :offer(offer) => {
        // parse_move turns a second offer away. Saying so keeps the proof of the count quick.
        prove exchange is none

        answer = @game.answer(words, offer)
        Console.print(morning_screen.reply_to_offer(answer))
        exchange = Exchange { offer, answer }
      }
    }
  }
}

// The game doesn't change until the day is played, so there's nothing to put back.
fn Session.take_back(edit self) {
  @is_undo_used = true
  Console.print("You take that back.")
}

// Asks the day's two questions, and starts again if the promise is taken back.
fn Session.ask_choices(edit self) -> Choices {
  claim @game == old @game
  claim if succeeds {
    last Session.ask_promise returned promised
      and promised == result.promise
      and last Session.ask_releases returned chosen
      and chosen == result
  }

  claim Game.answer.calls.size <= 1

  // The promise is asked for again only after an undo, and never once a rival has heard an offer.
  claim before Session.ask_promise(_, _) {
    Session.ask_promise.calls.size == Session.take_back.calls.size
  }

  claim before Session.take_back(_) {
    Session.ask_releases failed TakenBack and Game.answer never called
  }

  // An undo is had only if it's unused, and nothing else uses it up.
  claim Session.take_back.calls.size <= if old @is_undo_used { 0 } else { 1 }
  claim @is_undo_used == (old @is_undo_used or Session.take_back called)

  earlier = open_meeting(@game)
  loop {
    invariant Session.take_back.calls.size
      == if @is_undo_used and not old @is_undo_used { 1 } else { 0 }
    invariant Game.answer.calls.size == 0

    return @ask_releases(@ask_promise(earlier)) catch TakenBack(_) {
      prove not @is_undo_used
      @take_back()
      continue
    }
  }
}

fn play_week(seed: u64) {
  // Each day is played once, after the player has chosen, and with just what the player chose.
  claim before Game.play_day(_, promise, plan, offer) {
    Game.play_day.calls.size + 1 == Session.ask_choices.calls.size
      and last Session.ask_choices returned chosen
      and chosen == Choices { promise, plan, offer }
  }

  // Each day starts from the game that the last one left, so a promise that was taken back leaves
  // no trace, and no day is played again once its releases have been shown.
  claim before Game.play_day(morning, _, _, _) {
    morning.ledger.days_done == Game.play_day.calls.size
      and if Game.play_day called {
        last Game.play_day(evening, _, _, _) returned _ and evening == morning
      } else {
        morning == Game.new(seed)
      }
  }

  // There is one undo a week.
  claim Session.take_back.calls.size <= 1
  claim before Session.ask_choices(asking) { asking.is_undo_used == (Session.take_back called) }

  // The evening shows the day that was just played.
  claim before evening_screen.dusk(shown, _, _) {
    last Game.play_day returned played and played == shown
  }

  var session = Session { game: Game.new(seed) }, past = List<Report>()
  while not session.game.ledger.is_over() {
    invariant Session.take_back.calls.size == if session.is_undo_used { 1 } else { 0 }
    invariant Game.play_day.calls.size == Session.ask_choices.calls.size

    show(morning_screen.dawn(session.game, past))
    choices = session.ask_choices()
    morning_trust = session.game.trust
    report = session.game.play_day(choices.promise, choices.plan, choices.offer)
    show(evening_screen.dusk(report, morning_trust, session.game.trust))
    past.push(report)
  }

  show(evening_screen.finale(session.game, past))
}

// Says what went wrong on standard error, and returns the exit code.
fn complain(code: u8, message: Str) -> u8 {
  io.print_error(wording.paragraph(message))
  code
}

fn main() -> u8 {
  options = cli.read<Options>("antsfly") catch e {
    return complain(e.exit_code(), "antsfly: {e} (see --help)")
  }

  seed = options.seed else u64(Random.below(1_000_000))
  Console.print(help.introduction)
  play_week(seed) catch e {
    match e {
      Left(_) => show("You leave before the week is over.")
      io.Error(reason) => return complain(1, "antsfly: {reason}")
    }
  }

  Console.print("To play this week again, use --seed {seed}.")
  0
}
