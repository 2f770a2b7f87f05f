// Holds what the help says against what the game does.
import random
import ./basics { Ants, Hour, colonies, colony_count, hour_count }
import ./commands
import ./game { Game }
import ./page { expect_fits, squeezed }
import ./promises { Promise }
import ./samples { spoken }

fn says(phrase: Str) -> Bool { squeezed(rules).contains(phrase) }

expect says("You stood up those who released ants at your promised hour, if you gave that hour")
expect says("if you gave that hour less than three quarters of the number you promised.")

expect says("A member favors its circle's call, but may name another hour or stay home.")

test "the help tells of every way in which a rival answers its circle's call" {
  set_time_limit(120s)
  var joined = 0, went_elsewhere = 0, stayed_home = 0
  for seed in 0..300 {
    var game = Game.new(u64(seed)), rng = random.new(seed)
    while not game.ledger.is_over() {
      trust = game.trust
      promise = Promise.fly(20, Hour(rng.below(hour_count)))
      words = game.play_day(promise, promise.plan()).words
      for rival in colonies[1..] {
        earlier = trust.circle_of(rival).filter(member => words[member].turn < words[rival].turn)
        called = earlier.filter_map(member => words[member].promise.hour())
        if called.is_empty() { continue }

        match words[rival].promise {
          :fly(_, hour) if called.has(hour) => joined += 1
          :fly(_, _) => went_elsewhere += 1
          :stay_home => stayed_home += 1
        }
      }
    }
  }

  expect says("favors its circle's call") == (joined > went_elsewhere + stayed_home)
  expect says("may name another hour") == (went_elsewhere > 0)
  expect says("or stay home") == (stayed_home > 0)
}

expect says(`"rest" and "all" send every ready ant that's left, promised or not.`)

test "any word that the help offers in place of a number is explained, and means what it says" (
  hatched: Ants,
  first: Ants,
  promise: Promise,
) {
  words = spoken([promise; colony_count])
  ready = max(hatched, max(first, promise.plan().sum()))
  listed = rules.cut_text("To promise:").1 else panic("the help ends with examples")
  var offered = Set<Text>()
  for word in listed.words().filter(part => part.to_int() is none) {
    move = commands.parse_move("{first} at 2, {word} at 3", ready, words, none) catch _ { continue }
    expect move == :release([0, first, ready - first, 0, 0, 0])
    expect says("\"{word}\"")
    offered.add(word)
  }

  expect offered.has("rest") and offered.has("all")
}

test "the help and each mistake fit the screen" (mistake: commands.Mistake) {
  expect_fits("{introduction}\n{rules}\n{mistake.message()}")
}
