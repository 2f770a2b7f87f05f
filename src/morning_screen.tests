import random
import ./basics { day_count, hour_count }
import ./game { Game }
import ./page { expect_fits }
import ./promises { Promise, Promised }
import ./rivals { Call }
import ./samples { spoken, word_breaking_plan }

test "a whisper is shown without its hour" {
  expect announcement(Call { speaker: 3, heard: :fly(40, 2) })
    == `  Fire:     "40 of ours fly at 3pm."`
  expect announcement(Call { speaker: 3, heard: :whisper(40) })
    == `  Fire:     "40 of ours fly." The hour is whispered, and not to you.`
}

test "Monday has no standings, and Sunday no outlook" (seed: u64) {
  var game = Game.new(seed), past = List<Report>()
  expect dawn(game, past).starts_with("== Monday, day 1 of 7 =")
  expect not dawn(game, past).contains("Nests") and dawn(game, past).contains("Outlook")

  for _ in 0..6 { past.push(game.play_day(:stay_home, [0; 6])) }
  expect dawn(game, past).contains("Nests") and not dawn(game, past).contains("Outlook")
  expect_fits(dawn(game, past))
}

test "the record marks a day at home, a kept promise and a broken one" (seed: u64) {
  var game = Game.new(seed), past = List<Report>()
  past.push(game.play_day(:stay_home, [0; 6]))
  past.push(game.play_day(:fly(20, 0), [20, 0, 0, 0, 0, 0]))
  past.push(game.play_day(:fly(20, 0), [0, 20, 0, 0, 0, 0]))
  expect record(past, player) == ".+X"
}

test "each row of the trust table is one colony's opinions" {
  var trust = Trust.new()
  trust.levels[1][0] = -5
  trust.levels[2][4] = 3
  trust.levels[4][2] = 4
  expect trust_table(trust).lines() == [
    "  Trust in:  You  Wood  Meadow  Fire  Honeypot",
    "  You          .     0       0     0         0",
    "  Wood        -5     .       0     0         0",
    "  Meadow       0     0       .     0         3",
    "  Fire         0     0       0     .         0",
    "  Honeypot     0     0       4     0         .",
    "  Circle: Meadow and Honeypot.",
  ]
}

test "the player is excused from flying just when staying home keeps its word" (
  seed: u64,
  hour: Hour,
) {
  var game = Game.new(seed)
  promise = Promise.fly(20, hour)
  is_excused = replies(game.meeting(promise)).contains("Nobody else promised")
  expect record([game.play_day(promise, [0; 6])], player) == if is_excused { "." } else { "X" }
}

// Tries both making and calling off a flight at every hour of every day. On the days in `lies` the
// player then breaks its word, so that there are grudges and whispers too.
test "an excused player stays home without blame" (seed: u64, lies: [Bool; day_count]) {
  var game = Game.new(seed)
  for does_lie in lies {
    for hour in hours {
      promise = Promise.fly(20, hour)
      told = replies(game.meeting(promise)).cut_text("Nobody else promised").1 else continue
      expect told.contains("without blame")

      var stayed = copy game, flew = copy game
      expect record([stayed.play_day(promise, [0; hour_count])], player) == "."
      expect record([flew.play_day(promise, promise.plan())], player) == "+"

      for rival in colonies[1..] {
        expect stayed.trust.levels[rival][player] >= game.trust.levels[rival][player]
      }
    }

    _ = game.play_day(:stay_home, [if does_lie { 1 } else { 0 }, 0, 0, 0, 0, 0])
  }
}

// Tries a kept flight at every hour of every day. The player then flies at any hour, or lies, so
// that some rivals or all of them hold grudges and whisper.
test "every meeting warns of just those whose trust a kept flight would cost" {
  set_time_limit(120s)
  var alone = 0, in_company = 0, after_whisper = 0
  for seed in 0..500 {
    var game = Game.new(u64(seed)), rng = random.new(seed)
    while not game.ledger.is_over() {
      for hour in hours {
        promise = Promise.fly(Promised(rng.between(1, game.ledger.ready(player))), hour)
        warning =
          replies(game.meeting(promise)).lines().first_where(line => line.contains("annoy")) else ""

        var flew = copy game
        words = flew.play_day(promise, promise.plan()).words
        for rival in colonies[1..] {
          was = game.trust.levels[rival][player]
          now = flew.trust.levels[rival][player]
          expect warning.contains(name(rival)) == (now < was or now == -5)
        }

        if warning.is_empty() { continue }
        if words.any(word => word.heard_by(player) is :whisper(_)) {
          after_whisper += 1
        } else if words[1..].any(word => word.promise.hour() == hour) {
          in_company += 1
        } else {
          alone += 1
        }
      }

      played = Promise.fly(20, Hour(rng.below(hour_count)))
      _ = game.play_day(played, if rng.chance(0.85) { played.plan() } else { word_breaking_plan })
    }
  }

  expect alone >= 50 and in_company >= 50 and after_whisper >= 50
}

test "the example promise joins an hour that was called" {
  expect promise_question(60, [Call { speaker: 1, heard: :fly(40, 4) }]).contains(`"60 at 5"`)
  expect promise_question(60, [Call { speaker: 1, heard: :whisper(40) }]).contains(`"60 at 2"`)
}

test "the trust table and the warning to one who hung back fit the screen" (trust: Trust) {
  expect_fits(trust_table(trust))

  var words = spoken([:fly(300, 0); colony_count])
  words[player].promise = :fly(300, 1)
  words[player].turn = colony_count
  warning = advice(words).join("\n")
  expect warning.contains("Wood, Meadow, Fire and Honeypot")
  expect_fits(warning)
}
