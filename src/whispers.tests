import ./basics { Hour }

test "a rival that's shunned hears how many will fly, but not when" {
  var words: Words = [blank; colony_count]
  words[player] = Word {
    promise: :fly(50, 2),
    turn: 0,
    hidden_from: [false, false, false, true, false],
  }

  expect Game.new(1).view(2, words, :promise).calls
    == [Call { speaker: player, heard: :fly(50, 2) }]
  expect Game.new(1).view(3, words, :promise).calls
    == [Call { speaker: player, heard: :whisper(50) }]
}

// A Monday on which the colonies of each side are friends, and some have a grudge against others.
fn game_with_sides(seed: u64, sides: [Int; colony_count], edit rng: random.Rng) -> Game {
  var game = Game.new(seed)
  for a in colonies {
    for b in colonies.filter(other => other != a) {
      if sides[a] == sides[b] {
        game.trust.levels[a][b] = 3
      } else if rng.chance(0.15) {
        game.trust.levels[a][b] = -1
      }
    }
  }

  game
}

test "one who joins a whispered hour tells all of its circle, and keeps the secret from the rest" {
  set_time_limit(120s)
  var rng = random.new(0), told = 0, kept = 0
  for seed in 0..1000 {
    var sides = [0; colony_count]
    for edit side in sides { side = rng.below(3) }
    words = game_with_sides(u64(seed), sides, edit rng).meeting(:fly(40, Hour(rng.below(2))))
    for speaker, word in words {
      hour = word.promise.hour() else continue
      joined = words.filter(
        call => call.turn < word.turn and call.heard_by(speaker) is :fly(_, at) and at == hour
      )
      for listener in colonies {
        was_secret = joined.any(call => call.heard_by(listener) is :whisper(_))
        if sides[listener] == sides[speaker] {
          expect word.heard_by(listener) is :fly(_, _)
          if was_secret { told += 1 }
        } else if was_secret {
          expect word.heard_by(listener) is :whisper(_)
          kept += 1
        }
      }
    }
  }

  expect told >= 100 and kept >= 100
}

test "a colony that joins a whispered hour keeps the secret" {
  var words: Words = [blank; colony_count]
  words[1] = Word { promise: :fly(50, 2), turn: 0, hidden_from: [true, false, false, false, false] }

  expect Game.new(1).kept_in_dark(2, :fly(40, 2), words) == [true, false, false, false, false]
  expect Game.new(1).kept_in_dark(2, :fly(40, 4), words) == [false; colony_count]
}
