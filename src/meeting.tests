test "what was said before the player's turn stays said" (seed: u64, promise: Promise) {
  game = Game.new(seed)
  words = game.meeting(promise)
  earlier = colonies.sorted_by(colony => words[colony].turn).first_items(words[player].turn)
  expect game.opening().calls
    == earlier.map(speaker => Call { speaker, heard: words[speaker].heard_by(player) })

  stopped = game.take_turns(none)
  for colony in colonies {
    expect stopped[colony] == if earlier.has(colony) { words[colony] } else { blank }
  }
}
