// Seeded weeks in which trust is won or lost, and circles form, through the real main.
import server/scenarios
import ./tool { printed }

test "a broken word lets down only those who were stood up or flown behind" with scenarios {
  (releases, complaint, opinion) = each(
    ("20 at 2, 10 at 6", "You broke your word.", -2),
    ("15 at 2, 10 at 6", "You broke your word.", -2),
    ("14 at 2", "You broke your word, and let down Meadow and Honeypot.", -5),
    ("15 at 2, rest at 3", "You broke your word, and let down Meadow and Honeypot.", -5),
  )
  shown = printed(5, "20 at 2\n{releases}\ntrust\nquit\n")
  expect shown.contains(
    "\n{complaint}\nYou have lost the trust of Wood, Meadow, Fire and Honeypot.\n"
  )
  expect shown.contains("""
      Wood        -2     .       1     0         1
      Meadow      {opinion}     0       .     0         2
      Fire        -2     0       1     .         1
      Honeypot    {opinion}     0       2     0         .
    """)
}

test "a player who names the next hour is warned, and blamed for flying, even if it's rained off"
    with scenarios {
  (seed, hour, annoyed) =
    each((33, 2, "Wood"), (66, 4, "Honeypot"), (21, 2, "Wood, Meadow, Fire and Honeypot"))
  shown = printed(seed, "40 at {hour}\nkeep\nquit\n")
  expect shown.contains("""
    Nobody else promised {hour}pm, so you may stay home without blame.
    But flying at {hour}pm will annoy {annoyed}.
    You may offer a secret pact, such as "ask Wood at {hour - 1}".
    """)
  expect shown.contains("You hung back an hour, which annoyed {annoyed}.")
  expect shown.count("distrust (-4)") == annoyed.replace(" and ", ", ").split(',').count()
  expect shown.contains("released from 1pm on were rained off") == (seed == 21)
}

test "a player who names the next hour is warned when others promised it too" with scenarios {
  (seed, input, annoyed, example) = each(
    (127, "60 at 5\nkeep\nquit\n", "Honeypot", "Wood at 5"),
    (118, "60 at 5\nkeep\n40 at 5\nkeep\nquit\n", "Wood", "Wood at 4"),
  )
  shown = printed(seed, input)
  expect shown.contains("""
    of ours fly at 5pm."
    Flying at 5pm will annoy {annoyed}.
    You may offer a secret pact, such as "ask {example}".
    """)
  expect shown.contains("You hung back an hour, which annoyed {annoyed}.")
}

test "after a whisper the warning says nothing of staying home, and an undo leaves it behind"
    with scenarios {
  input = "40 at 2\nkeep\n20 at 4\nundo\n20 at 3\nkeep\nquit\n"
  shown = printed(219, input)
  tuesday = shown.cut_text("== Tuesday").1 else panic("Monday was played")
  expect tuesday.contains("""
      You:      "20 of ours fly at 4pm."
                You keep the hour from Wood and Honeypot.
      Fire:     "We stay home today."
    Flying at 4pm will annoy Meadow.
    You may offer a secret pact, such as "ask Meadow at 3".
    """)

  // Wood whispered 2pm, so 3pm is an hour behind it, but the player never heard that.
  expect tuesday.contains(`Wood:     "40 of ours fly." The hour is whispered, and not to you.`)
  expect tuesday.contains("  Wood      40 at 2pm") and tuesday.contains("  You       20 at 3pm")
  expect tuesday.count("annoy") == 1
}

test "a player who names the next hour and then stays home isn't blamed" with scenarios {
  shown = printed(33, "40 at 2\nhome\ntrust\nquit\n")
  expect not shown.contains("hung back") and not shown.contains("You have lost the trust")
  expect shown.contains("  Wood         0     .       2     2        -5\n")
}

test "a rival that names the next hour and then stays home isn't blamed" with scenarios {
  shown = printed(573, "home\nkeep\ntrust\nquit\n")
  expect shown.contains("  Wood      40 at 6pm    .    .    .    .    .    .      0")
  expect not shown.contains("hung back")
  expect shown.contains("  Meadow       0     0       .     0         2\n")
}

test "only the ants at the promised hour count toward the 20 that earn trust" with scenarios {
  shown = printed(5, "20 at 2\n15 at 2, 5 at 3\ntrust\nquit\n")
  expect shown.contains("""
      You           0      280     20         0  +
      Wood          0      300      0         0  .     open (0)
      Meadow        0      260     40         0  +     open (0)
      Fire          0      300      0         0  .     open (0)
      Honeypot      0      260     40         0  +     open (0)
    """)
}

test "staying home breaks the player's word if a whisper named its hour" with scenarios {
  shown = printed(3896, "60 at 5\nkeep\n20 at 2\nhome\ntrust\nquit\n")
  expect shown.contains("""
      You:      "20 of ours fly at 2pm."
                You keep the hour from Honeypot.
      Wood:     "65 of ours fly." The hour is whispered, and not to you.
      Honeypot: "We stay home today."
      Fire:     "We stay home today."

    What do you secretly release?
    """)
  expect shown.contains("""
    You broke your word, and let down Wood and Meadow.
    You have lost the trust of Wood.
    """)
}

test "the player's circle tells its hour, even when an outsider has whispered the same one"
    with scenarios {
  shown = printed(118, "60 at 5\nkeep\n40 at 5\nkeep\nquit\n")
  wednesday = shown.cut_text("== Wednesday").1 else panic("two days were played")
  expect wednesday.contains("Circle: Meadow, Fire, Honeypot and you.")
  expect wednesday.contains(`Wood:     "40 of ours fly." The hour is whispered, and not to you.`)
  expect wednesday.contains(`Fire:     "40 of ours fly at 2pm."`)
}

test "a circle that joins an outsider's whisper still keeps it from the player outside"
    with scenarios {
  input = "40 at 4\nkeep\nhome\nkeep\nhome\nkeep\nquit\n"
  shown = printed(66, input)
  wednesday = shown.cut_text("== Wednesday").1 else panic("two days were played")
  expect wednesday.contains("Circle: Wood, Meadow and Fire.")
  expect wednesday.contains(`Fire:     "80 of ours fly at 2pm."`)
  expect wednesday.contains(`Honeypot: "65 of ours fly." The hour is whispered, and not to you.`)
  expect wednesday.contains(`Meadow:   "80 of ours fly." The hour is whispered, and not to you.`)
  expect wednesday.contains(`Wood:     "80 of ours fly." The hour is whispered, and not to you.`)
}

test "the only other member of the player's circle may name another hour" with scenarios {
  input = "30 at 2\nkeep\n20 at 6\nkeep\n45 at 2\nkeep\n85 at 5\nkeep\nquit\n"
  shown = printed(18, input)
  thursday = shown.cut_text("== Thursday").1 else panic("three days were played")
  expect thursday.contains("Circle: Wood and you.")
  expect thursday.contains("""
      You:      "85 of ours fly at 5pm."
      Wood:     "25 of ours fly at 1pm."
    """)
  expect thursday.contains("85 at 5pm    .    .    .    .   85    .     85         0      0")
}
