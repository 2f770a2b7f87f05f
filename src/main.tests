// These tests run the real main on a simulated machine.
import random
import shlex
import server/scenarios { becomes_true, run_command, start_command }
import ./basics { day_count }
import ./page { expect_fits, squeezed }
import ./tool { printed, with_tool }

const bold_week = "all at 2\nkeep\n".repeat(day_count)

test "a whole week ends with a verdict, and the seed that it names replays it" with scenarios {
  with_tool(() => {
    first = run_command("", input: bold_week)
    expect first.exit_code == 0 and first.stderr == ""
    expect first.stdout.contains("== The week is over") and first.stdout.contains(" new nest")

    seed = first.stdout.cut_text("--seed ").1 else panic("the seed is printed")
    expect run_command("--seed {seed.trim().trim_suffix(".")}", input: bold_week) == first
  })
}

test "nothing is revealed until the player has chosen" with scenarios {
  with_tool(() => {
    process = start_command("--seed 12")
    expect becomes_true(1s, () => process.stdout().contains("What do you promise?"))

    process.type_text("60 at 2\n")
    expect becomes_true(
      1s,
      () => process.stdout().ends_with("\"home\")\n") and process.stdout().contains("secretly"),
    )
    expect not process.stdout().contains("turns out") and not process.stdout().contains("Promised")

    process.type_text("keep\n")
    expect becomes_true(1s, () => process.stdout().contains("Promised"))

    process.type_text("quit\n")
    expect process.wait_for_exit(1s) == 0
  })
}

test "the releases that are typed are the ones that fly, whatever was promised" with scenarios {
  promise = each("40 at 2", "home")
  shown = printed(4, "{promise}\n10 at 1, 5 at 3, rest at 4\n")
  evening = shown.cut_text("Promised").1 else panic("Monday was played")
  row = squeezed(evening.lines()[1])
  expect row.starts_with("You {promise}") and row.contains(" 10 . 5 45 . . ")
}

test "mistakes and asides cost no turn" with scenarios {
  with_tool(() => {
    clumsy = run_command("--seed 5", input: concat([
      [0xff, '\n'],
      "\n61 at 2\nhelp\ntrust\n",
      bold_week,
    ])).stdout
    expect clumsy.count("I didn't follow that.") == 2
    expect clumsy.contains("You have only 60 ants ready today.")
    expect clumsy.contains(help.rules) and clumsy.contains("Trust in:")
    expect clumsy.cut_text("== Tuesday").1
      == run_command("--seed 5", input: bold_week).stdout.cut_text("== Tuesday").1
  })
}

test "each mistake says what was wrong" with scenarios {
  shown = printed(5, "5 at 7\n5 at 1, 5 at 2\nhome\n61 at 1\n")
  expect shown.contains("The hours are 1pm to 6pm.")
  expect shown.contains("A promise names just one hour.")
  expect shown.contains("You have only 60 ants ready today.") and not shown.contains("== Tuesday")
}

test "the trust table is today's, at either question" with scenarios {
  var game = Game.new(5)
  _ = game.play_day(:stay_home, [10, 0, 0, 0, 0, 0])
  expect game.trust.levels[1][player] < 0
  shown = printed(5, "home\n10 at 1\ntrust\nhome\ntrust\n")
  expect shown.count(morning_screen.trust_table(game.trust)) == 2
}

test "without a seed, the weeks differ" with scenarios {
  with_tool(() => {
    var mondays = Set<Text>()
    for _ in 0..5 { mondays.add(run_command("", input: "").stdout) }
    expect mondays.size > 1
  })
}

test "quitting, or the end of the input, leaves without a winner" with scenarios {
  input = each("", "quit\nhome\n", "home\n", "home\nQUIT\nhome\n")
  with_tool(() => {
    result = run_command("--seed 5", input: input)
    expect result.exit_code == 0 and not result.stdout.contains("== Tuesday")
    expect result.stdout.ends_with(
      "before the week is over.\nTo play this week again, use --seed 5.\n"
    )
  })
}

test "--help and -h say what the game is, within the screen" with scenarios {
  with_tool(() => {
    result = run_command(each("--help", "-h"))
    expect result.exit_code == 0
      and result.stdout.lines() == [
        "usage: antsfly [options]",
        "The Day the Ants Fly: a game of timing and loose promises among ant colonies.",
        "  --seed N  play the week with this number again",
        "  -h, --help",
      ]
  })
}

test "a complaint about the options is printed whole, and a long one is wrapped" with scenarios {
  (arguments, complaint) = each(
    ("--seed x", "antsfly: --seed has to be an integer (see --help)\n"),
    (
      "-seed 3",
      "antsfly: --seed needs two dashes (or write each letter as a separate option)\n(see --help)\n",
    ),
  )
  with_tool(() => {
    result = run_command(arguments)
    expect result.exit_code == 2 and result.stdout == "" and result.stderr == complaint
  })
}

// Each word is the start of an option, or nothing, and then a tail that may be long or odd.
test "whatever the command line, nothing that's printed is too wide" with scenarios {
  set_time_limit(120s)
  starts = ["", "-", "--", "-h", "--help", "--help=", "--seed", "--seed=", "-seed", "--sead"]
  tails = ["", "7", "x", "-x", "x".repeat(45), "x".repeat(200), "9".repeat(90), "é 蟻\t".repeat(40)]
  var rng = random.new(0), exit_codes = Set<Int>()
  with_tool(
    () => for start in starts {
      for tail in tails {
        next = "{starts[rng.below(starts.size)]}{tails[rng.below(tails.size)]}"
        tries: List<List<Text>> = [["{start}{tail}"], [start, tail], ["{start}{tail}", next]]
        for words in tries {
          result = run_command(shlex.join(words))
          expect_fits(result.stdout)
          expect_fits(result.stderr)
          exit_codes.add(result.exit_code)
        }
      }
    }
  )

  expect exit_codes.keys().sorted() == [0, 2]
}

test "a bad seed is refused" with scenarios {
  with_tool(() => {
    expect run_command(each("--seed x", "--seed -1")).exit_code == 2
  })
}

test "a broken word lets down only those who were stood up or flown behind" with scenarios {
  (releases, complaint, opinion) = each(
    ("20 at 2, 10 at 6", "You broke your word.", -2),
    ("15 at 2, 10 at 6", "You broke your word.", -2),
    ("14 at 2", "You broke your word, and let down Meadow and Honeypot.", -5),
    ("15 at 2, rest at 3", "You broke your word, and let down Meadow and Honeypot.", -5),
  )
  shown = printed(5, "20 at 2\n{releases}\ntrust\nquit\n")
  expect shown.contains(
    "\n{complaint}\nYou have lost the trust of Wood, Meadow, Fire and Honeypot.\n"
  )
  expect shown.contains("""
      Wood        -2     .       1     0         1
      Meadow      {opinion}     0       .     0         2
      Fire        -2     0       1     .         1
      Honeypot    {opinion}     0       2     0         .
    """)
}

test "a player who names the next hour is warned, and blamed for flying, even if it's rained off"
    with scenarios {
  (seed, hour, annoyed) =
    each((33, 2, "Wood"), (66, 4, "Honeypot"), (21, 2, "Wood, Meadow, Fire and Honeypot"))
  shown = printed(seed, "40 at {hour}\nkeep\nquit\n")
  expect shown.contains("""
    Nobody else promised {hour}pm, so you may stay home without blame.
    But flying at {hour}pm will annoy {annoyed}.
    You may offer a secret pact, such as "ask Wood at {hour - 1}".
    """)
  expect shown.contains("You hung back an hour, which annoyed {annoyed}.")
  expect shown.count("distrust (-4)") == annoyed.replace(" and ", ", ").split(',').count()
  expect shown.contains("released from 1pm on were rained off") == (seed == 21)
}

test "a player who names the next hour is warned when others promised it too" with scenarios {
  (seed, input, annoyed, example) = each(
    (127, "60 at 5\nkeep\nquit\n", "Honeypot", "Wood at 5"),
    (118, "60 at 5\nkeep\n40 at 5\nkeep\nquit\n", "Wood", "Wood at 4"),
  )
  shown = printed(seed, input)
  expect shown.contains("""
    of ours fly at 5pm."
    Flying at 5pm will annoy {annoyed}.
    You may offer a secret pact, such as "ask {example}".
    """)
  expect shown.contains("You hung back an hour, which annoyed {annoyed}.")
}

test "after a whisper the warning says nothing of staying home, and an undo leaves it behind"
    with scenarios {
  input = "40 at 2\nkeep\n20 at 4\nundo\n20 at 3\nkeep\nquit\n"
  shown = printed(219, input)
  tuesday = shown.cut_text("== Tuesday").1 else panic("Monday was played")
  expect tuesday.contains("""
      You:      "20 of ours fly at 4pm."
                You keep the hour from Wood and Honeypot.
      Fire:     "We stay home today."
    Flying at 4pm will annoy Meadow.
    You may offer a secret pact, such as "ask Meadow at 3".
    """)

  // Wood whispered 2pm, so 3pm is an hour behind it, but the player never heard that.
  expect tuesday.contains(`Wood:     "40 of ours fly." The hour is whispered, and not to you.`)
  expect tuesday.contains("  Wood      40 at 2pm") and tuesday.contains("  You       20 at 3pm")
  expect tuesday.count("annoy") == 1
}

test "a player who names the next hour and then stays home isn't blamed" with scenarios {
  shown = printed(33, "40 at 2\nhome\ntrust\nquit\n")
  expect not shown.contains("hung back") and not shown.contains("You have lost the trust")
  expect shown.contains("  Wood         0     .       2     2        -5\n")
}

test "a rival that names the next hour and then stays home isn't blamed" with scenarios {
  shown = printed(573, "home\nkeep\ntrust\nquit\n")
  expect shown.contains("  Wood      40 at 6pm    .    .    .    .    .    .      0")
  expect not shown.contains("hung back")
  expect shown.contains("  Meadow       0     0       .     0         2\n")
}

test "the player's circle tells its hour, even when an outsider has whispered the same one"
    with scenarios {
  shown = printed(118, "60 at 5\nkeep\n40 at 5\nkeep\nquit\n")
  wednesday = shown.cut_text("== Wednesday").1 else panic("two days were played")
  expect wednesday.contains("Circle: Meadow, Fire, Honeypot and you.")
  expect wednesday.contains(`Wood:     "40 of ours fly." The hour is whispered, and not to you.`)
  expect wednesday.contains(`Fire:     "40 of ours fly at 2pm."`)
}

test "a circle that joins an outsider's whisper still keeps it from the player outside"
    with scenarios {
  input = "40 at 4\nkeep\nhome\nkeep\nhome\nkeep\nquit\n"
  shown = printed(66, input)
  wednesday = shown.cut_text("== Wednesday").1 else panic("two days were played")
  expect wednesday.contains("Circle: Wood, Meadow and Fire.")
  expect wednesday.contains(`Fire:     "80 of ours fly at 2pm."`)
  expect wednesday.contains(`Honeypot: "65 of ours fly." The hour is whispered, and not to you.`)
  expect wednesday.contains(`Meadow:   "80 of ours fly." The hour is whispered, and not to you.`)
  expect wednesday.contains(`Wood:     "80 of ours fly." The hour is whispered, and not to you.`)
}

test "the only other member of the player's circle may name another hour" with scenarios {
  input = "30 at 2\nkeep\n20 at 6\nkeep\n45 at 2\nkeep\n85 at 5\nkeep\nquit\n"
  shown = printed(18, input)
  thursday = shown.cut_text("== Thursday").1 else panic("three days were played")
  expect thursday.contains("Circle: Wood and you.")
  expect thursday.contains("""
      You:      "85 of ours fly at 5pm."
      Wood:     "25 of ours fly at 1pm."
    """)
  expect thursday.contains("85 at 5pm    .    .    .    .   85    .     85         0      0")
}

test "Wood's own luck has it break its word on seed 31, while the others keep theirs"
    with scenarios {
  shown = printed(31, "home\nkeep\nquit\n")
  expect shown.contains("Wood broke its word, and let down Meadow, Fire and Honeypot.")
  expect shown.count(" broke ") == 1
}

test "the weather's own luck brings 82 ants' worth of birds and rain at 2pm on seed 3"
    with scenarios {
  shown = printed(3, "home\nkeep\nquit\n")
  expect shown.contains("the birds want 82 ants.") and shown.contains("2pm  Rain sets in")
}

test "the verdict fits the screen when all five colonies tie" with scenarios {
  shown = printed(927, "home\nkeep\n".repeat(day_count))
  expect shown.contains("shared by Wood, Meadow, Fire, Honeypot and you")
  expect_fits(shown)
}

test "the help and each mistake fit the screen" (mistake: commands.Mistake) {
  expect_fits("{help.introduction}\n{help.rules}\n{mistake.message()}")
}

test "a promise of no ants is one to stay home, and a line's flights add up" with scenarios {
  input = "help\n20 at 1, 20 at 2\n40\n0 at 1pm\nall at 1, 1 at 2\n10 at 1 and 5 at 1, rest at 4 pm\ntrust\nquit\n"
  shown = printed(5, input)
  expect shown.contains("""
    You have 60 ants ready. What do you promise? ("60 at 2" or "home")
    A promise names just one hour. You can split your ants when you release them.

    You have 60 ants ready. What do you promise? ("60 at 2" or "home")
    I didn't follow that. Type "help" for the rules.

    You have 60 ants ready. What do you promise? ("60 at 2" or "home")

      You:      "We stay home today."
    """)
  expect shown.contains("\"home\")\nYou have only 60 ants ready today.\n")
  expect shown.contains(
    "\n  You            home   15    .    .   45    .    .     60         0      0\n"
  )
  expect shown.count("distrust (-2)") == 4
}

test "only the ants at the promised hour count toward the 20 that earn trust" with scenarios {
  shown = printed(5, "20 at 2\n15 at 2, 5 at 3\ntrust\nquit\n")
  expect shown.contains("""
      You           0      280     20         0  +
      Wood          0      300      0         0  .     open (0)
      Meadow        0      260     40         0  +     open (0)
      Fire          0      300      0         0  .     open (0)
      Honeypot      0      260     40         0  +     open (0)
    """)
}

test "a pact binds a player who was told that it may stay home without blame" with scenarios {
  shown = printed(3, "60 at 6\nask Wood at 2\nhome\ntrust\nquit\n")
  expect shown.contains("Nobody else promised 6pm, so you may stay home without blame.")
  expect shown.contains("""
    Pact for 2pm: you broke it, and Wood kept it.
    You have lost the trust of Wood.
    """)
  expect shown.contains("""
      You           0      300      0         0  .
      Wood          0      300      0         0  +     distrust (-5)
      Meadow        0      300      0         0  +     open (0)
    """)
}

test "staying home breaks the player's word if a whisper named its hour" with scenarios {
  shown = printed(3896, "60 at 5\nkeep\n20 at 2\nhome\ntrust\nquit\n")
  expect shown.contains("""
      You:      "20 of ours fly at 2pm."
                You keep the hour from Honeypot.
      Wood:     "65 of ours fly." The hour is whispered, and not to you.
      Honeypot: "We stay home today."
      Fire:     "We stay home today."

    What do you secretly release?
    """)
  expect shown.contains("""
    You broke your word, and let down Wood and Meadow.
    You have lost the trust of Wood.
    """)
}

test "a player who breaks its word three times can win by one nest" with scenarios {
  input = "home\n10 at 6\n"
    + "home\nkeep\n".repeat(2)
    + "all at 2\nkeep\n".repeat(2)
    + "all at 2\nall at 3\nall at 1\nall at 2\n"
  shown = printed(5, input)
  expect shown.contains("""
      You          56       40     34       226  X..++XX
      Wood         55       80     53       167  .+.++.+  steady: never lies
      Meadow       55       55     79       166  .+.++++  wary: pays liars back
      Fire         55       80     53       167  .+.++.+  sly: lies when it pays
      Honeypot     55       55     86       159  .+.++++  eager: hates to wait

    You win, with 56 new nests!
    """)
}

test "a rival may stay home even on Sunday" with scenarios {
  input = "30 at 3\nhome\n100 at 4\n100 at 5\n70 at 4\nhome\n180 at 2\nkeep\nhome\nhome\n80 at 3\nhome\n20 at 3\nhome\n"
  shown = printed(806, input)
  sunday = shown.cut_text("== Sunday").1 else panic("six days were played")
  expect sunday.contains(
    "\n  Meadow    200 at 5pm    .    .    .    .    .    .      0         0      0\n"
  )
  expect sunday.contains("""
      Meadow       19      200      1        99  +X+.++.  wary: pays liars back
      You           0      120     80       100  XX.+...

    Wood wins, with 95 new nests.
    """)
}

test "if rain grounds every flight of the week, all five share a win of no nests" with scenarios {
  shown = printed(927, "home\nhome\n".repeat(day_count))
  expect shown.contains("""
      Honeypot      0      300      0         0  .+++.++  steady: never lies

    The win is shared by Wood, Meadow, Fire, Honeypot and you, with 0 new nests
    each.
    To play this week again, use --seed 927.
    """)
}
