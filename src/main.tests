// The command line and the two questions, through the real main.
import random
import shlex
import server/scenarios { becomes_true, run_command, start_command }
import ./basics { day_count }
import ./page { expect_fits, squeezed }
import ./tool { printed, with_tool }

const bold_week = "all at 2\nkeep\n".repeat(day_count)

test "a whole week ends with a verdict, and the seed that it names replays it" with scenarios {
  with_tool(() => {
    first = run_command("", input: bold_week)
    expect first.exit_code == 0 and first.stderr == ""
    expect first.stdout.contains("== The week is over") and first.stdout.contains(" new nest")

    seed = first.stdout.cut_text("--seed ").1 else panic("the seed is printed")
    expect run_command("--seed {seed.trim().trim_suffix(".")}", input: bold_week) == first
  })
}

test "nothing is revealed until the player has chosen" with scenarios {
  with_tool(() => {
    process = start_command("--seed 12")
    expect becomes_true(1s, () => process.stdout().contains("What do you promise?"))

    process.type_text("60 at 2\n")
    expect becomes_true(
      1s,
      () => process.stdout().ends_with("\"home\")\n") and process.stdout().contains("secretly"),
    )
    expect not process.stdout().contains("turns out") and not process.stdout().contains("Promised")

    process.type_text("keep\n")
    expect becomes_true(1s, () => process.stdout().contains("Promised"))

    process.type_text("quit\n")
    expect process.wait_for_exit(1s) == 0
  })
}

test "the releases that are typed are the ones that fly, whatever was promised" with scenarios {
  promise = each("40 at 2", "home")
  shown = printed(4, "{promise}\n10 at 1, 5 at 3, rest at 4\n")
  evening = shown.cut_text("Promised").1 else panic("Monday was played")
  row = squeezed(evening.lines()[1])
  expect row.starts_with("You {promise}") and row.contains(" 10 . 5 45 . . ")
}

test "mistakes and asides cost no turn" with scenarios {
  with_tool(() => {
    clumsy = run_command("--seed 5", input: concat([
      [0xff, '\n'],
      "\n61 at 2\nhelp\ntrust\n",
      bold_week,
    ])).stdout
    expect clumsy.count("I didn't follow that.") == 2
    expect clumsy.contains("You have only 60 ants ready today.")
    expect clumsy.contains(help.rules) and clumsy.contains("Trust in:")
    expect clumsy.cut_text("== Tuesday").1
      == run_command("--seed 5", input: bold_week).stdout.cut_text("== Tuesday").1
  })
}

test "each mistake says what was wrong" with scenarios {
  shown = printed(5, "5 at 7\n5 at 1, 5 at 2\nhome\n61 at 1\n")
  expect shown.contains("The hours are 1pm to 6pm.")
  expect shown.contains("A promise names just one hour.")
  expect shown.contains("You have only 60 ants ready today.") and not shown.contains("== Tuesday")
}

test "a promise of no ants is one to stay home, and a line's flights add up" with scenarios {
  input = "help\n20 at 1, 20 at 2\n40\n0 at 1pm\nall at 1, 1 at 2\n10 at 1 and 5 at 1, rest at 4 pm\ntrust\nquit\n"
  shown = printed(5, input)
  expect shown.contains("""
    You have 60 ants ready. What do you promise? ("60 at 2" or "home")
    A promise names just one hour. You can split your ants when you release them.

    You have 60 ants ready. What do you promise? ("60 at 2" or "home")
    I didn't follow that. Type "help" for the rules.

    You have 60 ants ready. What do you promise? ("60 at 2" or "home")

      You:      "We stay home today."
    """)
  expect shown.contains("\"home\")\nYou have only 60 ants ready today.\n")
  expect shown.contains(
    "\n  You            home   15    .    .   45    .    .     60         0      0\n"
  )
  expect shown.count("distrust (-2)") == 4
}

test "the trust table is today's, at either question" with scenarios {
  var game = Game.new(5)
  _ = game.play_day(:stay_home, [10, 0, 0, 0, 0, 0])
  expect game.trust.levels[1][player] < 0
  shown = printed(5, "home\n10 at 1\ntrust\nhome\ntrust\n")
  expect shown.count(morning_screen.trust_table(game.trust)) == 2
}

test "without a seed, the weeks differ" with scenarios {
  with_tool(() => {
    var mondays = Set<Text>()
    for _ in 0..5 { mondays.add(run_command("", input: "").stdout) }
    expect mondays.size > 1
  })
}

test "quitting, or the end of the input, leaves without a winner" with scenarios {
  input = each("", "quit\nhome\n", "home\n", "home\nQUIT\nhome\n")
  with_tool(() => {
    result = run_command("--seed 5", input: input)
    expect result.exit_code == 0 and not result.stdout.contains("== Tuesday")
    expect result.stdout.ends_with(
      "before the week is over.\nTo play this week again, use --seed 5.\n"
    )
  })
}

test "--help and -h say what the game is, within the screen" with scenarios {
  with_tool(() => {
    result = run_command(each("--help", "-h"))
    expect result.exit_code == 0
      and result.stdout.lines() == [
        "usage: antsfly [options]",
        "The Day the Ants Fly: a game of timing and loose promises among ant colonies.",
        "  --seed N  play the week with this number again",
        "  -h, --help",
      ]
  })
}

test "a complaint about the options is printed whole, and a long one is wrapped" with scenarios {
  (arguments, complaint) = each(
    ("--seed x", "antsfly: --seed has to be an integer (see --help)\n"),
    (
      "-seed 3",
      "antsfly: --seed needs two dashes (or write each letter as a separate option)\n(see --help)\n",
    ),
  )
  with_tool(() => {
    result = run_command(arguments)
    expect result.exit_code == 2 and result.stdout == "" and result.stderr == complaint
  })
}

// Each word is the start of an option, or nothing, and then a tail that may be long or odd.
test "whatever the command line, nothing that's printed is too wide" with scenarios {
  set_time_limit(120s)
  starts = ["", "-", "--", "-h", "--help", "--help=", "--seed", "--seed=", "-seed", "--sead"]
  tails = ["", "7", "x", "-x", "x".repeat(45), "x".repeat(200), "9".repeat(90), "é 蟻\t".repeat(40)]
  var rng = random.new(0), exit_codes = Set<Int>()
  with_tool(
    () => for start in starts {
      for tail in tails {
        next = "{starts[rng.below(starts.size)]}{tails[rng.below(tails.size)]}"
        tries: List<List<Text>> = [["{start}{tail}"], [start, tail], ["{start}{tail}", next]]
        for words in tries {
          result = run_command(shlex.join(words))
          expect_fits(result.stdout)
          expect_fits(result.stderr)
          exit_codes.add(result.exit_code)
        }
      }
    }
  )

  expect exit_codes.keys().sorted() == [0, 2]
}

test "a bad seed is refused" with scenarios {
  with_tool(() => {
    expect run_command(each("--seed x", "--seed -1")).exit_code == 2
  })
}
