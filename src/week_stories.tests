// Seeded weeks that show the luck of the rivals and the weather, and how a week can end, through
// the real main.
import server/scenarios
import ./basics { day_count }
import ./page { expect_fits }
import ./tool { printed }

test "Wood's own luck has it break its word on seed 31, while the others keep theirs"
    with scenarios {
  shown = printed(31, "home\nkeep\nquit\n")
  expect shown.contains("Wood broke its word, and let down Meadow, Fire and Honeypot.")
  expect shown.count(" broke ") == 1
}

test "the weather's own luck brings 82 ants' worth of birds and rain at 2pm on seed 3"
    with scenarios {
  shown = printed(3, "home\nkeep\nquit\n")
  expect shown.contains("the birds want 82 ants.") and shown.contains("2pm  Rain sets in")
}

test "a rival may stay home even on Sunday" with scenarios {
  input = "30 at 3\nhome\n100 at 4\n100 at 5\n70 at 4\nhome\n180 at 2\nkeep\nhome\nhome\n80 at 3\nhome\n20 at 3\nhome\n"
  shown = printed(806, input)
  sunday = shown.cut_text("== Sunday").1 else panic("six days were played")
  expect sunday.contains(
    "\n  Meadow    200 at 5pm    .    .    .    .    .    .      0         0      0\n"
  )
  expect sunday.contains("""
      Meadow       19      200      1        99  +X+.++.  wary: pays liars back
      You           0      120     80       100  XX.+...

    Wood wins, with 95 new nests.
    """)
}

test "a player who breaks its word three times can win by one nest" with scenarios {
  input = "home\n10 at 6\n"
    + "home\nkeep\n".repeat(2)
    + "all at 2\nkeep\n".repeat(2)
    + "all at 2\nall at 3\nall at 1\nall at 2\n"
  shown = printed(5, input)
  expect shown.contains("""
      You          56       40     34       226  X..++XX
      Wood         55       80     53       167  .+.++.+  steady: never lies
      Meadow       55       55     79       166  .+.++++  wary: pays liars back
      Fire         55       80     53       167  .+.++.+  sly: lies when it pays
      Honeypot     55       55     86       159  .+.++++  eager: hates to wait

    You win, with 56 new nests!
    """)
}

test "the verdict fits the screen when all five colonies tie" with scenarios {
  shown = printed(927, "home\nkeep\n".repeat(day_count))
  expect shown.contains("shared by Wood, Meadow, Fire, Honeypot and you")
  expect_fits(shown)
}

test "if rain grounds every flight of the week, all five share a win of no nests" with scenarios {
  shown = printed(927, "home\nhome\n".repeat(day_count))
  expect shown.contains("""
      Honeypot      0      300      0         0  .+++.++  steady: never lies

    The win is shared by Wood, Meadow, Fire, Honeypot and you, with 0 new nests
    each.
    To play this week again, use --seed 927.
    """)
}
