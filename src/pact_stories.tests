// Seeded weeks with offers, and what comes of them, through the real main.
import server/scenarios
import ./page { mentions, rows_under }
import ./tool { printed }

// A line that has one of these is about an offer or its outcome.
const topics: [Str] = [
  "You may offer", " agrees ", " refuses", "told you no hour", "Promise a flight",
  "made your offer", "no pact", "didn't follow", "The hours are", " broke ", "Pact for",
  "your plot", "lost the trust",
]

fn news(shown: Str) -> List<Str> { shown.lines().filter(line => mentions(line, topics)) }

fn trust_rows(shown: Str) -> List<Text> {
  rows_under("Trust in: You Wood Meadow Fire Honeypot", shown)
}

test "a rival holds to its own hour, and both earn the usual trust" with scenarios {
  shown = printed(77, "60 at 1\nask Honeypot at 1\npact\ntrust\nquit\n")
  expect news(shown) == [
    `You may offer a secret pact, such as "ask Wood at 1".`,
    `Honeypot agrees to 1pm. Type "pact" to keep your side.`,
    "Meadow broke its word, and let down Wood, Fire, Honeypot and you.",
    "Pact for 1pm: you kept it, and Honeypot kept it.",
  ]
  expect trust_rows(shown) == [
    "You . 2 -5 2 2",
    "Wood 2 . -5 2 2",
    "Meadow 1 1 . 1 1",
    "Fire 2 2 -5 . 2",
    "Honeypot 2 2 -5 2 .",
  ]
}

test "a plot that both keep costs trust only with the others" with scenarios {
  shown = printed(77, "60 at 1\nASK honeypot at 2pm\n45 at 2, 15 at 3\ntrust\nquit\n")
  expect news(shown) == [
    `You may offer a secret pact, such as "ask Wood at 1".`,
    `Honeypot agrees to 2pm. Type "pact" to keep your side.`,
    "You broke your word, and let down Wood, Meadow and Fire.",
    "Meadow broke its word, and let down Wood and Fire.",
    "Honeypot broke its word, and let down Wood and Fire.",
    "Pact for 2pm: you kept it, and Honeypot kept it.",
    "You have lost the trust of Wood, Meadow and Fire.",
  ]
  expect trust_rows(shown) == [
    "You . 1 -2 1 0",
    "Wood -5 . -5 2 -5",
    "Meadow -5 1 . 1 -2",
    "Fire -5 2 -5 . -5",
    "Honeypot 0 1 -2 1 .",
  ]
}

test "keeping the public promise breaks a plot, and costs 5 with the partner" with scenarios {
  shown = printed(77, "60 at 1\nask Honeypot at 2\nkeep\ntrust\nquit\n")
  expect news(shown) == [
    `You may offer a secret pact, such as "ask Wood at 1".`,
    `Honeypot agrees to 2pm. Type "pact" to keep your side.`,
    "Meadow broke its word, and let down Wood, Fire and you.",
    "Honeypot broke its word, and let down Wood and Fire.",
    "Pact for 2pm: you broke it, and Honeypot kept it.",
    "You have lost the trust of Honeypot.",
  ]
  expect trust_rows(shown) == [
    "You . 2 -5 2 0",
    "Wood 2 . -5 2 -5",
    "Meadow 1 1 . 1 -2",
    "Fire 2 2 -5 . -5",
    "Honeypot -5 1 -2 1 .",
  ]
}

test "the sly one breaks its pact, and a rival that told no hour can't be asked" with scenarios {
  shown = printed(
    5,
    "60 at 2\nask Fire at 3\npact\ntrust\n40 at 1\nask Wood at 1\nask Meadow at 1\nask Honeypot at 1\nquit\n",
  )
  expect news(shown) == [
    `You may offer a secret pact, such as "ask Wood at 2".`,
    `Fire agrees to 3pm. Type "pact" to keep your side.`,
    "You broke your word, and let down Wood, Meadow and Honeypot.",
    "Pact for 3pm: you kept it, and Fire broke it.",
    "You have lost the trust of Wood, Meadow and Honeypot.",
    "Wood has told you no hour.",
    "Meadow has told you no hour.",
    "Honeypot has told you no hour.",
  ]
  expect trust_rows(shown) == [
    "You . 1 1 -5 1",
    "Wood -5 . 2 2 2",
    "Meadow -5 2 . 2 2",
    "Fire 0 2 2 . 2",
    "Honeypot -5 2 2 2 .",
  ]
}

test "mistakes don't use up the offer, and the steady one tells of a plot" with scenarios {
  shown = printed(
    77,
    "60 at 1\nask you at 2\nask Fire at 7\nask Fire at 2\nask Wood at 1\npact\nkeep\ntrust\nquit\n",
  )
  expect news(shown) == [
    `You may offer a secret pact, such as "ask Wood at 1".`,
    `I didn't follow that. Type "help" for the rules.`,
    "The hours are 1pm to 6pm.",
    "Fire refuses, and will tell the others if you release any ants.",
    "You have made your offer for today.",
    "You have no pact today.",
    "Meadow broke its word, and let down Wood, Fire and you.",
    "Honeypot broke its word, and let down Wood, Fire and you.",
    "Fire tells everyone of your plot.",
    "You have lost the trust of Meadow and Honeypot.",
  ]
  expect trust_rows(shown) == [
    "You . 2 -5 2 -5",
    "Wood 0 . -5 2 -5",
    "Meadow -1 1 . 1 -2",
    "Fire 0 2 -5 . -5",
    "Honeypot -1 1 -2 1 .",
  ]
}

test "the steady one doesn't tell on a player who stays home" with scenarios {
  shown = printed(3, "40 at 6\nask Meadow at 6\nhome\ntrust\nquit\n")
  expect news(shown) == [
    `You may offer a secret pact, such as "ask Wood at 2".`,
    "Meadow refuses, and will tell the others if you release any ants.",
  ]
  expect trust_rows(shown) == [
    "You . 1 1 1 1", "Wood 0 . 2 2 2", "Meadow 0 2 . 2 2", "Fire 0 2 2 . 2", "Honeypot 0 2 2 2 .",
  ]
}

test "the wary one refuses a plot on Monday, and agrees to one as a friend" with scenarios {
  shown = printed(
    16,
    "30 at 1\nask Wood at 2\nkeep\n30 at 1\nkeep\n40 at 1\nask Wood at 2\npact\ntrust\nquit\n",
  )
  expect news(shown) == [
    `You may offer a secret pact, such as "ask Wood at 1".`,
    "Wood refuses.",
    `You may offer a secret pact, such as "ask Wood at 2".`,
    `You may offer a secret pact, such as "ask Wood at 1".`,
    `Wood agrees to 2pm. Type "pact" to keep your side.`,
    "You broke your word, and let down Meadow, Fire and Honeypot.",
    "Wood broke its word, and let down Meadow, Fire and Honeypot.",
    "Pact for 2pm: you kept it, and Wood kept it.",
    "You have lost the trust of Meadow, Fire and Honeypot.",
  ]
  expect trust_rows(shown) == [
    "You . 3 4 4 4",
    "Wood 3 . 5 5 5",
    "Meadow -2 -1 . 5 5",
    "Fire -2 -1 5 . 5",
    "Honeypot -2 -1 5 5 .",
  ]
}

test "an offer needs a promised flight" with scenarios {
  shown = printed(77, "ask Wood at 1\nhome\nask Wood at 1\nkeep\n40 at 2\nask Wood at 2\nquit\n")
  expect news(shown)
    == ["Promise a flight first.", "Promise a flight first.", "Wood has told you no hour."]
}

test "a pact binds a player who was told that it may stay home without blame" with scenarios {
  shown = printed(3, "60 at 6\nask Wood at 2\nhome\ntrust\nquit\n")
  expect shown.contains("Nobody else promised 6pm, so you may stay home without blame.")
  expect shown.contains("""
    Pact for 2pm: you broke it, and Wood kept it.
    You have lost the trust of Wood.
    """)
  expect shown.contains("""
      You           0      300      0         0  .
      Wood          0      300      0         0  +     distrust (-5)
      Meadow        0      300      0         0  +     open (0)
    """)
}
