// Tries the rule, and then takes answers back, or tries to, through the real main.
import random
import server/scenarios
import ./page { expect_fits, mentions, plain_lines }
import ./tool { printed }

const taken_back = "You take that back."
const used_up = "You have used your undo for this week."
const nothing_yet = "There is nothing to take back."
const too_late = "It is too late to take that back."

test refusal {
  false, :nothing => :nothing_yet
  false, :promise => none
  false, :offer   => :too_late
  false, :release => :too_late
}

test "a used undo is refused as used, whatever the last answer was" {
  expect refusal(true, each(LastAnswer.all)) == :used_up
}

test "each refusal fits the screen" { expect_fits(each(Refusal.all).message) }

test "an undo asks for the promise again, and the later speakers reply afresh" with scenarios {
  expect printed(77, "6 at 1\nundo\n60 at 1\n").contains("""
      Fire:     "60 of ours fly at 6pm."
    Nobody else promised 1pm, so you may stay home without blame.
    You may offer a secret pact, such as "ask Wood at 6".

    What do you secretly release? ("keep" your word, "20 at 3, rest at 4", "home")
    You take that back.

    You have 60 ants ready. What do you promise? ("60 at 2" or "home")

      You:      "60 of ours fly at 1pm."
      Meadow:   "60 of ours fly at 1pm."
    """)
}

test "a release stands once the evening has shown the rivals', and trying costs no undo"
    with scenarios {
  monday = each("60 at 1\n6 at 1", "60 at 1\nask Honeypot at 2\npact", "home\nkeep")
  question = printed(77, "{monday}\n").lines().last_where(line => line.contains("you promise?"))
    else panic("Tuesday's promise is asked for")
  shown = printed(77, "{monday}\nundo\n4 at 1\nundo\n")
  expect shown.contains("{question}\n{too_late}\n\n{question}\n\n  You:      \"4 of ours")
  expect shown.contains("{taken_back}\n\n{question}\n\nYou leave")
}

test "the help explains undo" with scenarios {
  expect printed(1, "help\n").contains(`UNDO     Once a week, "undo" takes back`)
}

// A line that has one of these shows what became of something that the player typed.
const topics: [Str] = [
  "You:", "You take", "your undo", "to take", "You have only", "The hours are", "didn't follow",
  "Promise a flight", "no pact", "told you no hour", "made your offer", " agrees ", " refuses",
]

// The replies to these lines, and the player's rows in the evenings' tables among them.
fn replies(seed: Int, input: Str) -> List<Text> {
  plain_lines(printed(seed, input)).filter(line => mentions(line, topics) or is_my_day(line))
}

fn is_my_day(line: Str) -> Bool {
  line.words().list() is ["You", "home", ..] | ["You", _, "at", ..]
}

test "a slip is taken back, and the rivals follow the new promise" with scenarios {
  expect replies(77, "6 at 1\nundo\n60 at 1\nkeep\nquit\n") == [
    `You: "6 of ours fly at 1pm."`,
    taken_back,
    `You: "60 of ours fly at 1pm."`,
    "You 60 at 1pm 60 . . . . . 27 33 9",
  ]
}

test "before the first answer there is nothing to take back, and trying costs no undo"
    with scenarios {
  expect replies(5, "undo\n99 at 2\nundo\nhome\n  UNDO \n60 at 2\nkeep\nquit\n") == [
    nothing_yet,
    "You have only 60 ants ready today.",
    nothing_yet,
    `You: "We stay home today."`,
    taken_back,
    `You: "60 of ours fly at 2pm."`,
    "You 60 at 2pm . 60 . . . . 29 31 9",
  ]
}

test "an undo skips over asides and mistakes, and leaves no promise behind" with scenarios {
  input =
    "60 at 2\ntrust\n70 at 2\nask Wood at 9\npact\nUndo\nkeep\nask Wood at 2\n60 at 5\nkeep\nquit\n"
  expect replies(7, input) == [
    `You: "60 of ours fly at 2pm."`,
    "You have only 60 ants ready today.",
    "The hours are 1pm to 6pm.",
    "You have no pact today.",
    taken_back,
    `I didn't follow that. Type "help" for the rules.`,
    "Promise a flight first.",
    `You: "60 of ours fly at 5pm."`,
    "You 60 at 5pm . . . . 60 . 0 0 0",
  ]
}

test "a promise stands once a rival has agreed, but the next day's can be taken back"
    with scenarios {
  expect replies(77, "60 at 1\nask Honeypot at 2\nundo\npact\n40 at 3\nundo\nhome\nkeep\nquit\n")
    == [
      `You: "60 of ours fly at 1pm."`,
      `Honeypot agrees to 2pm. Type "pact" to keep your side.`,
      too_late,
      "You 60 at 1pm . 60 . . . . 0 60 18",
      `You: "40 of ours fly at 3pm."`,
      taken_back,
      `You: "We stay home today."`,
    ]
}

test "a promise and its offer stand once a rival has refused" with scenarios {
  expect replies(77, "60 at 1\nask Fire at 2\nundo\nask Wood at 1\nkeep\nquit\n") == [
    `You: "60 of ours fly at 1pm."`,
    "Fire refuses, and will tell the others if you release any ants.",
    too_late,
    "You have made your offer for today.",
    "You 60 at 1pm 60 . . . . . 27 33 9",
  ]
}

test "a used undo is reported before any other reason, all week" with scenarios {
  input =
    "60 at 3\nundo\nundo\n60 at 2\nundo\nask Wood at 2\nundo\npact\nall at 2\nundo\nkeep\nquit\n"
  expect replies(3, input) == [
    `You: "60 of ours fly at 3pm."`,
    taken_back,
    used_up,
    `You: "60 of ours fly at 2pm."`,
    used_up,
    `Wood agrees to 2pm. Type "pact" to keep your side.`,
    used_up,
    "You 60 at 2pm . 60 . . . . 0 0 0",
    `You: "100 of ours fly at 2pm."`,
    used_up,
    "You 100 at 2pm . 100 . . . . 100 0 0",
  ]
}

test "the undo can be kept until Sunday" with scenarios {
  expect replies(16, "all at 1\nkeep\n".repeat(6) + "4 at 1\nundo\nall at 1\nkeep\n") == [
    `You: "60 of ours fly at 1pm."`,
    "You 60 at 1pm 60 . . . . . 23 37 11",
    `You: "40 of ours fly at 1pm."`,
    "You 40 at 1pm 40 . . . . . 0 0 0",
    `You: "80 of ours fly at 1pm."`,
    "You 80 at 1pm 80 . . . . . 26 54 16",
    `You: "40 of ours fly at 1pm."`,
    "You 40 at 1pm 40 . . . . . 40 0 0",
    `You: "40 of ours fly at 1pm."`,
    "You 40 at 1pm 40 . . . . . 17 23 9",
    `You: "40 of ours fly at 1pm."`,
    "You 40 at 1pm 40 . . . . . 32 8 2",
    `You: "4 of ours fly at 1pm."`,
    taken_back,
    `You: "40 of ours fly at 1pm."`,
    "You 40 at 1pm 40 . . . . . 10 30 12",
  ]
}

test "an offer that no rival got to hear doesn't make the promise stand" with scenarios {
  expect replies(2, "60 at 2\nask Fire at 2\nundo\n")
    == [`You: "60 of ours fly at 2pm."`, "Fire has told you no hour.", taken_back]
}

// What is printed up to the question that follows these lines, or up to the verdict.
fn shown_after(seed: Int, lines: [Text]) -> Text {
  printed(seed, lines.map(line => "{line}\n").join(""))
    .trim_suffix("To play this week again, use --seed {seed}.\n")
    .trim_suffix("\nYou leave before the week is over.\n")
}

type Given = promise | offer | release

// A plain model of undo, which knows only the written rules and weeks that have no undo in them.
data Model {
  seed: Int,
  standing: List<Text> = [],  // The promises, offers and releases that were accepted, and stand.
  shown: Text,                // What a week of just those lines has printed.
  last: Given? = none,
  is_used: Bool = false,
}

// Returns what should be printed in reply to "undo".
fn Model.undo(edit self) -> Text {
  reply = if @is_used {
    used_up
  } else if @standing.is_empty() {
    nothing_yet
  } else if @last != :promise {
    too_late
  } else {
    _ = @standing.pop()
    @shown = shown_after(@seed, @standing)
    @is_used = true
    taken_back
  }

  [.., question] = @shown.lines() else panic("a question was asked")
  "{reply}\n\n{question}\n"
}

// Any other line gets the reply that it would in a week of just the lines that stand.
fn Model.enter(edit self, line: Text) -> Text {
  whole = shown_after(@seed, @standing + [line])
  reply = whole.strip_prefix(@shown) else panic("a seed replays its week")
  given = if reply.contains("\n== ") {
    Given.release
  } else if reply.contains("\n  You: ") {
    :promise
  } else if reply.words().get(1) is some("agrees" | "refuses." | "refuses,") {
    :offer
  } else {
    return reply
  }

  @standing.push(line)
  @shown = whole
  @last = given
  reply
}

// Many of these are offers, since most offers are turned away.
fn any_line(edit rng: random.Rng) -> Text {
  hour = rng.between(1, 7)
  rival = ["Wood", "Meadow", "Fire", "Honeypot"][rng.below(4)]
  match rng.below(14) {
    0..=2 => "{rng.between(1, 70)} at {hour}"
    3..=8 => "ask {rival} at {hour}"
    9..=10 => "keep"
    11 => "home"
    12 => "pact"
    else => if rng.chance(0.5) { "help" } else { "trust" }
  }
}

test "whatever is typed, the week goes on as if just the lines that stand had been" with scenarios {
  set_time_limit(120s)
  var outcomes = Set<(Text, Given?)>()
  for seed in 0..25 {
    var model = Model { seed, shown: shown_after(seed, []) }
    var rng = random.new(seed)
    var typed = List<Text>()
    var expected = copy model.shown
    while not expected.contains("== The week is over") {
      if rng.chance(if model.last == :offer { 0.5 } else { 0.08 }) {
        typed.push("undo")
        reply = model.undo()
        outcomes.add((reply.cut('\n').0, model.last))
        expected.add(reply)
      } else {
        line = any_line(edit rng)
        typed.push(line)
        expected.add(model.enter(line))
      }
    }

    expect shown_after(seed, typed) == expected
  }

  expect outcomes.has((nothing_yet, none)) and outcomes.has((taken_back, :promise))
  expect outcomes.has((too_late, :offer)) and outcomes.has((too_late, :release))
  expect Given.all.all(last => outcomes.has((used_up, last)))
}
