// Takes answers back, or tries to, through the real main.
import server/scenarios { run_command }
import ./main

const taken_back = "You take that back."
const too_late = "It is too late to take that back."

fn with_tool(scene: fn()) { scenarios.run(main.main, autostart: false, scene) }

fn printed(seed: Int, input: Str) -> Text {
  result = run_command("--seed {seed}", input: input)
  expect result.exit_code == 0 and result.stderr == ""
  result.stdout
}

test "an undo asks for the promise again, and the later speakers reply afresh" with scenarios {
  with_tool(() => {
    expect printed(77, "6 at 1\nundo\n60 at 1\n").contains("""
        Fire:     "60 of ours fly at 6pm."
      Nobody else promised 1pm, so you may stay home without blame.
      You may offer a secret pact, such as "ask Wood at 6".

      What do you secretly release? ("keep" your word, "20 at 3, rest at 4", "home")
      You take that back.

      You have 60 ants ready. What do you promise? ("60 at 2" or "home")

        You:      "60 of ours fly at 1pm."
        Meadow:   "60 of ours fly at 1pm."
      """)
  })
}

test "a release stands once the evening has shown the rivals', and trying costs no undo"
    with scenarios {
  monday = each("60 at 1\n6 at 1", "60 at 1\nask Honeypot at 2\npact", "home\nkeep")
  with_tool(() => {
    question = printed(77, "{monday}\n").lines().last_where(line => line.contains("you promise?"))
      else panic("Tuesday's promise is asked for")
    shown = printed(77, "{monday}\nundo\n4 at 1\nundo\n")
    expect shown.contains("{question}\n{too_late}\n\n{question}\n\n  You:      \"4 of ours")
    expect shown.contains("{taken_back}\n\n{question}\n\nYou leave")
  })
}
