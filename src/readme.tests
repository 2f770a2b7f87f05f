// Plays the day that README.md shows.
import server/scenarios
import ./tool { printed }

const readme: Str = embed "../README.md"

test "the README's day runs as it's shown" with scenarios {
  rest = readme.cut_text("```text\n").1 else panic("the README shows a day")
  lines = rest.cut_text("```").0.lines()
  typed = lines.filter_map(line => line.strip_prefix("> ")).join("\n")
  monday = lines.filter(line => not line.starts_with("> ")).join("\n")

  expect readme.contains("when you run `tmp/main --seed 77`")
  expect monday.starts_with("== Monday")
  expect printed(77, "{typed}\n").contains("\n{monday}\n\n== Tuesday")
}
