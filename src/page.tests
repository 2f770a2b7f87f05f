// Reads what a screen shows, for the tests of any module.
import ./basics { colony_count }

pub fn expect_fits(shown: Str) {
  expect shown.lines().filter(line => line.size > 78).is_empty()
}

// The same words, with one space between them.
pub fn squeezed(text: Str) -> Text { text.words().list().join(" ") }

pub fn mentions(line: Str, topics: [Str]) -> Bool { topics.any(topic => line.contains(topic)) }

// The lines that aren't blank, without the spaces that line up their columns.
pub fn plain_lines(text: Str) -> List<Text> {
  text.lines().filter(line => not line.is_blank()).map(line => squeezed(line))
}

// The rows of a table that has one for each colony.
pub fn rows_under(header: Str, screen: Str) -> List<Text> {
  lines = plain_lines(screen)
  at = lines.find_where(line => line == header) else panic("no \"{header}\" in:\n{screen}")
  copy lines[at + 1..at + 1 + colony_count]
}
