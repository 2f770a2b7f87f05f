// The names and phrases that every screen shares.
import unicode
import unicode/wrapping
import ./basics { Colony, Day, Hour, colony_count, day_count, player }

const page_width = 78
const colony_names: [Str; colony_count] = ["You", "Wood", "Meadow", "Fire", "Honeypot"]

const day_names: [Str; day_count] = [
  "Monday", "Tuesday", "Wednesday", "Thursday", "Friday", "Saturday", "Sunday",
]

pub fn name(colony: Colony) -> Text { colony_names[colony] }

pub fn day_name(day: Day) -> Text { day_names[day] }

pub fn clock(hour: Hour) -> Text { "{hour + 1}pm" }

// Names colonies in the middle of a sentence, as in "Wood, Fire and you".
pub fn names(group: [Colony]) -> Text {
  var listed = group.filter(colony => colony != player).map(colony => name(colony))
  if group.has(player) { listed.push("you") }
  last = listed.pop() else return "nobody"
  if listed.is_empty() { last } else { "{listed.join(", ")} and {last}" }
}

pub fn heading(title: Str) -> Text { "== {title} ".pad_end(page_width, '=') }

// Wraps text at its spaces, and splits any word that's wider than the page.
pub fn paragraph(text: Str) -> Text {
  var lines = List<Text>()
  for row in wrapping.at_spaces(text, F64(page_width), word => F64(word.size)) {
    var rest = row[..]
    while rest.size > page_width {
      line = rest.first_bytes(page_width)
      lines.push(line)
      rest = rest[line.size..]
    }

    lines.push(rest)
  }

  lines.join("\n")
}

// An indented table. `alignments` has an l or an r for each column.
pub fn columns(rows: [List<Text>], alignments: Str) -> Text {
  sides = alignments.bytes.map(side => if side == 'r' { unicode.Align.right } else { :left })
  unicode.format_table(rows, sides).lines().map(line => "  {line}").join("\n")
}

expect names([]) == "nobody"
expect names([2]) == "Meadow"
expect names([0, 1, 3]) == "Wood, Fire and you"
expect paragraph("a {"b".repeat(80)} c") == "a\n{"b".repeat(78)}\nbb\nc"
