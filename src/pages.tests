// Tests the layout of the project's pages.
import ./scenes { readme }

const notes: Str = embed "../NOTES.md"
const agents: Str = embed "../AGENTS.md"

// Returns each paragraph that has a `|`, but is neither an example nor a table that's lined up with
// the text before it. A table that isn't lined up falls out of its point.
fn broken_tables(page: Str) -> List<Text> {
  var broken = List<Text>(), indent = 0
  for paragraph in page.split_text("\n\n") {
    lines = paragraph.lines()
    if paragraph.has('|') and not is_example(lines) and not is_table(lines, indent) {
      broken.push(paragraph)
    }

    if lines.last() is some(line) { indent = indent_of_text(line) }
  }

  broken
}

fn is_example(lines: [Str]) -> Bool {
  lines.all(line => line.starts_with("    ") and not line.trim().starts_with("|"))
}

// Whether these are a heading, a line of dashes and some rows, each whole and on a line of its own.
fn is_table(lines: [Str], indent: Size) -> Bool {
  [heading, dashes, _, ..] = lines else return false
  start = " ".repeat(indent) + "|"
  dashes.trim_chars(ascii_set(" |-:")).is_empty()
    and lines.all(line => line.starts_with(start) and line.ends_with("|"))
    and lines.all(line => line.count("|") == heading.count("|"))
}

// Returns the column at which a line's text starts, after any bullet or number.
fn indent_of_text(line: Str) -> Size {
  text = line.trim_start()
  (word, _) = text.cut(' ')
  is_marker = word == "-" or word.strip_suffix(".")?.to_u64() is not none
  line.size - text.size + (if is_marker { word.size + 1 } else { 0 })
}

test "every table reads as a table, with one row on each line" {
  expect broken_tables(each(readme, notes, agents)) == []
}

test "a table is broken by joining or splitting any of its lines, or by changing its indent" {
  (point, indent) = each(("Text.", ""), ("- Text.", "  "), ("1. Text.", "   "), ("- A\n  b.", "  "))
  rows = ["| A | B |", "|-|-|", "| c | d |", "| e | f |"]
  whole = rows.map(row => indent + row).join("\n")
  expect broken_tables("{point}\n\n{whole}\n") == []

  var damaged = List<Text>()
  for at, byte in whole.bytes {
    (before, after) = (whole[..at], whole[at + 1..])
    if byte == '\n' { damaged.append(["{before} {after}", "{before}\n\n{after}"]) }
    if byte == ' ' { damaged.push("{before}\n{after}") }
  }

  for other in ["", "  ", "    "] {
    if other != indent { damaged.push(rows.map(row => other + row).join("\n")) }
  }

  expect damaged.filter(table => broken_tables("{point}\n\n{table}\n").is_empty()) == []
}
