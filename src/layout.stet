// Fits text to the terminal. Everything that the game prints is ASCII, so a byte is a column.
import unicode/wrapping

pub const width = 78

// Wraps a paragraph after a label, and lines up its later rows with the first. Line breaks in
// the text count as spaces.
pub fn labeled(label: Str, text: Str) -> Text {
  rows =
    wrapping.at_spaces(text.replace("\n", " "), F64(width - label.size), word => F64(word.size))
  label + rows.join("\n" + " ".repeat(label.size))
}

pub fn paragraph(text: Str) -> Text { labeled("", text) }

// Starts a new row wherever one quotation follows another, since the speaker has changed.
pub fn dialogue(text: Str) -> Text {
  turns = text.replace("\n", " ").replace(`" "`, "\"\n\"").lines().map(turn => paragraph(turn))
  turns.join("\n")
}

pub fn sections(texts: [Text]) -> Text { texts.join("\n\n") }

// As in "A, B or C".
pub fn listed(items: [Text], conjunction: Str) -> Text {
  if items.size < 2 { return items.join("") }
  "{items[..items.size - 1].join(", ")} {conjunction} {items[items.size - 1]}"
}

// Sets blocks of rows next to each other, level at the top, in columns of one width.
pub fn side_by_side(blocks: [List<Text>], column_width: Size) -> Text {
  height = blocks.map(block => block.size).max() else 0
  var rows = List<Text>()
  for index in 0..height {
    cells = blocks.map(block => (block.get(index) else "").pad_end(column_width))
    rows.push(cells.join("").trim_end())
  }

  rows.join("\n")
}

expect labeled("1. ", "yam ".repeat(20)) == "1. {"yam ".repeat(18)}yam\n   yam"
expect paragraph("red\nearth") == "red earth"

expect dialogue(`"Sure?" he says. "Quite." "Good."`).lines()
  == [`"Sure?" he says. "Quite."`, `"Good."`]

expect side_by_side([["a"], ["b", "c"]], 3) == "a  b\n   c"
expect listed(["1"], "and") == "1" and listed(["1", "2", "4"], "and") == "1, 2 and 4"
