// Draws the notebook's labeled plates.
import ./layout
import ./yams { Yam }

const plates_per_row = 4
const plate_width = 19

pub fn draw(yams: [Yam]) -> Text {
  rows = yams.chunks(plates_per_row)
    .map(row => { layout.side_by_side(row.map(yam => plate(yam)), plate_width) })

  rows.join("\n\n")
}

// The yam lies with its shoulder to the left and its toe to the right.
fn plate(yam: Yam) -> List<Text> {
  shoulder = if yam.shows(:bristled) { `\|/` } else { ".--" }
  earth = if yam.shows(:red) { "#" } else if yam.shows(:muddy) { "~" } else { "." }
  toe = if yam.shows(:forked) { ["--=", "<", "--="] } else { ["-.", "  )", "-'"] }
  [
    "[{yam.letter()}] {yam.owner}",
    "  {shoulder}------{toe[0]}",
    " ( {earth.repeat(7)} {toe[1]}",
    "  '--------{toe[2]}",
    " {yam.toe.name} toe",
    " {yam.shoulder.name} shoulder",
    " {yam.earth.name} earth",
  ]
}

test "a plate draws and labels each mark" {
  expect draw([:akosua, :baffour]).lines() == [
    `[A] Akosua         [B] Baffour`,
    `  \|/--------=       .---------.`,
    ` ( ####### <        ( ~~~~~~~   )`,
    `  '----------=       '---------'`,
    ` forked toe         blunt toe`,
    ` bristled shoulder  smooth shoulder`,
    ` red earth          muddy earth`,
  ]
}

test "no two traders' yams are drawn alike" {
  expect Set.of(Yam.all.map(yam => plate(yam)[1..4].join("\n"))).size == Yam.all.size
}
