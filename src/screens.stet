// What the player sees while the game is on.
import unicode
import ./clues { Place }
import ./column
import ./deduction { Testimony }
import ./games { Game }
import ./grids { Grid }
import ./layout
import ./plates
import ./puzzles { Stall }
import ./yams { Yam }

const picture_width = 36

pub const prompt = "What now? (ask NAME, name NUMBER LETTER, pencil, notebook, hint, help)"

pub const help = """
  ask NAME            Hear what a stallholder sees, and take their yam.
  name NUMBER LETTER  Call the stray by number and plate. You get one call.
  look                Show the stack, the clues and the stalls again.
  notebook            Show the plates.
  hint                Learn whom to ask next, or that you've heard enough.
  quit                Let the lorry go, and see the answer.

  pencil              Show your grid: the plates that are left at each number.
  pencil 3 not H M    Cross out those plates at number 3.
  pencil 3 H M        Cross out all the others there.
  rub 3               Restore that whole row.
  rub 3 H             Restore just that plate.
  check               Learn which rows cross out more than the clues prove so
                      far, or else which could cross out more.
  suppose LETTERS     Try a starting load, from the bottom up, on the clues.
                      It has each waybill plate once, and one suspect.

  Those four commands are free. With pencil and rub you can give several
  numbers, or all, and in place of plates one field mark, as in
  "pencil 4 5 not forked". Every row has to keep a plate. You can't call what
  you've crossed out until you rub it out.

  You set out with one yam from each trader on the waybill, and one stray from
  a suspect, in an order that you don't know. They're numbered from the bottom.

  Everyone tells the truth about the stack as it stands when you ask. That
  includes the yams that you've been handed so far, but not their own, which
  goes on top afterward. So the order of your questions matters. A yam that
  you're handed is never the stray.

  "Just above" and "touches" are about neighbors, with no yam between them.
  "Just above two" means that the next two down both have that mark.
  "A muddy one lies just above a forked one, never two" means that some muddy
  one lies just above a forked one, and that no muddy one anywhere in the
  stack lies just above two forked ones.
  "Touches the bottom" is about number 1 alone, the yam that lies on the pan.

  A professional sees which marks tell the suspects apart before she asks, and
  saves some neck for whoever will look at those.
  """

pub fn notebook(game: Game) -> Text {
  notebook = game.notebook()
  layout.sections([
    "ON THE WAYBILL: you're carrying one of each.",
    plates.draw(notebook.waybill),
    "SUSPECTS: you're carrying one yam from one of these. That's the stray.",
    plates.draw(notebook.suspects),
  ])
}

pub fn look(game: Game) -> Text {
  var sections: List<Text> = [stack(game), neck(game)]
  if not game.asked.is_empty() {
    sections.push(clues(game.notebook().load_height(), game.asked, game.heard()))
  }

  if not game.grid.is_blank() { sections.push("YOUR PENCIL\n{grid(game)}") }
  sections.push(stalls(game))
  layout.sections(sections)
}

// A key to the plates stands beside the stack, so that the player needn't scroll back to them.
fn stack(game: Game) -> Text {
  notebook = game.notebook()
  gifts = puzzles.gifts(game.asked)
  picture = column.draw(notebook.load_height(), gifts, puzzles.weight(game.asked), game.allowance())
  key = key_rows("WAYBILL", notebook.waybill) + key_rows("SUSPECTS", notebook.suspects)
  layout.side_by_side([picture, key], picture_width)
}

fn key_rows(heading: Str, yams: [Yam]) -> List<Text> {
  var rows: List<Text> = [heading]
  for yam in yams {
    rows.push("[{yam.letter()}] {yam.owner.pad_end(8)} {yam.description()}")
  }

  rows
}

fn neck(game: Game) -> Text {
  report = column.neck_report(puzzles.weight(game.asked), game.allowance())
  "{layout.paragraph(report)}\n{spare_room(game)}"
}

fn spare_room(game: Game) -> Text {
  spare = game.spare_kilos()
  affordable = game.affordable()
  if affordable.is_empty() {
    return "WARNING: {spare} kg to spare. Any yam on offer would bring the stack down."
  }

  has_room_for_two = affordable.any(first => {
    affordable.any(second => second != first and first.weight + second.weight <= spare)
  })

  if has_room_for_two {
    "You can carry {spare} kg more."
  } else {
    "WARNING: {spare} kg to spare. You can afford only one more question."
  }
}

fn clues(load_height: Size, asked: [Stall], heard: [Testimony]) -> Text {
  var rows: List<Text> = ["YOU'VE HEARD"]
  for turn, testimony in heard {
    height = load_height + testimony.on_top.size
    source = "{asked[turn].keeper.short_name()}, at {height} high:"
    rows.push("{source.pad_end(19)} {testimony.clue.sentence()}")
  }

  rows.join("\n")
}

pub fn grid(game: Game) -> Text {
  notebook = game.notebook()
  rows = notebook.places().reversed().map(place => {
    waybill = letters_left(game.grid, place, notebook.waybill)
    "{place}  {waybill}  {letters_left(game.grid, place, notebook.suspects)}"
  })

  rows.join("\n")
}

fn letters_left(pencil: Grid, place: Place, yams: [Yam]) -> Text {
  yams.map(yam => if pencil.is_crossed(place, yam) { "." } else { yam.letter() }).join(" ")
}

fn stalls(game: Game) -> Text {
  var rows: List<List<Text>> = [["ASK", "TO LEARN", "AND TAKE"]]
  for stall in game.stalls().filter(stall => not game.asked.has(stall)) {
    warning = if game.can_afford(stall) { "" } else { "  TOO HEAVY" }
    gift = "[{stall.gift.letter()}] {stall.weight} kg{warning}"
    rows.push([stall.keeper.short_name(), stall.look.topic(), gift])
  }

  unicode.format_table(rows, []).trim_end()
}
