// What README.md, NOTES.md and the help tell a player.
import ./commands { Command }
import ./dealer { Level }
import ./helpers/printed { unwrapped }
import ./puzzles { Puzzle }
import ./screens

const readme: Str = embed "../README.md"
const notes: Str = embed "../NOTES.md"

test "neither document plays down the opening screen's hint" {
  sentences =
    unwrapped(each(readme, notes)).split_text(". ").map(sentence => sentence.lower_ascii())
  for sentence in sentences.filter(sentence => sentence.contains("hint")) {
    expect not sentence.contains("slight") and not sentence.contains("little")
  }
}

test "the README gives the size of the opening screen's hint, and the notes point there" {
  expect unwrapped(readme).contains(
    each(
      "| The owner, by eye | 59% | 45% | 43% |",
      "| The owner, by a fitted score | 69% | 60% | 56% |",
      "| The owner, by chance | 33% | 33% | 33% |",
      "| The number, by a fitted score | 39% | 27% | 25% |",
      "| The number, by chance | 25% | 20% | 17% |",
    )
  )

  expect unwrapped(notes).contains("README.md gives the figures")
}

fn option(line: Str, name: Str) -> Str? { line.cut_text("{name} ").1?.cut_in(ascii_set(" `")).0 }

// The puzzle of each day that the README names.
fn suggested_puzzles() -> List<Puzzle> {
  readme.lines().filter_map(line => {
    day = try option(line, "--day")?.to_int()
    level = Level.from_name(option(line, "--level") else "usual") else panic("no level in {line}")
    dealer.deal(level, day)
  })
}

// What the README has in backticks, and the first column of the help.
fn examples() -> List<Text> {
  readme.split('`').map(part => "{part}")
    + screens.help.lines().map(line => "{line.cut_text("  ").0}")
}

test "no example gives away the load or the stray of a day that the README suggests" {
  puzzle = each(suggested_puzzles())
  load = puzzle.load.map(yam => yam.letter()).join(each("", "-", ","))
  for document in [readme, screens.help] {
    expect not unwrapped(document).replace(" ", "").contains(load)
  }

  // Half of the answer is too much, so an example has neither the stray's number nor its owner.
  stray = puzzle.stray()
  for example in examples() {
    command: Command? = commands.parse(example, puzzle.notebook) catch _ { none }
    named = match command {
      some(:call(answer)) => answer
      some(:suppose(supposed)) => puzzle.notebook.find_stray(supposed)
      else => none
    }

    expect named?.place != stray.place and named?.yam != stray.yam
  }
}
