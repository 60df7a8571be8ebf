// What README.md, NOTES.md and the help tell a player.
import server/scenarios
import ./commands { Command }
import ./dealer { Level }
import ./helpers/command_line { replies, with_tool }
import ./helpers/printed { unwrapped }
import ./models/referee
import ./puzzles { Puzzle }
import ./screens

const readme: Str = embed "../README.md"
const notes: Str = embed "../NOTES.md"

test "neither document plays down the opening screen's hint" {
  sentences =
    unwrapped(each(readme, notes)).split_text(". ").map(sentence => sentence.lower_ascii())
  for sentence in sentences.filter(sentence => sentence.contains("hint")) {
    expect not sentence.contains("slight") and not sentence.contains("little")
  }
}

test "the README gives the size of the opening screen's hint, and the notes point there" {
  expect unwrapped(readme).contains(
    each(
      "| The owner, by eye | 59% | 45% | 43% |",
      "| The owner, by a fitted score | 69% | 60% | 56% |",
      "| The owner, by chance | 33% | 33% | 33% |",
      "| The number, by a fitted score | 39% | 27% | 25% |",
      "| The number, by chance | 25% | 20% | 17% |",
    )
  )

  expect unwrapped(notes).contains("README.md gives the figures")
}

test "the README says how the fitted scores were measured" {
  expect unwrapped(readme).contains("on two thirds of them, and tried it on the rest")
}

// Returns the README's example of play, from its options on, without its indent.
fn example_game() -> Text {
  rest = readme.cut_text("    $ tmp/main ").1 else panic("no example")
  rows = rest.cut_text("...\n\n").0.lines()
  rows.map(row => row.trim_prefix("    ")).join("\n")
}

// `shown` has whole rows of what was printed, in order, and "..." where some are left out.
fn expect_excerpt(shown: Str, printed: Str) {
  var rest = "\n{printed}\n"
  for rows in shown.split_text("...").filter(rows => not rows.is_blank()) {
    later = rest.cut_text("\n{rows.trim_chars("\n")}\n").1 else panic("{rows} isn't in {rest}")
    rest = "\n{later}"
  }
}

test "the README's example runs as shown, and leaves most answers open" with scenarios {
  with_tool(() => {
    example = example_game()
    turns = example.split_text("\n> ").map(turn => turn.cut('\n'))
    typed = turns[1..].map(turn => turn.0)
    printed = replies(turns[0].0, typed + ["look"])
    for index, (_, shown) in turns {
      expect_excerpt(shown else panic("no reply is shown"), printed[index])
    }

    expect typed.size == 2
    expect referee.read(printed[turns.size]).open_calls().size == 10
  })
}

fn option(line: Str, name: Str) -> Str? { line.cut_text("{name} ").1?.cut_in(ascii_set(" `")).0 }

// The puzzle of each day that the README names.
fn suggested_puzzles() -> List<Puzzle> {
  readme.lines().filter_map(line => {
    day = try option(line, "--day")?.to_int()
    level = Level.from_name(option(line, "--level") else "usual") else panic("no level in {line}")
    dealer.deal(level, day)
  })
}

// What the README has in backticks, and the first column of the help.
fn examples() -> List<Text> {
  readme.split('`').map(part => "{part}")
    + screens.help.lines().map(line => "{line.cut_text("  ").0}")
}

test "no example gives away the load or the stray of a day that the README suggests" {
  puzzle = each(suggested_puzzles())
  load = puzzle.load.map(yam => yam.letter()).join(each("", "-", ","))
  for document in [readme, screens.help] {
    expect not unwrapped(document).replace(" ", "").contains(load)
  }

  // Half of the answer is too much, so an example has neither the stray's number nor its owner.
  stray = puzzle.stray()
  for example in examples() {
    command: Command? = commands.parse(example, puzzle.notebook) catch _ { none }
    named = match command {
      some(:call(answer)) => answer
      some(:suppose(supposed)) => puzzle.notebook.find_stray(supposed)
      else => none
    }

    expect named?.place != stray.place and named?.yam != stray.yam
  }
}
