// The pencil's four commands, and what the grid does to a call and an ending, in worked cases.
import ./helpers/playing { after, grid_row, refusal, reply }
import ./helpers/printed { paragraphs }
import ./helpers/samples { day_12, whole_grid }
import ./play { respond }

test "the grid has a row for each starting number, however many yams are added" {
  var game = after(day_12, ["vida", "tetteh"][..each(0..=2)])
  expect respond(edit game, "pencil") == whole_grid
}

test "a mark stands for every plate that shows it" {
  var game = after(day_12, ["vida", "pencil 4 forked"])
  expect respond(edit game, "pencil 5 not forked") == """
    5  . F H M  . B .
    4  C . . .  A . G
    3  C F H M  A B G
    2  C F H M  A B G
    1  C F H M  A B G
    """
}

test "keeping some plates crosses out the others, and restores nothing" {
  expect grid_row(after(day_12, ["pencil 3 not H M"]), 3) == "3  C F . .  A B G"
  expect grid_row(after(day_12, ["pencil 3 H M"]), 3) == "3  . . H M  . . ."
  expect grid_row(after(day_12, ["pencil 3 not H", "pencil 3 H M"]), 3) == "3  . . . M  . . ."
}

test "a line that would empty a row is refused whole, and names just those rows" {
  game = after(day_12, ["vida", "pencil 4 forked"])
  expect refusal(game, "pencil 3 4 muddy")
    == "That would leave no plate at 4, so nothing was crossed out."
  expect refusal(after(day_12, ["pencil 4 1 2 forked"]), "pencil all not C A G")
    == "That would leave no plate at 1, 2 and 4, so nothing was crossed out."
}

test "a bad pencil line says what's wrong, and changes nothing" {
  game = after(day_12, ["vida", "pencil 4 forked"])
  expect refusal(game, each("pencil 6 not H", "pencil 0 H")).contains("that you set out with")
  expect refusal(game, each("pencil 3", "pencil 3 not")).starts_with("Which plates?")
  expect refusal(game, "pencil 3 H K").contains("no plate in your notebook")
  expect refusal(game, each("pencil 3 forked red", "pencil 3 forked H")).contains("one field mark")
}

test "a pencil line with several mistakes is told of just one" {
  game = after(day_12, [])
  expect refusal(game, "pencil 9 K not").starts_with("The grid only has the numbers")
  expect refusal(game, "pencil 3 K not").starts_with(`A "not" only goes in a pencil line`)
  expect refusal(game, "pencil 3 red 4").starts_with(`Give either numbers or "all"`)
  expect refusal(game, "pencil 3 K red").starts_with("Give either plates or one field mark")
  expect reply(game, "pencil") == whole_grid
}

test "rub restores a row, or just the plates that it's given" {
  expect grid_row(after(day_12, ["pencil 3 G", "rub 3 H"]), 3) == "3  . . H .  . . G"
  expect grid_row(after(day_12, ["pencil 3 G", "rub 3 sandy"]), 3) == "3  C F . M  . . G"
  var game = after(day_12, ["pencil 3 4 G", "rub 3"])
  expect grid_row(game, 3) == "3  C F H M  A B G" and grid_row(game, 4) == "4  . . . .  . . G"
  expect respond(edit game, "rub all") == whole_grid
}

test "a bad rub line says what's wrong, and changes nothing" {
  game = after(day_12, ["vida", "pencil 4 forked"])
  expect refusal(game, "rub").starts_with("At which numbers?")
  expect refusal(game, "rub 4 not C").contains("only goes in a pencil line")
  expect refusal(game, "rub 4 6").contains("that you set out with")
  expect refusal(game, "rub 4 H K").contains("no plate in your notebook")
}

test "the grid comes with a look or a clue just while something is crossed out" {
  line = each("look", "ask tetteh")
  plain = reply(after(day_12, ["vida"]), line)
  expect not plain.contains("A B G")

  game = after(day_12, ["vida", "pencil 4 forked", "pencil 5 not forked"])
  shown = "YOUR PENCIL\n{reply(game, "pencil")}\n\n"
  expect reply(game, line) == plain.replace("\nASK ", "\n{shown}ASK ")
  expect reply(after(day_12, ["vida", "pencil 3 G", "rub all"]), line) == plain
  expect reply(after(day_12, ["vida", "pencil 3 not G", "rub 3 G"]), line) == plain
  expect reply(after(day_12, ["vida", "pencil all C F H M A B G"]), line) == plain
}

const nothing_more = "All sound. Nothing more to cross out."

test "check says where there's more to cross out, as the clues come in" {
  expect reply(after(day_12, []), "check") == nothing_more
  expect reply(after(day_12, ["vida"]), "check") == "All sound. More to cross out at 4 and 5."

  var game = after(day_12, ["vida", "pencil 4 forked", "pencil 5 not forked"])
  expect reply(game, "check") == nothing_more
  _ = respond(edit game, "ask tetteh")
  expect reply(game, "check") == "All sound. More to cross out at 1, 2, 3 and 5."
  _ = respond(edit game, "pencil all not Baffour's")
  expect reply(game, "check") == nothing_more
  _ = respond(edit game, "rub 3 B")
  expect reply(game, "check") == "All sound. More to cross out at 3."
}

test "a lucky crossing is as hasty as a wrong one" {
  var game = after(day_12, ["vida", "tetteh", "pencil 3 A"])
  expect reply(game, "check") == "Too hasty at 3."
  for line in ["rub 3", "pencil 3 G"] { _ = respond(edit game, line) }
  expect reply(game, "check") == "Too hasty at 3."
  expect refusal(game, "pencil 3 A").contains("no plate at 3,")
  expect grid_row(game, 3) == "3  . . . .  . . G"
}

const solved: List<Str> = ["pencil 1 H", "pencil 2 M", "pencil 3 A", "pencil 4 C", "pencil 5 F"]

test "check takes the clues together, and a later one can make a crossing sound" {
  var game = after(day_12, ["vida", "tetteh", "kojo"] + solved)
  expect reply(game, "check") == "Too hasty at 1, 2 and 3."
  _ = respond(edit game, "ask pokua")
  expect reply(game, "check") == nothing_more
}

test "check takes nothing after it" {
  expect refusal(after(day_12, []), "check 3").starts_with("A check covers the whole grid.")
}

const fits = "That fits all you've heard."

test "suppose passes any load that fits, and quotes just the earliest clue that one breaks" {
  game = after(day_12, ["vida", "tetteh"])
  expect reply(game, each("suppose H M A C F", "suppose h-m-g-c-f")) == fits
  expect reply(game, "suppose H M B C F") == """
    That can't be. Teacher Tetteh told you:
        "Exactly 4 in the whole stack are blunt."
    """
  expect reply(game, "suppose H M C F B") == """
    That can't be. Sister Vida told you:
        "The highest forked one is number 4."
    """
}

test "suppose neither reads nor changes the grid" {
  before = after(day_12, ["vida", "tetteh", "pencil 3 G"])
  var game = copy before
  expect respond(edit game, "suppose H M A C F") == fits
  expect respond(edit game, "suppose H M G F C") != fits
  expect game == before
}

test "a bad suppose line says what's wrong, and changes nothing" {
  game = after(day_12, ["vida", "tetteh"])
  expect refusal(game, each("suppose", "suppose -")).starts_with("Suppose what?")
  expect refusal(game, "suppose H M A C").contains("leaves out a plate")
  expect refusal(game, each("suppose H H A C F", "suppose H M A C F H H")).contains("a plate twice")
  expect refusal(game, each("suppose H M A G F", "suppose H M C F")).contains("exactly one suspect")
  expect refusal(game, each("suppose H M K C F", "suppose H M red C F")).contains("no plate in")
}

test "a suppose line with several mistakes is told of just one" {
  game = after(day_12, [])
  expect refusal(game, "suppose H H K").starts_with("One of those is no plate in your notebook.")
  expect refusal(game, "suppose H H C F")
    .starts_with("You set out with exactly one suspect's plate")
  expect refusal(game, "suppose H H A").starts_with("That has a plate twice.")
}

const all_four: List<Str> = ["vida", "tetteh", "kojo", "pokua"]

test "a call that's crossed out is refused in the same words, right or wrong" {
  var game = after(day_12, all_four + ["pencil 2 3 not red"])
  advice = "To make that call, rub it out first."
  expect refusal(game, "name 3 A") == "You've crossed out A at 3. {advice}"
  expect refusal(game, "name 2 G") == "You've crossed out G at 2. {advice}"
  for line in ["name 3 A", "rub 3 A", "name 3 A"] { _ = respond(edit game, line) }
  expect game.ending == :proved
}

test "otherwise hints and verdicts ignore the grid" {
  lines = all_four[..each(1, 4)]
  line = each("hint", "name 3 A")
  expect reply(after(day_12, lines + solved), line) == reply(after(day_12, lines), line)
}

test "all four commands are free, and leave an offer to insist standing" {
  var game = after(day_12, all_four + ["yaw"])
  lines = ["pencil", "pencil 3 G", "pencil 3 A", "name 3 A", "rub 3", "check", "suppose H M A C F"]
  for line in lines { _ = respond(edit game, line) }
  expect game.warned_about is not none and game == after(day_12, all_four + ["yaw"])
}

test "an ending has no line about a pencil that was right, even by luck" {
  game = after(day_12, ["vida", "tetteh", "kojo"] + solved + ["pokua"])
  parts = paragraphs(reply(game, "name 3 A"))
  expect parts[0].ends_with("invoice. PROVED.")
  expect not parts.any(part => part.contains("pencil"))
  expect reply(after(day_12, solved), "quit") == reply(after(day_12, []), "quit")
}

test "a proved call still owns up to the pencil's slips" {
  lines = all_four + ["pencil 2 3 not red", "name 3 A", "name 2 G", "rub 3", "pencil 1 5 M"]
  game = after(day_12, lines)
  parts = paragraphs(reply(game, "name 3 A"))
  expect parts[0].ends_with("invoice. PROVED.") and parts[1].starts_with("THE STACK")
  expect parts[2] == "Your pencil went wrong at 1 and 5."
  expect parts[3].starts_with("THE REASONING")
}

test "a load that's dropped after some pencil work has nine yams, and the slip" {
  lines = all_four + ["ask yaw", "pencil 4 not C", "rub 1", "check", "suppose H M A C F"]
  game = after(day_12, lines)
  parts = paragraphs(reply(game, "insist"))
  expect parts[0].ends_with("DROPPED.") and parts[1].count("(") == 9
  expect parts[2] == "Your pencil went wrong at 4."
}

test "every ending gains the line about the pencil, and nothing else" {
  lines = all_four[..each(0, 4)]
  line = each("name 3 A", "name 3 G", "name 2 A", "quit")
  var expected = paragraphs(reply(after(day_12, lines), line))
  expected.insert(2, "Your pencil went wrong at 1, 2 and 4.")
  expect paragraphs(reply(after(day_12, lines + ["pencil all not H M C"]), line)) == expected
}
