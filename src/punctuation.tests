// How a line's punctuation is read.
import ./helpers/playing { after, grid_row, refusal, reply }
import ./helpers/printed { unwrapped }
import ./helpers/samples { day_12, whole_grid }
import ./play { respond }
import ./yams { Yam }

const early_stop = `A ".", "!" or "?" can only come at the end of a line.`

test "a pencil line with a stop ahead of a word is refused, before any other mistake" {
  var game = after(day_12, [])
  line = each(
    "pencil 5 !forked",
    "pencil 1..3 not H",
    "pencil 1,2,...,5 not H",
    "pencil 3 ! H",
    "pencil 9 !forked",
    "rub 1..3",
    "suppose H M !A C F",
  )

  expect respond(edit game, line) == early_stop
  expect reply(game, "pencil") == whole_grid
}

test "a stop ahead of a word spends no call and no question" {
  var game = after(day_12, [])
  expect respond(edit game, each("name 3 !A", "name .3 A", "ask !esi", "!quit")) == early_stop
  look = reply(game, "look")
  expect look.count("(  ?  )") == 5 and look.contains("You can carry 14 kg more.")
  expect unwrapped(reply(game, "name 3, A?!")).contains("RIGHT, BUT NOT PROVED.")
}

test "a stop ahead of insist doesn't drop the load, and leaves the offer standing" {
  var game = after(day_12, ["ask vida", "ask yaw", "ask tetteh", "ask pokua"])
  expect respond(edit game, "ask esi").starts_with("WARNING")
  expect respond(edit game, "!insist") == early_stop
  expect reply(game, "insist!").contains("DROPPED.")
}

test "commas separate words, and a stop with no word after it is ignored" {
  var game = after(day_12, [])
  expect respond(edit game, "pencil 1, 3 not H, M.") == """
    5  C F H M  A B G
    4  C F H M  A B G
    3  C F . .  A B G
    2  C F H M  A B G
    1  C F . .  A B G
    """
  _ = respond(edit game, "pencil 5 not forked !")
  expect grid_row(game, 5) == "5  . F H M  . B ."
  expect reply(game, each("?", "...")) == reply(game, "look")
}

// There's a line for each command, and then some slips.
const lines: List<Str> = [
  "ask auntie esi", "kojo", "name 3 [A]", "insist", "look", "notebook", "hint", "help", "quit",
  "pencil", "pencil 1, 3 not H", "rub all red", "check", "suppose H-M-A C F",
  "dance", "ask nobody", "name 9 A", "pencil 3", "check 3",
]

test "in any command, a stop is ignored after the last word, and refused anywhere else" {
  before = after(day_12, ["vida", "yaw", "tetteh", "pokua", "esi", "pencil 2 not G"])
  line = each(lines)
  stop = each(".", "!", "?", " ?! ", "\t.,")
  for at in 0..line.size {
    expect refusal(before, "{line[..at]}{stop}{line[at..]}") == early_stop
  }

  var plain = copy before, stopped = copy before
  expect respond(edit stopped, "{line}{stop}") == respond(edit plain, line)
  expect stopped == plain
}

test "a curly apostrophe is read in a plate" {
  var game = after(day_12, ["pencil 3 not Hawa’s"])
  expect grid_row(game, 3) == "3  C F . M  A B G"
  expect respond(edit game, "rub 3 Hawa’s") == whole_grid
  expect respond(edit game, "suppose H M Akosua’s C F") == "That fits all you've heard."
  expect refusal(game, "name 3 Hawa’s")
    == "That trader is on your waybill. The stray belongs to one of the suspects."
  expect unwrapped(reply(game, "name 3 Akosua’s")).contains("RIGHT, BUT NOT PROVED.")
}

test "in any command, a curly apostrophe does just what a straight one does" {
  var straight = after(day_12, ["pencil 3 not F H A"]), curly = copy straight
  owner = each(Yam.all).owner
  plate = each("{owner}'s", "{owner.upper_ascii()}'S", "{owner}'", "{owner}'s's", "'{owner}'")
  line = each(
    "name 2 {plate}",
    "name {plate} 2!",
    "pencil 2 {plate}",
    "pencil all not Mansa's, {plate}",
    "rub 3 {plate}",
    "suppose Hawa's-M-{plate}-C-F",
    "ask {plate}",
  )

  expect respond(edit curly, line.replace("'", "’")) == respond(edit straight, line)
  expect curly == straight
}
