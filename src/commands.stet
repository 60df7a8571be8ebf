// Reads a line that the player typed. A line that's refused costs the player nothing.
import ./deduction { Answer, Notebook }
import ./keepers { Keeper }
import ./yams { Yam }

pub type Command = ask(Keeper) | call(Answer) | insist | look | notebook | hint | help | quit

pub table Mistake | message: Str {
  unknown_command | "The market is loud, and that got lost. Type help for what you can do."
  unknown_keeper  | "Ask whom? Give one stallholder's name, as in: ask esi"
  incomplete_call | "The mate needs the stray's number and its plate's letter: name NUMBER LETTER"
  not_in_load     | "The stray was on your head before you asked anyone. Pick one of those numbers."
  on_waybill      | "That trader is on your waybill. The stray belongs to one of the suspects."
  not_in_notebook | "That's no plate in your notebook. The stray belongs to one of the suspects."
}

const separators = ascii_set(" \t,.!?")
const brackets = ascii_set("[]")

pub fn parse(line: Str, notebook: Notebook) -> Command {
  lowered = line.lower_ascii()
  words = lowered.split_in(separators).filter(word => not word.is_empty())
  match words {
    [] | ["look" | "l"] => :look
    ["notebook" | "n"] => :notebook
    ["help" | "h"] => :help
    ["hint"] => :hint
    ["insist"] => :insist
    ["quit" | "exit"] => :quit
    ["name", ..] => :call(parse_call(words[1..], notebook))
    ["ask" | "a", ..] => :ask(find_keeper(words[1..]) else fail Mistake.unknown_keeper)
    else => :ask(find_keeper(words) else fail Mistake.unknown_command)
  }
}

// Accepts "esi" or "auntie esi". A question can't be taken back, so a near miss isn't guessed at.
fn find_keeper(words: [Str]) -> Keeper? {
  name = words.join(" ")
  Keeper.all.first_where(keeper => name == keeper.name or name == keeper.title.lower_ascii())
}

// Accepts the number and the plate in either order.
fn parse_call(words: [Str], notebook: Notebook) -> Answer {
  [first, second] = words else fail Mistake.incomplete_call
  (digits, plate) = if first.to_int() is none { (second, first) } else { (first, second) }
  place = digits.to_int() else fail Mistake.incomplete_call
  if not (1 <= place <= notebook.load_height()) { fail Mistake.not_in_load }
  if notebook.waybill.any(yam => is_called(yam, plate)) { fail Mistake.on_waybill }
  yam = notebook.suspects.first_where(yam => is_called(yam, plate))
    else fail Mistake.not_in_notebook
  Answer { place, yam }
}

// Accepts each way that the game writes a yam: "a", "[a]", "akosua" or "akosua's".
fn is_called(yam: Yam, word: Str) -> Bool {
  word.trim_chars(brackets) == yam.letter().lower_ascii() or word.trim_suffix("'s") == yam.name
}
