// Reads a line that the player typed. A line that's refused costs the player nothing.
import ./clues { Place }
import ./deduction { Answer, Load, Notebook }
import ./grids { Patch }
import ./keepers { Keeper }
import ./yams { Mark, Yam }

pub type Command =
  | ask(Keeper)
  | call(Answer)
  | insist
  | look
  | notebook
  | hint
  | help
  | quit
  | grid
  | cross_out(Patch)
  | rub(Patch)
  | check
  | suppose(Load)

pub table Mistake | message: Str {
  early_stop      | `A ".", "!" or "?" can only come at the end of a line.`
  unknown_command | "The market is loud, and that got lost. Type help for what you can do."
  unknown_keeper  | "Ask whom? Give one stallholder's name, as in: ask esi"
  incomplete_call | "The mate needs the stray's number and its plate's letter: name NUMBER LETTER"
  not_in_load     | "The stray was on your head before you asked anyone. Pick one of those numbers."
  on_waybill      | "That trader is on your waybill. The stray belongs to one of the suspects."
  not_in_notebook | "That's no plate in your notebook. The stray belongs to one of the suspects."
  no_numbers      | `At which numbers? Start with one or more of them, or with "all".`
  not_in_grid     | "The grid only has the numbers of the yams that you set out with."
  no_plates       | "Which plates? Give their letters, or one field mark, after the numbers."
  unknown_plate   | "One of those is no plate in your notebook. Type notebook to see the plates."
  mark_not_alone  | "Give either plates or one field mark, with nothing beside it."
  late_number     | `Give either numbers or "all", and put that before the plates.`
  misplaced_not   | `A "not" only goes in a pencil line, between the numbers and the plates.`
  check_not_alone | "A check covers the whole grid. Type check, with nothing after it."
  no_load         | "Suppose what? Give the plates that you set out with, from the bottom up."
  repeated_plate  | "That has a plate twice. You set out with each waybill plate once."
  not_one_suspect | "You set out with exactly one suspect's plate, so a load needs just one."
  missing_plate   | "That leaves out a plate from your waybill. A load has each of them once."
}

const separators = ascii_set(" \t,")
const stops = ascii_set(".!?")
const separators_and_stops = ascii_set(" \t,.!?")
const brackets = ascii_set("[]")

// Some word comes after a ".", "!" or "?", so the line might mean something else without that mark.
pub spec fn has_stop_before_word(line: Str) -> Bool {
  any later in 0..line.size {
    line[later] is not ' ' | '\t' | ',' | '.' | '!' | '?'
      and any earlier in 0..later { line[earlier] is '.' | '!' | '?' }
  }
}

pub fn parse(line: Str, notebook: Notebook) -> Command {
  // This refusal comes ahead of any other, and no other line gets it.
  claim (fails Mistake.early_stop) == has_stop_before_word(line)

  trimmed = line.trim_end_chars(separators_and_stops)
  if trimmed.bytes.find_in(stops) is not none { fail Mistake.early_stop }
  plain = trimmed.lower_ascii().replace("’", "'")  // Some keyboards curl an apostrophe.
  parse_words(plain.split_in(separators).filter(word => not word.is_empty()), notebook)
}

fn parse_words(words: [Str], notebook: Notebook) -> Command {
  claim never (fails Mistake.early_stop)

  match words {
    [] | ["look" | "l"] => :look
    ["notebook" | "n"] => :notebook
    ["help" | "h"] => :help
    ["hint"] => :hint
    ["insist"] => :insist
    ["quit" | "exit"] => :quit
    ["pencil"] => :grid
    ["pencil", ..] => :cross_out(parse_pencil(words[1..], notebook))
    ["rub", ..] => :rub(parse_rub(words[1..], notebook))
    ["check"] => :check
    ["check", ..] => fail Mistake.check_not_alone
    ["suppose", ..] => :suppose(parse_load(words[1..], notebook))
    ["name", ..] => :call(parse_call(words[1..], notebook))
    ["ask" | "a", ..] => :ask(find_keeper(words[1..]) else fail Mistake.unknown_keeper)
    else => :ask(find_keeper(words) else fail Mistake.unknown_command)
  }
}

// Accepts "esi" or "auntie esi". A question can't be taken back, so a near miss isn't guessed at.
fn find_keeper(words: [Str]) -> Keeper? {
  name = words.join(" ")
  Keeper.all.first_where(keeper => name == keeper.name or name == keeper.title.lower_ascii())
}

// Accepts the number and the plate in either order.
fn parse_call(words: [Str], notebook: Notebook) -> Answer {
  [first, second] = words else fail Mistake.incomplete_call
  (digits, plate) = if first.to_int() is none { (second, first) } else { (first, second) }
  place = digits.to_int() else fail Mistake.incomplete_call
  if not (1 <= place <= notebook.load_height()) { fail Mistake.not_in_load }
  if notebook.waybill.any(yam => is_called(yam, plate)) { fail Mistake.on_waybill }
  yam = notebook.suspects.first_where(yam => is_called(yam, plate))
    else fail Mistake.not_in_notebook
  Answer { place, yam }
}

// Returns what to cross out: the plates that follow "not", or else all but those that are given.
fn parse_pencil(words: [Str], notebook: Notebook) -> Patch {
  (places, rest) = parse_places(words, notebook)
  if rest is ["not", ..] {
    return Patch { places, yams: parse_plates(rest[1..], notebook) }
  }

  kept = parse_plates(rest, notebook)
  Patch { places, yams: notebook.yams().filter(yam => not kept.has(yam)) }
}

// Returns what to restore, which is whole rows if no plates are given.
fn parse_rub(words: [Str], notebook: Notebook) -> Patch {
  (places, rest) = parse_places(words, notebook)
  Patch {
    places,
    yams: if rest.is_empty() { notebook.yams() } else { parse_plates(rest, notebook) },
  }
}

// Reads "all" or the leading numbers, and also returns the words that follow.
fn parse_places(words: [Str], notebook: Notebook) -> (List<Place>, [Str]) {
  if words is ["all", ..] { return (notebook.places(), words[1..]) }
  end = words.find_where(word => word.to_int() is none) else words.size
  numbers = words[..end].filter_map(word => word.to_int())
  if numbers.is_empty() { fail Mistake.no_numbers }
  if not numbers.all(number => 1 <= number <= notebook.load_height()) { fail Mistake.not_in_grid }
  (notebook.places().filter(place => numbers.has(place)), words[end..])
}

// Accepts plates, or one field mark, which stands for every plate that shows it.
fn parse_plates(words: [Str], notebook: Notebook) -> List<Yam> {
  if words.is_empty() { fail Mistake.no_plates }
  if words.has("not") { fail Mistake.misplaced_not }
  if words.any(word => word == "all" or word.to_int() is not none) { fail Mistake.late_number }
  if words.filter_map(word => Mark.from_name(word)).first() is some(mark) {
    if words.size > 1 { fail Mistake.mark_not_alone }
    return notebook.yams().filter(yam => yam.shows(mark))
  }

  named = words.map(word => parse_plate(word, notebook))
  notebook.yams().filter(yam => named.has(yam))
}

// Accepts the plates of a starting load, which hyphens may join.
fn parse_load(words: [Str], notebook: Notebook) -> Load {
  plates = words.flat_map(word => word.split('-').filter(part => not part.is_empty()))
  if plates.is_empty() { fail Mistake.no_load }
  load = plates.map(plate => parse_plate(plate, notebook))
  if load.count(yam => notebook.suspects.has(yam)) != 1 { fail Mistake.not_one_suspect }
  for listed in notebook.waybill {
    if load.count(yam => yam == listed) > 1 { fail Mistake.repeated_plate }
  }

  if not notebook.waybill.all(yam => load.has(yam)) { fail Mistake.missing_plate }
  load
}

fn parse_plate(word: Str, notebook: Notebook) -> Yam {
  notebook.yams().first_where(yam => is_called(yam, word)) else fail Mistake.unknown_plate
}

// Accepts each way that the game writes a yam: "a", "[a]", "akosua" or "akosua's".
fn is_called(yam: Yam, word: Str) -> Bool {
  word.trim_chars(brackets) == yam.letter().lower_ascii() or word.trim_suffix("'s") == yam.name
}
