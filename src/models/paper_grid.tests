// A slow model of the pencil, written from the owner's words. Like the referee, it knows only what
// the game has printed, and calls none of the game's code.
import ./referee { Referee }

// `loads` are those that fit the notes, and a crossing is a number and a letter.
pub type Paper {
  pub readonly notes: Referee,
  pub readonly loads: List<List<Text>>,
  crossings: List<(Int, Text)> = [],
}

pub fn Paper.new(notes: Referee) -> Paper { Paper { notes, loads: notes.all_loads() } }

// Takes the notes from after a question.
pub fn Paper.hear(edit self, notes: Referee) {
  if notes.remarks == @notes.remarks { return }
  @loads.retain(load => notes.is_true(notes.remarks[notes.remarks.size - 1], load))
  @notes = notes
}

pub fn Paper.letters(self) -> List<Text> { @notes.waybill + @notes.suspects }

pub fn Paper.numbers(self) -> List<Int> { List.filled_by(@notes.load_height(), index => index + 1) }

pub fn Paper.is_blank(self) -> Bool { @crossings.is_empty() }

pub fn Paper.is_crossed(self, number: Int, letter: Text) -> Bool {
  @crossings.has((number, letter))
}

pub fn Paper.is_possible(self, number: Int, letter: Text) -> Bool {
  @loads.any(load => load[number - 1] == letter)
}

pub fn Paper.grid(self) -> Text {
  var rows = List<Text>()
  for number in reverse @numbers() {
    var row = "{number} "
    for letter in @letters() {
      if letter == @notes.suspects[0] { row.add(" ") }
      row.add(if @is_crossed(number, letter) { " ." } else { " {letter}" })
    }

    rows.push(row)
  }

  rows.join("\n")
}

// This and the methods below return the reply that the game should give.
pub fn Paper.pencil(edit self, numbers: [Int], is_not: Bool, letters: [Text]) -> Text {
  before = copy @crossings
  for number in numbers {
    for letter in @letters() {
      if letters.has(letter) == is_not { @crossings.push((number, letter)) }
    }
  }

  empty = @numbers().filter(number => @letters().all(letter => @is_crossed(number, letter)))
  if empty.is_empty() { return @grid() }
  @crossings = before
  "That would leave no plate at {in_words(empty)}, so nothing was crossed out."
}

pub fn Paper.rub(edit self, numbers: [Int], letters: [Text]) -> Text {
  @crossings.retain(((number, letter)) => not (numbers.has(number) and letters.has(letter)))
  @grid()
}

pub fn Paper.check(self) -> Text {
  var hasty = List<Int>(), more = List<Int>()
  for number in @numbers() {
    for letter in @letters() {
      match (@is_crossed(number, letter), @is_possible(number, letter)) {
        (true, true) => _ = hasty.push_unique(number)
        (false, false) => _ = more.push_unique(number)
        else => {}
      }
    }
  }

  if not hasty.is_empty() { return "Too hasty at {in_words(hasty)}." }
  if not more.is_empty() { return "All sound. More to cross out at {in_words(more)}." }
  "All sound. Nothing more to cross out."
}

// Returns the line that an ending should have about the pencil, given the stack that it reveals.
pub fn Paper.slips(self, stack: [Text]) -> Text? {
  wrong = @numbers().filter(number => @is_crossed(number, stack[number - 1]))
  if wrong.is_empty() { none } else { "Your pencil went wrong at {in_words(wrong)}." }
}

pub fn Paper.expect_fair_supposition(self, load: [Text], reply: Str) {
  broken = @notes.remarks.first_where(remark => not @notes.is_true(remark, load)) else {
    expect reply == "That fits all you've heard."
    return
  }

  expect reply.ends_with(" {broken.name} told you:\n    \"{broken.sentence}\"")
  expect reply.lines().size == 2
}

fn in_words(numbers: [Int]) -> Text {
  var words = "{numbers[0]}"
  for index in 1..numbers.size {
    words.add("{if index + 1 == numbers.size { " and" } else { "," }} {numbers[index]}")
  }

  words
}
