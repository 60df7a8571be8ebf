// Random games with the pencil, in which every reply is compared with the slow model's.
import random { Rng }
import ./dealer { Level }
import ./games { Game }
import ./helpers/playing { Day }
import ./helpers/printed { expect_tidy }
import ./models/paper_grid { Paper }
import ./play { respond }
import ./puzzles { Puzzle }
import ./models/referee

// Random crossings are nearly always hasty, so `deduce` rubs a row out and fills it in soundly.
type Move = ask | pencil | rub | deduce | suppose | crossed_call

const moves_per_game = 40
const marks: List<Text> = ["forked", "blunt", "bristled", "smooth", "red", "muddy", "sandy"]

// `log` has each line that was typed, and its reply.
type Sitting { game: Game, paper: Paper, rng: Rng, log: List<(Text, Text)> = [] }

fn Sitting.say(edit self, line: Str) -> Text {
  reply = respond(edit @game, line)
  expect_tidy(reply)
  @log.push((line, reply))
  reply
}

fn Sitting.pick_numbers(edit self) -> (Text, List<Int>) {
  if @rng.below(5) == 0 { return ("all", @paper.numbers()) }
  count = @rng.between(1, 3)
  numbers = @rng.sample(@paper.numbers(), count)
  (numbers.map(number => "{number}").join(" "), numbers)
}

fn Sitting.pick_plates(edit self) -> (Text, List<Text>) {
  if @rng.below(2) == 0 {
    mark = marks[@rng.below(marks.size)]
    return (mark, @paper.letters().filter(letter => @paper.notes.marks_of(letter).contains(mark)))
  }

  count = @rng.between(1, 4)
  letters = @rng.sample(@paper.letters(), count)
  (letters.join(" "), letters)
}

fn Sitting.make(edit self, move: Move) {
  (rows, numbers) = @pick_numbers()
  (plates, letters) = @pick_plates()
  match move {
    :ask => {
      offer = @rng.sample(@paper.notes.offers, 1)[0]
      reply = @say("ask {offer.name}")
      @paper.hear(referee.read(@say("look")))
      expect reply.contains(@paper.grid()) == (reply.contains("Up goes") and not @paper.is_blank())
    }
    :pencil if @rng.below(2) == 0 =>
      expect @say("pencil {rows} {plates}") == @paper.pencil(numbers, false, letters)
    :pencil => expect @say("pencil {rows} not {plates}") == @paper.pencil(numbers, true, letters)
    :rub if @rng.below(2) == 0 => expect @say("rub {rows}") == @paper.rub(numbers, @paper.letters())
    :rub => expect @say("rub {rows} {plates}") == @paper.rub(numbers, letters)
    :deduce => for number in numbers {
      expect @say("rub {number}") == @paper.rub([number], @paper.letters())
      left = @paper.letters().filter(letter => @paper.is_possible(number, letter))
      expect @say("pencil {number} {left.join(" ")}") == @paper.pencil([number], false, left)
    }
    :suppose => {
      // Swapping two yams of a load that fits may break any of the clues, or none.
      var load = copy @rng.sample(@paper.loads, 1)[0]
      load.swap(numbers[0] - 1, @rng.below(load.size))
      reply = @say("suppose {load.join("-")}")
      @paper.expect_fair_supposition(load, reply)
    }
    :crossed_call => for letter in copy @paper.notes.suspects {
      if @paper.is_crossed(numbers[0], letter) {
        expect @say("name {numbers[0]} {letter}").ends_with("rub it out first.")
      }
    }
  }

  expect @say("pencil") == @paper.grid()
  expect @say("check") == @paper.check()
}

fn expect_same_as_model(puzzle: Puzzle, seed: Int) {
  var game = Game(puzzle)
  paper = Paper(referee.read(respond(edit game, "look")))
  var sitting = Sitting { game, paper, rng: random.new(seed) }
  for _ in 0..moves_per_game { sitting.make(Move.all[sitting.rng.below(Move.all.size)]) }

  // Another load that fits the same clues gets the same reply to every line.
  twins = puzzle.notebook.possible_loads(sitting.game.heard())
  var twin = Game(Puzzle { ..puzzle, load: sitting.rng.sample(twins, 1)[0] })
  for (line, reply) in sitting.log { expect respond(edit twin, line) == reply }

  ending = sitting.say("quit")
  told = ending.lines().first_where(line => line.contains("pencil"))
  expect told == sitting.paper.slips(referee.revealed_stack(ending))
}

test "the pencil agrees with the slow model, and tells nothing of the load" (day: Day, seed: u16) {
  set_time_limit(120s)
  expect_same_as_model(dealer.deal(:easy, day), seed)
}

test "the pencil agrees with the slow model on the taller loads too" {
  set_time_limit(120s)
  day = each(1..=3)
  expect_same_as_model(dealer.deal(each(Level.usual, Level.hard), day), day)
}
