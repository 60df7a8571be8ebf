import ./helpers/playing { after }
import ./helpers/samples { esi, puzzle, tetteh, vida, yaw }

const stray = Answer { place: 3, yam: :akosua }

fn ending_of(questions: [Str], answer: Answer) -> Ending? {
  var game = after(puzzle(), questions)
  game.call(answer)
  game.ending
}

test "the right call is proved only if the clues allow no other" {
  expect ending_of(["yaw", "tetteh"], stray) == :proved
  expect ending_of(["yaw"], stray) == :guessed
  expect ending_of([], stray) == :guessed
}

test "half an answer is wrong" {
  answer = each(Answer { place: 2, yam: :akosua }, Answer { place: 3, yam: :kwame })
  expect ending_of(["yaw", "tetteh"], answer) == :wrong(answer)
}

test "each stallholder helps once, for one yam" {
  var game = Game(puzzle())
  expect game.ask(esi) succeeds
  expect game.ask(esi) fails :already_asked(_)
  expect game.heard().size == 1 and game.spare_kilos() == 4
}

test "a yam that's too heavy brings a warning each time, and no clue" {
  var game = after(puzzle(), ["esi"])
  expect game.ask(vida) fails :too_heavy(_)
  expect game.ask(vida) fails :too_heavy(_)
  expect game.asked == [esi] and game.ending is none
  game.insist()
  expect game.ending == :dropped(vida)
}

test "insisting is refused without a fresh warning" {
  questions: List<Str> = each([], ["esi"], ["esi", "vida", "yaw"], ["esi", "vida", "esi"])
  var game = after(puzzle(), questions)
  expect game.insist() fails :no_warning
  expect game.ending is none
}

test "hints lead to a proof, or say that it's out of reach" {
  expect after(puzzle(), []).hint() == :ask(yaw)
  expect after(puzzle(), ["yaw"]).hint() == :ask(tetteh)
  expect after(puzzle(), ["yaw", "tetteh"]).hint() == :heard_enough
  expect after(puzzle(), ["esi"]).hint() == :out_of_reach
}
