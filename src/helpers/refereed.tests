// Plays whole games in front of the referee, who sees only the printed lines.
import ../games { Game }
import ../keepers { Keeper }
import ../models/ending_review { Finish }
import ../models/referee
import ../play { begin, respond }
import ../puzzles { Puzzle }
import ./printed { expect_tidy, unwrapped }

pub type Visits = List<Keeper> where it.size <= 10

pub fn read_notes(edit game: Game) -> referee.Referee { referee.read(respond(edit game, "look")) }

// Returns whether she was warned off.
fn visit(edit game: Game, keeper: Keeper) -> Bool {
  before = read_notes(edit game)
  reply = respond(edit game, "ask {keeper.name}")
  expect_tidy(reply)
  before.expect_fair_reply(keeper.short_name(), reply, read_notes(edit game))
}

// An open call is one that fits the clues, and a wild one is any that the mate would accept.
pub type Plan = open_call | wild_call | drop | quit

// Goes to these stalls, ends the game as planned, and has the referee judge it all.
pub fn play_out(puzzle: Puzzle, visits: [Keeper], plan: Plan, choice: Size) {
  var game = Game(puzzle)
  expect_tidy(begin(game, sore: none))
  market = read_notes(edit game)
  for keeper in visits { _ = visit(edit game, keeper) }
  finish = choose_finish(edit game, plan, choice)
  notes = read_notes(edit game)
  hint = unwrapped(respond(edit game, "hint"))
  ending = respond(edit game, match finish {
    :call(call) => "name {call}"
    :drop(_) => "insist"
    :quit => "quit"
  })

  expect game.ending is not none
  expect_tidy(ending)
  ending_review.expect_fair_ending(market, notes, finish, ending)

  // The reasoning has been checked, so the last hint has to agree with it.
  told = unwrapped(ending)
  expect hint.contains("You've heard enough.") == told.contains("Your clues were enough.")
  expect hint.contains("no questions that you can afford")
    == (told.contains("Going to just") and not notes.remarks.is_empty())
}

fn choose_finish(edit game: Game, plan: Plan, choice: Size) -> Finish {
  notes = read_notes(edit game)
  calls = match plan {
    :open_call => notes.open_calls()
    :wild_call => notes.calls_for(notes.all_loads())
    :drop => {
      for keeper in Keeper.all {
        if visit(edit game, keeper) { return :drop(keeper.short_name()) }
      }

      panic("she carried every yam in the market")
    }
    :quit => return :quit
  }

  :call(calls[choice % calls.size])
}

pub fn expect_proof_by_hints(puzzle: Puzzle) {
  var game = Game(puzzle)
  market = read_notes(edit game)
  while respond(edit game, "hint").cut_text("instinct says ").1 is some(name) {
    reply = respond(edit game, "ask {name}")
    expect unwrapped(reply).contains("Up goes")
  }

  notes = read_notes(edit game)
  [call] = notes.open_calls() else panic("there's no proof")
  ending = respond(edit game, "name {call}")
  expect unwrapped(ending).contains("invoice. PROVED.")
  ending_review.expect_fair_ending(market, notes, :call(call), ending)
}
