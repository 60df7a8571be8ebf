// Whole games, judged by a referee who sees only the printed lines.
import random
import ./dealer { Level }
import ./deduction { Answer }
import ./helpers/playing { Day, after }
import ./helpers/printed { expect_tidy, unwrapped }
import ./models/ending_review { Finish }
import ./plates
import ./puzzles { Puzzle, Soreness }
import ./models/referee

type Visits = List<Keeper> where it.size <= 10

fn read_notes(edit game: Game) -> referee.Referee { referee.read(respond(edit game, "look")) }

// Returns whether she was warned off.
fn visit(edit game: Game, keeper: Keeper) -> Bool {
  before = read_notes(edit game)
  reply = respond(edit game, "ask {keeper.name}")
  expect_tidy(reply)
  before.expect_fair_reply(keeper.short_name(), reply, read_notes(edit game))
}

// An open call is one that fits the clues, and a wild one is any that the mate would accept.
type Plan = open_call | wild_call | drop | quit

// Goes to these stalls, ends the game as planned, and has the referee judge it all.
fn play_out(puzzle: Puzzle, visits: [Keeper], plan: Plan, choice: Size) {
  var game = Game(puzzle)
  expect_tidy(begin(game))
  market = read_notes(edit game)
  for keeper in visits { _ = visit(edit game, keeper) }
  finish = choose_finish(edit game, plan, choice)
  notes = read_notes(edit game)
  hint = unwrapped(respond(edit game, "hint"))
  ending = respond(edit game, match finish {
    :call(call) => "name {call}"
    :drop(_) => "insist"
    :quit => "quit"
  })

  expect game.ending is not none
  expect_tidy(ending)
  ending_review.expect_fair_ending(market, notes, finish, ending)

  // The reasoning has been checked, so the last hint has to agree with it.
  told = unwrapped(ending)
  expect hint.contains("You've heard enough.") == told.contains("Your clues were enough.")
  expect hint.contains("no questions that you can afford")
    == (told.contains("Going to just") and not notes.remarks.is_empty())
}

fn choose_finish(edit game: Game, plan: Plan, choice: Size) -> Finish {
  notes = read_notes(edit game)
  calls = match plan {
    :open_call => notes.open_calls()
    :wild_call => notes.calls_for(notes.all_loads())
    :drop => {
      for keeper in Keeper.all {
        if visit(edit game, keeper) { return :drop(keeper.short_name()) }
      }

      panic("she carried every yam in the market")
    }
    :quit => return :quit
  }

  :call(calls[choice % calls.size])
}

test "whoever is asked, the clues are true and the call is judged fairly" (
  day: Day,
  visits: Visits,
  choice: u8,
) {
  set_time_limit(120s)
  play_out(dealer.deal(:easy, day), visits, :open_call, choice)
}

test "on any level, a game is fair however it ends" (
  level: Level,
  day: Day,
  visits: Visits,
  plan: Plan,
  choice: u8,
) {
  set_time_limit(120s)
  play_out(dealer.deal(level, day), visits, plan, choice)
}

// Generated visits tend to be few or repeated, so these go to one more stall each time.
test "on every level, each kind of ending is fair after few questions and after many" {
  set_time_limit(120s)
  level = each(Level.all)
  plan = each(Plan.all)
  puzzle = dealer.deal(level, 1 + Int(plan))
  var rng = random.stream(Int(level), Int(plan))
  for count in 0..=6 {
    play_out(puzzle, rng.sample(Keeper.all, count), plan, rng.below(100))
  }
}

test "whatever the call, the ending tells what happened" {
  set_time_limit(120s)
  puzzle = dealer.deal(:easy, each(1..=12))
  for call in 0..puzzle.notebook.load_height() * puzzle.notebook.suspects.size {
    play_out(puzzle, [:yaw, :tetteh], :wild_call, call)
  }
}

fn expect_proof_by_hints(puzzle: Puzzle) {
  var game = Game(puzzle)
  market = read_notes(edit game)
  while respond(edit game, "hint").cut_text("instinct says ").1 is some(name) {
    reply = respond(edit game, "ask {name}")
    expect unwrapped(reply).contains("Up goes")
  }

  notes = read_notes(edit game)
  [call] = notes.open_calls() else panic("there's no proof")
  ending = respond(edit game, "name {call}")
  expect unwrapped(ending).contains("invoice. PROVED.")
  ending_review.expect_fair_ending(market, notes, :call(call), ending)
}

test "following the hints always gives the referee a proof" {
  set_time_limit(120s)
  expect_proof_by_hints(dealer.deal(each(Level.all), each(1..=2)))
}

test "with a sore neck, a game is fair however it ends" (
  level: Level,
  day: Day,
  sore: Soreness,
  visits: Visits,
  plan: Plan,
  choice: u8,
) {
  set_time_limit(120s)
  play_out(dealer.find_sore_day(level, day, sore).1, visits, plan, choice)
}

test "the hints give the referee a proof on a day that's as sore as it can be" {
  set_time_limit(120s)
  (level, day, sore) = each((Level.easy, 7, 5), (Level.usual, 9, 4), (Level.hard, 3, 4))
  expect_proof_by_hints(dealer.deal_sore(level, day, sore) else panic("it was refused"))
}

test "a sore day ends fairly even if the first question lost the proof" {
  puzzle = dealer.deal_sore(:easy, 7, 5) else panic("it was refused")
  careless = puzzle.stalls.filter(first => puzzle.shortest_route([first]) is none)
  expect not careless.is_empty()
  play_out(puzzle, [each(careless).keeper], each(Plan.all), 0)
}

test "the help and the notebook fit the terminal" {
  var game = Game(dealer.deal(:hard, 1))
  expect_tidy(respond(edit game, each("help", "notebook", "hint", "name 1 z", "quit")))
}

// What's printed before the ending. A hint is left out, since its advice does depend on the load.
fn printed_in_play(puzzle: Puzzle, visits: [Keeper]) -> List<Text> {
  var game = Game(puzzle), printed: List<Text> = [begin(game)]
  calls = puzzle.notebook.yams().map(yam => "name 9 {yam.name}")
    + puzzle.notebook.waybill.map(yam => "name 1 {yam.name}")
  for keeper in visits {
    for line in calls + ["dance", "help", "notebook", "look", "ask {keeper.name}"] {
      printed.push(respond(edit game, line))
    }
  }

  printed
}

test "until the end, loads that bring the same clues print the same lines" (
  day: Day,
  visits: Visits,
) {
  set_time_limit(120s)
  puzzle = dealer.deal(:easy, day)
  game = after(puzzle, visits.map(keeper => keeper.name))
  twins = puzzle.notebook.possible_loads()
    .map(load => Puzzle { ..puzzle, load })
    .filter(twin => twin.heard(game.asked) == game.heard())
  printed = printed_in_play(puzzle, visits)
  var rng = random.new(day)
  for twin in rng.sample(twins, 4) { expect printed_in_play(twin, visits) == printed }
}

test "the opening and the notebook tell of the same yams as the key" {
  var game = Game(dealer.deal(each(Level.all), each(1..=3)))
  notes = read_notes(edit game)
  notebook = respond(edit game, "notebook")
  notes.expect_same_plates(notebook)
  expect begin(game).contains(notebook)
  opening = unwrapped(begin(game))
  expect opening.contains("The waybill says {notes.waybill.size} yams.")
  expect opening.contains("which is never wrong, says {notes.load_height()}.")
}

test "a call can use either word of a plate's heading, just as it's printed" {
  game = Game(dealer.deal(each(Level.all), 1))
  for yam in game.notebook().yams() {
    for word in plates.draw([yam]).lines()[0].words() {
      line = "name 1 {word}"
      if game.notebook().waybill.has(yam) {
        expect commands.parse(line, game.notebook()) fails :on_waybill
      } else {
        expect commands.parse(line, game.notebook()) == :call(Answer { place: 1, yam })
      }
    }
  }
}
