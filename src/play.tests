// Whole games, judged by a referee who sees only the printed lines.
import random
import ./dealer { Level }
import ./deduction { Answer }
import ./helpers/playing { Day, after }
import ./helpers/printed { expect_tidy, unwrapped }
import ./helpers/refereed { Plan, Visits, expect_proof_by_hints, play_out, read_notes }
import ./plates
import ./puzzles { Puzzle }

test "whoever is asked, the clues are true and the call is judged fairly" (
  day: Day,
  visits: Visits,
  choice: u8,
) {
  set_time_limit(120s)
  play_out(dealer.deal(:easy, day), visits, :open_call, choice)
}

test "on any level, a game is fair however it ends" (
  level: Level,
  day: Day,
  visits: Visits,
  plan: Plan,
  choice: u8,
) {
  set_time_limit(120s)
  play_out(dealer.deal(level, day), visits, plan, choice)
}

// Generated visits tend to be few or repeated, so these go to one more stall each time.
test "on every level, each kind of ending is fair after few questions and after many" {
  set_time_limit(120s)
  level = each(Level.all)
  plan = each(Plan.all)
  puzzle = dealer.deal(level, 1 + Int(plan))
  var rng = random.stream(Int(level), Int(plan))
  for count in 0..=6 {
    play_out(puzzle, rng.sample(Keeper.all, count), plan, rng.below(100))
  }
}

test "whatever the call, the ending tells what happened" {
  set_time_limit(120s)
  puzzle = dealer.deal(:easy, each(1..=12))
  for call in 0..puzzle.notebook.load_height() * puzzle.notebook.suspects.size {
    play_out(puzzle, [:yaw, :tetteh], :wild_call, call)
  }
}

test "following the hints always gives the referee a proof" {
  set_time_limit(120s)
  expect_proof_by_hints(dealer.deal(each(Level.all), each(1..=2)))
}

test "the help and the notebook fit the terminal" {
  var game = Game(dealer.deal(:hard, 1))
  expect_tidy(respond(edit game, each("help", "notebook", "hint", "name 1 z", "quit")))
}

// What's printed before the ending. A hint is left out, since its advice does depend on the load.
fn printed_in_play(puzzle: Puzzle, visits: [Keeper]) -> List<Text> {
  var game = Game(puzzle), printed: List<Text> = [begin(game)]
  calls = puzzle.notebook.yams().map(yam => "name 9 {yam.name}")
    + puzzle.notebook.waybill.map(yam => "name 1 {yam.name}")
  for keeper in visits {
    for line in calls + ["dance", "help", "notebook", "look", "ask {keeper.name}"] {
      printed.push(respond(edit game, line))
    }
  }

  printed
}

test "until the end, loads that bring the same clues print the same lines" (
  day: Day,
  visits: Visits,
) {
  set_time_limit(120s)
  puzzle = dealer.deal(:easy, day)
  game = after(puzzle, visits.map(keeper => keeper.name))
  twins = puzzle.notebook.possible_loads()
    .map(load => Puzzle { ..puzzle, load })
    .filter(twin => twin.heard(game.asked) == game.heard())
  printed = printed_in_play(puzzle, visits)
  var rng = random.new(day)
  for twin in rng.sample(twins, 4) { expect printed_in_play(twin, visits) == printed }
}

test "the opening and the notebook tell of the same yams as the key" {
  var game = Game(dealer.deal(each(Level.all), each(1..=3)))
  notes = read_notes(edit game)
  notebook = respond(edit game, "notebook")
  notes.expect_same_plates(notebook)
  expect begin(game).contains(notebook)
  opening = unwrapped(begin(game))
  expect opening.contains("The waybill says {notes.waybill.size} yams.")
  expect opening.contains("which is never wrong, says {notes.load_height()}.")
}

test "a call can use either word of a plate's heading, just as it's printed" {
  game = Game(dealer.deal(each(Level.all), 1))
  for yam in game.notebook().yams() {
    for word in plates.draw([yam]).lines()[0].words() {
      line = "name 1 {word}"
      if game.notebook().waybill.has(yam) {
        expect commands.parse(line, game.notebook()) fails :on_waybill
      } else {
        expect commands.parse(line, game.notebook()) == :call(Answer { place: 1, yam })
      }
    }
  }
}
