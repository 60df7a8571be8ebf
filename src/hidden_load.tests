// Until the ending, only the clues and the hints tell a player anything about the load.
import random
import ./dealer
import ./games { Game }
import ./helpers/playing { Day, after }
import ./helpers/refereed { Visits }
import ./helpers/samples
import ./keepers { Keeper }
import ./play { begin, respond }
import ./puzzles { Puzzle }
import ./screens { look, notebook }

test "until someone is asked, every load looks the same" {
  puzzle = samples.puzzle()
  game = Game(Puzzle { ..puzzle, load: each(puzzle.notebook.possible_loads()) })
  expect look(game) == look(Game(puzzle)) and notebook(game) == notebook(Game(puzzle))
}

// What's printed before the ending. A hint is left out, since its advice does depend on the load.
fn printed_in_play(puzzle: Puzzle, visits: [Keeper]) -> List<Text> {
  var game = Game(puzzle), printed: List<Text> = [begin(game, sore: none)]
  calls = puzzle.notebook.yams().map(yam => "name 9 {yam.name}")
    + puzzle.notebook.waybill.map(yam => "name 1 {yam.name}")
  for keeper in visits {
    for line in calls + ["dance", "help", "notebook", "look", "ask {keeper.name}"] {
      printed.push(respond(edit game, line))
    }
  }

  printed
}

test "until the end, loads that bring the same clues print the same lines" (
  day: Day,
  visits: Visits,
) {
  set_time_limit(120s)
  puzzle = dealer.deal(:easy, day)
  game = after(puzzle, visits.map(keeper => keeper.name))
  twins = puzzle.notebook.possible_loads()
    .map(load => Puzzle { ..puzzle, load })
    .filter(twin => twin.heard(game.asked) == game.heard())
  printed = printed_in_play(puzzle, visits)
  var rng = random.new(day)
  for twin in rng.sample(twins, 4) { expect printed_in_play(twin, visits) == printed }
}
