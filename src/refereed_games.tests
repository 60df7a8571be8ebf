// Whole games, judged by a referee who sees only the printed lines.
import random
import ./dealer { Level }
import ./helpers/playing { Day }
import ./helpers/refereed { Plan, Visits, expect_proof_by_hints, play_out }
import ./keepers { Keeper }

test "whoever is asked, the clues are true and the call is judged fairly" (
  day: Day,
  visits: Visits,
  choice: u8,
) {
  set_time_limit(120s)
  play_out(dealer.deal(:easy, day), visits, :open_call, choice)
}

test "on any level, a game is fair however it ends" (
  level: Level,
  day: Day,
  visits: Visits,
  plan: Plan,
  choice: u8,
) {
  set_time_limit(120s)
  play_out(dealer.deal(level, day), visits, plan, choice)
}

// Generated visits tend to be few or repeated, so these go to one more stall each time.
test "on every level, each kind of ending is fair after few questions and after many" {
  set_time_limit(120s)
  level = each(Level.all)
  plan = each(Plan.all)
  puzzle = dealer.deal(level, 1 + Int(plan))
  var rng = random.stream(Int(level), Int(plan))
  for count in 0..=6 {
    play_out(puzzle, rng.sample(Keeper.all, count), plan, rng.below(100))
  }
}

test "whatever the call, the ending tells what happened" {
  set_time_limit(120s)
  puzzle = dealer.deal(:easy, each(1..=12))
  for call in 0..puzzle.notebook.load_height() * puzzle.notebook.suspects.size {
    play_out(puzzle, [:yaw, :tetteh], :wild_call, call)
  }
}

test "following the hints always gives the referee a proof" {
  set_time_limit(120s)
  expect_proof_by_hints(dealer.deal(each(Level.all), each(1..=2)))
}
