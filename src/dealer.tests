import ./helpers/playing { after }
import ./helpers/routes { is_proved_by }
import ./helpers/samples { day_12 }
import ./puzzles

test "a load is the waybill's yams and one stray, and no gift is a stray" {
  level = each(Level.all)
  puzzle = deal(level, each(1..=6))
  waybill = puzzle.notebook.waybill
  expect Set.of(puzzle.notebook.yams()).size == level.waybill_size + 3
  expect puzzle.load.size == level.waybill_size + 1
  expect waybill.all(yam => puzzle.load.has(yam))
  expect puzzle.load.count(yam => puzzle.notebook.suspects.has(yam)) == 1
  expect puzzle.stalls.all(stall => waybill.has(stall.gift))
}

test "after any first question a proof is in reach, but not by asking everyone" {
  puzzle = deal(each(Level.all), each(7..=12))
  expect puzzles.weight(puzzle.stalls) > puzzle.allowance
  expect is_proved_by(puzzle, puzzle.shortest_route() else panic("no route"))
  for first in puzzle.stalls {
    rest = puzzle.shortest_route([first]) else panic("no route")
    expect is_proved_by(puzzle, [first] + rest)
  }
}

test "she can't ask everyone, even on a day when every yam could have come out light" {
  puzzle = deal(:hard, each(1425, 2899))
  expect puzzles.weight(puzzle.stalls) > puzzle.allowance
}

test "a day always has the same puzzle, and the next day has another" {
  expect deal(:usual, 7) == deal(:usual, 7)
  expect deal(:usual, 7) != deal(:usual, 8)
}

test "no proof takes fewer than three questions, or two on the easy level" {
  level = each(Level.all)
  puzzle = deal(level, each(1..=8))
  loads = puzzle.notebook.possible_loads()
  for first in puzzle.stalls {
    expect_unsettled(puzzle, loads, [first])
    if level == :easy { continue }
    for second in puzzle.unasked([first]) { expect_unsettled(puzzle, loads, [first, second]) }
  }
}

fn expect_unsettled(puzzle: Puzzle, loads: [Load], route: [Stall]) {
  fitting = deduction.fitting(loads, puzzle.heard(route))
  expect fitting.any(load => puzzle.notebook.find_stray(load) != puzzle.stray())
}

test "the stray's number, its owner and Yaw's number are those drawn for the day" {
  level = each(Level.all)
  day = each(1..=8)
  puzzle = deal(level, day)
  lot = draw_lot(level, day)
  expect puzzle.stray().place == lot.place
  expect puzzle.stray().yam == puzzle.notebook.suspects[lot.suspect]
  expect puzzle.stalls.any(stall => stall.look is :place(place, _) and place == lot.watched)
}

// Each number has to come with each suspect equally often, to within five standard deviations.
fn expect_even(level: Level, lots: [Lot]) {
  height = level.waybill_size + 1
  fair_share = lots.size / (height * 3)
  for place in 1..=height {
    for suspect in 0..3 {
      days = lots.count(lot => lot.place == place and lot.suspect == suspect)
      expect (days - fair_share).abs() <= 5 * fair_share.isqrt()
    }
  }
}

test "every number and suspect is drawn equally often, wherever Yaw looks" {
  level = each(Level.all)
  lots = List.filled_by(100_000, day => draw_lot(level, day))
  expect_even(level, lots)
  for _, alike in lots.group_by(lot => lot.watched) { expect_even(level, alike) }
}

test "neither the day's number nor an earlier day's stray foretells the draw" {
  level = each(Level.all)
  lots = List.filled_by(20_000, day => draw_lot(level, day))
  for gap in 1..=10 {
    var by_remainder = Map<Int, List<Lot>>(), by_earlier_stray = Map<(Place, Size), List<Lot>>()
    for day in gap..lots.size {
      by_remainder.get_or_insert(day % gap, []).push(lots[day])
      earlier = lots[day - gap]
      by_earlier_stray.get_or_insert((earlier.place, earlier.suspect), []).push(lots[day])
    }

    for alike in by_remainder.values() + by_earlier_stray.values() { expect_even(level, alike) }
  }
}

test "day 12 keeps its puzzle" {
  expect day_12.load == [:hawa, :mansa, :akosua, :comfort, :fuseini]
  game = after(day_12, ["vida", "tetteh", "kojo", "pokua"])
  expect game.heard().map(heard => heard.clue.sentence()) == [
    "The highest forked one is number 4.",
    "Exactly 4 in the whole stack are blunt.",
    "Exactly 3 of the bottom three are bristled.",
    "No muddy one touches a forked one.",
  ]
}
