import ./puzzles

test "a load is the waybill's yams and one stray, and no gift is a stray" {
  level = each(Level.all)
  puzzle = deal(level, each(1..=6))
  waybill = puzzle.notebook.waybill
  expect Set.of(puzzle.notebook.yams()).size == level.customers + 3
  expect puzzle.load.size == level.customers + 1
  expect waybill.all(yam => puzzle.load.has(yam))
  expect puzzle.load.count(yam => puzzle.notebook.suspects.has(yam)) == 1
  expect puzzle.stalls.all(stall => waybill.has(stall.gift))
}

test "after any first question a proof is in reach, but not by asking everyone" {
  puzzle = deal(each(Level.all), each(7..=12))
  expect puzzles.weight(puzzle.stalls) > puzzle.allowance
  for first in puzzle.stalls {
    route = [first] + (puzzle.shortest_route([first]) else panic("no route"))
    expect Set.of(route).size == route.size
    expect puzzles.weight(route) <= puzzle.allowance
    expect puzzle.notebook.verdict(puzzle.heard(route)) == puzzle.stray()
  }
}

test "a day always has the same puzzle, and the next day has another" {
  expect deal(:usual, 7) == deal(:usual, 7)
  expect deal(:usual, 7) != deal(:usual, 8)
}
