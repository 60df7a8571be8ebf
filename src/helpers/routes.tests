// Judges the routes that the search finds, since a test can't run `Puzzle.is_proof`.
import ../puzzles { Puzzle, Stall }

// Whether going to these stalls, once each and within the allowance, proves the real answer.
pub fn is_proved_by(puzzle: Puzzle, route: [Stall]) -> Bool {
  route.all(stall => puzzle.stalls.has(stall) and route.count(other => other == stall) == 1)
    and puzzles.weight(route) <= puzzle.allowance
    and puzzle.notebook.verdict(puzzle.heard(route)) == puzzle.stray()
}
