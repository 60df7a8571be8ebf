// Plays a game as a player does, a typed line at a time.
import ../games { Game }
import ../play { respond }
import ../puzzles { Puzzle }

// The days that generated games are dealt from.
pub type Day = Int where 1 <= it <= 1000

// Starts a game, and types these lines.
pub fn after(puzzle: Puzzle, lines: [Str]) -> Game {
  var game = Game(puzzle)
  for line in lines { _ = respond(edit game, line) }
  game
}

// Types the line into a copy of the game, so the caller's stays as it was.
pub fn reply(take game: Game, line: Str) -> Text { respond(edit game, line) }

// Returns the refusal, once it's seen to have changed nothing.
pub fn refusal(before: Game, line: Str) -> Text {
  var game = before
  told = respond(edit game, line)
  expect game == before
  told
}

pub fn grid_row(game: Game, place: Int) -> Text {
  reply(game, "pencil").lines()[game.notebook().load_height() - place]
}
