// One run of the game: the puzzle, and the options that would deal it again.
import ./dealer { Level }
import ./puzzles { Puzzle, Soreness }

// The puzzle's limit already has the sore kilos taken off.
pub data Round { level: Level, day: Int, sore: Soreness?, puzzle: Puzzle }

pub fn Round.heading(self) -> Text {
  neck = if @sore is some(kilos) { ", sore by {kilos} kg" } else { "" }
  "THE YAM OVERHEAD\nDay {@day}, level {@level.name}{neck}"
}

pub fn Round.last_line(self) -> Text {
  neck = if @sore is some(kilos) { " --sore {kilos}" } else { "" }
  "To carry this load again, pass --level {@level.name} --day {@day}{neck}"
}
