// Turns each line that the player types into a move, and returns what to print.
part secrecy

import ./commands { Command }
import ./games { Game }
import ./keepers { Keeper }
import ./layout { sections }
import ./puzzles { Soreness }
import ./screens
import ./story

pub fn begin(game: Game, sore: Soreness?) -> Text {
  sections([story.opening(game, sore), screens.notebook(game), story.advice, screens.look(game)])
}

pub fn respond(edit game: Game, line: Str) -> Text {
  require game.ending is none

  // The game never acts on a line that has a stop ahead of a word, or on any other slip.
  claim if commands.has_stop_before_word(line) { identical(game, old game) }
  claim if commands.parse(line, (old game).notebook()) fails _ { identical(game, old game) }

  command = commands.parse(line, game.notebook()) catch mistake {
    return layout.paragraph(mistake.message)
  }

  obey(edit game, command)
}

fn obey(edit game: Game, command: Command) -> Text {
  carry_out(edit game, command) catch refusal { story.refusal(game, refusal) }
}

fn carry_out(edit game: Game, command: Command) -> Text {
  match command {
    :look => screens.look(game)
    :notebook => screens.notebook(game)
    :help => screens.help
    :hint => story.hint(game.hint())
    :grid => screens.grid(game)
    :check => story.check(game.check_grid())
    :suppose(load) => story.supposition(game, game.first_objection(load))
    :ask(keeper) => ask(edit game, keeper)
    :cross_out(patch) => {
      game.cross_out(patch)
      screens.grid(game)
    }
    :rub(patch) => {
      game.rub(patch)
      screens.grid(game)
    }
    :call(answer) => {
      game.call(answer)
      story.ending(game)
    }
    :insist => {
      game.insist()
      story.ending(game)
    }
    :quit => {
      game.give_up()
      story.ending(game)
    }
  }
}

fn ask(edit game: Game, keeper: Keeper) -> Text {
  stall = game.stalls().first_where(stall => stall.keeper == keeper)
    else panic("every keeper is dealt a stall")
  game.ask(stall)
  sections([story.visit(game, stall), screens.look(game)])
}
