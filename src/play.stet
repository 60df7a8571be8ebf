// Turns each line that the player types into a move, and returns what to print.
part secrecy

import ./commands { Command }
import ./games { Game }
import ./grids { Patch }
import ./keepers { Keeper }
import ./layout { sections }
import ./puzzles { Soreness, Stall }
import ./screens
import ./story

pub fn begin(game: Game, sore: Soreness? = none) -> Text {
  sections([story.opening(game, sore), screens.notebook(game), story.advice, screens.look(game)])
}

pub fn respond(edit game: Game, line: Str) -> Text {
  require game.ending is none

  // The game never acts on a line that has a stop ahead of a word, or on any other slip.
  claim if commands.has_stop_before_word(line) { identical(game, old game) }
  claim if commands.parse(line, (old game).notebook()) fails _ { identical(game, old game) }

  command = commands.parse(line, game.notebook()) catch mistake {
    return layout.paragraph(mistake.message)
  }

  obey(edit game, command)
}

fn obey(edit game: Game, command: Command) -> Text {
  match command {
    :look => return screens.look(game)
    :notebook => return screens.notebook(game)
    :help => return screens.help
    :hint => return story.hint(game.hint())
    :ask(keeper) => return ask(edit game, keeper)
    :grid => return screens.grid(game)
    :cross_out(patch) => return cross_out(edit game, patch)
    :rub(patch) => return rub(edit game, patch)
    :check => return story.check(game.check_grid())
    :suppose(load) => return story.supposition(game, game.first_objection(load))
    :insist => game.insist()
    :call(answer) => {
      game.call(answer)
      if game.ending is none { return story.crossed_out(answer) }
    }
    :quit => game.give_up()
  }

  if game.ending is some(how) { story.ending(game, how) } else { story.nothing_to_insist_on }
}

fn ask(edit game: Game, keeper: Keeper) -> Text {
  stall = game.stalls().first_where(stall => stall.keeper == keeper)
    else panic("every keeper is dealt a stall")
  match game.ask(stall) {
    :told => sections([story.visit(game, stall), screens.look(game)])
    :too_heavy => story.warning(game, stall)
    :already_asked => story.already_asked(stall)
  }
}

fn cross_out(edit game: Game, patch: Patch) -> Text {
  game.cross_out(patch) catch emptied { return story.empty_rows(emptied.places) }
  screens.grid(game)
}

fn rub(edit game: Game, patch: Patch) -> Text {
  game.rub(patch)
  screens.grid(game)
}
