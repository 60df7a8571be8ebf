// The Yam Overhead: a deduction game that reads and prints whole lines.
import cli
import io
import ./dealer { Level }
import ./games { Game }
import ./play
import ./puzzles { Puzzle, Soreness }
import ./rounds { Round }
import ./screens

// A day that's chosen at random is short enough to tell a friend.
const random_days = 99_999

// Work out which yam on your head is the stray, before the lorry leaves.
data Options {
  level: Level = :usual,  // how tall the stack starts
  day: Int?,              // play day N, which is always the same puzzle
  sore: Soreness?,        // play with a sore neck, which carries N kg less, if that leaves a proof
}

Options is cli.Cli { level as "--level", day as "--day N", sore as "--sore N" }

fn draw_day() -> Int { 1 + Random.below(random_days) }

// Returns none if the day that was asked for can't take the sore neck.
fn choose_round(options: Options) -> Round? {
  claim if options.day is none or options.sore is none { result is not none }
  claim if result is some(round) { round.level == options.level and round.sore == options.sore }

  // It's the day that was asked for, if any, and only its limit differs, by just the sore kilos.
  claim if result is some(round) and dealer.deal(options.level, round.day) returns ordinary {
    (options.day is none or options.day == round.day)
      and identical(round.puzzle, Puzzle { ..ordinary, allowance: round.puzzle.allowance })
      and round.puzzle.allowance == ordinary.allowance - (options.sore else 0)
  }

  // With no day, it starts from one even draw, which has a number for each of days 1 to 99,999.
  claim if options.day is none and result is some(round) {
    Random.below.calls.size == 1
      and any Random.below(count) returned drawn {
        count == 99_999
          and round.day == match options.sore {
            none => drawn + 1
            some(sore) => dealer.find_sore_day(options.level, drawn + 1, sore).0
          }
      }
  }

  level = options.level
  (day, puzzle) = match (options.day, options.sore) {
    (some(named), none) => (named, dealer.deal(level, named))
    (some(named), some(sore)) => (named, try dealer.deal_sore(level, named, sore))
    (none, none) => {
      drawn = draw_day()
      (drawn, dealer.deal(level, drawn))
    }
    (none, some(sore)) => dealer.find_sore_day(level, draw_day(), sore)
  }

  Round { level, day, sore: options.sore, puzzle }
}

fn run(round: Round) {
  // No game starts unless it can be proved within its limit.
  proved require round.puzzle.is_well_formed() and round.puzzle.has_proof()

  var game = Game(round.puzzle), input = io.stdin()
  Console.print("{round.heading()}\n\n{play.begin(game, round.sore)}")
  while game.ending is none {
    Console.print("\n{screens.prompt}")

    // The end of the input is a way to quit, so that it too reveals the stack.
    line = input.read_line()?.utf8_lossy() else "quit"
    Console.print("\n{play.respond(edit game, line)}")
  }

  Console.print("\n{round.last_line()}")
}

fn main() -> u8 {
  options = cli.read<Options>("yam") catch e { return cli.report(e) }
  round = choose_round(options) else return cli.report(
    cli.invalid("yam", "--sore leaves this day no proof; try fewer kilos, or another day")
  )

  run(round) catch e { return io.report(2, "yam: {e}") }
  0
}
