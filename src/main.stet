// The Yam Overhead: a deduction game that reads and prints whole lines.
import cli
import io
import ./dealer { Level }
import ./games { Game }
import ./play
import ./puzzles { Puzzle, Soreness }
import ./screens

// A day that's chosen at random is short enough to tell a friend.
const random_days = 99_999

// Work out which yam on your head is the stray, before the lorry leaves.
data Options {
  level: Level = :usual,  // how tall the stack starts
  day: Int?,              // play day N, which is always the same puzzle
  sore: Soreness?,        // play with a sore neck, which carries N kg less, if that leaves a proof
}

Options is cli.Cli { level as "--level", day as "--day N", sore as "--sore N" }

// Returns the day and its puzzle, or none if the day that was asked for can't take the sore neck.
fn choose_puzzle(options: Options) -> (Int, Puzzle)? {
  claim if options.day is none or options.sore is none { result is not none }

  // It's the day that was asked for, if any, and only its limit differs, by just the sore kilos.
  claim if result is some((chosen, puzzle))
      and dealer.deal(options.level, chosen) returns ordinary {
    (options.day is none or options.day == chosen)
      and identical(puzzle, Puzzle { ..ordinary, allowance: puzzle.allowance })
      and puzzle.allowance == ordinary.allowance - (options.sore else 0)
  }

  // With no day, it starts from one even draw, which has a number for each of days 1 to 99,999.
  claim if options.day is none and result is some((chosen, _)) {
    Random.below.calls.size == 1
      and any Random.below(count) returned drawn {
        count == 99_999
          and chosen == match options.sore {
            none => drawn + 1
            some(sore) => dealer.find_sore_day(options.level, drawn + 1, sore).0
          }
      }
  }

  day = options.day else (1 + Random.below(random_days))
  sore = options.sore else return (day, dealer.deal(options.level, day))
  if options.day is none { return dealer.find_sore_day(options.level, day, sore) }
  (day, try dealer.deal_sore(options.level, day, sore))
}

fn run(level: Level, day: Int, sore: Soreness?, take puzzle: Puzzle) {
  // No game starts unless it can be proved within its limit.
  proved require puzzle.is_well_formed() and puzzle.has_proof()

  var heading = "Day {day}, level {level.name}", replay = "--level {level.name} --day {day}"
  if sore is some(kilos) {
    heading += ", sore by {kilos} kg"
    replay += " --sore {kilos}"
  }

  var game = Game(puzzle), input = io.stdin()
  Console.print("THE YAM OVERHEAD\n{heading}\n\n{play.begin(game, sore)}")
  while game.ending is none {
    Console.print("\n{screens.prompt}")

    // The end of the input is a way to quit, so that it too reveals the stack.
    line = input.read_line()?.utf8_lossy() else "quit"
    Console.print("\n{play.respond(edit game, line)}")
  }

  Console.print("\nTo carry this load again, pass {replay}")
}

fn main() -> u8 {
  options = cli.read<Options>("yam") catch e { return cli.report(e) }
  (day, puzzle) = choose_puzzle(options) else return cli.report(
    cli.invalid("yam", "--sore leaves this day no proof; try fewer kilos, or another day")
  )

  run(options.level, day, options.sore, puzzle) catch e { return io.report(2, "yam: {e}") }
  0
}
