// The Yam Overhead: a deduction game that reads and prints whole lines.
import cli
import io
import ./dealer { Level }
import ./games { Game }
import ./play
import ./screens

// A day that's chosen at random is short enough to tell a friend.
const random_days = 99_999

// Work out which yam on your head is the stray, before the lorry leaves.
data Options {
  level: Level = :usual,  // how tall the stack starts
  day: Int?,              // play day N, which is always the same puzzle
}

Options is cli.Cli { level as "--level", day as "--day N" }

fn run(level: Level, day: Int) {
  var game = Game(dealer.deal(level, day)), input = io.stdin()
  Console.print("THE YAM OVERHEAD\nDay {day}, level {level.name}\n\n{play.begin(game)}")
  while game.ending is none {
    Console.print("\n{screens.prompt}")

    // The end of the input is a way to quit, so that it too reveals the stack.
    line = input.read_line()?.utf8_lossy() else "quit"
    Console.print("\n{play.respond(edit game, line)}")
  }

  Console.print("\nTo carry this load again, pass --level {level.name} --day {day}")
}

fn main() -> u8 {
  options = cli.read<Options>("yam") catch e { return cli.report(e) }
  day = options.day else (1 + Random.below(random_days))
  run(options.level, day) catch e { return io.report(2, "yam: {e}") }
  0
}
