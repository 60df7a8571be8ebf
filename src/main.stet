// The Yam Overhead: a deduction game that reads and prints whole lines.
import ./plates
import ./yams { Yam }

fn main() -> u8 {
  Console.print(plates.draw(Yam.all))
  0
}
