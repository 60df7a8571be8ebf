// Draws the porter under her stack, and reports on her neck.
import ./puzzles { Kilos }
import ./yams { Yam }

// How she bears up, from the load that she set out with to the last kilo that she can carry.
// There are enough stages that the lightest gift always brings a new one.
table Strain | face: Str | neck: Str {
  fresh      | " (^_^) " | "Your neck has no complaints. It has carried worse through rain."
  ticking    | " (^_^) " | "Tik. Your neck notes the extra yam, as a clerk notes a late payment."
  clicking   | " (o_o) " | "Tik-tik. Your neck would like it known that it's counting too."
  creaking   | " (o_o) " | "Creak. Your neck sounds like a good door in the harmattan."
  groaning   | " (o_o)/" | "Crrreak. Your neck asks to see the contract. You raise one hand."
  grinding   | " (o_O)/" | "Krrk. Your neck shifts down a gear, like a trotro on Mampong scarp."
  popping    | `\(o_O)/` | "Krrk-POP. Both hands now. Your neck is drafting a letter to the union."
  singing    | `\(>_<)/` | "Eeeeerk. Your neck holds a note that the Methodist choir would envy."
  silent     | `\(>_<)/` | "Your neck has stopped creaking. In your experience, that's its last word."
}

fn strain(carried: Int, allowance: Kilos) -> Strain {
  Strain.all[carried * (Strain.all.size - 1) / allowance]
}

pub fn neck_report(carried: Int, allowance: Kilos) -> Str { strain(carried, allowance).neck }

// Returns the rows of the picture, from the top down. She saw each gift as it went up, so its plate
// is noted in the margin. The top of the stack leans by a column for each kilo that was added.
pub fn draw(load_height: Size, gifts: [Yam], carried: Int, allowance: Kilos) -> List<Text> {
  require load_height >= 2

  top = load_height + gifts.size - 1
  var rows = List<Text>()
  for index in reverse 0..=top {
    plate = if index < load_height { "   " } else { "[{gifts[index - load_height].letter()}]" }
    lean = " ".repeat(carried * index * index / (top * top))
    rows.push("{"{index + 1}".pad_start(2)} {plate} {lean}(  ?  )")
  }

  for row in [`\=====/`, strain(carried, allowance).face, `  /_\`] {
    rows.push("       {row.trim_end()}")
  }

  rows
}
