// A player who knows only what the game has printed, and solves it by trying every load. It calls
// none of the game's code.
import ./plain_english

data Remark { sentence: Text, height: Int }

// Yams are known by their letters, and `gifts` runs from the bottom up.
pub data Referee {
  marks: Map<Text, Text> = Map(),
  waybill: List<Text> = [],
  suspects: List<Text> = [],
  gifts: List<Text> = [],
  remarks: List<Remark> = [],
}

const key_column = 36

// Reads what the `look` command prints.
pub fn read(screen: Str) -> Referee {
  var referee = Referee {}, is_suspect = false
  for line in screen.split_text("\n\n").list()[0].lines() {
    if line.get(3) == '[' { referee.gifts.insert(0, line[4..5]) }
    key = line.slice(key_column, line.size) else ""
    if key == "SUSPECTS" { is_suspect = true }
    if key.starts_with("[") {
      referee.marks[key[1..2]] = key[13..]
      if is_suspect { referee.suspects.push(key[1..2]) } else { referee.waybill.push(key[1..2]) }
    }
  }

  for line in screen.lines() {
    (source, some(sentence)) = line.cut_text(" high:") else continue
    height = source.words().last()?.to_int() else panic("no height in {line}")
    referee.remarks.push(Remark { sentence: sentence.trim(), height })
  }

  referee
}

// Reads the stack that an ending reveals, from the bottom up.
pub fn revealed_stack(ending: Str) -> List<Text> {
  rows = ending.lines().filter(line => line.slice(4, 7) == "(  ")
  rows.reversed().map(row => "{row[7..8]}")
}

pub fn Referee.is_all_true_of(self, stack: [Text]) -> Bool {
  @remarks.all(remark => {
    seen = stack[..remark.height].map(letter => @marks.get(letter) else panic("no plate {letter}"))
    plain_english.true_sentences(seen).has(remark.sentence)
  })
}

// Returns each call that could still be right, as in "3 A".
pub fn Referee.open_calls(self) -> List<Text> {
  var calls = List<Text>()
  for suspect in @suspects {
    for load in orders(@waybill + [suspect]) {
      if @is_all_true_of(load + @gifts) { calls.push_unique(call_for(load, suspect)) }
    }
  }

  calls
}

pub fn call_for(stack: [Text], stray: Text) -> Text {
  "{1 + (stack.find(stray) else panic("{stray} isn't in the stack"))} {stray}"
}

fn orders(letters: [Text]) -> List<List<Text>> {
  if letters.is_empty() { return [[]] }
  letters.flat_map(first => {
    orders(letters.filter(other => other != first)).map(rest => [first] + rest)
  })
}
