// A player who knows only what the game has printed, and solves it by trying every load. It calls
// none of the game's code.
import ../helpers/printed { unwrapped }
import ./plain_english

// `on_top` is the gifts that the stallholder saw, from the bottom up.
pub data Remark { name: Text, sentence: Text, on_top: List<Text> }

// A row in the list of stalls.
pub data Offer { name: Text, topic: Text, gift: Text, kilos: Int }

// Yams are known by their letters, and `gifts` runs from the bottom up.
pub data Referee {
  owners: Map<Text, Text> = Map(),
  marks: Map<Text, Text> = Map(),
  waybill: List<Text> = [],
  suspects: List<Text> = [],
  gifts: List<Text> = [],
  remarks: List<Remark> = [],
  offers: List<Offer> = [],
  spare: Int = 0,
}

const key_column = 36
const plate_width = 19

// Reads what the `look` command prints, and checks that its warnings agree with its numbers.
pub fn read(screen: Str) -> Referee {
  sections = screen.split_text("\n\n").list()
  var referee = Referee {}
  referee.read_picture(sections[0])
  room = sections[1].lines().last() else panic("no neck in {screen}")
  referee.spare = numbers_in(room)[0]
  if sections[2].starts_with("YOU'VE HEARD") { referee.read_remarks(sections[2]) }
  referee.read_offers(sections[sections.size - 1])

  lightest = referee.offers.map(offer => offer.kilos).sorted()
  has_room_for_two = lightest.size >= 2 and lightest[0] + lightest[1] <= referee.spare
  expect room.starts_with("WARNING") == not has_room_for_two
  expect room.contains("Any yam on offer") == lightest.all(kilos => kilos > referee.spare)
  referee
}

fn Referee.read_picture(edit self, section: Str) {
  var is_suspect = false
  for line in section.lines() {
    if line.get(3) == '[' { @gifts.insert(0, line[4..5]) }
    key = line.slice(key_column, line.size) else ""
    if key == "SUSPECTS" { is_suspect = true }
    if key.starts_with("[") {
      @owners[key[1..2]] = key[4..13].trim()
      @marks[key[1..2]] = key[13..]
      if is_suspect { @suspects.push(key[1..2]) } else { @waybill.push(key[1..2]) }
    }
  }

  expect section.count("(  ?  )") == @load_height() + @gifts.size
}

fn Referee.read_remarks(edit self, section: Str) {
  for line in section.lines()[1..] {
    (source, some(sentence)) = line.cut_text(" high:") else panic("no height in {line}")
    on_top = @gifts[..numbers_in(source)[0] - @load_height()]
    @remarks.push(Remark { name: source.cut(',').0, sentence: sentence.trim(), on_top })
  }
}

fn Referee.read_offers(edit self, section: Str) {
  for line in section.lines()[1..] {
    (name, some(rest)) = line.cut(' ') else panic("no topic in {line}")
    (topic, some(price)) = rest.cut('[') else panic("no gift in {line}")
    kilos = numbers_in(price)[0]
    expect price.ends_with("TOO HEAVY") == (kilos > @spare)
    @offers.push(Offer { name, topic: topic.trim(), gift: price[..1], kilos })
  }
}

pub fn numbers_in(text: Str) -> List<Int> {
  text.words().filter_map(word => word.trim_chars(",").to_int())
}

pub fn Referee.load_height(self) -> Int { @waybill.size + 1 }

pub fn Referee.owner(self, letter: Str) -> Text {
  @owners.get(letter) else panic("no plate {letter}")
}

pub fn Referee.marks_of(self, letter: Str) -> Text {
  @marks.get(letter) else panic("no plate {letter}")
}

pub fn Referee.offer(self, name: Str) -> Offer? { @offers.first_where(offer => offer.name == name) }

// Checks that the notebook has a plate for each yam in the key, under the right heading.
pub fn Referee.expect_same_plates(self, notebook: Str) {
  (waybill, some(suspects)) = notebook.cut_text("SUSPECTS") else panic("no suspects")
  expect waybill.starts_with("ON THE WAYBILL")
  expect plate_labels(waybill) == @waybill.map(letter => @labels_for(letter))
  expect plate_labels(suspects) == @suspects.map(letter => @labels_for(letter))
}

fn Referee.labels_for(self, letter: Str) -> Text {
  "[{letter}] {@owner(letter)}: {@marks_of(letter)}"
}

// Reads each plate's heading, and the first word of the three labels below its picture.
fn plate_labels(page: Str) -> List<Text> {
  var labels = List<Text>()
  for shelf in page.split_text("\n\n").filter(section => section.starts_with("[")) {
    rows = shelf.lines()
    for column in 0..rows[0].size by plate_width {
      cells = rows.map(row => "{row[column..].first_bytes(plate_width).trim()}")
      labels.push("{cells[0]}: {cells[4..].map(cell => cell.cut(' ').0).join(", ")}")
    }
  }

  labels
}

// Checks the reply to "ask NAME", given the notes from before it and after it. Returns whether it
// was a warning.
pub fn Referee.expect_fair_reply(self, name: Str, reply: Str, after: Referee) -> Bool {
  told = unwrapped(reply)
  offer = @offer(name) else {
    expect told.contains("{name} has told you once") and after == self
    return false
  }

  if offer.kilos > @spare {
    expect told.starts_with("WARNING") and told.ends_with("type insist.") and after == self
    expect told.contains("{name}'s yam is {offer.kilos} kg, and you have {@spare} kg to spare.")
    return true
  }

  sentence = reply.split_text("\n\n").list()[1].trim().trim_chars("\"")
  expect plain_english.is_answer(sentence, offer.topic)
  expect told.contains("Up goes one of {@owner(offer.gift)}'s, {offer.kilos} kg.")
  expect after == Referee {
    ..self,
    gifts: @gifts + [offer.gift],
    remarks: @remarks + [Remark { name, sentence, on_top: @gifts }],
    offers: @offers.filter(other => other != offer),
    spare: @spare - offer.kilos,
  }

  false
}

// Reads the stack that an ending reveals, from the bottom up.
pub fn revealed_stack(ending: Str) -> List<Text> {
  rows = ending.lines().filter(line => line.slice(4, 7) == "(  ")
  rows.reversed().map(row => "{row[7..8]}")
}

pub fn Referee.is_true(self, remark: Remark, load: [Text]) -> Bool {
  plain_english.is_true(remark.sentence, (load + remark.on_top).map(letter => @marks_of(letter)))
}

pub fn Referee.is_all_true_of(self, stack: [Text]) -> Bool {
  @remarks.all(remark => @is_true(remark, stack[..@load_height()]))
}

// Lists every way that the porter could have set out.
pub fn Referee.all_loads(self) -> List<List<Text>> {
  @suspects.flat_map(suspect => orders(@waybill + [suspect]))
}

// Returns each call that could still be right, as in "3 A".
pub fn Referee.open_calls(self) -> List<Text> {
  @calls_for(@all_loads().filter(load => @is_all_true_of(load)))
}

pub fn Referee.calls_for(self, loads: [List<Text>]) -> List<Text> {
  var calls = List<Text>()
  for load in loads {
    [stray] = load.filter(letter => not @waybill.has(letter)) else panic("not one stray")
    calls.push_unique(call_for(load, stray))
  }

  calls
}

pub fn call_for(stack: [Text], stray: Text) -> Text {
  "{1 + (stack.find(stray) else panic("{stray} isn't in the stack"))} {stray}"
}

fn orders(letters: [Text]) -> List<List<Text>> {
  if letters.is_empty() { return [[]] }
  letters.flat_map(first => {
    orders(letters.filter(other => other != first)).map(rest => [first] + rest)
  })
}
