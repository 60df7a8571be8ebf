// The referee's check of an ending's reasoning. Each finding has to follow from the notebook and
// the clues quoted so far, and a sentence that it can't read is a failure.
import ../helpers/printed { paragraphs }
import ./plain_english
import ./referee { Offer, Referee, Remark, numbers_in }

type Loads = List<List<Text>>

// `market` was read before anyone was asked, and `notes` just before `load` was revealed.
pub data Review { notes: Referee, market: Referee, load: List<Text> }

pub fn Review.expect_sound(self, reasoning: Str) {
  sections = paragraphs(reasoning)
  route = @read_route(sections[0])
  expect Set.of(route).size == route.size
  expect route.sum(name => @offer(name).kilos) <= @market.spare

  var loads = @notes.all_loads()
  for index, step in sections[1..sections.size - 1] {
    [source, sentence, findings] = step.split('"').list() else panic("no quote in {step}")
    remark = @read_quote(route, source.trim_prefix("{index + 1}. "), sentence)
    before = loads.size
    loads.retain(load => @notes.is_true(remark, load))
    expect loads.size < before
    for finding in findings.trim_suffix(".").split('.') {
      @expect_follows(finding.trim(), loads, before)
    }
  }

  [call] = @notes.calls_for(loads) else panic("the quoted clues don't settle it")
  expect sections.last()
    == "So the stray is number {call[..1]}, and it's {@notes.owner(call[2..])}'s."
}

fn Review.offer(self, name: Str) -> Offer { @market.offer(name) else panic("no stall for {name}") }

// Checks what's said of the player's own clues, and returns the names on the route to be explained.
fn Review.read_route(self, preface: Str) -> List<Text> {
  asked = @notes.remarks.map(remark => remark.name)
  open = @notes.open_calls().sorted()
  expect (preface == "Your clues were enough.") == (open.size == 1)
  if open.size == 1 { return asked }

  allowed = between(preface, "Your clues allowed ", ".")
  expect allowed == "{open.size} different answers"
    or items(allowed) == open.map(call => "{call[2..]} at {call[..1]}")
  if preface.contains("could still have afforded") {
    return asked + items(between(preface, "afforded ", ", and that"))
  }

  route = items(between(preface, "Going to just ", " would"))
  expect preface.ends_with(" for {route.sum(name => @offer(name).kilos)} kg.")
  route
}

// The source is as in "Yaw, with L and B on top: ". A quote has to be what that stallholder would
// truly answer at that point on the route, and if she really asked there, what she heard.
fn Review.read_quote(self, route: [Text], source: Str, sentence: Str) -> Remark {
  (name, view) = source.trim_suffix(": ").cut_text(", with ")
  turn = route.find(name) else panic("{name} isn't on the route")
  remark = Remark { name, sentence, on_top: route[..turn].map(other => @offer(other).gift) }
  expect items(view?.trim_suffix(" on top") else "") == remark.on_top
  expect plain_english.is_answer(sentence, @offer(name).topic)
  expect @notes.is_true(remark, @load)
  if @notes.remarks.map(heard => heard.name).first_items(turn + 1) == route[..turn + 1] {
    expect remark == @notes.remarks[turn]
  }

  remark
}

// `loads` are those that fit the quotes so far, and `before` is how many fit without the last.
fn Review.expect_follows(self, finding: Str, loads: Loads, before: Size) {
  if finding.strip_prefix("The stray is ") is some(rest) {
    (owners, some(places)) = rest.cut_text(", at ") else panic("no places in {finding}")
    calls = @notes.calls_for(loads)
    expect Set.of(items(owners)) == Set.of(calls.map(call => "{call[2..]}"))
    expect Set.of(items(places)) == Set.of(calls.map(call => "{call[..1]}"))
  } else if finding.starts_with("That leaves ") {
    expect numbers_in(finding) == [loads.size, before]
    if finding.cut_text("from the bottom up: ").1 is some(spelled) {
      expect items(spelled).sorted() == loads.map(load => load.join("-")).sorted()
    }
  } else {
    expect_follows_about_places(finding, loads)
  }
}

// The finding is as in "Numbers 1 and 2 can't be A or K".
fn expect_follows_about_places(finding: Str, loads: Loads) {
  (subject, some(yams)) = finding.cut_text(" be ") else panic("can't read {finding}")
  expect subject.starts_with("Number") and not numbers_in(subject).is_empty()
  for place in numbers_in(subject) {
    possible = Set.of(loads.map(load => load[place - 1]))
    if subject.ends_with(" can't") {
      expect not items(yams).any(letter => possible.has(letter))
    } else {
      expect subject.ends_with(if possible.size == 1 { " must" } else { " can only" })
      expect Set.of(items(yams)) == possible
    }
  }
}

// Takes apart a list such as "A, B or C", or "Esi, then Yaw".
fn items(list: Str) -> List<Text> {
  if list.is_empty() { return [] }
  list
    .replace(" or ", ", ")
    .replace(" and ", ", ")
    .replace(", then ", ", ")
    .split_text(", ")
    .map(item => "{item}")
}

fn between(text: Str, start: Str, end: Str) -> Text {
  rest = text.cut_text(start).1 else panic("no {start} in {text}")
  rest.cut_text(end).0
}
