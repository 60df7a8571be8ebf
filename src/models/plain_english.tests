// A slow model of what the stallholders' sentences mean, written from their words. It reads a stack
// as a player would, from descriptions such as "forked, bristled, red", listed from the bottom up.

const marks: List<Text> = ["forked", "blunt", "bristled", "smooth", "red", "muddy", "sandy"]

pub fn is_true(sentence: Str, stack: [Text]) -> Bool {
  true_sentences(stack, marks.filter(mark => sentence.contains(mark))).has(sentence)
}

// Lists every sentence about these marks that's true of the stack.
pub fn true_sentences(stack: [Text], about: [Text] = marks) -> List<Text> {
  var said = List<Text>()
  for mark in about {
    places = places_of(stack, mark)
    for place in places {
      said.push(if place == 1 { "The bottom one is {mark}." } else { "Number {place} is {mark}." })
    }

    if not places.has(1) { said.push("Nothing {mark} touches the bottom.") }
    if places.min() is some(place) { said.push("The lowest {mark} one is number {place}.") }
    if places.max() is some(place) { said.push("The highest {mark} one is number {place}.") }
    said.push(counted(places.size, "Nothing", "in the whole stack", mark))
    said.push(counted(places.count(place => place <= 3), "None", "of the bottom three", mark))
    for other in about { said.append(about_neighbors(stack, mark, other)) }
  }

  said
}

// Whether the sentence is a direct answer to a topic, such as "if red lies just above forked".
pub fn is_answer(sentence: Str, topic: Str) -> Bool {
  match topic.words().list() {
    ["if", "the", "bottom", "one", "is", mark] =>
      sentence == "The bottom one is {mark}." or sentence == "Nothing {mark} touches the bottom."
    ["the", feature, "of", "number", place] => {
      subject = if place == "1" { "The bottom one" } else { "Number {place}" }
      marks_of(feature).any(mark => sentence == "{subject} is {mark}.")
    }
    ["how", "many", "in", "all", "are", mark] =>
      with_any_number(n => sentence == counted(n, "Nothing", "in the whole stack", mark))
    ["how", "many", "of", "1", "to", "3", "are", mark] =>
      with_any_number(n => sentence == counted(n, "None", "of the bottom three", mark))
    ["where", "the", end, mark, "one", "is"] => sentence == "Nothing in the whole stack is {mark}."
      or with_any_number(n => sentence == "The {end} {mark} one is number {n}.")
    ["if", upper, "lies", "just", "above", lower] => sentence
        == "A {upper} one lies just above two {lower} ones."
      or sentence == "A {upper} one lies just above a {lower} one, never two."
      or sentence == "No {upper} one lies just above a {lower} one."
    ["if", one, "touches", other] => is_yes_or_no(sentence, "{one} one touches a {other} one.")
    else => false
  }
}

fn marks_of(feature: Str) -> List<Text> {
  match feature {
    "toe" => ["forked", "blunt"]
    "shoulder" => ["bristled", "smooth"]
    "earth" => ["red", "muddy", "sandy"]
    else => []
  }
}

// No stack is taller than six yams and eight gifts.
fn with_any_number(holds: fn(Int) -> Bool) -> Bool {
  any n in 0..=14 { holds(n) }
}

fn is_yes_or_no(sentence: Str, rest: Str) -> Bool {
  sentence == "A {rest}" or sentence == "No {rest}"
}

fn places_of(stack: [Text], mark: Str) -> List<Int> {
  var places = List<Int>()
  for index, yam in stack {
    if yam.contains(mark) { places.push(index + 1) }
  }

  places
}

fn counted(number: Int, zero: Str, among: Str, mark: Str) -> Text {
  subject = if number == 0 { "{zero}" } else { "Exactly {number}" }
  "{subject} {among} {if number > 1 { "are" } else { "is" }} {mark}."
}

fn about_neighbors(stack: [Text], mark: Str, other: Str) -> List<Text> {
  these = places_of(stack, mark)
  those = places_of(stack, other)
  is_above = these.any(place => those.has(place - 1))
  is_above_two = these.any(place => those.has(place - 1) and those.has(place - 2))
  does_touch = these.any(place => those.any(near => (place - near).abs() == 1))
  var said: List<Text> = ["{if does_touch { "A" } else { "No" }} {mark} one touches a {other} one."]
  if not is_above { said.push("No {mark} one lies just above a {other} one.") }
  if is_above_two { said.push("A {mark} one lies just above two {other} ones.") }
  if is_above and not is_above_two {
    said.push("A {mark} one lies just above a {other} one, never two.")
  }

  said
}
