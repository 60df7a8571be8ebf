// A slow model of what the stallholders' sentences mean, written from their words. It reads a stack
// as a player would, from descriptions such as "forked, bristled, red", listed from the bottom up.

const marks: List<Text> = ["forked", "blunt", "bristled", "smooth", "red", "muddy", "sandy"]

// Lists every sentence that's true of the stack.
pub fn true_sentences(stack: [Text]) -> List<Text> {
  var said = List<Text>()
  for mark in marks {
    places = places_of(stack, mark)
    for place in places {
      said.push(if place == 1 { "The bottom one is {mark}." } else { "Number {place} is {mark}." })
    }

    if not places.has(1) { said.push("Nothing {mark} touches the bottom.") }
    if places.min() is some(place) { said.push("The lowest {mark} one is number {place}.") }
    if places.max() is some(place) { said.push("The highest {mark} one is number {place}.") }
    said.push(counted(places.size, "Nothing", "in the whole stack", mark))
    said.push(counted(places.count(place => place <= 3), "None", "of the bottom three", mark))
    for other in marks { said.append(about_neighbors(stack, mark, other)) }
  }

  said
}

fn places_of(stack: [Text], mark: Str) -> List<Int> {
  var places = List<Int>()
  for index, yam in stack {
    if yam.contains(mark) { places.push(index + 1) }
  }

  places
}

fn counted(number: Int, zero: Str, among: Str, mark: Str) -> Text {
  subject = if number == 0 { "{zero}" } else { "Exactly {number}" }
  "{subject} {among} {if number > 1 { "are" } else { "is" }} {mark}."
}

fn about_neighbors(stack: [Text], mark: Str, other: Str) -> List<Text> {
  these = places_of(stack, mark)
  those = places_of(stack, other)
  is_above = these.any(place => those.has(place - 1))
  does_touch = these.any(place => those.any(near => (place - near).abs() == 1))
  var said: List<Text> = [
    "{if is_above { "A" } else { "No" }} {mark} one lies just above a {other} one.",
    "{if does_touch { "A" } else { "No" }} {mark} one touches a {other} one.",
  ]
  if these.any(place => those.has(place - 1) and those.has(place - 2)) {
    said.push("A {mark} one lies just above two {other} ones.")
  }

  said
}
