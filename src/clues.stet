// What a stallholder can say about a stack, and what it takes for that to be true.
// A stack is listed from the bottom up.
import ./yams { Feature, Mark, Yam }

// A yam's position in the stack. The bottom one is number 1.
pub type Place = Int where it >= 1

// How many yams can be seen from the ground.
const low_height = 3

pub type Clue =
  | at(Place, Mark)
  | not_at_bottom(Mark)
  | count(Mark, Size)
  | low_count(Mark, Size)
  | lowest(Mark, Place)
  | highest(Mark, Place)
  | above_two(upper: Mark, lower: Mark)
  | above_one(upper: Mark, lower: Mark)
  | never_above(upper: Mark, lower: Mark)
  | touching(Mark, Mark)
  | apart(Mark, Mark)

// What a stallholder looks for. The player is told this before asking, but not what they'll see.
pub type Look =
  | bottom(Mark)
  | place(Place, Feature)
  | count(Mark)
  | low_count(Mark)
  | lowest(Mark)
  | highest(Mark)
  | beneath(upper: Mark, lower: Mark)
  | touching(Mark, Mark)

pub fn Clue.is_true_of(self, stack: [Yam]) -> Bool {
  match self {
    :at(place, mark) => shows_at(stack, place, mark)
    :not_at_bottom(mark) => not shows_at(stack, 1, mark)
    :count(mark, number) => count(stack, mark) == number
    :low_count(mark, number) => count(stack.first_items(low_height), mark) == number
    :lowest(mark, place) => shows_at(stack, place, mark) and none_shows(stack[..place - 1], mark)
    :highest(mark, place) => shows_at(stack, place, mark) and none_shows(stack[place..], mark)
    :above_two(upper, lower) => lies_above_two(stack, upper, lower)
    :above_one(upper, lower) =>
      lies_above(stack, upper, lower) and not lies_above_two(stack, upper, lower)
    :never_above(upper, lower) => not lies_above(stack, upper, lower)
    :touching(one, other) => touches(stack, one, other)
    :apart(one, other) => not touches(stack, one, other)
  }
}

// The clue settles this question, and isn't about some other mark or place.
pub spec fn Clue.answers(self, look: Look) -> Bool {
  match look {
    :bottom(mark) => self == :at(1, mark) or self == :not_at_bottom(mark)
    :place(place, feature) => self is :at(at, seen) and at == place and seen.feature == feature
    :count(mark) => self is :count(counted, _) and counted == mark
    :low_count(mark) => self is :low_count(counted, _) and counted == mark
    :lowest(mark) => self == :count(mark, 0) or (self is :lowest(seen, _) and seen == mark)
    :highest(mark) => self == :count(mark, 0) or (self is :highest(seen, _) and seen == mark)
    :beneath(upper, lower) => self == :above_two(upper, lower)
      or self == :above_one(upper, lower)
      or self == :never_above(upper, lower)
    :touching(one, other) => self == :touching(one, other) or self == :apart(one, other)
  }
}

// Returns what a stallholder says after looking at the stack.
pub fn Look.glimpse(self, stack: [Yam]) -> Clue {
  claim result.is_true_of(stack)
  claim result.answers(self)

  match self {
    :bottom(mark) => if shows_at(stack, 1, mark) { :at(1, mark) } else { :not_at_bottom(mark) }
    :place(place, feature) => :at(place, stack[place - 1].mark(feature))
    :count(mark) => :count(mark, count(stack, mark))
    :low_count(mark) => :low_count(mark, count(stack.first_items(low_height), mark))
    :lowest(mark) => {
      index = stack.find_where(yam => yam.shows(mark)) else return :count(mark, 0)
      :lowest(mark, index + 1)
    }
    :highest(mark) => {
      index = stack.find_last_where(yam => yam.shows(mark)) else return :count(mark, 0)
      :highest(mark, index + 1)
    }
    :beneath(upper, lower) if lies_above_two(stack, upper, lower) => :above_two(upper, lower)
    :beneath(upper, lower) if lies_above(stack, upper, lower) => :above_one(upper, lower)
    :beneath(upper, lower) => :never_above(upper, lower)
    :touching(one, other) if touches(stack, one, other) => :touching(one, other)
    :touching(one, other) => :apart(one, other)
  }
}

// A clue says all that its answer gives away: it fits just those stacks of which the stallholder
// would have said it. So nothing can be learned from what they left unsaid.
pub proof fn glimpse_says_all(look: Look, seen: [Yam], other: [Yam]) {
  require if look is :place(place, _) { place <= seen.size and place <= other.size }
  claim look.glimpse(seen).is_true_of(other) == (look.glimpse(other) == look.glimpse(seen))
}

fn shows_at(stack: [Yam], place: Place, mark: Mark) -> Bool {
  place <= stack.size and stack[place - 1].shows(mark)
}

fn count(yams: [Yam], mark: Mark) -> Size { yams.count(yam => yam.shows(mark)) }

fn none_shows(yams: [Yam], mark: Mark) -> Bool { yams.all(yam => not yam.shows(mark)) }

fn lies_above(stack: [Yam], upper: Mark, lower: Mark) -> Bool {
  any i in 1..stack.size { stack[i].shows(upper) and stack[i - 1].shows(lower) }
}

fn lies_above_two(stack: [Yam], upper: Mark, lower: Mark) -> Bool {
  any i in 2..stack.size {
    stack[i].shows(upper) and stack[i - 1].shows(lower) and stack[i - 2].shows(lower)
  }
}

fn touches(stack: [Yam], one: Mark, other: Mark) -> Bool {
  lies_above(stack, one, other) or lies_above(stack, other, one)
}

pub fn Clue.sentence(self) -> Text {
  match self {
    :at(1, mark) => "The bottom one is {mark.name}."
    :at(place, mark) => "Number {place} is {mark.name}."
    :not_at_bottom(mark) => "Nothing {mark.name} touches the bottom."
    :count(mark, 0) => "Nothing in the whole stack is {mark.name}."
    :count(mark, 1) => "Exactly 1 in the whole stack is {mark.name}."
    :count(mark, number) => "Exactly {number} in the whole stack are {mark.name}."
    :low_count(mark, 0) => "None of the bottom three is {mark.name}."
    :low_count(mark, 1) => "Exactly 1 of the bottom three is {mark.name}."
    :low_count(mark, number) => "Exactly {number} of the bottom three are {mark.name}."
    :lowest(mark, place) => "The lowest {mark.name} one is number {place}."
    :highest(mark, place) => "The highest {mark.name} one is number {place}."
    :above_two(upper, lower) => "A {upper.name} one lies just above two {lower.name} ones."
    :above_one(upper, lower) => "A {upper.name} one lies just above a {lower.name} one, never two."
    :never_above(upper, lower) => "No {upper.name} one lies just above a {lower.name} one."
    :touching(one, other) => "A {one.name} one touches a {other.name} one."
    :apart(one, other) => "No {one.name} one touches a {other.name} one."
  }
}

// Completes "Ask them to learn ...".
pub fn Look.topic(self) -> Text {
  match self {
    :bottom(mark) => "if the bottom one is {mark.name}"
    :place(place, feature) => "the {feature.name} of number {place}"
    :count(mark) => "how many in all are {mark.name}"
    :low_count(mark) => "how many of 1 to {low_height} are {mark.name}"
    :lowest(mark) => "where the lowest {mark.name} one is"
    :highest(mark) => "where the highest {mark.name} one is"
    :beneath(upper, lower) => "if {upper.name} lies just above {lower.name}"
    :touching(one, other) => "if {one.name} touches {other.name}"
  }
}
