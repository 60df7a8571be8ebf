import ./models/plain_english
import ./screens

type Stack = List<Yam> where it.size <= 14

fn every_clue(mark: Mark, other: Mark) -> List<Clue> {
  var clues: List<Clue> = [
    :not_at_bottom(mark),
    :above_two(mark, other),
    :above_one(mark, other),
    :never_above(mark, other),
    :touching(mark, other),
    :apart(mark, other),
  ]
  for n in 0..15 {
    clues.extend([:count(mark, n), :low_count(mark, n)])
    clues.extend([:at(n + 1, mark), :lowest(mark, n + 1), :highest(mark, n + 1)])
  }

  clues
}

test "a clue means just what its sentence says" (stack: Stack, mark: Mark, other: Mark) {
  truths = plain_english.true_sentences(stack.map(yam => yam.description()))
  for clue in every_clue(mark, other) {
    expect clue.is_true_of(stack) == truths.has(clue.sentence())
  }
}

// Returns the help's sentence about the longest term that it quotes and that this clue uses.
fn definition(clue: Clue) -> Text? {
  wording = clue.sentence().lower_ascii()
  var entries = List<(Text, Text)>()
  for sentence in screens.help.lower_ascii().split('.') {
    for index, term in sentence.split('"').list() {
      if index % 2 == 1 and wording.contains(term) { entries.push((term, sentence)) }
    }
  }

  entries.max_by(entry => entry.0.size)?.1
}

// A yam by itself has no neighbors, so its marks can't change the truth of such a clue.
test "a clue that the help says is about neighbors is about neighbors" {
  about_neighbors = every_clue(each(Mark.all), each(Mark.all))
    .filter(clue => definition(clue) is some(meaning) and meaning.contains("neighbors"))
  misleading = about_neighbors.filter(
    clue => Yam.all.any(yam => clue.is_true_of([yam]) != clue.is_true_of([]))
  )
  expect not about_neighbors.is_empty()
  expect misleading.map(clue => clue.sentence()) == []
}

fn every_look(mark: Mark, other: Mark, height: Size) -> List<Look> {
  var looks: List<Look> = [
    :bottom(mark),
    :count(mark),
    :low_count(mark),
    :lowest(mark),
    :highest(mark),
    :beneath(mark, other),
    :touching(mark, other),
  ]
  for place in 1..=height { looks.push(:place(place, mark.feature)) }
  looks
}

test "a stallholder answers the question that's on offer" (stack: Stack, mark: Mark, other: Mark) {
  for look in every_look(mark, other, stack.size) {
    expect plain_english.is_answer(look.glimpse(stack).sentence(), look.topic())
  }
}

// Between them, these show every mark. Their stacks of four bring each of a stallholder's answers.
const few_yams: [Yam; 3] = [:akosua, :baffour, :comfort]

test "a clue's words fit just the stacks of which the stallholder would have said them" {
  var stacks: List<List<Yam>> = [[]]
  for _ in 0..4 {
    stacks = stacks.flat_map(below => few_yams.map(yam => below + [yam]))
  }

  mark = each(Mark.all)
  for look in Set.of(Mark.all.flat_map(other => every_look(mark, other, 4))) {
    answers = stacks.map(stack => look.glimpse(stack).sentence())
    for sentence in Set.of(answers) {
      for index, stack in stacks {
        fits = plain_english.is_true(sentence, stack.map(yam => yam.description()))
        expect fits == (answers[index] == sentence)
      }
    }
  }
}

// Baffour's and Lariba's are smooth and muddy, and Akosua's is forked, bristled and red.
fn said(look: Look) -> Text {
  look.glimpse([:baffour, :lariba, :akosua, :kwame]).sentence()
}

test said {
  :beneath(:forked, :muddy)    => "A forked one lies just above two muddy ones."
  :beneath(:blunt, :red)       => "A blunt one lies just above a red one, never two."
  :beneath(:muddy, :red)       => "No muddy one lies just above a red one."
  :bottom(:bristled)           => "Nothing bristled touches the bottom."
  :bottom(:muddy)              => "The bottom one is muddy."
  :place(3, :earth)            => "Number 3 is red."
  :count(:smooth)              => "Exactly 3 in the whole stack are smooth."
  :low_count(:red)             => "Exactly 1 of the bottom three is red."
  :lowest(:forked)             => "The lowest forked one is number 2."
  :highest(:forked)            => "The highest forked one is number 3."
  :lowest(:sandy)              => "Nothing in the whole stack is sandy."
  :highest(:sandy)             => "Nothing in the whole stack is sandy."
  :touching(:muddy, :bristled) => "A muddy one touches a bristled one."
  :touching(:sandy, :red)      => "No sandy one touches a red one."
}
