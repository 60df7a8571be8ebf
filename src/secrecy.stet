// Proves that until the ending, what's printed depends on the load only through the clues and the
// advice of a hint. Each proof compares two games that have different loads. Nothing here is
// called.
part of play

pub proof fn opening_hides_the_load(one: Game, other: Game, sore: Soreness?) {
  require one.looks_like(other)
  claim begin(one, sore) == begin(other, sore)

  notebook_hides_the_load(one, other)
  look_hides_the_load(one, other)
  prove story.opening(one, sore) == story.opening(other, sore)
}

// Whatever the command, both games print the same reply, and still look alike afterward. That takes
// in the pencil's four commands, and the refusal of a call that's crossed out.
pub fn reply_hides_the_load(edit one: Game, edit other: Game, command: Command) -> ProofOnly<Bool> {
  proved require one.looks_like(other) and one.ending is none
  claim result

  if command is :hint and one.hint() != other.hint() { return proof_only(true) }
  proof notebook_hides_the_load(one, other)
  proof look_hides_the_load(one, other)
  reply = obey(edit one, command)
  other_reply = obey(edit other, command)
  prove identical(one.asked, other.asked)
  prove (one.ending is none) == (other.ending is none)
  if one.ending is not none and other.ending is not none { return proof_only(true) }

  // They may only part at a question that has just been given different answers.
  if one.heard() != other.heard() { return proof_only(one.asked.size > (old one).asked.size) }

  // Otherwise they still look alike, and so the replies match, whether or not it was a question.
  prove identical(one.warned_about, other.warned_about)
  prove one.looks_like(other)
  prove if command is not :ask(_) { reply == other_reply }
  prove if command is :ask(_) { reply == other_reply } by {
    cases one.asked.size > (old one).asked.size
  }

  proof_only(reply == other_reply and one.looks_like(other))
}

proof fn notebook_hides_the_load(one: Game, other: Game) {
  require one.looks_like(other)
  claim if screens.notebook(one) returns a and screens.notebook(other) returns b { a == b }
}

proof fn look_hides_the_load(one: Game, other: Game) {
  require one.looks_like(other)
  claim if screens.look(one) returns a and screens.look(other) returns b { a == b }
}
