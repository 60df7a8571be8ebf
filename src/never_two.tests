// Serwaa's "never two", and what follows from it, in games that the owner worked out by hand.
import ./helpers/playing { after, reply }
import ./helpers/printed { paragraphs, unwrapped }
import ./helpers/samples { stack, worked_puzzle }

fn last_clue(load: Str, questions: Str) -> Text {
  game = after(worked_puzzle(load), questions.words().list())
  game.heard().last()?.clue.sentence() else panic("nobody was asked")
}

test last_clue {
  "J-B-K-H", "serwaa"                 => "A muddy one lies just above a forked one, never two."
  "G-J-B-H", "serwaa"                 => "A muddy one lies just above two forked ones."
  "B-H-K-J", "serwaa"                 => "No muddy one lies just above a forked one."
  "J-B-H-G", "pokua vida serwaa"      => "A muddy one lies just above two forked ones."
  "J-K-B-H", "pokua"                  => "No muddy one touches a forked one."
  "J-K-B-H", "pokua vida"             => "The highest forked one is number 5."
  "J-K-B-H", "pokua vida serwaa"      => "A muddy one lies just above a forked one, never two."
  "J-K-B-H", "pokua vida serwaa kojo" => "Exactly 1 of the bottom three is bristled."
}

test "never two is about the whole stack, and not just one muddy yam" {
  never_two = after(worked_puzzle("J-B-K-H"), ["serwaa"]).heard()[0].clue
  expect never_two.is_true_of(stack("J-B-H-G-J"))
  expect not never_two.is_true_of(stack("J-B-H-G-J-B"))
}

const all_four: List<Str> = ["pokua", "vida", "serwaa", "kojo"]

test "the reasoning counts both halves of Serwaa's answer" {
  ending = paragraphs(reply(after(worked_puzzle("J-K-B-H"), all_four[..3]), "quit"))
  expect ending[2].starts_with("THE REASONING Your clues allowed K at 2 or M at 2. ")
}

test "a deduction that needs never two is a proof" {
  game = after(worked_puzzle("J-K-B-H"), all_four)
  expect reply(game, "hint").starts_with("You've heard enough.")
  expect paragraphs(reply(game, "name 2 K"))[0].ends_with("invoice. PROVED.")
}

test "a call that never two rules out is traced to Serwaa" {
  ending = paragraphs(reply(after(worked_puzzle("J-K-B-H"), all_four), "name 3 K"))
  expect ending[0] == unwrapped("""
    "Number 3," you say. "It's Kwame's." The mate draws it out, looks at it, and has the sense to
    say nothing. The lorry leaves with the load unsorted. You'll make it good with Kwame from your
    own purse, and never make that mistake twice. WRONG.
    """)
  expect ending[2] == "Your call was already ruled out once Maame Serwaa had spoken."
}
