// These tests run the real main on a simulated machine.
import server/scenarios { run_command }
import ./helpers/command_line { replies, with_tool }
import ./helpers/printed { section, unwrapped }
import ./models/referee { revealed_stack }

const easy_day = "--level easy --day 1"

// On that day, these prove that the stray is number 2, Dede's. They leave no room for Vida's yam.
const questions: List<Str> = ["ask esi", "ask kojo", "ask musa", "ask tetteh", "ask pokua"]

fn expect_ending(lines: [Str], verdict: Str) {
  printed = unwrapped(replies(easy_day, lines).join("\n"))
  expect printed.contains(verdict)
  expect printed.count("<-- THE STRAY") == 1
}

test "every way to end reveals the stack" with scenarios {
  with_tool(() => {
    expect_ending(questions + ["name 2 D"], "invoice. PROVED.")
    expect_ending(["name 2 D"], "RIGHT, BUT NOT PROVED.")
    expect_ending(["name 2 C"], "RIGHT YAM, WRONG OWNER.")
    expect_ending(["name 3 D"], "WRONG.")
    expect_ending(questions + ["ask vida", "insist"], "DROPPED.")
    expect_ending(["quit"], "THE LORRY HAS LEFT.")
    expect_ending([], "THE LORRY HAS LEFT.")
  })
}

test "the last line is read alike with a line break and without one" with scenarios {
  with_tool(() => {
    line = each("hint", "name 2 D")
    expect replies(easy_day, ["{line}\n"]) == replies(easy_day, [line])
  })
}

test "a warning, a slip or a repeated question doesn't spoil a win" with scenarios {
  with_tool(() => {
    lines = ["insist"] + questions + ["ask vida", "esi", "name 9 z", "help", "notebook", "name 2 D"]
    told = replies(easy_day, lines).map(reply => unwrapped(reply))
    expect told[1] == "Nobody is arguing with you."
    expect told[7].ends_with("type insist.")
    expect told[8].contains("has told you once")
    expect told[9].ends_with("Pick one of those numbers.")
    expect told[12].contains("invoice. PROVED.")
  })
}

test "a hint knows when the clues are enough" with scenarios {
  with_tool(() => {
    expect replies(easy_day, ["hint"])[1].contains("Your instinct says")
    expect replies(easy_day, questions + ["hint"])[6].starts_with("You've heard enough.")
  })
}

test "the day that's chosen at random can be played again" with scenarios {
  with_tool(() => {
    first = run_command("--level easy").stdout
    (_, some(options)) = first.trim().cut_text("again, pass ") else panic("no options")
    expect run_command(options).stdout == first
  })
}

test "the draw can choose any day from 1 to 99,999" {
  day = each(1, 2, 31_416, 50_000, 99_999)
  Random.below.answer_next(day - 1)
  expect choose_puzzle(Options { level: :easy, day: none, sore: each(none, 1) })?.0 == day
  expect Random.below.calls.map(call => call.args.n) == [99_999]
}

test "a wrong option is refused" with scenarios {
  with_tool(() => {
    expect run_command("--level steep").exit_code == 2
    expect run_command("--day monday").exit_code == 2
  })
}

const usual_day = "--level usual --day 12"

test "a sore day is the ordinary one with its own heading, opening, limit and last line"
    with scenarios {
  with_tool(() => {
    [opening, ending] = replies("{usual_day} --sore 3", ["quit"]) else panic("one move")
    excuse = section(opening, "Yesterday")
    expect unwrapped(excuse).ends_with("it's sore, and you put the damage at exactly 3 kg.")
    expect opening.replace("{excuse}\n\n", "")
      == replies(usual_day, ["quit"])[0]
        .replace("Day 12, level usual", "Day 12, level usual, sore by 3 kg")
        .replace("You can carry 14 kg more.", "You can carry 11 kg more.")
    expect opening.lines()[1] == "Day 12, level usual, sore by 3 kg"
    expect opening.contains("You can carry 11 kg more.")
    expect revealed_stack(ending).join("-") == "H-M-A-C-F"
    expect ending.lines().last() == "To carry this load again, pass {usual_day} --sore 3"
  })
}

test "an ordinary day never mentions a sore neck" with scenarios {
  with_tool(() => {
    printed = replies(usual_day, ["help", "ask vida", "hint", "quit"])
    expect not printed.any(reply => reply.contains("sore"))
  })
}

test "a sore neck hears the same clues, and can use its last kilo" with scenarios {
  with_tool(() => {
    moves = ["ask vida", "ask tetteh", "ask kojo", "ask pokua", "name 3 A"]
    sore = replies("{usual_day} --sore 2", moves)
    ordinary = replies(usual_day, moves)
    expect section(sore[4], "YOU'VE HEARD") == section(ordinary[4], "YOU'VE HEARD")
    expect sore[4].contains("WARNING: 0 kg to spare. Any yam on offer would bring the stack down.")
    expect unwrapped(sore[5]).contains("invoice. PROVED.")
  })
}

test "a sore neck is warned, and drops the load, at the lower limit" with scenarios {
  with_tool(() => {
    moves = ["ask vida", "ask tetteh", "ask kojo", "ask pokua", "insist"]
    [_, _, _, look, warning, ending] =
      replies("{usual_day} --sore 3", moves) else panic("five moves")
    expect look.contains("WARNING: 2 kg to spare. You can afford only one more question.")
    too_heavy = look.lines().filter(row => row.ends_with("TOO HEAVY"))
    expect too_heavy.map(row => "{row.cut(' ').0}") == ["Yaw", "Pokua"]
    expect warning.starts_with("WARNING") and unwrapped(warning).contains("you have 2 kg to spare")
    expect ending.contains("DROPPED.") and revealed_stack(ending).size == 8
  })
}

test "a hint and the ending's advice go by the lower limit" with scenarios {
  with_tool(() => {
    moves = ["ask vida", "ask tetteh", "hint", "quit"]
    sore = replies("{usual_day} --sore 5", moves).map(reply => unwrapped(reply))
    ordinary = replies(usual_day, moves).map(reply => unwrapped(reply))
    expect sore[2].contains("WARNING: 2 kg to spare.")
    expect sore[3].contains("no questions that you can afford will settle it")
    expect ordinary[3].contains("Your instinct says")
    expect not sore[4].contains("You could still have afforded")
    expect ordinary[4].contains("You could still have afforded")
  })
}

test "the sorest neck can prove an easy day" with scenarios {
  with_tool(() => {
    sore = replies("--level easy --day 4 --sore 6", ["ask esi", "ask kojo", "hint", "name 1 A"])
    expect sore[0].contains("You can carry 6 kg more.")
    expect sore[2].contains("WARNING: 2 kg to spare.")
    expect sore[3].starts_with("You've heard enough.")
    expect unwrapped(sore[4]).contains("invoice. PROVED.")
  })
}

test "hints lead the sorest neck to a proof of a hard day" with scenarios {
  set_time_limit(120s)
  with_tool(() => {
    options = "--sore 6 --level hard --day 15"
    var moves = List<Text>()
    for turn in 1..=3 {
      hint = replies(options, moves + ["hint"])[turn]
      moves.push("ask {hint.cut_text("instinct says ").1 else panic("no name in {hint}")}")
    }

    sore = replies(options, moves + ["hint", "name 4 H"])
    expect sore[0].contains("You can carry 10 kg more.")
    expect sore[4].starts_with("You've heard enough.")
    expect unwrapped(sore[5]).contains("invoice. PROVED.")
  })
}

fn expect_sore_refused(options: Str) {
  outcome = run_command(options)
  expect outcome.exit_code == 2 and outcome.stdout == "" and outcome.stderr.contains("--sore")
}

test "a sore neck takes only a whole number from 1 to 6" with scenarios {
  with_tool(() => {
    for value in ["0", "7", "-1", "2.5", "x"] { expect_sore_refused("--sore {value}") }
    expect_sore_refused("--sore")
  })
}

test "a sore neck that would leave the day no proof is refused" with scenarios {
  with_tool(() => {
    expect_sore_refused("--level easy --day 7 --sore 6")
    opening = replies("--level easy --day 7 --sore 5", ["quit"])[0]
    expect opening.contains("You can carry 7 kg more.")
  })
}

test "a sore day that's chosen at random can be played again" with scenarios {
  with_tool(() => {
    first = replies("--level easy --sore 6", ["quit"])
    expect first[0].contains("You can carry 6 kg more.")
    options = first[1].cut_text("again, pass ").1 else panic("no options")
    expect replies(options, ["quit"]) == first
  })
}
