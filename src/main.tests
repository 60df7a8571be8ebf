// The options, and whole runs of the real main. The tests of --sore are in sore_neck.tests.
import server/scenarios { run_command }
import ./helpers/command_line { replies, with_tool }
import ./helpers/printed { unwrapped }

const easy_day = "--level easy --day 1"

// On that day, these prove that the stray is number 2, Dede's. They leave no room for Vida's yam.
const questions: List<Str> = ["ask esi", "ask kojo", "ask musa", "ask tetteh", "ask pokua"]

fn expect_ending(lines: [Str], verdict: Str) {
  printed = unwrapped(replies(easy_day, lines).join("\n"))
  expect printed.contains(verdict)
  expect printed.count("<-- THE STRAY") == 1
}

test "every way to end reveals the stack" with scenarios {
  with_tool(() => {
    expect_ending(questions + ["name 2 D"], "invoice. PROVED.")
    expect_ending(["name 2 D"], "RIGHT, BUT NOT PROVED.")
    expect_ending(["name 2 C"], "RIGHT YAM, WRONG OWNER.")
    expect_ending(["name 3 D"], "WRONG.")
    expect_ending(questions + ["ask vida", "insist"], "DROPPED.")
    expect_ending(["quit"], "THE LORRY HAS LEFT.")
    expect_ending([], "THE LORRY HAS LEFT.")
  })
}

test "a line after the ending gets no reply, and the last line gives the options" with scenarios {
  with_tool(() => {
    printed = replies("--day 12", ["quit", "look"])
    expect printed.size == 2 and printed == replies("--day 12", ["quit"])
    expect printed[1].lines().last() == "To carry this load again, pass --level usual --day 12"
  })
}

test "the input needn't end with a line break" with scenarios {
  with_tool(() => {
    line = each("hint", "name 2 D")
    expect replies(easy_day, ["{line}\n"]) == replies(easy_day, [line])
  })
}

test "a warning, a slip or a repeated question doesn't spoil a win" with scenarios {
  with_tool(() => {
    lines = ["insist"] + questions + ["ask vida", "esi", "name 9 z", "help", "notebook", "name 2 D"]
    told = replies(easy_day, lines).map(reply => unwrapped(reply))
    expect told[1] == "Nobody is arguing with you."
    expect told[7].ends_with("type insist.")
    expect told[8].contains("has told you once")
    expect told[9].ends_with("Pick one of those numbers.")
    expect told[12].contains("invoice. PROVED.")
  })
}

test "a hint knows when the clues are enough" with scenarios {
  with_tool(() => {
    expect replies(easy_day, ["hint"])[1].contains("Your instinct says")
    expect replies(easy_day, questions + ["hint"])[6].starts_with("You've heard enough.")
  })
}

test "the day that's chosen at random can be played again" with scenarios {
  with_tool(() => {
    first = run_command("--level easy").stdout
    (_, some(options)) = first.trim().cut_text("again, pass ") else panic("no options")
    expect run_command(options).stdout == first
  })
}

test "the draw can choose any day from 1 to 99,999" {
  day = each(1, 2, 31_416, 50_000, 99_999)
  Random.below.answer_next(day - 1)
  expect choose_round(Options { level: :easy, day: none, sore: each(none, 1) })?.day == day
  expect Random.below.calls.map(call => call.args.n) == [99_999]
}

test "a wrong option is refused" with scenarios {
  with_tool(() => {
    expect run_command("--level steep").exit_code == 2
    expect run_command("--day monday").exit_code == 2
  })
}

test "--help lists the options, and starts no game" with scenarios {
  with_tool(() => {
    outcome = run_command("--help")
    expect outcome.exit_code == 0 and outcome.stderr == ""
    expect ["--level", "--day", "--sore"].all(option => outcome.stdout.contains(option))
    expect not outcome.stdout.contains("THE YAM OVERHEAD")
    expect not outcome.stdout.contains(screens.prompt)
  })
}
