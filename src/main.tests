// These tests run the real main on a simulated machine.
import server/scenarios { run_command }

fn with_tool(scene: fn()) { scenarios.run(main, autostart: false, scene) }

// On the easy level's first day, these prove that the stray is number 2, Dede's. They leave no
// room for Vida's yam.
const questions = "ask esi\nask kojo\nask musa\nask tetteh\nask pokua"

// Plays the easy level's first day, and returns all that's printed as one line.
fn transcript(input: Str) -> Text {
  outcome = run_command("--level easy --day 1", input: input)
  expect outcome.exit_code == 0 and outcome.stderr == ""
  outcome.stdout.replace("\n", " ")
}

fn expect_ending(input: Str, verdict: Str) {
  printed = transcript(input)
  expect printed.contains(verdict)
  expect printed.count("<-- THE STRAY") == 1
}

test "every way to end reveals the stack" with scenarios {
  with_tool(() => {
    expect_ending("{questions}\nname 2 D\n", "invoice. PROVED.")
    expect_ending("name 2 D\n", "RIGHT, BUT NOT PROVED.")
    expect_ending("name 2 C\n", "RIGHT YAM, WRONG OWNER.")
    expect_ending("name 3 D\n", "WRONG.")
    expect_ending("{questions}\nask vida\ninsist\n", "DROPPED.")
    expect_ending("quit\n", "THE LORRY HAS LEFT.")
    expect_ending("", "THE LORRY HAS LEFT.")
  })
}

test "a warning, a slip or a repeated question doesn't spoil a win" with scenarios {
  with_tool(() => {
    printed = transcript("insist\n{questions}\nask vida\nesi\nname 9 z\nhelp\nnotebook\nname 2 D")
    expect printed.contains("Nobody is arguing with you.")
    expect printed.contains("type insist.")
    expect printed.contains("has told you once")
    expect printed.contains("Pick one of those numbers.")
    expect printed.contains("invoice. PROVED.")
  })
}

test "a hint knows when the clues are enough" with scenarios {
  with_tool(() => {
    expect transcript("hint\n").contains("Your instinct says")
    expect transcript("{questions}\nhint\n").contains("You've heard enough.")
  })
}

test "the day that's chosen at random can be played again" with scenarios {
  with_tool(() => {
    first = run_command("--level easy").stdout
    (_, some(options)) = first.trim().cut_text("again, pass ") else panic("no options")
    expect run_command(options).stdout == first
  })
}

test "a wrong option is refused" with scenarios {
  with_tool(() => {
    expect run_command("--level steep").exit_code == 2
    expect run_command("--day monday").exit_code == 2
  })
}
