// The --sore option: which days take it, and how a game goes with the lower limit.
import server/scenarios { run_command }
import ./dealer { Level, deal, deal_sore, find_sore_day }
import ./helpers/command_line { replies, with_tool }
import ./helpers/playing { Day }
import ./helpers/printed { section, unwrapped }
import ./helpers/refereed { Plan, Visits, expect_proof_by_hints, play_out }
import ./models/referee { revealed_stack }
import ./puzzles { Puzzle, Soreness }

test "a sore neck changes nothing but the limit" {
  sore = each(1..=6)
  expect deal_sore(:usual, 12, sore) == Puzzle { ..deal(:usual, 12), allowance: 14 - sore }
}

test "a day takes a sore neck for just as long as a proof is left" {
  (level, day, most) = each((Level.easy, 309, 2), (Level.usual, 14, 5), (Level.hard, 3, 4))
  for sore in 1..=6 {
    expect (deal_sore(level, day, sore) is none) == (sore > most)
  }
}

test "a day that takes a sore neck is kept" {
  expect find_sore_day(:easy, 7, 5) == (7, Puzzle { ..deal(:easy, 7), allowance: 7 })
}

test "a day that can't take a sore neck gives way to one with the same number and suspect" {
  (level, first) = each((Level.easy, 7), (Level.easy, 309), (Level.usual, 9), (Level.hard, 3))
  (day, puzzle) = find_sore_day(level, first, 6)
  expect day > first and deal_sore(level, day, 6) == puzzle

  passed_over = deal(level, first)
  expect puzzle.stray().place == passed_over.stray().place
  expect puzzle.notebook.suspects.find(puzzle.stray().yam)
    == passed_over.notebook.suspects.find(passed_over.stray().yam)
}

const usual_day = "--level usual --day 12"

test "a sore day is the ordinary one with its own heading, opening, limit and last line"
    with scenarios {
  with_tool(() => {
    [opening, ending] = replies("{usual_day} --sore 3", ["quit"]) else panic("one move")
    excuse = section(opening, "Yesterday")
    expect unwrapped(excuse).ends_with("it's sore, and you put the damage at exactly 3 kg.")
    expect opening.replace("{excuse}\n\n", "")
      == replies(usual_day, ["quit"])[0]
        .replace("Day 12, level usual", "Day 12, level usual, sore by 3 kg")
        .replace("You can carry 14 kg more.", "You can carry 11 kg more.")
    expect opening.lines()[1] == "Day 12, level usual, sore by 3 kg"
    expect opening.contains("You can carry 11 kg more.")
    expect revealed_stack(ending).join("-") == "H-M-A-C-F"
    expect ending.lines().last() == "To carry this load again, pass {usual_day} --sore 3"
  })
}

test "the options may come in any order, and a day may be negative" with scenarios {
  with_tool(() => {
    [opening, ending] = replies("--sore 2 --day -5 --level easy", []) else panic("one prompt")
    expect opening.lines()[1] == "Day -5, level easy, sore by 2 kg"
    expect opening.contains("You can carry 10 kg more.")
    expect ending.lines().last() == "To carry this load again, pass --level easy --day -5 --sore 2"
  })
}

test "an ordinary day never mentions a sore neck" with scenarios {
  with_tool(() => {
    printed = replies(usual_day, ["help", "ask vida", "hint", "quit"])
    expect not printed.any(reply => reply.contains("sore"))
  })
}

test "a sore neck hears the same clues, and can use its last kilo" with scenarios {
  with_tool(() => {
    moves = ["ask vida", "ask tetteh", "ask kojo", "ask pokua", "name 3 A"]
    sore = replies("{usual_day} --sore 2", moves)
    ordinary = replies(usual_day, moves)
    expect section(sore[4], "YOU'VE HEARD") == section(ordinary[4], "YOU'VE HEARD")
    expect sore[4].contains("WARNING: 0 kg to spare. Any yam on offer would bring the stack down.")
    expect unwrapped(sore[5]).contains("invoice. PROVED.")
  })
}

test "a sore neck is warned, and drops the load, at the lower limit" with scenarios {
  with_tool(() => {
    moves = ["ask vida", "ask tetteh", "ask kojo", "ask pokua", "insist"]
    [_, _, _, look, warning, ending] =
      replies("{usual_day} --sore 3", moves) else panic("five moves")
    expect look.contains("WARNING: 2 kg to spare. You can afford only one more question.")
    too_heavy = look.lines().filter(row => row.ends_with("TOO HEAVY"))
    expect too_heavy.map(row => "{row.cut(' ').0}") == ["Yaw", "Pokua"]
    expect warning.starts_with("WARNING") and unwrapped(warning).contains("you have 2 kg to spare")
    expect ending.contains("DROPPED.") and revealed_stack(ending).size == 8
  })
}

test "a hint and the ending's advice go by the lower limit" with scenarios {
  with_tool(() => {
    moves = ["ask vida", "ask tetteh", "hint", "quit"]
    sore = replies("{usual_day} --sore 5", moves).map(reply => unwrapped(reply))
    ordinary = replies(usual_day, moves).map(reply => unwrapped(reply))
    expect sore[2].contains("WARNING: 2 kg to spare.")
    expect sore[3].contains("no questions that you can afford will settle it")
    expect ordinary[3].contains("Your instinct says")
    expect not sore[4].contains("You could still have afforded")
    expect ordinary[4].contains("You could still have afforded")
  })
}

test "the sorest neck can prove an easy day" with scenarios {
  with_tool(() => {
    sore = replies("--level easy --day 4 --sore 6", ["ask esi", "ask kojo", "hint", "name 1 A"])
    expect sore[0].contains("You can carry 6 kg more.")
    expect sore[2].contains("WARNING: 2 kg to spare.")
    expect sore[3].starts_with("You've heard enough.")
    expect unwrapped(sore[4]).contains("invoice. PROVED.")
  })
}

test "hints lead the sorest neck to a proof of a hard day" with scenarios {
  set_time_limit(120s)
  with_tool(() => {
    options = "--sore 6 --level hard --day 15"
    var moves = List<Text>()
    for turn in 1..=3 {
      hint = replies(options, moves + ["hint"])[turn]
      moves.push("ask {hint.cut_text("instinct says ").1 else panic("no name in {hint}")}")
    }

    sore = replies(options, moves + ["hint", "name 4 H"])
    expect sore[0].contains("You can carry 10 kg more.")
    expect sore[4].starts_with("You've heard enough.")
    expect unwrapped(sore[5]).contains("invoice. PROVED.")
  })
}

fn expect_sore_refused(options: Str) {
  outcome = run_command(options)
  expect outcome.exit_code == 2 and outcome.stdout == "" and outcome.stderr.contains("--sore")
}

test "a sore neck takes only a whole number from 1 to 6" with scenarios {
  with_tool(() => {
    for value in ["0", "7", "-1", "2.5", "x"] { expect_sore_refused("--sore {value}") }
    expect_sore_refused("--sore")
  })
}

test "a sore neck that would leave the day no proof is refused" with scenarios {
  with_tool(() => {
    expect_sore_refused("--level easy --day 7 --sore 6")
    opening = replies("--level easy --day 7 --sore 5", ["quit"])[0]
    expect opening.contains("You can carry 7 kg more.")
  })
}

test "a sore day that's chosen at random can be played again" with scenarios {
  with_tool(() => {
    first = replies("--level easy --sore 6", ["quit"])
    expect first[0].contains("You can carry 6 kg more.")
    options = first[1].cut_text("again, pass ").1 else panic("no options")
    expect replies(options, ["quit"]) == first
  })
}

test "with a sore neck, a game is fair however it ends" (
  level: Level,
  day: Day,
  sore: Soreness,
  visits: Visits,
  plan: Plan,
  choice: u8,
) {
  set_time_limit(120s)
  play_out(find_sore_day(level, day, sore).1, visits, plan, choice)
}

test "the hints give the referee a proof on a day that's as sore as it can be" {
  set_time_limit(120s)
  (level, day, sore) = each((Level.easy, 7, 5), (Level.usual, 9, 4), (Level.hard, 3, 4))
  expect_proof_by_hints(deal_sore(level, day, sore) else panic("it was refused"))
}

test "a sore day ends fairly even if the first question lost the proof" {
  puzzle = deal_sore(:easy, 7, 5) else panic("it was refused")
  careless = puzzle.stalls.filter(first => puzzle.shortest_route([first]) is none)
  expect not careless.is_empty()
  play_out(puzzle, [each(careless).keeper], each(Plan.all), 0)
}
