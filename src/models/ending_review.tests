// The referee's check of an ending: what happened, what the stack was, and who could have known.
// Like the referee, it calls none of the game's code.
import ../helpers/printed { unwrapped }
import ./reasoning_review { Review }
import ./referee { Referee }

// How the player ended the game. A call is written as in "3 A".
pub type Finish = call(Text) | drop(name: Text) | quit

// `market` was read before anyone was asked, and `notes` just before the end.
pub fn expect_fair_ending(market: Referee, notes: Referee, finish: Finish, ending: Str) {
  sections = ending.split_text("\n\n").list()
  load = expect_stack(notes, sections[1])
  [answer] = notes.calls_for([load]) else panic("one load has one answer")
  expect_scene(notes, finish, answer, unwrapped(sections[0]))

  if finish is :call(call) and call != answer {
    expect_wrong_call(notes, call, sections[2])
  } else {
    expect sections[2].starts_with("THE REASONING")
  }

  reasoning = ending.cut_text("THE REASONING\n").1 else panic("no reasoning in {ending}")
  Review { notes, market, load }.expect_sound(reasoning)
}

// Checks every row of the revealed stack, and returns the load that she set out with.
fn expect_stack(notes: Referee, section: Str) -> List<Text> {
  stack = referee.revealed_stack(section)
  load = copy stack[..notes.load_height()]
  expect notes.all_loads().has(load)
  expect stack[load.size..] == notes.gifts
  expect notes.is_all_true_of(stack)

  var rows = List<Text>()
  for index, letter in reverse stack {
    note = if index >= load.size {
      "from {notes.remarks[index - load.size].name}"
    } else if notes.waybill.has(letter) {
      ""
    } else {
      "<-- THE STRAY"
    }

    rows.push(
      "{index + 1} ( {letter} ) {notes.owner(letter)} {notes.marks_of(letter)} {note}".trim()
    )
  }

  expect section.lines().map(row => row.words().list().join(" ")) == ["THE STACK"] + rows
  load
}

fn expect_scene(notes: Referee, finish: Finish, answer: Str, scene: Str) {
  match finish {
    :quit => expect scene.ends_with(". THE LORRY HAS LEFT.")
    :drop(name) => expect scene.contains("{name} sets the yam") and scene.ends_with(". DROPPED.")
    :call(call) => {
      expect scene.starts_with(
        "\"Number {call[..1]},\" you say. \"It's {notes.owner(call[2..])}'s."
      )
      expect scene.contains(notes.owner(answer[2..]))

      // The mate draws out the number that's called, whoever is named.
      is_stray_out = call[..1] == answer[..1]
      expect scene.contains("unsorted") == not is_stray_out
      verdict = if not is_stray_out {
        "WRONG"
      } else if call != answer {
        "RIGHT YAM, WRONG OWNER"
      } else if notes.open_calls().size == 1 {
        "PROVED"
      } else {
        "RIGHT, BUT NOT PROVED"
      }

      expect scene.ends_with(". {verdict}.")
    }
  }
}

fn expect_wrong_call(notes: Referee, call: Str, judgment: Str) {
  var loads = notes.all_loads().filter(load => notes.calls_for([load]).has(call))
  for remark in notes.remarks {
    loads.retain(load => notes.is_true(remark, load))
    if loads.is_empty() {
      expect judgment.starts_with("Your call was already ruled out")
      expect judgment.ends_with(" {remark.name} had spoken.")
      return
    }
  }

  expect judgment.starts_with("Your call fit all that you'd heard")
}
