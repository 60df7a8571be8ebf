import ./samples

fn read(line: Str) -> Command { parse(line, samples.puzzle().notebook) }

test read {
  "ask esi"             => :ask(:esi)
  "  Ask  Auntie Esi! " => :ask(:esi)
  "a yaw"               => :ask(:yaw)
  "tetteh"              => :ask(:tetteh)
  "name 3 A"            => :call(Answer { place: 3, yam: :akosua })
  "name 3 [A]"          => :call(Answer { place: 3, yam: :akosua })
  "name 3 Akosua's"     => :call(Answer { place: 3, yam: :akosua })
  "name kwame, 1"       => :call(Answer { place: 1, yam: :kwame })
  ""                    => :look
  "look"                => :look
  "notebook"            => :notebook
  "help"                => :help
  "hint"                => :hint
  "insist"              => :insist
  "QUIT"                => :quit
}

test "a slip is refused, and isn't taken for a question or a call" {
  expect read(each("dance", "3", "quit now", "é")) fails :unknown_command
  expect read(each("ask", "ask es", "ask akosua", "ask esi yaw")) fails :unknown_keeper
  expect read(each("name", "name 3", "name a", "name a k", "name 3 a k")) fails :incomplete_call
  expect read("name 99999999999999999999 a") fails :incomplete_call
  expect read(each("name 0 a", "name 4 a", "name -1 a")) fails :not_in_load
  expect read(each("name 1 b", "name 1 Baffour's")) fails :on_waybill
  expect read(each("name 1 c", "name 1 2", "name 1 []", "name 1 a's")) fails :not_in_notebook
}
