// Runs the real main on a simulated machine.
import server/scenarios { run_command }
import ../main
import ../screens

pub fn with_tool(scene: fn()) { scenarios.run(main.main, autostart: false, scene) }

// Types these lines, and returns the opening and then each reply.
pub fn replies(options: Str, lines: [Str]) -> List<Text> {
  outcome = run_command(options, input: lines.join("\n"))
  expect outcome.exit_code == 0 and outcome.stderr == ""
  outcome.stdout.split_text(screens.prompt).map(reply => "{reply.trim_chars("\n")}")
}
