// Runs the real main on a simulated machine. The tests that play whole games with it are in games/.
import server/scenarios { run_command }
import ./duel { Rules }

pub fn with_tool(scene: fn()) { scenarios.run(main, autostart: false, scene) }

pub fn play_game(arguments: Str, input: [u8]) -> Text {
  result = run_command(arguments, input: input)
  expect result.exit_code == 0 and result.stderr == ""
  result.stdout
}

pub fn tube_arguments(rules: Rules) -> Text {
  "--sections {rules.sections} --leaks {rules.leaks} --bucket {rules.bucket} --patches {rules.patches}"
}
