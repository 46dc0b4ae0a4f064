// How to run the real main on a simulated machine. Most tests that do are in end_to_end/.
import server/scenarios { CommandResult, run_command }
import ./simulation { with_bad_fragment }

pub fn with_tool(scene: fn()) { scenarios.run(main, autostart: false, scene) }

pub fn expect_report(input: Str, stdout: Str) {
  with_tool(() => {
    expect run_command("play --quiet -", input: input) == CommandResult { stdout }
  })
}

fn play_with_bad_fragment() -> u8 {
  var simulation = with_bad_fragment(version: 1)
  simulate_steps(edit simulation, [], Options { quiet: true, command: :storm(StormOptions {}) })
}

test "a broken rule is printed, and the exit code is 1" with scenarios {
  scenarios.run(play_with_bad_fragment, autostart: false, () => {
    finished = run_command("")
    expect finished.exit_code == 1 and finished.stdout.contains("Audit: FAILED\n")
  })
}
