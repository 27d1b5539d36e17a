// Runs the real program on a simulated machine. The games that use these helpers are in games/,
// with a file for each subject.
import server/scenarios { run_command }
import ./printouts { flat }

pub fn with_game(scene: fn()) { scenarios.run(main, autostart: false, scene) }

// Plays a game by commands that are separated by "; ". Returns what it printed, as one long line.
pub fn play(typed: Str, seed: Int = 1) -> Text {
  run = run_command("--seed {seed}", input: typed.replace("; ", "\n"))
  expect run.exit_code == 0 and run.stderr == ""
  flat(run.stdout)
}

// Two ways to get through a reign. In game 1, the boasts lead to a question, and then an order.
pub const two_boasts = "reverse; omit mishap; carve; credit ashmu; omit mishap; carve"
pub const two_reversals = "reverse; omit mishap; carve; reverse; omit mishap; carve"

test "quitting, or the end of the input, ends the game" with scenarios {
  with_game(() => {
    expect play(each("quit; carve", "")).ends_with("go to look at the river.")
    expect run_command("--seed x").exit_code == 2
  })
}
