// Runs the real program on a simulated machine. The games that use these helpers are in games/,
// with a file for each subject.
import server/scenarios { run_command }
import ./printouts { expect_passages, flat }

pub fn with_game(scene: fn()) { scenarios.run(main, autostart: false, scene) }

// Plays a game by commands that are separated by "; ". Returns what it printed, as one long line.
pub fn play(typed: Str, seed: Int = 1) -> Text {
  run = run_command("--seed {seed}", input: typed.replace("; ", "\n"))
  expect run.exit_code == 0 and run.stderr == ""
  flat(run.stdout)
}

// Two ways to get through a reign. In game 1, the boasts lead to a question, and then an order.
pub const two_boasts = "reverse; omit mishap; carve; credit ashmu; omit mishap; carve"
pub const two_reversals = "reverse; omit mishap; carve; reverse; omit mishap; carve"

test "the first game in README.md runs as shown" with scenarios {
  with_game(() => {
    printed =
      play("reverse; inflate 100; omit mishap; carve; carve; deny; obey; carve; carve; truth")

    expect_passages(printed, """
      In the year 103 of the City, Ashmu the Immense, Bull of Both Rivers, went out to the Reed
      Ford against four thousand seven hundred spearmen, and scattered them like chaff, and came
      home in a great parade. Thus says King Ashmu. Whoever alters these words, may his beer be
      warm for ever.
      ...
      You are promoted to Counter of Goats
      ...
      From tablets 2, 3 and 4, I believe this. Ashmu went out to the Reed Ford against 4,700
      spearmen, and fled from them, and did not stop until the city gate. The royal chariot reached
      home a day before the army. * I reject the triumph on tablets 2 and 3: tablet 4 (a foreign
      annal in Tesh) calls it a failure, and foreigners had no king of Ummara to please.
      ...
      The great figure of the age was Pim the Cook, Terror of Onions. Its chief misfortune was
      Ashmu, who had been warned. I catch the court's scribe out on 2 events of 3. I would not buy
      a goat from this person.
      ...
      Of 40 facts, she has 18 right, 1 wrong and 21 missing.
      """)
  })
}

test "quitting, or the end of the input, ends the game" with scenarios {
  with_game(() => {
    expect play(each("quit; carve", "")).ends_with("go to look at the river.")
    expect run_command("--seed x").exit_code == 2
  })
}
