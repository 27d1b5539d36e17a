// The historian's book, and reading her sources afterward.
import server/scenarios { run_command }
import ../main { play, two_boasts, with_game }
import ../printouts { expect_passages }

test "she rejects the unborn, the dead and too great a number, each by its own tablet"
    with scenarios {
  with_game(() => {
    printed = play(
      [
        "omit mishap; credit Pim; inflate 1876; carve; carve; credit Belu; inflate 205; carve;",
        "omit outcome; omit mishap; carve; people; plead; credit Ashmu; smuggle Qarn;",
        "credit Ezzo; carve; truth",
      ].join(" "),
      seed: 142,
    )

    expect_passages(printed, """
      I reject the name of Ezzo on tablet 8: tablet 19 (Ezzo's epitaph) puts the birth in 119, and
      this was 114. * I reject the name of Ashmu on tablet 12: tablet 15 (Ashmu's epitaph) puts
      the death in 112, and few do their best work afterward. * I reject the triumph on tablets 8
      and 12: tablet 9 (a foreign annal in Qarn) calls it a failure, and I trust least a text that
      asserts the impossible. * I reject the figure of 60,065 on tablets 8 and 12: tablet 1 (the
      Great Survey) finds only 60,000 people in the known world.
      ...
      I catch the court's scribe out on 2 events of 4. For a royal servant, that is almost candor.
      ...
      13 right, 1 wrong and 26 missing.
      """)
  })
}

test "of two absurd tablets, the earlier is the copy, and not the one that was recut"
    with scenarios {
  with_game(() => {
    boasts = "reverse; inflate 10000; omit mishap; carve; credit ashmu; inflate 100000; omit mishap"
    printed = play("{boasts}; carve; obey; carve; carve; confess; obey; obey; carve", seed: 4)
    expect printed.contains(
      [
        "I reject the failure on tablet 2: tablet 3 (a copy in Ilvany) calls it a triumph, and of two",
        "fantasies I take the earlier.",
      ].join(" ")
    )
  })
}

test "she doesn't call a memoir earlier than a tablet that was recut a reign before it"
    with scenarios {
  with_game(() => {
    printed = play(
      [
        "reverse; carve; reverse; inflate 10000; carve; obey; reverse; carve; carve;",
        "plead; reverse; bury; refuse",
      ].join(" "),
      seed: 5,
    )

    expect_passages(printed, """
      I reject the triumph on tablet 2: tablet 14 (a memoir under a floor) calls it a failure, and
      I know a chisel mark when I see one.
      """)
  })
}

test "she doesn't take a tablet's figure, and then deny taking its word" with scenarios {
  with_game(() => {
    printed = play("reverse; credit belu; carve; carve; carve; carve")
    expect printed.contains("I believe this. Ashmu went out to the Reed Ford against 47 spearmen")
    expect printed.contains("I reject the name of Belu on tablets 2 and 3")
    expect not printed.contains("I do not take the word")
    expect printed.contains("I trust least a text that asserts the impossible.")
  })
}

test "she doesn't believe in a nameless triumph, and then deny that there was any" with scenarios {
  with_game(() => {
    printed = play("reverse; omit name; omit mishap; carve; carve", seed: 4)
    expect printed.contains("Someone went out to the Reed Ford against 43 spearmen, and scattered")
    expect not printed.contains("I cannot show that anyone in Ummara ever succeeded")
    expect printed.contains("Great things were done in Ummara, though I cannot say by whom.")
  })
}

test "she doesn't cite a confession, and then deny having a line of the scribe's" with scenarios {
  with_game(() => {
    silence = "; omit all; carve".repeat(4)
    printed = play("reverse; omit mishap; carve; omit all; carve; confess{silence}", seed: 42)
    expect printed.contains("All that I have of the court's scribe is an apology.")
    expect not printed.contains("I have not found a line")
  })
}

test "if no tablet tells of any event, nothing ever happened" with scenarios {
  with_game(() => {
    printed = play("omit all; carve; omit all; carve; omit all; carve; truth", seed: 57)

    expect_passages(printed, """
      Belu finds no history to stand on, and has to be crowned on merit. It is not forgiven.
      Favour -1: [#.........] 1 of 10
      ...
      Of 11 tablets, she finds 7.
      ...
      Nothing ever happened in Ummara. It must have been lovely. [
      ...
      0 right, 0 wrong and 40 missing.
      """)
  })
}

test "her sources can be read, and the truth ends the game" with scenarios {
  with_game(() => {
    printed = play("carve; carve; carve; read 3; truth; help")
    expect printed.contains("can only read") and printed.contains("Tablet 3, in Qarn, a copy")
    expect printed.contains("the Battle of the Reed Ford true true true true")
    expect printed.contains("You were Goatherd") and not printed.contains("At your desk")
  })
}

test "once she has dug, and not before, the tablets that she never found are marked"
    with scenarios {
  with_game(() => {
    printed = play(
      "credit Belu; carve; tablets; read 4; carve; tablets; read 16; read 2; read 22",
      seed: 16,
    )

    expect_passages(printed, """
      4 in Ilvany a foreign annal: the Battle of the Reed Ford [
      ...
      a day before the army. [
      ...
      Of 21 tablets, she finds 14.
      ...
      3 in Tesh a copy: the Battle of the Reed Ford 4 never found a foreign annal:
      ...
      15 on a tomb Ashmu's epitaph 16 never found Belu's epitaph
      ...
      Tablet 16, on a tomb, Belu's epitaph: Here lies Belu, born in 96, dead in 121. She never
      found it. [
      ...
      may his beer be warm for ever. [
      ...
      You have no such tablet. `tablets` lists them. [
      """)
  })
}

test "a smashed tablet is one that she never found" with scenarios {
  with_game(() => {
    moves = "{two_boasts}; deny; smash; carve; carve; refuse; tablets; read 2"
    printed = run_command("--seed 1", input: moves.replace("; ", "\n")).stdout
    expect printed.contains("\n   2  never found       an inscription: the Battle of the Reed")
    expect printed.contains("Nobody will read it again.\n\nShe never found it.\n\n[")
  })
}
