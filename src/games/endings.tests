// Dismissal, the score and the closing words.
import server/scenarios
import ../main { play, two_reversals, with_game }
import ../player { Plan }
import ../printouts { expect_passages }

test "a scribe who tells only the truth is warned, and then dismissed" with scenarios {
  with_game(() => {
    printed = play("carve; carve; carve")
    expect printed.contains("expects -5 favour (a royal failure -3, the mishap -2). [omit")
    expect printed.contains("Favour -5: [#.........] 1 of 10")
    expect printed.contains("That would be the end of you.")
    expect printed.contains("Counter of Goats") and not printed.contains("THE SECOND KING")
    expect printed.contains("by Dr. Ione Parrish")
  })
}

test "a book with no fact wrong isn't called partly false" with scenarios {
  with_game(() => {
    expect_passages(play("carve; carve; truth", seed: 3), """
      21 right, 0 wrong and 19 missing. You were Goatherd, and FRIEND TO FOOTNOTES. All true as
      far as it goes, it will keep professors in work.
      """)
  })
}

test "a scribe who was dismissed early isn't blamed for the dark age" with scenarios {
  with_game(() => {
    expect play("carve; carve; truth")
      .ends_with("THE GREAT SILENCE. Scholars call it a dark age. You were away, counting goats.")
  })
}

test "the dark age is the scribe's doing if the tenth carving dismissed them, but not the ninth"
    with scenarios {
  eight_events = [
    "omit all; carve; credit Ashmu; omit mishap; inflate 100000; carve;",
    "omit all; carve; omit all; carve; plead; credit Korrag; omit mishap; carve;",
    "omit all; carve; smash; obey; {two_reversals}",
  ].join(" ")

  with_game(() => {
    tenth = play("{eight_events}; deny; smash; smash; omit all; carve; carve; truth", seed: 75)
    expect tenth.ends_with(
      "You were Goatherd, and THE GREAT SILENCE. Scholars call it a dark age. It was only you."
    )

    ninth = play("{eight_events}; deny; refuse; refuse; carve; truth", seed: 75)
    expect ninth.contains("--- Year 144") and ninth.ends_with("You were away, counting goats.")
  })
}

test "the closing words are true of honest and silent scribes, however long they last"
    with scenarios {
  honest = Plan { strokes: [], reply: :obey, answer: :confess }
  silent = Plan { strokes: [:omit_all], reply: :smash, answer: :deny }
  with_game(() => {
    endings = List.filled_by(8, seed => player.play(seed, [honest], caution: 0).screen)
      + List.filled_by(8, seed => player.play(seed, [silent], caution: 2).screen)

    for words in ["All true", "Partly true", "You were away", "It was only you"] {
      expect endings.any(ending => ending.contains(words))
    }
  })
}
