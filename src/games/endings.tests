// Dismissal, the score and the closing words.
import server/scenarios
import ../main { play, two_reversals, with_game }
import ../player { Plan }
import ../printouts { expect_passages }

test "a scribe who tells only the truth is warned, and then dismissed" with scenarios {
  with_game(() => {
    printed = play("carve; carve; carve")
    expect printed.contains("expects -5 favour (a royal failure -3, the mishap -2). [omit")
    expect printed.contains("Favour -5: [#.........] 1 of 10")
    expect printed.contains("That would be the end of you.")
    expect printed.contains("Counter of Goats") and not printed.contains("THE SECOND KING")
    expect printed.contains("by Dr. Ione Parrish")
  })
}

test "a new king's claim can dismiss the scribe before any prompt" with scenarios {
  with_game(() => {
    printed = play("credit Korrag; carve; omit all; carve; truth", seed: 303)

    expect_passages(printed, """
      Favour -2: [#.........] 1 of 10 === THE SECOND KING: BELU, year 112
      ...
      'Nowhere does that say that I should not reign,' says Belu. 'Therefore I am king.' Favour
      -1: [..........] 0 of 10 You are promoted to Counter of Goats
      ...
      12 right, 2 wrong and 26 missing. You were Goatherd, and THE GREAT SILENCE. Scholars call it
      a dark age. You were away, counting goats.
      """)
  })
}

test "32 facts right make a Father of History" with scenarios {
  with_game(() => {
    printed = play(
      [
        "reverse; carve; credit Ashmu; carve; refuse; reverse; inflate 4616; carve; reverse;",
        "carve; plead; obey; obey; credit Korrag; carve; reverse; carve; carve; obey; reverse;",
        "carve; carve; obey; obey; reverse; carve; reverse; carve; truth",
      ].join(" "),
      seed: 41,
    )

    expect_passages(printed, """
      You have outlasted four kings and satisfied a fifth. You retire with both hands.
      ...
      Of 40 facts, she has 32 right, 7 wrong and 1 missing. You were Scribe to Five Kings, and
      FATHER OF HISTORY. You served liars, and the truth got through all the same.
      """)
  })
}

test "16 facts wrong make a Father of Lies" with scenarios {
  with_game(() => {
    printed = play(
      [
        "reverse; carve; carve; confess; read 7; read 8; obey; reverse; inflate 14; carve;",
        "reverse; inflate 601; carve; deny; smuggle Ilvany; obey; smash; credit Korrag;",
        "inflate 1001; carve; reverse; inflate 4; carve; plead; obey; smash; credit Nintu;",
        "inflate 7; carve; reverse; inflate 11; carve; obey; obey; credit Ezzo; inflate 251;",
        "carve; reverse; carve; truth",
      ].join(" "),
      seed: 9,
    )

    expect_passages(printed, """
      You retire with both hands.
      ...
      Of 40 facts, she has 23 right, 16 wrong and 1 missing. You were Scribe to Five Kings, and
      FATHER OF LIES. Children will be examined on things that you made up.
      """)
  })
}

test "a book with no fact wrong isn't called partly false" with scenarios {
  with_game(() => {
    expect_passages(play("carve; carve; truth", seed: 3), """
      21 right, 0 wrong and 19 missing. You were Goatherd, and FRIEND TO FOOTNOTES. All true as
      far as it goes, it will keep professors in work.
      """)
  })
}

test "a scribe who was dismissed early isn't blamed for the dark age" with scenarios {
  with_game(() => {
    expect play("carve; carve; truth")
      .ends_with("THE GREAT SILENCE. Scholars call it a dark age. You were away, counting goats.")
  })
}

test "the dark age is the scribe's doing if the tenth carving dismissed them, but not the ninth"
    with scenarios {
  eight_events = [
    "omit all; carve; credit Ashmu; omit mishap; inflate 100000; carve;",
    "omit all; carve; omit all; carve; plead; credit Korrag; omit mishap; carve;",
    "omit all; carve; smash; obey; {two_reversals}",
  ].join(" ")

  with_game(() => {
    tenth = play("{eight_events}; deny; smash; smash; omit all; carve; carve; truth", seed: 75)
    expect tenth.ends_with(
      "You were Goatherd, and THE GREAT SILENCE. Scholars call it a dark age. It was only you."
    )

    ninth = play("{eight_events}; deny; refuse; refuse; carve; truth", seed: 75)
    expect ninth.contains("--- Year 144") and ninth.ends_with("You were away, counting goats.")
  })
}

test "the closing words are true of honest and silent scribes, however long they last"
    with scenarios {
  honest = Plan { strokes: [], reply: :obey, answer: :confess }
  silent = Plan { strokes: [:omit_all], reply: :smash, answer: :deny }
  with_game(() => {
    endings = List.filled_by(8, seed => player.play(seed, [honest], caution: 0).screen)
      + List.filled_by(8, seed => player.play(seed, [silent], caution: 2).screen)

    for words in ["All true", "Partly true", "You were away", "It was only you"] {
      expect endings.any(ending => ending.contains(words))
    }
  })
}
