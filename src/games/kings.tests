// A new king's claim to the throne, his question and his orders.
import server/scenarios
import ../main { play, two_boasts, with_game }
import ../printouts { expect_passages }

test "the heir bases his claim on his father's tablet" with scenarios {
  with_game(() => {
    printed = play("reverse; omit mishap; carve; omit all; carve")
    expect printed.contains("Belu has tablet 2 (an inscription in the palace) read out")
    expect printed.contains("The blood of Ashmu is in my veins")
  })
}

test "an heir makes do with a failure, a nameless triumph or no tablet at all" with scenarios {
  with_game(() => {
    expect play("omit mishap; carve; omit all; carve").contains("Nowhere does that say")
    expect play("reverse; omit name; carve; omit all; carve").contains("That someone, I have just")
    expect play("omit all; carve; omit all; carve", seed: 4).contains("crowned on merit")
  })
}

test "Nintu claims the throne by Korrag's failure, and Ezzo by Nintu's" with scenarios {
  with_game(() => {
    printed = play(
      [
        "omit mishap; credit Oum; carve; omit mishap; carve; reverse; inflate 151; carve;",
        "omit outcome; inflate 89; carve; plead; obey; obey; reverse; carve; reverse; carve;",
        "plead; obey; obey; carve; carve",
      ].join(" "),
      seed: 267,
    )

    expect_passages(printed, """
      Nintu has tablet 16 (a foreign annal in Qarn) read out: "Korrag yoked the river
      ...
      'So much for Korrag. Heaven was plainly asking for a change,' says Nintu. 'Therefore I am
      king.' Favour +1: [######....] 6 of 10
      ...
      Ezzo has tablet 19 (an inscription in the palace) read out: "Nintu quarried an obelisk
      ...
      'So much for Nintu. Heaven was plainly asking for a change,' says Ezzo. 'Therefore I am
      king.' Favour +1: [##........] 2 of 10
      """)
  })
}

test "the heir asks about a tablet that an envoy contradicts" with scenarios {
  with_game(() => {
    asked = "Ours calls it a triumph, but tablet 4 (a foreign annal in Tesh) calls it a failure."
    expect play("{two_boasts}; carve").contains(asked)
    expect play("{two_boasts}; carve").contains("This is not the moment")
    expect play("{two_boasts}; deny").contains("shown the moat. Favour +1")
    expect play("{two_boasts}; plead").contains("flesh and blood.' Favour -3")
    expect play("{two_boasts}; confess; read 8").contains(
      [
        "I, the scribe, swear to this of the year 103. Ashmu went out to the Reed Ford against 47",
        "spearmen, and fled from them, and did not stop until the city gate. The royal chariot",
      ].join(" ")
    )
  })
}

test "Korrag takes a denial over an envoy's word, and Nintu asks about her own failure"
    with scenarios {
  with_game(() => {
    printed = play(
      [
        "omit name; inflate 116; carve; omit mishap; credit Oum; reverse; carve; smash;",
        "omit mishap; reverse; inflate 12; carve; reverse; carve; deny; smash; truth; carve;",
        "omit mishap; reverse; carve; carve",
      ].join(" "),
      seed: 191,
    )

    expect_passages(printed, """
      Ours calls it a triumph, but tablet 7 (a foreign annal in Ilvany) calls it a failure. 'Well,
      scribe?' says Korrag.
      ...
      The envoy leaves by the window. Favour +1: [######....] 6 of 10
      ...
      Korrag sends for tablet 6 and a chisel. 'Belu never did anything of the kind. Make it a
      failure.' No copy of it ever left the palace.
      ...
      You recut it your own way. Korrag reads it, and asks who is king here. Favour -2:
      ...
      --- A question: the Grand Canal ---
      ...
      'Read me that name again, scribe,' says Nintu. 'Slowly.'
      """)
  })
}

test "an order can be obeyed, refused, dodged or met in the scribe's own way" with scenarios {
  with_game(() => {
    obeyed = play("{two_boasts}; deny; obey; read 2; read 3")
    expect obeyed.contains("a recut inscription: In the year 103 of the City, Belu the Also")
    expect obeyed.contains("a copy: In the year 103 of the City, Ashmu the Immense")
    expect play("{two_boasts}; deny; refuse").contains("so are the mines. Favour -2")
    expect play("{two_boasts}; deny; smash; read 2").contains("Nobody will read it again.")
    expect play("{two_boasts}; deny; truth; reverse; credit belu").contains("This meets the order")
    expect play("{two_boasts}; deny; omit all").contains("does not meet the order: -1 favour.")
    expect play("obey").contains("This is not the moment")
  })
}

test "a tablet that's recut against an order isn't said to have been left alone" with scenarios {
  with_game(() => {
    printed = play("{two_boasts}; deny; credit pim; carve; read 2")
    expect printed.contains("a recut inscription: In the year 103 of the City, Pim the Cook")
    expect printed.contains("Favour -2") and not printed.contains("the clay is very hard")
  })
}
