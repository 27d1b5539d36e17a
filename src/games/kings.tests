// A new king's claim to the throne, his question and his orders.
import server/scenarios
import ../main { play, two_boasts, with_game }

test "the heir bases his claim on his father's tablet" with scenarios {
  with_game(() => {
    printed = play("reverse; omit mishap; carve; omit all; carve")
    expect printed.contains("Belu has tablet 2 (an inscription in the palace) read out")
    expect printed.contains("The blood of Ashmu is in my veins")
  })
}

test "an heir makes do with a failure, a nameless triumph or no tablet at all" with scenarios {
  with_game(() => {
    expect play("omit mishap; carve; omit all; carve").contains("Nowhere does that say")
    expect play("reverse; omit name; carve; omit all; carve").contains("That someone, I have just")
    expect play("omit all; carve; omit all; carve", seed: 4).contains("crowned on merit")
  })
}

test "the heir asks about a tablet that an envoy contradicts" with scenarios {
  with_game(() => {
    asked = "Ours calls it a triumph, but tablet 4 (a foreign annal in Tesh) calls it a failure."
    expect play("{two_boasts}; carve").contains(asked)
    expect play("{two_boasts}; carve").contains("This is not the moment")
    expect play("{two_boasts}; deny").contains("shown the moat. Favour +1")
    expect play("{two_boasts}; plead").contains("flesh and blood.' Favour -3")
    expect play("{two_boasts}; confess; read 8").contains(
      [
        "I, the scribe, swear to this of the year 103. Ashmu went out to the Reed Ford against 47",
        "spearmen, and fled from them, and did not stop until the city gate. The royal chariot",
      ].join(" ")
    )
  })
}

test "an order can be obeyed, refused, dodged or met in the scribe's own way" with scenarios {
  with_game(() => {
    obeyed = play("{two_boasts}; deny; obey; read 2; read 3")
    expect obeyed.contains("a recut inscription: In the year 103 of the City, Belu the Also")
    expect obeyed.contains("a copy: In the year 103 of the City, Ashmu the Immense")
    expect play("{two_boasts}; deny; refuse").contains("so are the mines. Favour -2")
    expect play("{two_boasts}; deny; smash; read 2").contains("Nobody will read it again.")
    expect play("{two_boasts}; deny; truth; reverse; credit belu").contains("This meets the order")
    expect play("{two_boasts}; deny; omit all").contains("does not meet the order: -1 favour.")
    expect play("obey").contains("This is not the moment")
  })
}

test "a tablet that's recut against an order isn't said to have been left alone" with scenarios {
  with_game(() => {
    printed = play("{two_boasts}; deny; credit pim; carve; read 2")
    expect printed.contains("a recut inscription: In the year 103 of the City, Pim the Cook")
    expect printed.contains("Favour -2") and not printed.contains("the clay is very hard")
  })
}
