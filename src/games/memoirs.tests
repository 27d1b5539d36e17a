// Keeping a memoir, and what the kings and the historian make of it.
import server/scenarios
import ../main { play, two_boasts, with_game }
import ../printouts { expect_passages }

test "a buried memoir takes the next number, and is the reign's only one" with scenarios {
  with_game(() => {
    printed =
      play("bury; smuggle tesh; reverse; inflate 100; omit mishap; carve; bury; read 2; tablets")

    expect_passages(printed, """
      her nothing at all. Once in each reign you may also keep a draft as a secret memoir:
      `bury` it (-3 favour), or `smuggle` it to Tesh, Qarn or Ilvany (-1). She will believe your
      memoirs, unless she catches one of them out. This is game 1.
      ...
      [omit PART, inflate, reverse, credit NAME, undo, carve; bury, smuggle CITY] Tablet 2, a
      memoir, goes under your floor. Favour -3: [###.......] 3 of 10 In the year 103 of the
      City, Ashmu, who had been warned,
      ...
      That would be the end of you. [omit PART, inflate, reverse, credit NAME, undo, carve;
      bury, smuggle CITY] One memoir in a reign is all that you dare. [
      ...
      Tablet 3 is set up in the palace. Its copy, tablet 4,
      ...
      One memoir in a reign is all that you dare.
      ...
      Tablet 2, under a floor, a memoir: Year 103. What I did not tell the king. Ashmu went out
      to the Reed Ford against 47 spearmen, and fled from them,
      ...
      2 under a floor a memoir: the Battle of the Reed Ford 3 in the palace
      """)
  })
}

test "each refusal of a memoir has its own words" with scenarios {
  with_game(() => {
    printed = play(
      [
        "omit all; bury; smuggle; smuggle Babel; undo; omit mishap; carve; bury;",
        "SMUGGLE Qarn; omit all; bury; undo; bury",
      ].join(" ")
    )

    expect_passages(printed, """
      There is nothing on it to hide. [
      ...
      Smuggle it where? Tesh, Qarn or Ilvany. [
      ...
      Smuggle it where? Tesh, Qarn or Ilvany. [
      ...
      You cannot afford the bribe. [
      ...
      Tablet 5, a memoir, leaves for Qarn inside a cheese. Favour -1: [##........] 2 of 10
      ...
      There is nothing on it to hide. [
      ...
      One memoir in a reign is all that you dare. [
      """)
  })
}

test "a memoir is made only at the desk, though a wrong city is named first" with scenarios {
  with_game(() => {
    expect play("{two_boasts}; bury").contains("This is not the moment")
    lost = play("{two_boasts}; smuggle babel")
    expect lost.contains("Smuggle it where?") and not lost.contains("This is not the moment")
    expect play("carve; carve; smuggle tesh").contains("can only read")
  })
}

test "a memoir at a revision leaves the order to be met, and isn't the tablet's copy"
    with scenarios {
  with_game(() => {
    printed = play("{two_boasts}; deny; truth; bury; obey; read 2; read 8; smuggle tesh")
    expect printed.contains("a recut inscription: In the year 103 of the City, Belu the Also")
    expect printed.contains("a memoir: Year 103. What I did not tell the king. Ashmu went out")
    expect printed.contains("One memoir in a reign is all that you dare.")
    expect play("smuggle qarn; {two_boasts}; deny")
      .contains("Its copy in Qarn, tablet 4, is beyond")
  })
}

test "help explains memoirs" with scenarios {
  with_game(() => {
    expect play("help").contains(
      each("bury keep the draft", "smuggle CITY send it", "doubted memoirs", "your own oath")
    )
  })
}

test "the heir claims the throne by a smuggled memoir, and then asks about it" with scenarios {
  with_game(() => {
    printed = play(
      [
        "credit belu; reverse; smuggle ilvany; credit ashmu; inflate 10000; omit mishap;",
        "carve; credit ashmu; omit mishap; carve; bury; plead; truth; smuggle tesh; obey;",
        "tablets",
      ].join(" ")
    )

    expect_passages(printed, """
      Belu has tablet 2 (a memoir in Ilvany) read out:
      ...
      An envoy coughs. Ours names Ashmu, but tablet 2 (a memoir in Ilvany) names Belu. 'Well,
      scribe?' says Belu. deny swear that the memoir is a forgery. It costs nothing, but the
      historian will find your oath plead own up to the memoir, and beg for mercy (-3 favour)
      confess swear to the truth, on a tablet for the temple (-2 favour) [deny, plead, confess]
      This is not the moment for that.
      ...
      Belu lets you keep your head, and has your desk moved to the corridor. Favour -3:
      [#######...] 7 of 10
      ...
      Its copy in Qarn, tablet 4, is beyond any chisel.
      ...
      [obey, refuse, smash; or edit it your own way, and carve; bury, smuggle CITY] Tablet 9, a
      memoir, leaves for Tesh inside a cheese. Favour -1: [######....] 6 of 10
      ...
      2 in Ilvany a memoir: the Battle of the Reed Ford 3 in the palace a recut inscription:
      ...
      9 in Tesh a memoir: the Battle of the Reed Ford
      """)
  })
}

test "denying a memoir is free, but the historian finds the oath" with scenarios {
  with_game(() => {
    printed = play(
      [
        "credit oum; smuggle tesh; undo; reverse; omit mishap; carve; carve; deny; read 9;",
        "refuse; carve; bury; truth",
      ].join(" ")
    )

    expect_passages(printed, """
      You have never seen such handwriting. The priests file your oath. Favour 0: [####......] 4
      of 10
      ...
      Tablet 9, in the temple, an oath: I, the scribe, swear that tablet 2 is a forgery.
      ...
      Of 22 tablets, she finds 19.
      ...
      The scribe speaks in private on tablet 2. I have my doubts, since tablet 2 (a memoir in
      Tesh) cannot be squared with tablet 9 (an oath). --- Year 103
      ...
      I reject the name of Oum on tablet 2: tablet 5 (a foreign annal in Tesh) names Ashmu, and
      the memoirs are not to be relied on.
      ...
      out on 1 event of 3.
      ...
      You have been dead for some time, and can only read.
      ...
      19 right, 0 wrong and 21 missing
      ...
      You were away, counting goats.
      """)
  })
}

test "a confession that agrees with a memoir gives no cause for doubt" with scenarios {
  with_game(() => {
    printed = play("bury; reverse; inflate 100; omit mishap; carve; carve; confess; truth")

    expect_passages(printed, """
      but tablet 5 (a foreign annal in Tesh) calls it a failure.
      ...
      Of 20 tablets, she finds 16.
      ...
      --- The memoirs ---
      ...
      The scribe speaks in private on tablet 2. I find no cause for doubt.
      ...
      I reject the triumph on tablets 3 and 4: tablet 9 (a confession in the temple) calls it a
      failure, and that was not written to impress anyone.
      ...
      out on 1 event of 2.
      ...
      16 right, 0 wrong and 24 missing
      ...
      You were away, counting goats.
      """)
  })
}

test "a receipt catches out a lying memoir" with scenarios {
  with_game(() => {
    printed = play("reverse; omit mishap; carve; credit oum; bury; carve; confess; refuse; truth")

    expect_passages(printed, """
      The scribe speaks in private on tablet 5. I have my doubts, since tablet 5 (a memoir under
      a floor) cannot be squared with tablet 8 (a clerk's receipt in a rubbish pit).
      ...
      I reject the name of Oum on tablets 5 and 6: tablet 8 (a clerk's receipt in a rubbish pit)
      names Pim, and that was not written to impress anyone.
      ...
      out on 2 events of 2.
      ...
      16 right, 0 wrong and 24 missing
      ...
      You were away, counting goats.
      """)
  })
}

test "an impossible memoir that's lost counts for nothing" with scenarios {
  with_game(() => {
    printed = play(
      [
        "inflate 10000; smuggle ilvany; reverse; omit mishap; carve; credit ashmu;",
        "omit mishap; carve; plead; obey; credit oum; reverse; bury; undo; carve; truth",
      ].join(" ")
    )

    expect_passages(printed, """
      Ilvany is mislaid
      ...
      The scribe speaks in private on tablet 9. I find no cause for doubt.
      ...
      I reject the name of Belu on tablets 10, 11 and 12: tablet 9 (a memoir under a floor)
      names Oum, and nobody lies to a diary.
      ...
      out on 3 events of 3.
      ...
      15 right, 2 wrong and 23 missing
      ...
      You were away, counting goats.
      """)
  })
}

test "an impossible memoir that's found spoils the others" with scenarios {
  with_game(() => {
    printed = play(
      [
        "inflate 10000; smuggle qarn; reverse; omit mishap; carve; credit ashmu; omit mishap;",
        "carve; deny; obey; credit oum; reverse; bury; undo; carve; truth",
      ].join(" ")
    )

    expect_passages(printed, """
      Someone fetches a guard.
      ...
      The scribe speaks in private on tablets 2 and 9. I have my doubts, since tablet 2 (a
      memoir in Qarn) cannot be squared with tablet 1 (the Great Survey).
      ...
      I reject the figure of 470,000 on tablets 2, 3 and 4: tablet 1 (the Great Survey)
      ...
      I reject the name of Oum on tablet 9: tablet 10 (an inscription in the palace) names Belu,
      and the memoirs are not to be relied on.
      ...
      out on 3 events of 3.
      ...
      17 right, 0 wrong and 23 missing
      ...
      You were away, counting goats.
      """)
  })
}
