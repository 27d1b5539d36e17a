// Striking out a name, and what the historian makes of it.
import server/scenarios
import ../main { play, two_boasts, two_reversals, with_game }
import ../printouts { expect_passages }

test "a strike recuts the tablet, and leaves the draft as it was" with scenarios {
  with_game(() => {
    printed = play(
      [
        "{two_reversals}; obey; credit Korrag; omit mishap; carve; inflate 3; strike Korrag;",
        "tablets; read 6; look",
      ].join(" "),
      seed: 35,
    )

    expect_passages(printed, """
      You chisel the name of Korrag off tablet 6. Favour -1: [########..] 8 of 10 In the year 119
      of the City, Nintu the Exact,
      ...
      name: Nintu; outcome: triumph; number: 1,023; mishap: told The chamberlain expects -3 favour
      (another's triumph -2, the mishap -1). [omit PART, inflate, reverse, credit NAME, undo,
      carve; bury, smuggle CITY]
      ...
      6 in the palace a recut inscription: the Feast of Perpetual Peace
      ...
      Tablet 6, in the palace, a recut inscription: In the year 114 of the City, one whose name is
      not for clay sat down to make peace with eight chieftains, and was at war with them all by
      the soup. Thus says King Belu. Whoever alters these words, may he be compared with his
      father. It shows the marks of recutting under Belu.
      ...
      name: Nintu; outcome: triumph; number: 1,023; mishap: told
      """)
  })
}

test "one strike takes a name off two tablets, and keeps their closing formula" with scenarios {
  with_game(() => {
    printed = play(
      [
        "{two_reversals}; obey; credit Pim; omit mishap; carve; credit Pim; omit mishap; carve;",
        "strike Pim; plead; obey; obey; STRIKE pim; read 6; read 8",
      ].join(" "),
      seed: 35,
    )

    expect_passages(printed, """
      [deny, plead, confess] This is not the moment for that. [deny, plead, confess]
      ...
      You chisel the name of Pim off tablets 6 and 8. Favour -1: [######....] 6 of 10
      ...
      Tablet 6, in the palace, a recut inscription: In the year 114 of the City, one whose name
      ...
      It shows the marks of recutting under Korrag.
      ...
      Tablet 8, in the palace, a recut inscription: In the year 119 of the City, one whose name is
      not for clay dug a canal with three hundred and forty-one laborers, and made the desert
      bring forth cucumbers. Thus says King Belu. Whoever alters these words, may he be compared
      with his father. It shows the marks of recutting under Korrag.
      """)
  })
}

test "a tablet that had only the name is smashed, and isn't struck twice" with scenarios {
  with_game(() => {
    printed = play(
      [
        "reverse; omit mishap; carve; omit outcome; omit number; omit mishap; carve; strike Pim;",
        "tablets; read 5; strike Pim",
      ].join(" "),
      seed: 25,
    )

    expect_passages(printed, """
      You chisel the name of Pim off tablet 5. Favour -1: [######....] 6 of 10
      ...
      5 in pieces an inscription: the Great Lion Hunt
      ...
      Tablet 5, in pieces, an inscription. Nobody will read it again.
      ...
      You find nothing to strike. [
      """)
  })
}

test "a strike reaches the palace's inscription, and not its copy or a smuggled memoir"
    with scenarios {
  with_game(() => {
    printed = play(
      [
        "credit Pim; reverse; omit mishap; smuggle tesh; carve; strike Pim; read 2; read 3; read 4;",
        "strike Pim",
      ].join(" "),
      seed: 35,
    )

    expect_passages(printed, """
      You chisel the name of Pim off tablet 3.
      ...
      a memoir: Year 103. What I did not tell the king. Pim went out
      ...
      a recut inscription: In the year 103 of the City, one whose name is not for clay
      ...
      a copy: In the year 103 of the City, Pim the Cook
      ...
      You find nothing to strike. [
      """)
  })
}

test "a name that's only on a copy, a memoir or a confession can't be struck" with scenarios {
  with_game(() => {
    printed = play("bury; {two_boasts}; confess; obey; strike Ashmu; strike Ashmu; read 4; read 2")
    expect_passages(printed, """
      You chisel the name of Ashmu off tablet 6.
      ...
      You find nothing to strike. [
      ...
      a copy: In the year 103 of the City, Ashmu the Immense
      ...
      What I did not tell the king. Ashmu went out
      """)
  })
}

test "each refusal of a strike has its own words" with scenarios {
  with_game(() => {
    printed = play(
      [
        "strike; strike me; strike Pim Oum; strike Ashmu; strike Ezzo; {two_reversals};",
        "strike Belu; obey; strike Belu; strike Oum",
      ].join(" "),
      seed: 35,
    )

    expect printed.count("] Strike whom? `people` lists them. [") == 3
    expect_passages(printed, """
      Not while the king can hear the chisel. [
      ...
      You find nothing to strike. [
      ...
      Favour +1: [#######...] 7 of 10
      ...
      This is not the moment for that. [obey,
      ...
      Not while the king can hear the chisel. [
      ...
      You find nothing to strike. [
      """)
  })
}

test "a strike can't take the last of the scribe's favour" with scenarios {
  with_game(() => {
    printed = play(
      [
        "omit mishap; carve; reverse; omit mishap; carve; obey; credit Korrag; omit mishap; carve;",
        "strike Oum; strike Korrag; tablets",
      ].join(" "),
      seed: 11,
    )

    expect_passages(printed, """
      You find nothing to strike. [
      ...
      You cannot afford the bribe. [
      ...
      7 in the palace an inscription: the Feast of Perpetual Peace
      """)
  })
}

test "a strike out of its place is refused first for not naming anyone" with scenarios {
  with_game(() => {
    scene = each(two_boasts, "{two_boasts}; deny", "carve; carve")
    expect play("{scene}; strike me").contains("] Strike whom? `people` lists them. [")
  })
}

test "help explains strikes" with scenarios {
  with_game(() => {
    expect play("help").contains(each("strike NAME chisel that name", "counts as recut"))
  })
}

test "the historian sees the chisel marks of a strike, and not the name" with scenarios {
  with_game(() => {
    printed = play(
      [
        "reverse; omit mishap; carve; credit Oum; reverse; omit mishap; carve;",
        "plead; obey; {two_reversals};",
        "obey; obey; credit Korrag; omit mishap; carve; reverse; omit mishap; carve;",
        "obey; obey; credit Nintu; omit mishap; carve; credit Oum; reverse; omit mishap; carve;",
        "plead; obey; obey; strike Oum; credit Ezzo; omit mishap; carve; reverse; omit mishap;",
        "carve; strike Oum; read 19; truth",
      ].join(" "),
      seed: 2,
    )

    expect not printed.contains("I reject the name of Oum")
    expect_passages(printed, """
      You chisel the name of Oum off tablet 19. Favour -1: [#########.] 9 of 10
      ...
      I reject the triumph on tablet 19: tablet 20 (a foreign annal in Qarn) calls it a failure,
      and I know a chisel mark when I see one.
      ...
      You have been dead for some time, and can only read.
      ...
      Thus says King Nintu. Whoever alters these words, may he be audited. It shows the marks of
      recutting under Ezzo.
      ...
      20 right, 9 wrong and 11 missing
      ...
      Partly true and partly not, it will keep professors in work.
      """)
  })
}
