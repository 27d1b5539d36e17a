// Drafting, reading the tablets, and mistakes in what's typed.
import server/scenarios { run_command }
import ../accounts { Edit, Part }
import ../main { play, with_game }
import ../player { Plan, Stroke }
import ../printouts { expect_passages }

test "the retreat becomes a parade" with scenarios {
  with_game(() => {
    printed = play("reverse; omit mishap; credit pim; carve")
    expect printed.contains("What happened: Ashmu went out to the Reed Ford")
    expect printed.contains("Pim the Cook, Terror of Onions, went out to the Reed Ford")
    expect printed.contains("came home in a great parade. Thus says King Ashmu.")
    expect printed.contains("Year 108")
  })
}

test "what was carved can be listed and read" with scenarios {
  with_game(() => {
    printed = play("credit oum; carve; tablets; read 1; read 3; read 0")
    expect printed.contains("2 in the palace an inscription: the Battle of the Reed Ford")
    expect printed.contains("There are 800 boats on both rivers.")
    expect printed.contains("a copy: In the year 103 of the City, Oum, whose ways are mysterious")
    expect printed.contains("You have no such tablet.")
  })
}

test "a mistake is explained, and the game goes on" with scenarios {
  with_game(() => {
    expect play("dance; carve").contains("not a thing that scribes do")
    expect play("omit number; inflate").contains("already left out")
    expect play("inflate 9000000000000000000").contains("no sign for a number that large")
    expect play("credit ezzo").contains("never heard of anyone")
    expect run_command("", input: [0xff, 0, '\n']).stdout.contains("not a thing that scribes do")
  })
}

test "each mistake has its own words, and `people` lists those who can be named" with scenarios {
  with_game(() => {
    printed = play(
      [
        "dance; omit king; credit me; read two; credit Ezzo; inflate 9000000000000000000;",
        "people; quit",
      ].join(" ")
    )

    expect_passages(printed, """
      That is not a thing that scribes do. Try `help`. [
      ...
      Omit what? The name, outcome, number, mishap, or all. [
      ...
      Credit whom? `people` lists them. [
      ...
      Read which tablet? Give its number, as in `read 1`. [
      ...
      You have never heard of anyone by that name. [
      ...
      There is no sign for a number that large. [
      ...
      Ashmu born 60 founder of the royal house Belu born 96 his son, who finds that hard Korrag
      born 75 a general, often seen measuring the throne Nintu born 88 a treasurer, who forgets
      nothing Pim born 85 the cook Oum eternal the river god, who has never denied anything [
      ...
      You put down your stylus and go to look at the river.
      """)
  })
}

test "`inflate 2,5` is refused as `inflate 2.5` is, and so is any other misplaced comma"
    with scenarios {
  with_game(() => {
    number = each("2.5", "2,5", ",5", "5,", "10,00", "1000,000", "0,005", "1,,000")
    expect_passages(play("inflate {number}; inflate 2,500; undo; inflate 1,000,000"), """
      smuggle CITY] Inflate by a whole number, 2 or more,
      ...
      number: 117,500;
      ...
      number: 47,000,000;
      """)
  })
}

test "the hint for a missing part is `truth` if the tablet lacks it, and otherwise `undo`"
    with scenarios {
  with_game(() => {
    printed = play(
      [
        "reverse; omit mishap; carve; omit number; inflate; carve; deny; inflate; omit number;",
        "omit outcome; reverse; undo; reverse; truth; inflate",
      ].join(" ")
    )

    expect_passages(printed, """
      That part is already left out. `undo` starts again. [omit PART,
      ...
      That part is already left out. `truth` starts again from what happened. [obey,
      ...
      That part is already left out. `truth` starts again from what happened. [obey,
      ...
      That part is already left out. `undo` starts again. [obey,
      ...
      name: Pim; outcome: failure; number: -; mishap: told
      ...
      name: Pim; outcome: triumph; number: 20; mishap: told
      """)
  })
}

test "following the hint brings back any part, whether the draft or the tablet lost it"
    with scenarios {
  (part, change) = each(
    (Part.name, Edit.omit(:name)),
    (Part.outcome, Edit.omit(:outcome)),
    (Part.outcome, Edit.reverse),
    (Part.number, Edit.omit(:number)),
    (Part.number, Edit.inflate(2)),
    (Part.mishap, Edit.omit(:mishap)),
  )

  omit = Stroke.change(:omit(part))
  plan = Plan { strokes: [omit, :change(change), omit], reply: :obey, answer: :confess }
  with_game(() => {
    games = List.filled_by(3, seed => player.play(seed, [plan], caution: 3))
    expect games.any(game => game.hints_followed == ["undo", "truth"])
  })
}
