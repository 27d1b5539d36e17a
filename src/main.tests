// Runs the real program on a simulated machine. The games that use these helpers are in games/,
// with a file for each subject.
import server/scenarios { run_command }
import ./accounts { Edit, Part }
import ./people { King, Person }
import ./player { Plan, Secret, Stroke }
import ./printouts { expect_passages, flat }

pub fn with_game(scene: fn()) { scenarios.run(main, autostart: false, scene) }

// Plays a game by commands that are separated by "; ". Returns what it printed, as one long line.
pub fn play(typed: Str, seed: Int = 1) -> Text {
  run = run_command("--seed {seed}", input: typed.replace("; ", "\n"))
  expect run.exit_code == 0 and run.stderr == ""
  flat(run.stdout)
}

// Two ways to get through a reign. In game 1, the boasts lead to a question, and then an order.
pub const two_boasts = "reverse; omit mishap; carve; credit ashmu; omit mishap; carve"
pub const two_reversals = "reverse; omit mishap; carve; reverse; omit mishap; carve"

test "the retreat becomes a parade" with scenarios {
  with_game(() => {
    printed = play("reverse; omit mishap; credit pim; carve")
    expect printed.contains("What happened: Ashmu went out to the Reed Ford")
    expect printed.contains("Pim the Cook, Terror of Onions, went out to the Reed Ford")
    expect printed.contains("came home in a great parade. Thus says King Ashmu.")
    expect printed.contains("Year 108")
  })
}

test "a mistake is explained, and the game goes on" with scenarios {
  with_game(() => {
    expect play("dance; carve").contains("not a thing that scribes do")
    expect play("omit number; inflate").contains("already left out")
    expect play("inflate 9000000000000000000").contains("no sign for a number that large")
    expect play("credit ezzo").contains("never heard of anyone")
    expect run_command("", input: [0xff, 0, '\n']).stdout.contains("not a thing that scribes do")
  })
}

test "quitting, or the end of the input, ends the game" with scenarios {
  with_game(() => {
    expect play(each("quit; carve", "")).ends_with("go to look at the river.")
    expect run_command("--seed x").exit_code == 2
  })
}

test "what was carved can be listed and read" with scenarios {
  with_game(() => {
    printed = play("credit oum; carve; tablets; read 1; read 3; read 0")
    expect printed.contains("2 in the palace an inscription: the Battle of the Reed Ford")
    expect printed.contains("There are 800 boats on both rivers.")
    expect printed.contains("a copy: In the year 103 of the City, Oum, whose ways are mysterious")
    expect printed.contains("You have no such tablet.")
  })
}

test "the heir bases his claim on his father's tablet" with scenarios {
  with_game(() => {
    printed = play("reverse; omit mishap; carve; omit all; carve")
    expect printed.contains("Belu has tablet 2 (an inscription in the palace) read out")
    expect printed.contains("The blood of Ashmu is in my veins")
  })
}

test "an heir makes do with a failure, a nameless triumph or no tablet at all" with scenarios {
  with_game(() => {
    expect play("omit mishap; carve; omit all; carve").contains("Nowhere does that say")
    expect play("reverse; omit name; carve; omit all; carve").contains("That someone, I have just")
    expect play("omit all; carve; omit all; carve", seed: 4).contains("crowned on merit")
  })
}

test "an order can be obeyed, refused, dodged or met in the scribe's own way" with scenarios {
  with_game(() => {
    obeyed = play("{two_boasts}; deny; obey; read 2; read 3")
    expect obeyed.contains("a recut inscription: In the year 103 of the City, Belu the Also")
    expect obeyed.contains("a copy: In the year 103 of the City, Ashmu the Immense")
    expect play("{two_boasts}; deny; refuse").contains("so are the mines. Favour -2")
    expect play("{two_boasts}; deny; smash; read 2").contains("Nobody will read it again.")
    expect play("{two_boasts}; deny; truth; reverse; credit belu").contains("This meets the order")
    expect play("{two_boasts}; deny; omit all").contains("does not meet the order: -1 favour.")
    expect play("obey").contains("This is not the moment")
  })
}

test "a tablet that's recut against an order isn't said to have been left alone" with scenarios {
  with_game(() => {
    printed = play("{two_boasts}; deny; credit pim; carve; read 2")
    expect printed.contains("a recut inscription: In the year 103 of the City, Pim the Cook")
    expect printed.contains("Favour -2") and not printed.contains("the clay is very hard")
  })
}

test "the heir asks about a tablet that an envoy contradicts" with scenarios {
  with_game(() => {
    asked = "Ours calls it a triumph, but tablet 4 (a foreign annal in Tesh) calls it a failure."
    expect play("{two_boasts}; carve").contains(asked)
    expect play("{two_boasts}; carve").contains("This is not the moment")
    expect play("{two_boasts}; deny").contains("shown the moat. Favour +1")
    expect play("{two_boasts}; plead").contains("flesh and blood.' Favour -3")
    expect play("{two_boasts}; confess; read 8").contains(
      [
        "I, the scribe, swear to this of the year 103. Ashmu went out to the Reed Ford against 47",
        "spearmen, and fled from them, and did not stop until the city gate. The royal chariot",
      ].join(" ")
    )
  })
}

test "the hint for a missing part is `truth` if the tablet lacks it, and otherwise `undo`"
    with scenarios {
  with_game(() => {
    printed = play(
      [
        "reverse; omit mishap; carve; omit number; inflate; carve; deny; inflate; omit number;",
        "omit outcome; reverse; undo; reverse; truth; inflate",
      ].join(" ")
    )

    expect_passages(printed, """
      That part is already left out. `undo` starts again. [omit PART,
      ...
      That part is already left out. `truth` starts again from what happened. [obey,
      ...
      That part is already left out. `truth` starts again from what happened. [obey,
      ...
      That part is already left out. `undo` starts again. [obey,
      ...
      name: Pim; outcome: failure; number: -; mishap: told
      ...
      name: Pim; outcome: triumph; number: 20; mishap: told
      """)
  })
}

test "`inflate 2,5` is refused as `inflate 2.5` is, and so is any other misplaced comma"
    with scenarios {
  with_game(() => {
    number = each("2.5", "2,5", ",5", "5,", "10,00", "1000,000", "0,005", "1,,000")
    expect_passages(play("inflate {number}; inflate 2,500; undo; inflate 1,000,000"), """
      smuggle CITY] Inflate by a whole number, 2 or more,
      ...
      number: 117,500;
      ...
      number: 47,000,000;
      """)
  })
}

table Move | typed: Str {
  carve    | "carve"
  flatter  | "omit mishap; credit oum; carve"
  reverse  | "reverse"
  inflate  | "inflate 999,999"
  omit     | "omit name"
  blank    | "omit all"
  blame    | "blame nintu"
  truth    | "truth"
  undo     | "undo"
  bury     | "bury"
  smuggle  | "smuggle qarn"
  strike   | "strike ashmu"
  obey     | "obey"
  refuse   | "refuse"
  smash    | "smash"
  deny     | "deny"
  plead    | "plead"
  confess  | "confess"
  browse   | "tablets; people; help; look; read 2; read 4; read 7"
}

// The first three reigns of a game that the scribe survives.
const long_service = [
  "reverse; inflate 1000; carve; credit ashmu; inflate 10000; carve",
  "deny; obey; reverse; inflate; carve; reverse; inflate 1000; carve",
  "obey; obey; reverse; inflate; carve; reverse; inflate 1000; carve",
]

type Reigns = Int where 1 <= it <= 3

test "whatever is typed, lines fit the page and the copy in Qarn reads the same" (
  reigns: Reigns,
  moves: List<Move>,
) with scenarios {
  // `truth` ends a game that has reached the historian, so the copy is read after every move.
  typed = long_service[..reigns].join("; ")
    + "; read 3"
    + moves.map(move => "; {move.typed}; read 3").join("")
  with_game(() => {
    run = run_command("--seed 1", input: typed.replace("; ", "\n"))
    expect run.exit_code == 0 and run.stderr == ""
    expect run.stdout.lines().all(line => line.size < 80)
    readings = run.stdout.split_text("Tablet 3, in Qarn").list()[1..].map(rest => rest.cut('[').0)
    expect readings.size > 0 and readings.all(reading => reading == readings[0])
  })
}

type Caution = Int where 0 <= it <= 10

test "in any game, every screen agrees with the player's own ledger" (
  seed: Int,
  first: Plan,
  rest: List<Plan>,
  caution: Caution,
) with scenarios {
  with_game(() => { _ = player.play(seed, rest + [first], caution) })
}

const varied_plans: List<Plan> = [
  Plan { strokes: [:change(:reverse), :change(:inflate(100_000))], reply: :obey, answer: :confess },
  Plan { strokes: [:change(:credit(:korrag))], reply: :smash, answer: :plead },
  Plan { strokes: [:omit_all, :undo, :change(:credit(:ezzo))], reply: none, answer: :deny },
  Plan { strokes: [:truth, :change(:omit(:mishap))], reply: :obey, answer: :confess },
  Plan {
    strokes: [:change(:credit(:nintu)), :change(:inflate(999))],
    reply: :refuse,
    answer: :plead,
  },
]

// Generated games may all end early, so these make sure that the ledger is tried on long ones.
test "the ledger agrees through all five reigns, with every kind of tablet" with scenarios {
  with_game(() => {
    games = List.filled_by(20, seed => player.play(seed, varied_plans, caution: seed % 7))
    retired = games.filter(game => game.favour > 0).flat_map(game => game.ledger)
    expect retired.any(tablet => tablet.place == :smashed)
    expect retired.any(tablet => tablet.place == :temple)
    for king in King.all[1..] {
      expect retired.any(tablet => tablet.colophon()?.recut_under == king)
    }

    expect games.any(game => game.favour == 0)
  })
}

const varied_secrets: List<Secret> = [
  Secret { strokes: [:truth], hideout: :abroad(:tesh) },
  Secret { strokes: [:change(:credit(:oum))], hideout: :abroad(:qarn) },
  Secret { strokes: [:omit_all], hideout: :floor },
  Secret { strokes: [:truth, :change(:inflate(100_000))], hideout: :abroad(:ilvany) },
  Secret { strokes: [], hideout: :floor },
]

test "the ledger agrees through all five reigns, with memoirs and oaths" with scenarios {
  with_game(() => {
    games = List.filled_by(20, seed => {
      plans = List.filled_by(varied_plans.size, index => {
        Plan { ..varied_plans[index], secret: varied_secrets[(index + seed) % varied_secrets.size] }
      })

      player.play(seed, plans, caution: 3 + seed % 4)
    })

    retired = games.filter(game => game.favour > 0).map(game => game.ledger)
    expect retired.any(ledger => ledger.count(tablet => tablet.is_memoir()) >= 3)
    expect retired.any(ledger => ledger.any(tablet => tablet.place == :floor))
    expect retired.any(ledger => ledger.any(tablet => tablet.writing is :oath(_)))
  })
}

const only_a_name = Plan {
  strokes: [
    :change(:credit(:pim)),
    :change(:omit(:outcome)),
    :change(:omit(:number)),
    :change(:omit(:mishap)),
  ],
  reply: :refuse,
  answer: :plead,
  to_strike: [:pim],
}

test "the ledger agrees through all five reigns, with strikes" with scenarios {
  with_game(() => {
    games = List.filled_by(20, seed => {
      plans = List.filled_by(varied_plans.size, index => {
        Plan {
          ..varied_plans[index],
          secret: if index == seed % 7 { varied_secrets[index] } else { none },
          to_strike: [Person.all[(index + seed) % Person.all.size], :pim],
        }
      })

      player.play(seed, [only_a_name] + plans, caution: seed % 6)
    })

    retired = games.filter(game => game.favour > 0)
    expect retired.any(game => game.struck.size >= 3)
    expect retired.any(game => game.struck.any(numbers => numbers.size >= 2))
    expect retired.any(game => {
      game.struck.any(numbers => numbers.any(number => game.ledger[number - 1].place == :smashed))
    })
  })
}

test "following the hint brings back any part, whether the draft or the tablet lost it"
    with scenarios {
  (part, change) = each(
    (Part.name, Edit.omit(:name)),
    (Part.outcome, Edit.omit(:outcome)),
    (Part.outcome, Edit.reverse),
    (Part.number, Edit.omit(:number)),
    (Part.number, Edit.inflate(2)),
    (Part.mishap, Edit.omit(:mishap)),
  )

  omit = Stroke.change(:omit(part))
  plan = Plan { strokes: [omit, :change(change), omit], reply: :obey, answer: :confess }
  with_game(() => {
    games = List.filled_by(3, seed => player.play(seed, [plan], caution: 3))
    expect games.any(game => game.hints_followed == ["undo", "truth"])
  })
}
