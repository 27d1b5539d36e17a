// Runs the real program on a simulated machine. The games that use these helpers are in games/,
// with a file for each subject.
import server/scenarios { run_command }
import ./people { King, Person }
import ./player { Plan, Secret }
import ./printouts { flat }

pub fn with_game(scene: fn()) { scenarios.run(main, autostart: false, scene) }

// Plays a game by commands that are separated by "; ". Returns what it printed, as one long line.
pub fn play(typed: Str, seed: Int = 1) -> Text {
  run = run_command("--seed {seed}", input: typed.replace("; ", "\n"))
  expect run.exit_code == 0 and run.stderr == ""
  flat(run.stdout)
}

// Two ways to get through a reign. In game 1, the boasts lead to a question, and then an order.
pub const two_boasts = "reverse; omit mishap; carve; credit ashmu; omit mishap; carve"
pub const two_reversals = "reverse; omit mishap; carve; reverse; omit mishap; carve"

test "quitting, or the end of the input, ends the game" with scenarios {
  with_game(() => {
    expect play(each("quit; carve", "")).ends_with("go to look at the river.")
    expect run_command("--seed x").exit_code == 2
  })
}

table Move | typed: Str {
  carve    | "carve"
  flatter  | "omit mishap; credit oum; carve"
  reverse  | "reverse"
  inflate  | "inflate 999,999"
  omit     | "omit name"
  blank    | "omit all"
  blame    | "blame nintu"
  truth    | "truth"
  undo     | "undo"
  bury     | "bury"
  smuggle  | "smuggle qarn"
  strike   | "strike ashmu"
  obey     | "obey"
  refuse   | "refuse"
  smash    | "smash"
  deny     | "deny"
  plead    | "plead"
  confess  | "confess"
  browse   | "tablets; people; help; look; read 2; read 4; read 7"
}

// The first three reigns of a game that the scribe survives.
const long_service = [
  "reverse; inflate 1000; carve; credit ashmu; inflate 10000; carve",
  "deny; obey; reverse; inflate; carve; reverse; inflate 1000; carve",
  "obey; obey; reverse; inflate; carve; reverse; inflate 1000; carve",
]

type Reigns = Int where 1 <= it <= 3

test "whatever is typed, lines fit the page and the copy in Qarn reads the same" (
  reigns: Reigns,
  moves: List<Move>,
) with scenarios {
  // `truth` ends a game that has reached the historian, so the copy is read after every move.
  typed = long_service[..reigns].join("; ")
    + "; read 3"
    + moves.map(move => "; {move.typed}; read 3").join("")
  with_game(() => {
    run = run_command("--seed 1", input: typed.replace("; ", "\n"))
    expect run.exit_code == 0 and run.stderr == ""
    expect run.stdout.lines().all(line => line.size < 80)
    readings = run.stdout.split_text("Tablet 3, in Qarn").list()[1..].map(rest => rest.cut('[').0)
    expect readings.size > 0 and readings.all(reading => reading == readings[0])
  })
}

type Caution = Int where 0 <= it <= 10

test "in any game, every screen agrees with the player's own ledger" (
  seed: Int,
  first: Plan,
  rest: List<Plan>,
  caution: Caution,
) with scenarios {
  with_game(() => { _ = player.play(seed, rest + [first], caution) })
}

const varied_plans: List<Plan> = [
  Plan { strokes: [:change(:reverse), :change(:inflate(100_000))], reply: :obey, answer: :confess },
  Plan { strokes: [:change(:credit(:korrag))], reply: :smash, answer: :plead },
  Plan { strokes: [:omit_all, :undo, :change(:credit(:ezzo))], reply: none, answer: :deny },
  Plan { strokes: [:truth, :change(:omit(:mishap))], reply: :obey, answer: :confess },
  Plan {
    strokes: [:change(:credit(:nintu)), :change(:inflate(999))],
    reply: :refuse,
    answer: :plead,
  },
]

// Generated games may all end early, so these make sure that the ledger is tried on long ones.
test "the ledger agrees through all five reigns, with every kind of tablet" with scenarios {
  with_game(() => {
    games = List.filled_by(20, seed => player.play(seed, varied_plans, caution: seed % 7))
    retired = games.filter(game => game.favour > 0).flat_map(game => game.ledger)
    expect retired.any(tablet => tablet.place == :smashed)
    expect retired.any(tablet => tablet.place == :temple)
    for king in King.all[1..] {
      expect retired.any(tablet => tablet.colophon()?.recut_under == king)
    }

    expect games.any(game => game.favour == 0)
  })
}

const varied_secrets: List<Secret> = [
  Secret { strokes: [:truth], hideout: :abroad(:tesh) },
  Secret { strokes: [:change(:credit(:oum))], hideout: :abroad(:qarn) },
  Secret { strokes: [:omit_all], hideout: :floor },
  Secret { strokes: [:truth, :change(:inflate(100_000))], hideout: :abroad(:ilvany) },
  Secret { strokes: [], hideout: :floor },
]

test "the ledger agrees through all five reigns, with memoirs and oaths" with scenarios {
  with_game(() => {
    games = List.filled_by(20, seed => {
      plans = List.filled_by(varied_plans.size, index => {
        Plan { ..varied_plans[index], secret: varied_secrets[(index + seed) % varied_secrets.size] }
      })

      player.play(seed, plans, caution: 3 + seed % 4)
    })

    retired = games.filter(game => game.favour > 0).map(game => game.ledger)
    expect retired.any(ledger => ledger.count(tablet => tablet.is_memoir()) >= 3)
    expect retired.any(ledger => ledger.any(tablet => tablet.place == :floor))
    expect retired.any(ledger => ledger.any(tablet => tablet.writing is :oath(_)))
  })
}

const only_a_name = Plan {
  strokes: [
    :change(:credit(:pim)),
    :change(:omit(:outcome)),
    :change(:omit(:number)),
    :change(:omit(:mishap)),
  ],
  reply: :refuse,
  answer: :plead,
  to_strike: [:pim],
}

test "the ledger agrees through all five reigns, with strikes" with scenarios {
  with_game(() => {
    games = List.filled_by(20, seed => {
      plans = List.filled_by(varied_plans.size, index => {
        Plan {
          ..varied_plans[index],
          secret: if index == seed % 7 { varied_secrets[index] } else { none },
          to_strike: [Person.all[(index + seed) % Person.all.size], :pim],
        }
      })

      player.play(seed, [only_a_name] + plans, caution: seed % 6)
    })

    retired = games.filter(game => game.favour > 0)
    expect retired.any(game => game.struck.size >= 3)
    expect retired.any(game => game.struck.any(numbers => numbers.size >= 2))
    expect retired.any(game => {
      game.struck.any(numbers => numbers.any(number => game.ledger[number - 1].place == :smashed))
    })
  })
}
