// Whole games, in which the player holds every screen to a ledger of the tablets.
import server/scenarios
import ../main { with_game }
import ../people { King, Person }
import ../player { Plan, Secret }

type Caution = Int where 0 <= it <= 10

const varied_plans: List<Plan> = [
  Plan { strokes: [:change(:reverse), :change(:inflate(100_000))], reply: :obey, answer: :confess },
  Plan { strokes: [:change(:credit(:korrag))], reply: :smash, answer: :plead },
  Plan { strokes: [:omit_all, :undo, :change(:credit(:ezzo))], reply: none, answer: :deny },
  Plan { strokes: [:truth, :change(:omit(:mishap))], reply: :obey, answer: :confess },
  Plan {
    strokes: [:change(:credit(:nintu)), :change(:inflate(999))],
    reply: :refuse,
    answer: :plead,
  },
]

const varied_secrets: List<Secret> = [
  Secret { strokes: [:truth], hideout: :abroad(:tesh) },
  Secret { strokes: [:change(:credit(:oum))], hideout: :abroad(:qarn) },
  Secret { strokes: [:omit_all], hideout: :floor },
  Secret { strokes: [:truth, :change(:inflate(100_000))], hideout: :abroad(:ilvany) },
  Secret { strokes: [], hideout: :floor },
]

const only_a_name = Plan {
  strokes: [
    :change(:credit(:pim)),
    :change(:omit(:outcome)),
    :change(:omit(:number)),
    :change(:omit(:mishap)),
  ],
  reply: :refuse,
  answer: :plead,
  to_strike: [:pim],
}

// The varied plans, each with the memoir and the names to strike that are given for its index.
fn varied_plans_with(secret: fn(Int) -> Secret?, to_strike: fn(Int) -> List<Person>) -> List<Plan> {
  List.filled_by(varied_plans.size, index => {
    Plan { ..varied_plans[index], secret: secret(index), to_strike: to_strike(index) }
  })
}

test "in any game, every screen agrees with the player's own ledger" (
  seed: Int,
  first: Plan,
  rest: List<Plan>,
  caution: Caution,
) with scenarios {
  with_game(() => { _ = player.play(seed, rest + [first], caution) })
}

// Generated games may all end early, so these make sure that the ledger is tried on long ones.
test "the ledger agrees through all five reigns, with every kind of tablet" with scenarios {
  with_game(() => {
    games = List.filled_by(20, seed => player.play(seed, varied_plans, caution: seed % 7))
    retired = games.filter(game => game.favour > 0).flat_map(game => game.ledger)
    expect retired.any(tablet => tablet.place == :smashed)
    expect retired.any(tablet => tablet.place == :temple)
    for king in King.all[1..] {
      expect retired.any(tablet => tablet.colophon()?.recut_under == king)
    }

    expect games.any(game => game.favour == 0)
  })
}

test "the ledger agrees through all five reigns, with memoirs and oaths" with scenarios {
  with_game(() => {
    games = List.filled_by(20, seed => {
      plans = varied_plans_with(
        secret: index => varied_secrets[(index + seed) % varied_secrets.size],
        to_strike: _ => [],
      )

      player.play(seed, plans, caution: 3 + seed % 4)
    })

    retired = games.filter(game => game.favour > 0).map(game => game.ledger)
    expect retired.any(ledger => ledger.count(tablet => tablet.is_memoir()) >= 3)
    expect retired.any(ledger => ledger.any(tablet => tablet.place == :floor))
    expect retired.any(ledger => ledger.any(tablet => tablet.writing is :oath(_)))
  })
}

test "the ledger agrees through all five reigns, with strikes" with scenarios {
  with_game(() => {
    games = List.filled_by(20, seed => {
      plans = varied_plans_with(
        secret: index => if index == seed % 7 { varied_secrets[index] } else { none },
        to_strike: index => [Person.all[(index + seed) % Person.all.size], :pim],
      )

      player.play(seed, [only_a_name] + plans, caution: seed % 6)
    })

    retired = games.filter(game => game.favour > 0)
    expect retired.any(game => game.struck.size >= 3)
    expect retired.any(game => game.struck.any(numbers => numbers.size >= 2))
    expect retired.any(game => {
      game.struck.any(numbers => numbers.any(number => game.ledger[number - 1].place == :smashed))
    })
  })
}
