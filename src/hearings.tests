import ./samples { hunt, inscribed, memoir, parade, qarn_annal, reporting, retreat, survey }

const annal = qarn_annal(4, retreat)
const absurd = Account { ..parade, count: 60_001 }
const sent = inscribed(3, parade, :abroad(:tesh))

const smuggled = memoir(5, retreat, :abroad(:tesh))

const recut = reporting(
  2,
  :palace,
  :inscription(Colophon { cut_under: :ashmu, recut_under: :belu }),
  Account { ..parade, doer: :belu },
)

fn offence(king: King, shelf: [Tablet]) -> Offence? { convene(king, shelf, [])?.offence }

test offence {
  :belu, [inscribed(2, parade), sent]                         => none
  :belu, [inscribed(2, parade), sent, annal]                  => :differs_from_annal
  :belu, [inscribed(2, Account { ..parade, doer: none, outcome: none, count: none }), annal] => none
  :belu, [inscribed(2, hunt), annal]                          => none
  :belu, [sent, annal]                                        => none
  :belu, [survey, inscribed(2, absurd)]                       => none
  :nintu, [survey, inscribed(2, absurd)]                      => :miscount
  :nintu, [inscribed(2, Account { ..retreat, doer: :nintu })] => :slur
  :korrag, [recut, sent, annal]                               => :differs_from_copy
  :korrag, [recut, sent, annal, smuggled]                     => :differs_from_memoir
  :belu, [inscribed(2, retreat), smuggled]                    => none
  :belu, [sent, smuggled]                                     => none
}

expect convene(:korrag, [recut, sent], [:ford]) is none
expect convene(:korrag, [recut, smuggled], [:ford]) is none

fn rulings(king: King, shelf: [Tablet]) -> List<Ruling> {
  hearing = convene(king, shelf, []) else return []
  Answer.all.map(answer => hearing.ruling_on(answer))
}

test rulings {
  :belu, [inscribed(2, parade), annal]         => [:vindicated, :insulted, :confessed]
  :belu, [survey, inscribed(2, absurd), annal] => [:caught, :insulted, :confessed]
  :korrag, [inscribed(2, parade), annal]       => [:vindicated, :doubted, :confessed]
  :korrag, [recut, annal]                      => [:caught, :excused, :confessed]
  :belu, [inscribed(2, parade), smuggled]      => [:forsworn, :spared, :confessed]
  :korrag, [recut, smuggled]                   => [:forsworn, :spared, :confessed]
  :ezzo, [recut, sent]                         => [:caught, :insulted, :confessed]
}

test "he asks about the gravest offence, and the latest of two equal ones" {
  slur = Account { ..hunt, doer: :nintu, outcome: :failure }
  shelf = [survey, inscribed(2, parade), annal, inscribed(5, slur)]
  expect convene(:nintu, shelf, [])?.tablet.number == 5
  expect convene(:nintu, shelf, [:lion])?.tablet.number == 2
  expect convene(:nintu, [recut, sent, inscribed(5, slur)], [])?.tablet.number == 2
  expect convene(
    :nintu,
    shelf + [inscribed(6, Account { ..slur, story: :tower })],
    [],
  )?.tablet.number == 6
}

test "a plea blames the king who last had the tablet cut" {
  source = tablets.Source.inscription(Colophon { cut_under: :ashmu, recut_under: :korrag })
  expect rulings(:ezzo, [reporting(2, :palace, source, parade), annal])
    == [:caught, :excused, :confessed]
}

test "he cites the first memoir that differs, even if a copy differs too" {
  agreeing = memoir(4, Account { ..parade, doer: :belu }, :abroad(:qarn))
  shelf = [recut, sent, agreeing, smuggled, memoir(6, parade, :abroad(:qarn))]
  expect convene(:korrag, shelf, [])?.cited_memoir() == smuggled
}

test "a memoir is graver than a later copy, and of two memoirs he asks about the later tablet" {
  other_hunt = Account { ..hunt, doer: :pim }
  shelf = [
    inscribed(2, parade),
    smuggled,
    inscribed(6, hunt),
    inscribed(7, other_hunt, :abroad(:tesh)),
  ]
  expect convene(:korrag, shelf, [])?.tablet.number == 2
  expect convene(:korrag, shelf + [memoir(8, other_hunt, :abroad(:qarn))], [])?.tablet.number == 6
}
