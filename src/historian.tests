import ./samples {
  belu_epitaph, hunt, inscribed, memoir, oath, parade, qarn_annal, reporting, retreat, survey,
}
import ./tablets { Colophon }

const annal = qarn_annal(5)
const belu_tomb = belu_epitaph(9)

fn belief(shelf: [Tablet]) -> Account { study(shelf).findings[0].believed }

// Each rejection, as the tablet that's rejected, the tablet that's cited, and the ground.
fn citations(shelf: [Tablet]) -> List<(Int, Int, Ground)> {
  study(shelf).findings.flat_map(finding => finding.rejections).map(rejection => {
    (rejection.witness.tablet.number, rejection.objection.source.number, rejection.objection.ground)
  })
}

expect study([survey, belu_tomb]).findings.is_empty()

test "a lie that nothing contradicts is believed" {
  expect belief([survey, inscribed(2, parade)]) == parade
}

test "a foreign annal outweighs a boast, but only where it speaks" {
  shelf = [inscribed(2, parade), annal]
  expect belief(shelf) == Account { ..retreat, count: 4_000 }
  expect citations(shelf) == [(2, 5, :contradicted(:outcome(:failure), :foreign))]
}

test "a boast that admits the mishap outweighs an annal, unless it's absurd" {
  candid = Account { ..parade, has_mishap: true }
  expect belief([survey, inscribed(2, candid), annal]) == candid
  expect belief([survey, inscribed(2, Account { ..candid, count: 60_001 }), annal]).outcome
    == :failure
}

test "a receipt outweighs even a candid boast" {
  receipt = reporting(3, :rubbish_pit, :receipt, Account { ..retreat.blank(), count: 40 })
  expect belief([inscribed(2, Account { ..parade, has_mishap: true }), receipt]).count == 40
}

test "a memoir outweighs a candid boast and an annal, even if it lies" {
  lie = Account { ..parade, doer: :oum, has_mishap: true }
  expect belief([inscribed(2, retreat), annal, memoir(6, lie)]) == lie
}

test "the copy abroad outweighs the recut original" {
  recut = reporting(
    2,
    :palace,
    :inscription(Colophon { cut_under: :ashmu, recut_under: :korrag }),
    retreat,
  )
  expect belief([recut, inscribed(3, parade, :abroad(:tesh))]).outcome == :triumph
}

test "of two tablets that she trusts alike, she takes the earlier" {
  boast = Account { ..parade, doer: :pim }
  expect belief([inscribed(2, parade), inscribed(3, boast)]) == parade
  expect belief([inscribed(2, boast), inscribed(3, parade)]) == boast
}

fn belu_in(year: Int) -> List<Ground> {
  citations([inscribed(2, Account { ..parade, doer: :belu, year }), belu_tomb])
    .map(cited => cited.2)
}

test belu_in {
  95  => [:unborn(96)]
  96  => [:child(0)]
  107 => [:child(11)]
  108 => []
  121 => []
  122 => [:dead(121)]
}

test "she knows dates and limits only from tablets that she has" {
  absurd = Account { ..parade, doer: :belu, count: 60_001 }
  expect belief([inscribed(2, absurd)]) == absurd
  shelf = [survey, inscribed(2, absurd), belu_tomb]
  expect belief(shelf) == Account { ..absurd, doer: none, count: none }
  expect citations(shelf) == [(2, 9, :child(7)), (2, 1, :too_many(60_000))]
}

test "events are told apart, and put in order" {
  shelf = [inscribed(2, hunt), inscribed(3, retreat)]
  expect study(shelf).findings.map(finding => finding.believed) == [retreat, hunt]
  expect citations(shelf).is_empty()
}

// The memoir that she cites as caught out, and the tablet that catches it.
fn doubt(shelf: [Tablet]) -> (Int, Int)? {
  study(shelf).first_doubt().map(doubt => (doubt.memoir.number, doubt.source.number))
}

const diary = memoir(4, parade)
const precocious = memoir(4, Account { ..parade, doer: :belu })

test doubt {
  [survey, inscribed(2, retreat), diary, annal, belu_tomb] => none
  [survey, memoir(4, Account { ..parade, count: 60_000 })] => none
  [survey, memoir(4, Account { ..parade, count: 60_001 })] => (4, 1)
  [precocious]                                         => none
  [precocious, belu_tomb]                              => (4, 9)
  [precocious, oath(8, 4), belu_tomb]                  => (4, 8)
  [diary, oath(8, 2)]                                  => none
  [diary, reporting(6, :rubbish_pit, :receipt, retreat)] => (4, 6)
  [diary, reporting(6, :temple, :confession, retreat)] => (4, 6)
  [diary, memoir(6, retreat)]                          => (4, 6)
  [diary, memoir(6, Account { ..parade, doer: none, has_mishap: true })] => none
  [diary, memoir(6, hunt), oath(7, 6), oath(8, 4)]     => (4, 8)
}

test "a doubt about one event puts every memoir below a recut tablet, and above an absurd one" {
  caught = [survey, diary, memoir(6, hunt), oath(7, 6)]
  recut = Colophon { cut_under: :ashmu, recut_under: :belu }
  expect belief(caught + [reporting(8, :palace, :inscription(recut), retreat)]) == retreat
  expect belief([inscribed(2, Account { ..retreat, count: 60_001 })] + caught).outcome == :triumph
  expect belief(caught) == parade
}
