import ./people { Life }
import ./samples { hunt, inscribed, memoir, parade, reporting, retreat, survey }
import ./tablets { Colophon }

const annal = reporting(5, :abroad(:qarn), :annal, Account { ..retreat, count: none })

const belu_tomb = Tablet {
  number: 9,
  place: :tomb,
  writing: :epitaph(:belu, Life { born: 96, died: 121 }),
}

fn belief(shelf: [Tablet]) -> Account { study(shelf)[0].believed }

// Each rejection, as the tablet that's rejected, the tablet that's cited, and the ground.
fn citations(shelf: [Tablet]) -> List<(Int, Int, Ground)> {
  study(shelf).flat_map(finding => finding.rejections).map(rejection => {
    (rejection.witness.tablet.number, rejection.objection.source.number, rejection.objection.ground)
  })
}

expect study([survey, belu_tomb]).is_empty()

test "a lie that nothing contradicts is believed" {
  expect belief([survey, inscribed(2, parade)]) == parade
}

test "a foreign annal outweighs a boast, but only where it speaks" {
  shelf = [inscribed(2, parade), annal]
  expect belief(shelf) == Account { ..retreat, count: 4_000 }
  expect citations(shelf) == [(2, 5, :contradicted(:outcome(:failure), :foreign))]
}

test "a boast that admits the mishap outweighs an annal, unless it's absurd" {
  candid = Account { ..parade, has_mishap: true }
  expect belief([survey, inscribed(2, candid), annal]) == candid
  expect belief([survey, inscribed(2, Account { ..candid, count: 60_001 }), annal]).outcome
    == :failure
}

test "a receipt outweighs even a candid boast" {
  receipt = reporting(3, :rubbish_pit, :receipt, Account { ..retreat.blank(), count: 40 })
  expect belief([inscribed(2, Account { ..parade, has_mishap: true }), receipt]).count == 40
}

test "a memoir outweighs a candid boast and an annal, even if it lies" {
  lie = Account { ..parade, doer: :oum, has_mishap: true }
  expect belief([inscribed(2, retreat), annal, memoir(6, lie)]) == lie
}

test "the copy abroad outweighs the recut original" {
  recut = reporting(
    2,
    :palace,
    :inscription(Colophon { cut_under: :ashmu, recut_under: :korrag }),
    retreat,
  )
  expect belief([recut, inscribed(3, parade, :abroad(:tesh))]).outcome == :triumph
}

test "of two tablets that she trusts alike, she takes the earlier" {
  boast = Account { ..parade, doer: :pim }
  expect belief([inscribed(2, parade), inscribed(3, boast)]) == parade
  expect belief([inscribed(2, boast), inscribed(3, parade)]) == boast
}

fn belu_in(year: Int) -> List<Ground> {
  citations([inscribed(2, Account { ..parade, doer: :belu, year }), belu_tomb])
    .map(cited => cited.2)
}

test belu_in {
  95  => [:unborn(96)]
  96  => [:child(0)]
  107 => [:child(11)]
  108 => []
  121 => []
  122 => [:dead(121)]
}

test "she knows dates and limits only from tablets that she has" {
  absurd = Account { ..parade, doer: :belu, count: 60_001 }
  expect belief([inscribed(2, absurd)]) == absurd
  shelf = [survey, inscribed(2, absurd), belu_tomb]
  expect belief(shelf) == Account { ..absurd, doer: none, count: none }
  expect citations(shelf) == [(2, 9, :child(7)), (2, 1, :too_many(60_000))]
}

test "events are told apart, and put in order" {
  shelf = [inscribed(2, hunt), inscribed(3, retreat)]
  expect study(shelf).map(finding => finding.believed) == [retreat, hunt]
  expect citations(shelf).is_empty()
}
