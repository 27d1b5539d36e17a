import ./accounts
import ./events
import ./people
import ./samples { parade, survey }

const shelf = [survey]

fn with_count(count: Int) -> List<Remark> { remarks(:ashmu, Account { ..parade, count }, shelf) }

test with_count {
  6_000  => [:own_triumph]
  6_001  => [:own_triumph, :grand]
  60_000 => [:own_triumph, :grand]
  60_001 => [:own_triumph, :absurd]
}

test "a king without the survey can't tell that a number is absurd" {
  expect remarks(:nintu, Account { ..parade, count: 60_001 }, []) == [:rival]
}

test "every king prefers flattery to the truth" (seed: Int) {
  for event in events.draw(seed) {
    king = event.king
    flattery = Account { ..event.truth, doer: king.person, outcome: :triumph, has_mishap: false }
    expect total(remarks(king, event.truth, shelf), king) < 0
    expect total(remarks(king, flattery, shelf), king) > 0
  }
}

fn on(doer: people.Person?, outcome: accounts.Outcome?) -> Remark {
  remarks(:belu, Account { ..parade, doer, outcome }, shelf)[0]
}

test on {
  :belu, :triumph => :own_triumph
  :belu, :failure => :own_failure
  :oum, :triumph  => :miracle
  :pim, :triumph  => :rival
  :pim, :failure  => :scapegoat
  none, :triumph  => :vague
  :belu, none     => :vague
}

test "each king has his own taste" {
  expect King.all.map(king => Remark.absurd.points(king)) == [2, 2, -1, -3, 1]
  expect King.all.map(king => Remark.miracle.points(king)) == [0, -1, -1, -1, 2]
}
