// How a new king finds a claim to the throne in the tablets that he can read.
import ./accounts { Account }
import ./people { King, Person }
import ./tablets { Tablet }
import ./tastes { Remark }

pub table reveres(king: King, person: Person) -> Bool {
  :belu | :ashmu          => true
  :ezzo | :ashmu or :belu => true
  _     | _               => false
}

table resents(king: King, person: Person) -> Bool {
  :korrag | :ashmu or :belu   => true
  :nintu  | :korrag           => true
  :ezzo   | :korrag or :nintu => true
  _       | _                 => false
}

// What a tablet can do for a new king, from the best to the worst, and the favour that it earns the
// scribe.
pub table Pretext  | points: Int {
  own_triumph      | 2
  ancestor_triumph | 1
  foe_failure      | 1
  miscount         | 1
  borrowed_triumph | 0
  loophole         | -1
}

// The tablet on which a king bases his claim, and what it says.
pub data Basis { pretext: Pretext, tablet: Tablet, account: Account }

// Takes the best pretext there is, from the palace if he can, and then from the latest event. None
// if no tablet tells of any event.
pub fn find_basis(king: King, shelf: [Tablet]) -> Basis? {
  claim if result is some(basis) { rests_on(basis, king, shelf) }
  claim (result is none) == shelf.all(tablet => tablet.account() is none)

  var best: Basis? = none
  for tablet in shelf {
    account = tablet.account() else continue
    basis = Basis { pretext: pretext_in(king, account, shelf), tablet, account }
    if not (best is some(other) and other.rank() <= basis.rank()) { best = basis }
  }

  best
}

// The king quotes a tablet on the shelf, word for word, and it says what his pretext needs.
pub spec fn rests_on(basis: Basis, king: King, shelf: [Tablet]) -> Bool {
  account = basis.account
  shelf.has(basis.tablet) and basis.tablet.account() == account and match basis.pretext {
    :own_triumph => account.outcome == :triumph and account.doer == king.person
    :ancestor_triumph => {
      account.outcome == :triumph and account.doer is some(doer) and reveres(king, doer)
    }
    :foe_failure =>
      account.outcome == :failure and account.doer is some(doer) and resents(king, doer)
    :miscount => tablets.exceeds_survey(account, shelf)
    :borrowed_triumph => account.outcome == :triumph
    :loophole => account.outcome != :triumph
  }
}

// The lower, the better.
fn Basis.rank(self) -> (Int, Bool, Int) {
  (Int(@pretext), @tablet.place != :palace, -@account.year)
}

fn pretext_in(king: King, account: Account, shelf: [Tablet]) -> Pretext {
  match (account.doer, account.outcome) {
    (some(doer), some(:triumph)) if doer == king.person => :own_triumph
    (some(doer), some(:triumph)) if reveres(king, doer) => :ancestor_triumph
    (some(doer), some(:failure)) if resents(king, doer) => :foe_failure
    _ if objects_to_number(king, account, shelf) => :miscount
    (_, some(:triumph)) => :borrowed_triumph
    else => :loophole
  }
}

// Only some kings mind a number that's more than the survey allows.
pub fn objects_to_number(king: King, account: Account, shelf: [Tablet]) -> Bool {
  Remark.absurd.points(king) < 0 and tablets.has_impossible_number(account, shelf)
}
