// What a king makes of a new inscription. He judges its words, and not whether they're true.
import ./accounts { Account }
import ./people { King }
import ./tablets { Tablet }

// What a king may notice, and how much favour it wins with each of them.
pub table Remark | label: Str            | ashmu: i8 | belu: i8 | korrag: i8 | nintu: i8 | ezzo: i8 {
  own_triumph    | "a royal triumph"     | 1         | 1        | 1          | 1         | 1
  own_failure    | "a royal failure"     | -3        | -3       | -2         | -2        | -3
  miracle        | "the god's triumph"   | 0         | -1       | -1         | -1        | 2
  rival          | "another's triumph"   | -1        | -2       | -1         | -1        | -1
  scapegoat      | "another's failure"   | -1        | 0        | -1         | -1        | -1
  vague          | "vagueness"           | -1        | -1       | -2         | -1        | -1
  mishap         | "the mishap"          | -2        | -1       | -1         | -1        | -2
  grand          | "a grand number"      | 1         | 1        | 1          | 1         | 0
  absurd         | "more than there are" | 2         | 2        | -1         | -3        | 1
  uncounted      | "no number"           | 0         | 0        | 0          | -1        | 0
  silence        | "silence"             | -2        | -2       | -2         | -2        | -1
}

pub fn Remark.points(self, king: King) -> Int {
  match king {
    :ashmu => @ashmu
    :belu => @belu
    :korrag => @korrag
    :nintu => @nintu
    :ezzo => @ezzo
  }
}

pub fn total(noticed: [Remark], king: King) -> Int { noticed.sum(remark => remark.points(king)) }

// `shelf` has the tablets that the king can consult.
pub fn remarks(king: King, account: Account, shelf: [Tablet]) -> List<Remark> {
  claim result.has(:absurd) == tablets.exceeds_survey(account, shelf)

  if account.is_blank() { return [:silence] }
  var noticed: List<Remark> = [on_deed(king, account)]
  if on_number(account, shelf) is some(remark) { noticed.push(remark) }
  if account.has_mishap { noticed.push(:mishap) }
  noticed
}

fn on_deed(king: King, account: Account) -> Remark {
  (some(doer), some(outcome)) = (account.doer, account.outcome) else return :vague
  match outcome {
    :triumph if doer == king.person => :own_triumph
    :triumph => if doer == :oum { :miracle } else { :rival }
    :failure => if doer == king.person { :own_failure } else { :scapegoat }
  }
}

// A number is grand if it's more than a tenth of all that there are.
fn on_number(account: Account, shelf: [Tablet]) -> Remark? {
  count = account.count else return :uncounted
  limit = try tablets.survey_limit(shelf, account.story.wording().measure)
  if count > limit { :absurd } else if count > limit / 10 { :grand } else { none }
}
