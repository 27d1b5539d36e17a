// What striking out a name does to a tablet, and what that costs.
import ./accounts { Account, Part }
import ./people { King, Person }
import ./tablets { Colophon, Tablet }

// In favour, however many tablets are struck.
pub const price = 1

// The tablet after a strike under this king. None if the strike passes it by.
pub fn struck(tablet: Tablet, person: Person, king: King) -> Tablet? {
  claim (result is not none) == is_target(tablet, person)

  account = try tablet.account()
  if account.doer != person { return none }
  tablet.recut(Account { ..account, doer: none }, king)
}

// It's an inscription in the palace that names this person. Copies and memoirs never change.
pub spec fn is_target(tablet: Tablet, person: Person) -> Bool {
  tablet.place == :palace and tablet.colophon() is not none and tablet.account()?.doer == person
}

// A target reads as if the name had been omitted, or is smashed if that leaves nothing.
pub spec fn shows_strike(was: Tablet, now: Tablet, person: Person, king: King) -> Bool {
  if not is_target(was, person) { return now == was }
  (some(account), some(colophon)) = (was.account(), was.colophon()) else return false
  if account.outcome is none and account.count is none and not account.has_mishap {
    return now == Tablet { ..was, place: :smashed }
  }

  now.number == was.number
    and now.place == :palace
    and now.account() == Account { ..account, doer: none }
    and now.colophon() == Colophon { cut_under: colophon.cut_under, recut_under: king }
}

// Whatever else could be read on the tablet still can be, in the same place, and nothing is added.
pub spec fn loses_only_the_name(was: Tablet, now: Tablet, person: Person) -> Bool {
  account = was.account() else return now == was
  every part: Part {
    if now.place == was.place {
      now.account()?.blank() == account.blank()
        and (now.account()?.says(part) == account.says(part)
          or account.says(part) == :doer(person) and now.account()?.says(part) is none)
    } else {
      now.place == :smashed and (account.says(part) is none or account.says(part) == :doer(person))
    }
  }
}
