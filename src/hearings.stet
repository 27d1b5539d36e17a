// The question that a new king asks about an old tablet, and how he takes the answer.
import ./accounts { Account, Part }
import ./people { King }
import ./stories { Story }
import ./succession
import ./tablets { Colophon, Tablet }
import ./tastes

// From the gravest down.
pub type Offence = differs_from_copy | slur | miscount | differs_from_annal

// Another tablet, and the part of the story on which it differs.
pub data Discrepancy { tablet: Tablet, account: Account, part: Part }

// `account` and `colophon` are what the palace's tablet has on it.
pub data Hearing {
  king: King,
  tablet: Tablet,
  account: Account,
  colophon: Colophon,
  has_absurd_number: Bool,
  offence: Offence,
  discrepancy: Discrepancy?,
}

// The gravest question that the shelf raises about a palace tablet. The scribe has already answered
// for the `closed` stories, and isn't asked again.
pub fn convene(king: King, shelf: [Tablet], closed: [Story]) -> Hearing? {
  claim if result is some(hearing) { rests_on(hearing, shelf) }

  var gravest: Hearing? = none
  for tablet in shelf {
    hearing = examine(king, tablet, shelf) else continue
    if closed.has(hearing.account.story) { continue }
    if not (gravest is some(other) and Int(other.offence) < Int(hearing.offence)) {
      gravest = hearing
    }
  }

  gravest
}

pub spec fn rests_on(hearing: Hearing, shelf: [Tablet]) -> Bool {
  shelf.has(hearing.tablet) and if hearing.discrepancy is some(other) { shelf.has(other.tablet) }
}

fn examine(king: King, tablet: Tablet, shelf: [Tablet]) -> Hearing? {
  claim if result is some(hearing) {
    hearing.tablet == tablet and if hearing.discrepancy is some(other) { shelf.has(other.tablet) }
  }

  if tablet.place != :palace { return none }
  account = try tablet.account()
  discrepancy = find_discrepancy(account, shelf)
  offence: Offence = if discrepancy?.tablet.colophon() is not none {
    :differs_from_copy
  } else if account.tells(king.person, :failure) {
    :slur
  } else if succession.objects_to_number(king, account, shelf) {
    :miscount
  } else if discrepancy is not none {
    :differs_from_annal
  } else {
    return none
  }

  has_absurd_number = tastes.remarks(king, account, shelf).has(:absurd)
  colophon = try tablet.colophon()
  Hearing { king, tablet, account, colophon, has_absurd_number, offence, discrepancy }
}

// A copy is numbered before the annal of the same event, so it's found first.
fn find_discrepancy(account: Account, shelf: [Tablet]) -> Discrepancy? {
  claim if result is some(other) { shelf.has(other.tablet) }

  for tablet in shelf {
    other = tablet.account() else continue
    part = account.conflict_with(other) else continue
    return Discrepancy { tablet, account: other, part }
  }

  none
}

pub type Answer = deny | plead | confess

pub table Ruling | points: Int {
  vindicated     | 1
  excused        | 0
  doubted        | -1
  confessed      | -2
  insulted       | -3
  caught         | -3
}

// The king under whom the tablet got its present words.
pub fn Hearing.last_patron(self) -> King { @colophon.recut_under else @colophon.cut_under }

// The king goes by the tablet alone, since he can't know who is telling the truth.
pub fn Hearing.ruling_on(self, answer: Answer) -> Ruling {
  is_recut = @colophon.recut_under is not none
  looks_sound = not is_recut and not @has_absurd_number
  match answer {
    :deny => if @offence == :differs_from_annal and looks_sound { :vindicated } else { :caught }
    :plead if succession.reveres(@king, @last_patron().person) => :insulted
    :plead => if is_recut { :excused } else { :doubted }
    :confess => :confessed
  }
}
