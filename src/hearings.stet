// The question that a new king asks about an old tablet, and how he takes the answer.
import ./accounts { Account, Part, differ_on }
import ./people { King }
import ./stories { Story }
import ./succession
import ./tablets { Colophon, Tablet, exceeds_survey }

// From the gravest down.
pub type Offence = differs_from_memoir | differs_from_copy | slur | miscount | differs_from_annal

// Another tablet, and the part of the story on which it differs.
pub data Discrepancy { tablet: Tablet, account: Account, part: Part }

// `account` and `colophon` are what the palace's tablet has on it.
pub data Hearing {
  king: King,
  tablet: Tablet,
  account: Account,
  colophon: Colophon,
  has_absurd_number: Bool,
  offence: Offence,
  discrepancy: Discrepancy?,
}

// The gravest question that the shelf raises about a palace tablet. The scribe has already answered
// for the `closed` stories, and isn't asked again.
pub fn convene(king: King, shelf: [Tablet], closed: [Story]) -> Hearing? {
  claim if result is some(hearing) {
    hearing.king == king and rests_on(hearing, shelf) and not closed.has(hearing.account.story)
  }

  // He doesn't let a contradiction pass without any question.
  claim result is not none or has_no_open_dispute(shelf, closed)

  // No question is graver than a memoir's, and of those that he could cite he takes the first.
  claim result?.offence == :differs_from_memoir or has_no_open_memoir(shelf, closed)
  claim if result is some(hearing) { cites_the_first_memoir(hearing, shelf) }

  var gravest: Hearing? = none
  for tablet in shelf {
    hearing = examine(king, tablet, shelf) else continue
    if closed.has(hearing.account.story) { continue }
    if not (gravest is some(other) and Int(other.offence) < Int(hearing.offence)) {
      gravest = hearing
    }
  }

  gravest
}

fn examine(king: King, tablet: Tablet, shelf: [Tablet]) -> Hearing? {
  claim if result is some(hearing) {
    hearing.king == king and hearing.tablet == tablet and tablet.account() == hearing.account
  } else {
    not is_contradicted(tablet, shelf)
  }

  claim if result is some(hearing) and shelf.has(tablet) { rests_on(hearing, shelf) }
  claim if result is some(hearing) { cites_the_first_memoir(hearing, shelf) }
  claim if is_belied(tablet, shelf) { result?.offence == :differs_from_memoir }

  if tablet.place != :palace { return none }
  account = try tablet.account()
  discrepancy = find_discrepancy(account, shelf)
  offence: Offence = if discrepancy?.tablet.is_memoir() == true {
    :differs_from_memoir
  } else if discrepancy?.tablet.is_inscription() == true {
    // The palace has only one inscription of each event, so any other is its copy.
    :differs_from_copy
  } else if account.tells(king.person, :failure) {
    :slur
  } else if succession.objects_to_number(king, account, shelf) {
    :miscount
  } else if discrepancy is not none {
    :differs_from_annal
  } else {
    return none
  }

  has_absurd_number = tablets.has_impossible_number(account, shelf)
  colophon = try tablet.colophon()
  Hearing { king, tablet, account, colophon, has_absurd_number, offence, discrepancy }
}

// The tablet to cite, of those that tell the story differently: a memoir before any other, and then
// the lowest-numbered. A copy is numbered before the annal of the same event, so it comes first.
fn find_discrepancy(account: Account, shelf: [Tablet]) -> Discrepancy? {
  claim if result is some(other) {
    is_real(other, account, shelf)
  } else {
    is_undisputed(account, shelf)
  }

  claim every tablet in shelf {
    if belies(tablet, account) {
      result is some(other) and other.tablet.is_memoir() and other.tablet.number <= tablet.number
    }
  }

  shelf
    .filter_map(tablet => discrepancy_with(account, tablet))
    .min_by(other => (not other.tablet.is_memoir(), other.tablet.number))
}

fn discrepancy_with(account: Account, tablet: Tablet) -> Discrepancy? {
  other = try tablet.account()
  Discrepancy { tablet, account: other, part: try account.conflict_with(other) }
}

pub type Answer = deny | plead | confess

pub table Ruling | points: Int {
  vindicated     | 1
  excused        | 0
  forsworn       | 0
  doubted        | -1
  confessed      | -2
  insulted       | -3
  caught         | -3
  spared         | -3
}

// The king under whom the tablet got its present words.
pub fn Hearing.last_patron(self) -> King { @colophon.recut_under else @colophon.cut_under }

// The memoir that the question is about, if it's about one.
pub fn Hearing.cited_memoir(self) -> Tablet? {
  if @offence == :differs_from_memoir { @discrepancy?.tablet } else { none }
}

// The king goes by the tablet alone, since he can't know who is telling the truth.
pub fn Hearing.ruling_on(self, answer: Answer) -> Ruling {
  is_recut = @colophon.is_recut()
  looks_sound = not is_recut and not @has_absurd_number
  match answer {
    :deny if @offence == :differs_from_memoir => :forsworn
    :plead if @offence == :differs_from_memoir => :spared
    :deny => if @offence == :differs_from_annal and looks_sound { :vindicated } else { :caught }
    :plead if succession.reveres(@king, @last_patron().person) => :insulted
    :plead => if is_recut { :excused } else { :doubted }
    :confess => :confessed
  }
}

// The rest states what a question is proved to meet, and calls none of the code that chooses one.

// The question quotes tablets that are on the shelf, word for word, and they bear out the charge.
pub spec fn rests_on(hearing: Hearing, shelf: [Tablet]) -> Bool {
  shelf.has(hearing.tablet)
    and hearing.tablet.place == :palace
    and hearing.tablet.account() == hearing.account
    and hearing.tablet.colophon() == hearing.colophon
    and hearing.has_absurd_number == exceeds_survey(hearing.account, shelf)
    and is_borne_out(hearing)
    and if hearing.discrepancy is some(other) { is_real(other, hearing.account, shelf) }
}

spec fn is_borne_out(hearing: Hearing) -> Bool {
  match hearing.offence {
    :differs_from_memoir => hearing.discrepancy is some(other) and other.tablet.is_memoir()
    :differs_from_copy => hearing.discrepancy is some(other) and other.tablet.colophon() is not none
    :differs_from_annal => hearing.discrepancy is some(other)
      and other.tablet.colophon() is none
      and not other.tablet.is_memoir()
    :slur => hearing.account.doer == hearing.king.person and hearing.account.outcome == :failure
    :miscount => hearing.has_absurd_number
  }
}

spec fn is_real(other: Discrepancy, account: Account, shelf: [Tablet]) -> Bool {
  shelf.has(other.tablet)
    and other.tablet.account() == other.account
    and differ_on(account, other.account, other.part)
}

pub spec fn has_no_open_dispute(shelf: [Tablet], closed: [Story]) -> Bool {
  every tablet in shelf {
    if tablet.account() is some(account) and is_contradicted(tablet, shelf) {
      closed.has(account.story)
    }
  }
}

// It's an inscription in the palace, and some tablet on the shelf tells its story differently.
spec fn is_contradicted(tablet: Tablet, shelf: [Tablet]) -> Bool {
  tablet.place == :palace
    and tablet.colophon() is not none
    and tablet.account() is some(account)
    and not is_undisputed(account, shelf)
}

spec fn is_undisputed(account: Account, shelf: [Tablet]) -> Bool {
  every tablet in shelf {
    every part: Part {
      if tablet.account() is some(other) { not differ_on(account, other, part) }
    }
  }
}

pub spec fn has_no_open_memoir(shelf: [Tablet], closed: [Story]) -> Bool {
  every tablet in shelf {
    if tablet.account() is some(account) and is_belied(tablet, shelf) { closed.has(account.story) }
  }
}

// It's an inscription in the palace, and a memoir on the shelf tells its story differently.
spec fn is_belied(tablet: Tablet, shelf: [Tablet]) -> Bool {
  tablet.place == :palace
    and tablet.colophon() is not none
    and tablet.account() is some(account)
    and any other in shelf { belies(other, account) }
}

spec fn belies(memoir: Tablet, account: Account) -> Bool {
  memoir.is_memoir()
    and memoir.account() is some(other)
    and any part: Part { differ_on(account, other, part) }
}

pub spec fn cites_the_first_memoir(hearing: Hearing, shelf: [Tablet]) -> Bool {
  every tablet in shelf {
    if belies(tablet, hearing.account) {
      hearing.cited_memoir() is some(cited) and cited.number <= tablet.number
    }
  }
}
