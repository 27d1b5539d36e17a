// Every tablet in the world. This is the only module that can change one.
import ./accounts { Account }
import ./people { King, Person }
import ./strikes { shows_strike }
import ./tablets { City, Colophon, Place, Tablet, Writing }

pub type Archive { pub readonly tablets: List<Tablet> = [] }
  claim every index, tablet in @tablets { tablet.number == index + 1 }
  claim every method { keeps_what_left(old @tablets, @tablets) }

// No tablet outside the palace has been changed, moved or taken away.
pub spec fn keeps_what_left(before: [Tablet], after: [Tablet]) -> Bool {
  before.size <= after.size
    and every index, tablet in before { tablet.place == :palace or after[index] == tablet }
}

// No tablet has been added or taken away, and all but this one are as they were.
pub spec fn changes_only(number: Int, before: [Tablet], after: [Tablet]) -> Bool {
  before.size == after.size
    and every index, tablet in before { tablet.number == number or after[index] == tablet }
}

// All the older tablets but this one are as they were, and any new one is a memoir.
pub spec fn revises_only(number: Int, before: [Tablet], after: [Tablet]) -> Bool {
  before.size <= after.size
    and (every index, tablet in before { tablet.number == number or after[index] == tablet })
    and every index in before.size..after.size { after[index].is_memoir() }
}

// The older tablets are as they were, and any new one is a memoir.
pub spec fn adds_only_memoirs(before: [Tablet], after: [Tablet]) -> Bool {
  before.is_prefix_of(after) and every index in before.size..after.size { after[index].is_memoir() }
}

pub fn Archive.new() -> Archive { Archive {} }

pub fn Archive.get(self, number: Int) -> Tablet? {
  if 1 <= number <= @tablets.size { @tablets[number - 1] } else { none }
}

// What a king can read: the palace's tablets, and those of the cities whose envoys are at court.
pub fn Archive.at_court(self, envoys: [City]) -> List<Tablet> {
  claim every tablet in result { @tablets.has(tablet) and is_at_court(tablet, envoys) }
  claim every tablet in @tablets { result.has(tablet) == is_at_court(tablet, envoys) }

  @tablets.filter(tablet => match tablet.place {
    :palace => true
    :abroad(city) => envoys.has(city)
    :temple | :floor | :rubbish_pit | :tomb | :smashed => false
  })
}

pub spec fn is_at_court(tablet: Tablet, envoys: [City]) -> Bool {
  tablet.place == :palace or tablet.place is :abroad(city) and envoys.has(city)
}

pub fn Archive.add(edit self, place: Place, writing: Writing) -> Tablet {
  claim result.place == place and result.writing == writing
  claim @tablets == old @tablets + [result]

  tablet = Tablet { number: @tablets.size + 1, place, writing }
  @tablets.push(tablet)
  tablet
}

// The tablet isn't an inscription in the palace.
pub type BeyondReach {}

// A blank account smashes the tablet.
pub fn Archive.recut(edit self, number: Int, account: Account, king: King) {
  spec before = (old self).get(number)
  claim succeeds == (before?.place == :palace and before?.colophon() is not none)
  claim if succeeds and before is some(was) and was.colophon() is some(colophon) {
    marked = Colophon { cut_under: colophon.cut_under, recut_under: king }
    if account.is_blank() {
      @get(number) == Tablet { ..was, place: :smashed }
    } else {
      @get(number) == Tablet { ..was, writing: tablets.inscription(account, marked) }
    }
  }

  claim changes_only(number, old @tablets, @tablets)
  claim if fails { @tablets == old @tablets }

  tablet = @get(number)?.recut(account, king) else fail BeyondReach {}
  @tablets[number - 1] = tablet
}

pub fn Archive.strike(edit self, person: Person, king: King) {
  claim @tablets.size == old @tablets.size
  claim every index, tablet in old @tablets { shows_strike(tablet, @tablets[index], person, king) }

  for edit tablet in @tablets { tablet = strikes.struck(tablet, person, king) else continue }
}
