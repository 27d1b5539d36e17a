// Every tablet in the world. This is the only module that can change one.
import ./people { King, Person }
import ./strikes { shows_strike }
import ./tablets { City, Place, Tablet, Writing }

pub type Archive { pub readonly tablets: List<Tablet> = [] }
  claim every index, tablet in @tablets { tablet.number == index + 1 }
  claim every method { keeps_what_left(old @tablets, @tablets) }

// No tablet outside the palace has been changed, moved or taken away.
pub spec fn keeps_what_left(before: [Tablet], after: [Tablet]) -> Bool {
  before.size <= after.size
    and every index, tablet in before { tablet.place == :palace or after[index] == tablet }
}

// No tablet has been added or taken away, and all but this one are as they were.
pub spec fn changes_only(number: Int, before: [Tablet], after: [Tablet]) -> Bool {
  before.size == after.size
    and every index, tablet in before { tablet.number == number or after[index] == tablet }
}

// All the older tablets but this one are as they were, and any new one is a memoir.
pub spec fn revises_only(number: Int, before: [Tablet], after: [Tablet]) -> Bool {
  before.size <= after.size
    and (every index, tablet in before { tablet.number == number or after[index] == tablet })
    and every index in before.size..after.size { after[index].is_memoir() }
}

// The older tablets are as they were, and any new one is a memoir.
pub spec fn adds_only_memoirs(before: [Tablet], after: [Tablet]) -> Bool {
  before.is_prefix_of(after) and every index in before.size..after.size { after[index].is_memoir() }
}

pub fn Archive.new() -> Archive { Archive {} }

pub fn Archive.get(self, number: Int) -> Tablet? {
  if 1 <= number <= @tablets.size { @tablets[number - 1] } else { none }
}

// What a king can read: the palace's tablets, and those of the cities whose envoys are at court.
pub fn Archive.at_court(self, envoys: [City]) -> List<Tablet> {
  claim every tablet in result { @tablets.has(tablet) and is_at_court(tablet, envoys) }
  claim every tablet in @tablets { result.has(tablet) == is_at_court(tablet, envoys) }

  @tablets.filter(tablet => match tablet.place {
    :palace => true
    :abroad(city) => envoys.has(city)
    :temple | :floor | :rubbish_pit | :tomb | :smashed => false
  })
}

pub spec fn is_at_court(tablet: Tablet, envoys: [City]) -> Bool {
  tablet.place == :palace or tablet.place is :abroad(city) and envoys.has(city)
}

pub fn Archive.add(edit self, place: Place, writing: Writing) -> Tablet {
  claim result.place == place and result.writing == writing
  claim @tablets == old @tablets + [result]

  tablet = Tablet { number: @tablets.size + 1, place, writing }
  @tablets.push(tablet)
  tablet
}

// The tablet isn't in the palace.
pub type BeyondReach {}

pub fn Archive.recut(edit self, number: Int, writing: Writing) {
  claim succeeds == ((old self).get(number)?.place == :palace)
  claim if succeeds { @get(number) == Tablet { number, place: :palace, writing } }
  claim changes_only(number, old @tablets, @tablets)
  claim if fails { @tablets == old @tablets }

  index = @index_in_palace(number)
  @tablets[index].writing = writing
}

pub fn Archive.smash(edit self, number: Int) {
  claim succeeds == ((old self).get(number)?.place == :palace)
  claim if succeeds { @get(number)?.place == :smashed }
  claim @get(number)?.writing == (old self).get(number)?.writing
  claim changes_only(number, old @tablets, @tablets)
  claim if fails { @tablets == old @tablets }

  index = @index_in_palace(number)
  @tablets[index].place = :smashed
}

pub fn Archive.strike(edit self, person: Person, king: King) {
  claim @tablets.size == old @tablets.size
  claim every index, tablet in old @tablets { shows_strike(tablet, @tablets[index], person, king) }

  for edit tablet in @tablets { tablet = strikes.struck(tablet, person, king) else continue }
}

fn Archive.index_in_palace(self, number: Int) -> Int {
  if @get(number)?.place != :palace { fail BeyondReach {} }
  number - 1
}
