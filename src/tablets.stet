// What a tablet is: some writing, and the place where it lies.
import ./accounts { Account }
import ./people { King, Life, Person }
import ./stories { Measure }

pub table City | title: Str {
  tesh         | "Tesh"
  qarn         | "Qarn"
  ilvany       | "Ilvany"
}

pub type Place = palace | abroad(City) | temple | floor | rubbish_pit | tomb | smashed

// Anyone can see under which king an inscription was cut, and under which it was last recut.
pub data Colophon { cut_under: King, recut_under: King? = none }

pub fn Colophon.is_recut(self) -> Bool { @recut_under is not none }

pub type Source = inscription(Colophon) | annal | receipt | confession | memoir
pub data Report { account: Account, source: Source }

// The most that there is of everything.
pub data Survey { people: Int, beasts: Int, jars: Int, boats: Int, cubits: Int }

pub fn Survey.limit(self, measure: Measure) -> Int {
  match measure {
    :people => @people
    :beasts => @beasts
    :jars => @jars
    :boats => @boats
    :cubits => @cubits
  }
}

// An oath swears that the memoir with this tablet number is a forgery.
pub type Writing = report(Report) | survey(Survey) | epitaph(Person, Life) | oath(against: Int)

pub data Tablet { number: Int, place: Place, writing: Writing }

pub fn Tablet.report(self) -> Report? {
  if @writing is :report(report) { report } else { none }
}

pub fn Tablet.account(self) -> Account? { @report()?.account }

pub fn Tablet.colophon(self) -> Colophon? {
  if @report()?.source is some(:inscription(colophon)) { colophon } else { none }
}

// In the palace, in pieces or copied abroad.
pub fn Tablet.is_inscription(self) -> Bool { @colophon() is not none }

pub fn Tablet.is_copy(self) -> Bool { @is_inscription() and @place is :abroad(_) }

pub fn Tablet.is_recut(self) -> Bool { @colophon() is some(colophon) and colophon.is_recut() }

pub fn Tablet.is_memoir(self) -> Bool { @report()?.source == :memoir }

// The tablet once this king has had it recut to give this account. A blank one smashes it. None
// unless it's an inscription in the palace, since the chisel reaches nothing else.
pub fn Tablet.recut(self, account: Account, king: King) -> Tablet? {
  if @place != :palace { return none }
  colophon = Colophon { ..try @colophon(), recut_under: king }
  if account.is_blank() { return Tablet { ..self, place: :smashed } }
  Tablet { ..self, writing: inscription(account, colophon) }
}

pub fn inscription(account: Account, colophon: Colophon) -> Writing {
  :report(Report { account, source: :inscription(colophon) })
}

// None if there's no survey on the shelf.
pub fn survey_limit(shelf: [Tablet], measure: Measure) -> Int? {
  claim if result is some(limit) {
    any tablet in shelf {
      tablet.writing is :survey(survey) and survey.limit(measure) == limit
    }
  } else {
    every tablet in shelf { tablet.writing is not :survey(_) }
  }

  for tablet in shelf {
    if tablet.writing is :survey(survey) { return survey.limit(measure) }
  }

  none
}

// False if there's no survey on the shelf to show it.
pub fn has_impossible_number(account: Account, shelf: [Tablet]) -> Bool {
  claim result == exceeds_survey(account, shelf)

  count = account.count else return false
  limit = survey_limit(shelf, account.story.wording().measure) else return false
  count > limit
}

pub spec fn exceeds_survey(account: Account, shelf: [Tablet]) -> Bool {
  account.count is some(count)
    and survey_limit(shelf, account.story.wording().measure) is some(limit)
    and count > limit
}
