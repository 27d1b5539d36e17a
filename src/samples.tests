// Tablets for other modules' tests.
import ./accounts { Account }
import ./events
import ./people { Life }
import ./tablets { Colophon, Place, Report, Source, Tablet }

// What really happened at the ford.
pub const retreat = Account {
  story: :ford,
  year: 103,
  doer: :ashmu,
  outcome: :failure,
  count: 40,
  has_mishap: true,
}

// The lie that is told of it.
pub const parade = Account { ..retreat, outcome: :triumph, count: 4_000, has_mishap: false }
pub const hunt = Account { ..parade, story: :lion, year: 108 }

pub const survey = Tablet { number: 1, place: :palace, writing: :survey(events.survey) }

pub fn reporting(number: Int, place: Place, source: Source, account: Account) -> Tablet {
  Tablet { number, place, writing: :report(Report { account, source }) }
}

pub fn inscribed(number: Int, account: Account, place: Place = :palace) -> Tablet {
  reporting(number, place, :inscription(Colophon { cut_under: :ashmu }), account)
}

// Unless it's given an account, it tells of the retreat as a foreigner would, with no number.
pub fn qarn_annal(number: Int, account: Account = Account { ..retreat, count: none }) -> Tablet {
  reporting(number, :abroad(:qarn), :annal, account)
}

pub fn belu_epitaph(number: Int) -> Tablet {
  Tablet { number, place: :tomb, writing: :epitaph(:belu, Life { born: 96, died: 121 }) }
}

pub fn oath(number: Int, against: Int) -> Tablet {
  Tablet { number, place: :temple, writing: :oath(against) }
}

pub fn memoir(number: Int, account: Account, place: Place = :floor) -> Tablet {
  reporting(number, place, :memoir, account)
}
