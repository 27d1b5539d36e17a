// Tablets for other modules' tests.
import ./accounts { Account }
import ./events
import ./tablets { Colophon, Place, Report, Source, Tablet }

pub const retreat = Account {
  story: :ford,
  year: 103,
  doer: :ashmu,
  outcome: :failure,
  count: 40,
  has_mishap: true,
}

pub const parade = Account { ..retreat, outcome: :triumph, count: 4_000, has_mishap: false }
pub const hunt = Account { ..parade, story: :lion, year: 108 }

pub const survey = Tablet { number: 1, place: :palace, writing: :survey(events.survey) }

pub fn reporting(number: Int, place: Place, source: Source, account: Account) -> Tablet {
  Tablet { number, place, writing: :report(Report { account, source }) }
}

pub fn inscribed(number: Int, account: Account, place: Place = :palace) -> Tablet {
  reporting(number, place, :inscription(Colophon { cut_under: :ashmu }), account)
}

pub fn oath(number: Int, against: Int) -> Tablet {
  Tablet { number, place: :temple, writing: :oath(against) }
}

pub fn memoir(number: Int, account: Account, place: Place = :floor) -> Tablet {
  reporting(number, place, :memoir, account)
}
