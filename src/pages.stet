// The pages that the player can ask for at any time, and the pieces that scenes share.
import ./accounts { Account }
import ./inscriptions
import ./people { King, Person, life_of }
import ./prose
import ./stories { Measure }
import ./tablets { Place, Report, Tablet }

pub const opening = """
  SCRIBE TO FIVE KINGS

  You are the only person in the kingdom of Ummara who can spell. Things will
  happen, and you will be asked to write down something else.

  Please five kings, if you can. Long after, a historian will dig up what is
  left. Slip the truth past the kings, or your finest lies past her. Or leave
  her nothing at all.

  Once in each reign you may also keep a draft as a secret memoir: `bury` it
  (-3 favour), or `smuggle` it to Tesh, Qarn or Ilvany (-1). She will believe
  your memoirs, unless she catches one of them out.
  """

pub const help = """
  At your desk:
    omit PART     leave out the name, outcome, number or mishap, or all
    inflate [N]   multiply the number by ten, or by N
    reverse       turn a failure into a triumph, or a triumph into a failure
    credit NAME   say that someone else did it (`blame` is the same)
    truth         make the draft say what really happened
    undo          start the draft again
    carve         commit it to clay
    bury          keep the draft as a memoir, under a floor (-3 favour)
    smuggle CITY  send it as a memoir to Tesh, Qarn or Ilvany instead (-1)
  When a king orders a revision, all of those, and:
    obey          carve it as ordered (this is merely expected)
    smash         let the tablet slip (-1 favour)
    refuse        leave it as it is (-2)
  At a new event, but not at a revision:
    strike NAME   chisel that name off your tablets in the palace (-1 favour)
  When a king questions you: deny, plead or confess, as explained at the time.
  At any time:
    tablets       list every tablet, and where it is
    read N        read tablet N
    people        who can be named, and their dates
    look          see where you are
    help, quit

  Historians trust, from most to least: receipts and confessions; memoirs;
  inscriptions that admit the mishap; foreign annals; other inscriptions;
  anything recut; doubted memoirs; and last, a tablet with an impossible date
  or number. Tablet 1 says how many there are of everything, and nobody does
  great deeds before the age of 12.

  You may keep one memoir in each reign, true or false, if it leaves you some
  favour. The draft is then still to be carved. A buried memoir is safe from
  kings and from time. A smuggled one is lost if its city is, and comes to
  court with that city's envoys, where a king may ask you about it.

  The historian doubts all your memoirs if she catches one out: by the survey
  or an epitaph that makes it impossible, by a receipt, confession or other
  memoir that contradicts it, or by your own oath that it is a forgery.

  You may strike any name but the reigning king's, as often as it leaves you
  some favour. The price is the same for any number of tablets. Each then
  counts as recut, or is smashed if the name was all that it had. Copies,
  memoirs and confessions are beyond your chisel.
  """

table introduction(person: Person) -> Str {
  :ashmu  => "founder of the royal house"
  :belu   => "his son, who finds that hard"
  :korrag => "a general, often seen measuring the throne"
  :nintu  => "a treasurer, who forgets nothing"
  :ezzo   => "Belu's son, raised by priests"
  :pim    => "the cook"
  :ulla   => "a ferrywoman"
  :oum    => "the river god, who has never denied anything"
}

// Everyone whom the scribe could have heard of by this year.
pub fn people_in(year: Int) -> Text {
  Person.all
    .filter(person => person.is_born_by(year))
    .map(person => {
      "  {person.title.pad_end(8)}{dates(person, year).pad_end(20)}{introduction(person)}"
    })
    .join("\n")
}

fn dates(person: Person, year: Int) -> Text {
  life = life_of(person) else return "eternal"
  if life.died <= year { "born {life.born}, died {life.died}" } else { "born {life.born}" }
}

pub fn banner(title: Str) -> Text { "\n\n{"=== {title} ".pad_end(76, '=')}" }

pub fn heading(title: Str) -> Text { "\n{"--- {title} ".pad_end(76, '-')}" }

pub fn quoted(text: Str) -> Text { prose.wrapped(text, "  | ", "  | ") }

// The inscription that an account would make, and its parts by the names that the player types.
pub fn draft(account: Account, king: King) -> Text {
  if account.is_blank() { return "  | (Smooth clay. Nothing happened.)" }
  parts = [
    "name: {account.doer?.title else "-"}",
    "outcome: {account.outcome?.name else "-"}",
    "number: {account.count.map(count => count.with_commas()) else "-"}",
    "mishap: {if account.has_mishap { "told" } else { "-" }}",
  ]

  "{quoted(inscriptions.stately(account, king))}\n{prose.wrapped(parts.join("; "), "  ", "  ")}"
}

pub fn place_name(place: Place) -> Text {
  match place {
    :palace => "in the palace"
    :abroad(city) => "in {city.title}"
    :temple => "in the temple"
    :floor => "under a floor"
    :rubbish_pit => "in a rubbish pit"
    :tomb => "on a tomb"
    :smashed => "in pieces"
  }
}

// What kind of tablet it is, as in "a foreign annal".
pub fn kind(tablet: Tablet) -> Text {
  match tablet.writing {
    :survey(_) => "the Great Survey"
    :epitaph(person, _) => "{person.title}'s epitaph"
    :oath(_) => "an oath"
    :report(report) => match report.source {
      :inscription(_) if tablet.is_copy() => "a copy"
      :inscription(_) if tablet.is_recut() => "a recut inscription"
      :inscription(_) => "an inscription"
      :annal => "a foreign annal"
      :receipt => "a clerk's receipt"
      :confession => "a confession"
      :memoir => "a memoir"
    }
  }
}

// As in "tablet 3 (a copy in Tesh)".
pub fn citation(tablet: Tablet) -> Text {
  if tablet.report() is none { return "tablet {tablet.number} ({kind(tablet)})" }
  "tablet {tablet.number} ({kind(tablet)} {place_name(tablet.place)})"
}

// As in "tablets 6 and 8".
pub fn tablet_list(numbers: [Int]) -> Text {
  noun = if numbers.size == 1 { "tablet" } else { "tablets" }
  "{noun} {prose.listed(numbers.map(number => "{number}"))}"
}

fn label(tablet: Tablet) -> Text {
  account = tablet.account() else return kind(tablet)
  "{kind(tablet)}: {account.story.title()}"
}

pub fn catalogue(shelf: [Tablet], never_found: [Tablet]) -> Text {
  shelf
    .map(tablet => {
      place: Text = if never_found.has(tablet) { "never found" } else { place_name(tablet.place) }
      "{"{tablet.number}".pad_start(4)}  {place.pad_end(18)}{label(tablet)}"
    })
    .join("\n")
}

// A tablet's page as the player reads it.
pub fn reading(tablet: Tablet, never_found: [Tablet]) -> Text {
  page = tablet_page(tablet)
  if never_found.has(tablet) { "{page}\n\nShe never found it." } else { page }
}

pub fn tablet_page(tablet: Tablet) -> Text {
  title = "Tablet {tablet.number}, {place_name(tablet.place)}, {kind(tablet)}"
  if tablet.place == :smashed { return "{title}. Nobody will read it again." }
  match tablet.writing {
    :report(report) => "{title}:\n{report_page(report)}"
    :epitaph(person, life) => {
      "{title}:\n{quoted("Here lies {person.title}, born in {life.born}, dead in {life.died}.")}"
    }
    :oath(against) => {
      "{title}:\n{quoted("I, the scribe, swear that tablet {against} is a forgery.")}"
    }
    :survey(survey) => {
      lines = Measure.all.map(measure => {
        quoted("There are {survey.limit(measure).with_commas()} {measure.scope}.")
      })

      "{title}:\n{lines.join("\n")}"
    }
  }
}

fn report_page(report: Report) -> Text {
  account = report.account
  told = inscriptions.plain(account)
  match report.source {
    :inscription(colophon) => {
      text = quoted(inscriptions.stately(account, colophon.cut_under))
      king = colophon.recut_under else return text
      "{text}\n  It shows the marks of recutting under {king.title()}."
    }
    :annal => quoted("Year {account.year}. More news of those idiots in Ummara. {told}")
    :receipt => quoted("Year {account.year}. {told} Sandwiches for same: paid.")
    :confession => quoted("I, the scribe, swear to this of the year {account.year}. {told}")
    :memoir => quoted("Year {account.year}. What I did not tell the king. {told}")
  }
}

test "the list of people doesn't tell the future" {
  expect people_in(103).contains("Belu    born 96 ") and not people_in(103).contains("Ezzo")
  expect people_in(112).contains("born 60, died 112") and not people_in(120).contains("121")
}

test "a draft with a huge number still fits the page" {
  account = Account {
    story: :siege,
    year: 123,
    doer: :korrag,
    outcome: :failure,
    count: Int.max_value(),
  }

  expect draft(account, :korrag).lines().all(line => line.size < 80)
}
