// Composes the words of an account.
import ./accounts { Account, Outcome, Statement }
import ./people { King, Person }
import ./prose

// The account in plain words, without titles.
pub fn plain(account: Account) -> Text {
  subject = account.doer?.title else "Someone"
  mishap = if account.has_mishap {
    " {prose.capitalized(account.story.wording().mishap)}."
  } else {
    ""
  }

  "{subject} {deed(account, account.count.map(count => count.with_commas()))}.{mishap}"
}

// The account as it's carved for a king.
pub fn stately(account: Account, king: King) -> Text {
  subject = if account.doer is some(doer) {
    styled_name(doer, account.outcome)
  } else {
    "one whose name is not for clay"
  }

  done = deed(account, account.count.map(count => prose.in_words(count)))
  var text = "In the year {account.year} of the City, {subject} {done}."
  if account.outcome is none { text.add(" Of what followed, the wise do not ask.") }
  if account.has_mishap {
    text.add(" Be it known also that {account.story.wording().mishap}.")
  }

  "{text} Thus says King {king.title()}. Whoever alters these words, {curse(king)}."
}

// One statement, to follow the name of a tablet.
pub fn asserts(statement: Statement) -> Text {
  match statement {
    :doer(person) => "names {person.title}"
    :outcome(outcome) => "calls it a {outcome.name}"
    :count(count) => "counts {count.with_commas()}"
    :mishap => "tells of the mishap"
  }
}

fn styled_name(person: Person, outcome: Outcome?) -> Text {
  match outcome {
    some(:triumph) => "{person.title} {person.praise},"
    some(:failure) => "{person.title}, {person.scorn},"
    none => person.title
  }
}

// What was done, with no subject. `number` is the count as it should be written.
fn deed(account: Account, number: Text?) -> Text {
  wording = account.story.wording()
  attempt = wording.attempt.replace("#", number else "uncounted")
  match account.outcome {
    some(:triumph) => "{attempt}, and {wording.triumph}"
    some(:failure) => "{attempt}, and {wording.failure}"
    none => attempt
  }
}

table curse(king: King) -> Str {
  :ashmu  => "may his beer be warm for ever"
  :belu   => "may he be compared with his father"
  :korrag => "I will hit him"
  :nintu  => "may he be audited"
  :ezzo   => "may his ancestors visit, and stay"
}
