// The pages that the player can ask for at any time, and the pieces that scenes share.
import ./accounts { Account }
import ./inscriptions
import ./people { King, Person, life_of }
import ./prose

pub const opening = """
  SCRIBE TO FIVE KINGS

  You are the only person in the kingdom of Ummara who can spell. Things will
  happen, and you will be asked to write down something else.

  Please five kings, if you can. Long after, a historian will dig up what is
  left. Whether she learns the truth, or swallows your finest lies, is up to you.
  """

pub const help = """
  At your desk:
    omit PART     leave out the name, outcome, number or mishap, or all
    inflate [N]   multiply the number by ten, or by N
    reverse       turn a failure into a triumph, or a triumph into a failure
    credit NAME   say that someone else did it (`blame` is the same)
    truth         make the draft say what really happened
    undo          start the draft again
    carve         commit it to clay
  At any time:
    people        who can be named, and their dates
    look          see where you are
    help, quit
  """

table introduction(person: Person) -> Str {
  :ashmu  => "founder of the royal house"
  :belu   => "his son, who finds that hard"
  :korrag => "a general, often seen measuring the throne"
  :nintu  => "a treasurer, who forgets nothing"
  :ezzo   => "Belu's son, raised by priests"
  :pim    => "the cook"
  :ulla   => "a ferrywoman"
  :oum    => "the river god, who has never denied anything"
}

// Everyone whom the scribe could have heard of by this year.
pub fn people_in(year: Int) -> Text {
  Person.all
    .filter(person => person.is_born_by(year))
    .map(person => {
      "  {person.title.pad_end(8)}{dates(person, year).pad_end(20)}{introduction(person)}"
    })
    .join("\n")
}

fn dates(person: Person, year: Int) -> Text {
  life = life_of(person) else return "eternal"
  if life.died <= year { "born {life.born}, died {life.died}" } else { "born {life.born}" }
}

pub fn heading(title: Str) -> Text { "\n{"--- {title} ".pad_end(76, '-')}" }

pub fn quoted(text: Str) -> Text { prose.wrapped(text, "  | ", "  | ") }

// The inscription that an account would make, and its parts by the names that the player types.
pub fn draft(account: Account, king: King) -> Text {
  if account.is_blank() { return "  | (Smooth clay. Nothing happened.)" }
  parts = [
    "name: {account.doer?.title else "-"}",
    "outcome: {account.outcome?.name else "-"}",
    "number: {account.count.map(count => count.with_commas()) else "-"}",
    "mishap: {if account.has_mishap { "told" } else { "-" }}",
  ]

  "{quoted(inscriptions.stately(account, king))}\n  {parts.join("   ")}"
}

test "the list of people doesn't tell the future" {
  expect people_in(103).contains("Belu    born 96 ") and not people_in(103).contains("Ezzo")
  expect people_in(112).contains("born 60, died 112") and not people_in(120).contains("121")
}
