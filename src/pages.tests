import ./printouts { flat, numbers_in }
import ./samples {
  belu_epitaph, inscribed, memoir, oath, parade, qarn_annal, reporting, retreat, survey,
}
import ./tablets { Colophon, Source }

fn page(tablet: Tablet) -> Text { flat(tablet_page(tablet)) }

test "each kind of tablet shows its number, its place and its own account" (account: Account) {
  told = inscriptions.plain(account)
  carved = inscriptions.stately(account, :ashmu)
  year = account.year
  expect page(inscribed(2, account)) == "Tablet 2, in the palace, an inscription: {carved}"
  expect page(inscribed(3, account, :abroad(:tesh))) == "Tablet 3, in Tesh, a copy: {carved}"
  expect page(qarn_annal(4, account))
    == "Tablet 4, in Qarn, a foreign annal: Year {year}. More news of those idiots in Ummara. {told}"
  expect page(reporting(5, :rubbish_pit, :receipt, account))
    == "Tablet 5, in a rubbish pit, a clerk's receipt: Year {year}. {told} Sandwiches for same: paid."
  expect page(reporting(6, :temple, :confession, account))
    == "Tablet 6, in the temple, a confession: I, the scribe, swear to this of the year {year}. {told}"
  expect page(memoir(7, account))
    == "Tablet 7, under a floor, a memoir: Year {year}. What I did not tell the king. {told}"
  expect page(memoir(8, account, :abroad(:tesh))).starts_with("Tablet 8, in Tesh, a memoir: Year")
}

test "a recut tablet keeps its first king's formula, and shows who had it recut" {
  source = Source.inscription(Colophon { cut_under: :belu, recut_under: :nintu })
  expect page(reporting(2, :palace, source, parade)).ends_with(
    [
      "Thus says King Belu. Whoever alters these words, may he be compared with his father.",
      "It shows the marks of recutting under Nintu.",
    ].join(" ")
  )
}

test "the dates and limits that she cites can be read on their tablets" {
  expect page(belu_epitaph(9)).ends_with("Here lies Belu, born in 96, dead in 121.")
  expect numbers_in(page(survey)) == [1, 60_000, 20_000, 90_000, 800, 3_000]
}

test "an oath names its memoir, and no event" {
  expect page(oath(9, 2))
    == "Tablet 9, in the temple, an oath: I, the scribe, swear that tablet 2 is a forgery."
  expect catalogue([oath(9, 2)], never_found: []) == "   9  in the temple     an oath"
}

test "a draft shows its inscription, and lists its parts" {
  expect flat(draft(retreat, :belu))
    == "{inscriptions.stately(retreat, :belu)} name: Ashmu; outcome: failure; number: 40; mishap: told"
  expect draft(Account { ..parade.blank(), count: 4_000 }, :belu)
    .ends_with("name: -; outcome: -; number: 4,000; mishap: -")
  expect draft(parade.blank(), :belu).contains("Smooth clay.")
}

test "a person is listed from the year of birth" {
  expect not people_in(118).contains("Ezzo") and people_in(119).contains("Ezzo")
}
