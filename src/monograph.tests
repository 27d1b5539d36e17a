import ./people { Life }
import ./samples { inscribed, parade, reporting, retreat, survey }
import ./tablets { Tablet }

fn book(shelf: [Tablet]) -> Text { write(historian.study(shelf)).words().list().join(" ") }

test "a tablet and its copy are refuted together, by a named source" {
  annal = reporting(4, :abroad(:qarn), :annal, Account { ..retreat, count: none })
  text = book([inscribed(2, parade), inscribed(3, parade, :abroad(:tesh)), annal])
  expect text.contains("From tablets 2, 3 and 4, I believe this. Ashmu went out")
  expect text.contains(
    "I reject the triumph on tablets 2 and 3: tablet 4 (a foreign annal in Qarn) calls it a failure"
  )
  expect text.contains("Its chief misfortune was Ashmu")
}

test "a reason is given once, and the source every time" {
  annal = reporting(4, :abroad(:qarn), :annal, Account { ..retreat, count: none })
  text = book([inscribed(2, Account { ..parade, doer: :pim }), annal])
  expect text.count("tablet 4 (a foreign annal in Qarn)") == 2
  expect text.count("foreigners had no king") == 1
}

test "impossible dates and numbers are cited" {
  tomb = Tablet { number: 3, place: :tomb, writing: :epitaph(:belu, Life { born: 96, died: 121 }) }
  for (year, cited) in [(90, "birth in 96"), (103, "a child of 7"), (130, "death in 121")] {
    text =
      book([survey, inscribed(2, Account { ..parade, doer: :belu, year, count: 70_000 }), tomb])
    expect text.contains("I reject the name of Belu on tablet 2") and text.contains(cited)
    expect text.contains("tablet 3 (Belu's epitaph")
    expect text.contains("figure of 70,000 on tablet 2: tablet 1 (the Great Survey")
    expect text.contains("finds only 60,000 people")
  }
}

expect book([survey]).contains("Nothing ever happened in Ummara.")
expect book([inscribed(2, parade)]).contains("never caught the court's scribe")
