import ./printouts { flat, following }
import ./reviewer
import ./samples {
  belu_epitaph, inscribed, memoir, oath, parade, qarn_annal, reporting, retreat, survey,
}
import ./tablets { Colophon, Source, Tablet }

fn book(shelf: [Tablet]) -> Text { flat(write(historian.study(shelf))) }

test "a tablet and its copy are refuted together, by a named source" {
  text = book([inscribed(2, parade), inscribed(3, parade, :abroad(:tesh)), qarn_annal(4)])
  expect text.contains("From tablets 2, 3 and 4, I believe this. Ashmu went out")
  expect text.contains(
    "I reject the triumph on tablets 2 and 3: tablet 4 (a foreign annal in Qarn) calls it a failure"
  )
  expect text.contains("Its chief misfortune was Ashmu")
}

test "a reason is given once, and the source every time" {
  text = book([inscribed(2, Account { ..parade, doer: :pim }), qarn_annal(4)])
  expect text.count("tablet 4 (a foreign annal in Qarn)") == 2
  expect text.count("foreigners had no king") == 1
}

test "impossible dates and numbers are cited" {
  tomb = belu_epitaph(3)
  for (year, cited) in [(90, "birth in 96"), (103, "a child of 7"), (130, "death in 121")] {
    text =
      book([survey, inscribed(2, Account { ..parade, doer: :belu, year, count: 70_000 }), tomb])
    expect text.contains("I reject the name of Belu on tablet 2") and text.contains(cited)
    expect text.contains("tablet 3 (Belu's epitaph")
    expect text.contains("figure of 70,000 on tablet 2: tablet 1 (the Great Survey")
    expect text.contains("finds only 60,000 people")
  }
}

expect book([survey]).contains("Nothing ever happened in Ummara.")
expect book([reporting(2, :rubbish_pit, :receipt, retreat)]).contains("I have not found a line")
expect book([inscribed(2, parade)]).contains("never caught the court's scribe")

test "she prints what she believes, and not what her first tablet says" {
  shelf = [inscribed(2, parade), qarn_annal(4)]
  expect reviewer.review(write(historian.study(shelf)), shelf)
    == [Account { ..retreat, count: 4_000 }]
}

// A few tellings of two events, so that tablets often meet. The hunt is dated on each side of every
// line that Belu's epitaph draws, and the figures on each side of both of the survey's limits.
table Figure | count: Int? {
  omitted    | none
  small      | 40
  all_beasts | 20_000
  all_people | 60_000
  too_many   | 60_001
}

table Name | doer: Person? {
  omitted  | none
  mortal   | :belu
  god      | :oum
}

table HuntYear | year: people.Year {
  unborn       | 95
  newborn      | 96
  child        | 107
  grown        | 108
  dying        | 121
  dead         | 122
}

data Telling {
  is_hunt: Bool,
  name: Name,
  outcome: Outcome?,
  figure: Figure,
  has_mishap: Bool,
  source: Source,
  is_denied: Bool,
}

test "a reviewer finds no fault in the book, whatever tablets survive" (
  tellings: List<Telling>,
  hunt_year: HuntYear,
  has_survey: Bool,
  has_epitaph: Bool,
) {
  var shelf = List<Tablet>()
  if has_survey { shelf.push(survey) }
  for index, told in tellings {
    account = Account {
      story: if told.is_hunt { :lion } else { :ford },
      year: if told.is_hunt { hunt_year.year } else { 103 },
      doer: told.name.doer,
      outcome: told.outcome,
      count: told.figure.count,
      has_mishap: told.has_mishap,
    }

    shelf.push(reporting(index + 3, :palace, told.source, account))
  }

  for index, told in tellings {
    if told.is_denied { shelf.push(oath(tellings.size + index + 3, index + 3)) }
  }

  if has_epitaph { shelf.push(belu_epitaph(2)) }
  history = historian.study(shelf)
  expect reviewer.review(write(history), shelf) == history.findings.map(finding => finding.believed)
}

fn reason(rejected: Source, preferred: Source, has_mishap: Bool) -> Text {
  shelf = [
    reporting(2, :palace, rejected, parade),
    reporting(3, :palace, preferred, Account { ..parade, doer: :pim, has_mishap }),
  ]

  following(book(shelf), "names Pim, and ").cut('.').0
}

const official = Source.inscription(Colophon { cut_under: :ashmu })
const recut = Source.inscription(Colophon { cut_under: :ashmu, recut_under: :belu })

test reason {
  recut, official, false       => "I know a chisel mark when I see one"
  official, :receipt, false    => "that was not written to impress anyone"
  official, :confession, false => "that was not written to impress anyone"
  official, :annal, false      => "foreigners had no king of Ummara to please"
  official, :memoir, false     => "nobody lies to a diary"
  :annal, :memoir, false       => "nobody lies to a diary"
  recut, :memoir, false        => "I know a chisel mark when I see one"
  :annal, official, true       => "a scribe who admits the mishap has earned my trust"
}

test "a reviewer finds no fault in her reason, however three tablets split over a name" {
  dissenter = each(2..5)
  var shelf: List<Tablet> = [survey]
  for number in 2..5 {
    doer = if number == dissenter { Person.pim } else { Person.ashmu }
    account = Account { ..parade, doer, count: each(60_000, 60_001) }
    shelf.push(reporting(number, :palace, each(official, recut, :annal, :memoir), account))
  }

  _ = reviewer.review(write(historian.study(shelf)), shelf)
}

test "she says that the sources agree only if they do" {
  sent = inscribed(3, parade, :abroad(:tesh))
  expect book([inscribed(2, parade), sent]).contains("The sources agree.")
  expect not book([inscribed(2, retreat), sent]).contains("The sources agree.")
}

test "her conclusion follows her beliefs, and doesn't blame the scribe for an annal" {
  receipt = reporting(3, :rubbish_pit, :receipt, Account { ..parade.blank(), doer: :pim })
  caught = book([inscribed(2, parade), receipt])
  expect caught.contains("The great figure of the age was Pim")
  expect caught.contains("I catch the court's scribe out on 1 event of 1.")

  annal = qarn_annal(3, retreat)
  believed = book([inscribed(2, Account { ..parade, has_mishap: true }), annal])
  expect believed.contains("I reject the failure") and believed.contains("never caught")
}

test "her conclusion counts a memoir as the scribe's work" {
  expect book([memoir(2, retreat)]).contains("never caught the court's scribe")
  receipt = reporting(3, :rubbish_pit, :receipt, Account { ..parade.blank(), doer: :pim })
  expect book([memoir(2, parade), receipt]).contains("out on 1 event of 1.")
}

test "she doesn't doubt a memoir for its oath, and then call the scribe honest" {
  text = book([memoir(2, retreat, :abroad(:tesh)), oath(3, 2)])
  expect text.contains("tablet 2 (a memoir in Tesh) cannot be squared with tablet 3 (an oath).")
  expect not text.contains("I reject") and text.contains("out on 1 event of 1.")
}

test "two memoirs that differ are both doubted, and she takes the earlier" {
  text = book([memoir(2, retreat), memoir(3, parade)])
  expect text.contains("The scribe speaks in private on tablets 2 and 3. I have my doubts")
  expect text.contains(
    "tablet 2 (a memoir under a floor) calls it a failure, and it is the earlier"
  )
}

test "an impossible memoir loses as any impossible tablet does" {
  text = book([survey, memoir(2, Account { ..parade, count: 60_001 }), inscribed(3, retreat)])
  expect text.contains("calls it a failure, and I trust least a text that asserts the impossible")
}

test "an impossible memoir wins by the chisel marks, if any tablet that it beats has them" {
  fantasy = Account { ..parade, count: 60_001 }
  diary = memoir(2, Account { ..fantasy, doer: :pim, outcome: :failure })
  expect book([survey, diary, inscribed(3, fantasy)]).contains("names Pim, and of two fantasies")

  (third, fourth) = each((recut, official), (official, recut))
  text = book([
    survey,
    diary,
    reporting(3, :palace, third, fantasy),
    reporting(4, :palace, fourth, fantasy),
  ])

  expect text.contains("names Pim, and I know a chisel mark when I see one.")
  expect text.contains("tablet 2 (a memoir under a floor) calls it a failure.")
}
