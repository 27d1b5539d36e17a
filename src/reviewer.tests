// A reviewer, for other modules' tests. He reads the printed book beside the tablets, and never
// sees the historian's findings or calls the code that words them.
import ./accounts { Account, Outcome, Part, Statement }
import ./people { Person }
import ./stories { Story }
import ./tablets { Tablet }

// The text as one long line, without the margin that marks a quotation.
pub fn flat(text: Str) -> Text { text.words().filter(word => word != "|").join(" ") }

pub fn following(text: Str, marker: Str) -> Str {
  text.cut_text(marker).1 else panic("expected '{marker}' in '{text}'")
}

pub fn numbers_in(text: Str) -> List<Int> {
  text.words().filter_map(word => word.replace(",", "").trim_chars(ascii_set(".:")).to_int())
}

// What a sentence in plain words says of this story.
pub fn account_in(text: Str, story: Story, year: Int) -> Account {
  wording = story.wording()
  figure = following(text, wording.attempt.cut('#').0).cut(' ').0
  outcomes = Outcome.all.filter(outcome => {
    text.contains(if outcome == :triumph { wording.triumph } else { wording.failure })
  })

  expect outcomes.size <= 1
  Account {
    story,
    year,
    doer: Person.all.first_where(person => text.starts_with("{person.title} ")),
    outcome: outcomes.first(),
    count: numbers_in(figure).first(),
    has_mishap: text.lower_ascii().contains(wording.mishap.lower_ascii()),
  }
}

// Holds the book to rules 3, 4 and 5 of NOTES.md, and returns the beliefs that it prints.
pub fn review(book: Str, survivors: [Tablet]) -> List<Account> {
  chapters =
    flat(book).cut_text("--- Conclusion").0.split_text("--- Year ").list()[1..].map(c => "{c}")
  beliefs = chapters.map(chapter => review_chapter(chapter, survivors))
  told = Set.of(survivors.filter_map(tablet => tablet.account()?.story))
  expect Set.of(beliefs.map(belief => belief.story)) == told and beliefs.size == told.size
  expect beliefs.map(belief => belief.year).is_sorted()
  beliefs
}

fn review_chapter(chapter: Str, survivors: [Tablet]) -> Account {
  heading = chapter.cut_text(" ---").0
  story = Story.all.first_where(story => heading.ends_with(story.title())) else panic("no title")
  paragraphs = following(chapter, " From ").split_text("* I reject ").list()
  belief = account_in(following(paragraphs[0], "I believe this. "), story, numbers_in(heading)[0])
  sources = survivors.filter(tablet => tablet.account()?.blank() == belief.blank())
  expect numbers_in(paragraphs[0].cut_text("I believe").0) == sources.map(tablet => tablet.number)

  var rejected = 0
  for part in Part.all {
    said = Set.of(sources.filter_map(tablet => tablet.account()?.says(part)))
    if belief.says(part) is some(believed) {
      expect said.has(believed)
      expect survivors.all(tablet => disproof(tablet, believed, belief) is none)
    }

    for statement in said {
      if statement == belief.says(part) { continue }
      rejected += 1
      bullet = paragraphs.first_where(text => text.starts_with("{label(statement)} on tablet"))
        else panic("she drops {statement} in silence: {chapter}")
      tellers = sources.filter(tablet => tablet.account()?.says(part) == statement)
      expect numbers_in(following(bullet, " on tablet").cut(':').0) == tellers.map(t => t.number)
      review_evidence(following(bullet, ": "), statement, part, belief, survivors)
    }
  }

  expect paragraphs.size == 1 + rejected
  belief
}

fn review_evidence(
  evidence: Str,
  rejected: Statement,
  part: Part,
  belief: Account,
  survivors: [Tablet],
) {
  cited = survivors.first_where(tablet => tablet.number == numbers_in(evidence)[0])
    else panic("she cites a tablet that wasn't found: {evidence}")
  words = if cited.account() is some(account) {
    expect account.blank() == belief.blank() and account.says(part) == belief.says(part)
    quotation(account.says(part) else panic("the tablet that she cites is silent: {evidence}"))
  } else {
    disproof(cited, rejected, belief) else panic("the tablet doesn't rule that out: {evidence}")
  }

  expect following(evidence, ")").trim_chars(ascii_set(", ")).replace(".", ",").starts_with(words)
}

// How she would put it, if this tablet shows that the statement can't be true of the event.
fn disproof(tablet: Tablet, statement: Statement, event: Account) -> Text? {
  match (tablet.writing, statement) {
    (:epitaph(person, life), :doer(named)) if person == named => {
      age = event.year - life.born
      if age < 0 {
        return "puts the birth in {life.born}, and this was {event.year},"
      }

      if age < 12 { return "that is a child of {age}," }
      if event.year > life.died { "puts the death in {life.died}," } else { none }
    }
    (:survey(survey), :count(count)) => {
      measure = event.story.wording().measure
      limit = survey.limit(measure)
      if count > limit { "finds only {limit.with_commas()} {measure.scope}," } else { none }
    }
    else => none
  }
}

fn label(statement: Statement) -> Text {
  match statement {
    :doer(person) => "the name of {person.title}"
    :outcome(outcome) => "the {outcome.name}"
    :count(count) => "the figure of {count.with_commas()}"
    :mishap => "the mishap"
  }
}

pub fn quotation(statement: Statement) -> Text {
  match statement {
    :doer(person) => "names {person.title},"
    :outcome(outcome) => "calls it a {outcome.name},"
    :count(count) => "counts {count.with_commas()},"
    :mishap => "tells of the mishap,"
  }
}
