// A reviewer, for other modules' tests. He reads the printed book beside the tablets, and never
// sees the historian's findings or calls the code that words them.
import ./accounts { Account, Outcome, Part, Statement }
import ./people { Person }
import ./printouts { flat, following, numbers_in }
import ./stories { Story }
import ./tablets { Tablet }

// What a sentence in plain words says of this story.
pub fn account_in(text: Str, story: Story, year: Int) -> Account {
  wording = story.wording()
  figure = following(text, wording.attempt.cut('#').0).cut(' ').0
  outcomes = Outcome.all.filter(outcome => {
    text.contains(if outcome == :triumph { wording.triumph } else { wording.failure })
  })

  expect outcomes.size <= 1
  Account {
    story,
    year,
    doer: Person.all.first_where(person => text.starts_with("{person.title} ")),
    outcome: outcomes.first(),
    count: numbers_in(figure).first(),
    has_mishap: text.lower_ascii().contains(wording.mishap.lower_ascii()),
  }
}

// Holds the book to rules 3 to 7 of NOTES.md, and to its own word. Returns the beliefs that it
// prints.
pub fn review(book: Str, survivors: [Tablet]) -> List<Account> {
  text = flat(book)
  beliefs = chapters_in(book).map(chapter => review_chapter(chapter, survivors))
  told = Set.of(survivors.filter_map(tablet => tablet.account()?.story))
  expect Set.of(beliefs.map(belief => belief.story)) == told and beliefs.size == told.size
  expect beliefs.map(belief => belief.year).is_sorted()
  review_memoirs(text.cut_text("--- Year ").0, survivors)
  review_conclusion(following(text, "--- Conclusion"), beliefs, survivors)
  beliefs
}

// Each chapter about an event, as one long line.
pub fn chapters_in(book: Str) -> List<Text> {
  text = flat(book)
  text.cut_text("--- Conclusion").0.split_text("--- Year ").list()[1..].map(chapter => "{chapter}")
}

// The paragraph of the chapter in which she rejects this statement.
pub fn rejection_in(chapter: Str, statement: Statement) -> Text {
  chapter.split_text("* I reject ")
      .first_where(text => { text.starts_with("{label(statement)} on tablet") })
    else panic("she drops {statement} in silence: {chapter}")
}

fn review_memoirs(preface: Str, survivors: [Tablet]) {
  memoirs = survivors.filter(tablet => is_memoir(tablet))
  expect preface.contains("--- The memoirs ---") == not memoirs.is_empty()
  if memoirs.is_empty() { return }
  (listed, some(verdict)) = following(preface, "speaks in private on ").cut_text(". ")
    else panic("she gives no verdict: {preface}")
  expect numbers_in(listed) == memoirs.map(memoir => memoir.number)
  if caught_memoirs(survivors).min_by(memoir => memoir.number) is some(first) {
    expect verdict.starts_with("I have my doubts")
    expect numbers_in(verdict) == [first.number, catchers(first, survivors).sorted()[0]]
  } else {
    expect verdict.trim() == "I find no cause for doubt."
  }
}

fn is_memoir(tablet: Tablet) -> Bool { tablet.report()?.source == :memoir }

fn caught_memoirs(survivors: [Tablet]) -> List<Tablet> {
  survivors.filter(tablet => is_memoir(tablet) and not catchers(tablet, survivors).is_empty())
}

// The numbers of the tablets that catch this memoir out.
fn catchers(memoir: Tablet, survivors: [Tablet]) -> List<Int> {
  account = memoir.account() else panic("a memoir tells of an event")
  survivors
    .filter(other => {
      is_private = other.report()?.source is some(:receipt | :confession | :memoir)
      other.writing == :oath(memoir.number) or Part.all.any(part => {
        statement = account.says(part) else return false
        theirs = other.account() else return disproof(other, statement, account) is not none
        is_private
          and theirs.story == account.story
          and (theirs.says(part) else statement) != statement
      })
    })
    .map(other => other.number)
}

fn review_conclusion(conclusion: Str, beliefs: [Account], survivors: [Tablet]) {
  expect conclusion.contains("Nothing ever happened") == beliefs.is_empty()
  if beliefs.is_empty() { return }
  expect conclusion.contains("I cannot show that anyone")
    == beliefs.all(belief => belief.outcome != :triumph)
  expect conclusion.contains("I cannot pin a single failure")
    == beliefs.all(belief => belief.outcome != :failure or belief.doer is none)
  review_fame(conclusion, "The great figure of the age was", :triumph, beliefs)
  review_fame(conclusion, "Its chief misfortune was", :failure, beliefs)

  carved = survivors
    .filter(tablet => tablet.report()?.source is some(:inscription(_) | :memoir))
    .filter_map(tablet => tablet.account())
  inscribed = beliefs.filter(belief => carved.any(account => account.story == belief.story))
  caught = inscribed.count(belief => {
    carved.any(account => account.story == belief.story and not bears_out(belief, account))
      or caught_memoirs(survivors).any(memoir => memoir.account()?.story == belief.story)
  })

  has_confession = survivors.any(tablet => tablet.report()?.source == :confession)
  expect conclusion.contains("I have not found a line")
    == (carved.is_empty() and not has_confession)
  expect conclusion.contains("is an apology") == (carved.is_empty() and has_confession)
  expect conclusion.contains("never caught") == (not carved.is_empty() and caught == 0)
  if caught > 0 {
    expect numbers_in(following(conclusion, "out on")) == [caught, inscribed.size]
  }
}

// These words name somebody just if she credits anybody with the outcome, and nobody has more.
fn review_fame(conclusion: Str, words: Str, outcome: Outcome, beliefs: [Account]) {
  credited = beliefs.filter(belief => belief.outcome == outcome).filter_map(belief => belief.doer)
  named = Person.all.first_where(person => conclusion.contains("{words} {person.title}"))
  expect (named is none) == credited.is_empty()
  for rival in credited {
    expect credited.count(doer => doer == named) >= credited.count(doer => doer == rival)
  }
}

fn bears_out(belief: Account, account: Account) -> Bool {
  Part.all.all(part => account.says(part) is none or account.says(part) == belief.says(part))
}

fn review_chapter(chapter: Str, survivors: [Tablet]) -> Account {
  heading = chapter.cut_text(" ---").0
  story = Story.all.first_where(story => heading.ends_with(story.title())) else panic("no title")
  paragraphs = following(chapter, " From ").split_text("* I reject ").list()
  belief = account_in(following(paragraphs[0], "I believe this. "), story, numbers_in(heading)[0])
  sources = survivors.filter(tablet => tablet.account()?.blank() == belief.blank())
  expect numbers_in(paragraphs[0].cut_text("I believe").0) == sources.map(tablet => tablet.number)

  var rejected = 0
  for part in Part.all {
    said = Set.of(sources.filter_map(tablet => tablet.account()?.says(part)))
    if belief.says(part) is some(believed) {
      expect said.has(believed)
      expect survivors.all(tablet => disproof(tablet, believed, belief) is none)
    }

    for statement in said {
      if statement == belief.says(part) { continue }
      rejected += 1
      bullet = rejection_in(chapter, statement)
      tellers = sources.filter(tablet => tablet.account()?.says(part) == statement)
      expect numbers_in(following(bullet, " on tablet").cut(':').0) == tellers.map(t => t.number)
      evidence = following(bullet, ": ")
      cited = survivors.first_where(tablet => tablet.number == numbers_in(evidence)[0])
        else panic("she cites a tablet that wasn't found: {evidence}")
      review_evidence(evidence, cited, statement, part, belief)
      if cited.account() is not none { review_reason(evidence, tellers, cited, chapter, survivors) }
    }
  }

  expect paragraphs.size == 1 + rejected
  belief
}

fn review_evidence(evidence: Str, cited: Tablet, rejected: Statement, part: Part, belief: Account) {
  words = if cited.account() is some(account) {
    expect account.blank() == belief.blank() and account.says(part) == belief.says(part)
    quotation(account.says(part) else panic("the tablet that she cites is silent: {evidence}"))
  } else {
    disproof(cited, rejected, belief) else panic("the tablet doesn't rule that out: {evidence}")
  }

  expect following(evidence, ")").trim_chars(ascii_set(", ")).replace(".", ",").starts_with(words)
}

// She gives a reason only once in a chapter, so this rejection may have none.
fn review_reason(
  evidence: Str,
  tellers: [Tablet],
  cited: Tablet,
  chapter: Str,
  survivors: [Tablet],
) {
  given = evidence.cut_text(", and ").1.map(rest => rest.cut('.').0)
  if is_memoir(cited) and is_fantasy(cited, survivors) and tellers.any(teller => is_recut(teller)) {
    chisel = "I know a chisel mark when I see one"
    expect (given else chisel) == chisel and chapter.contains(chisel)
  }

  reason = given else return
  expect chapter.count(reason) == 1
  expect tellers.any(teller => is_true_reason(reason, teller, cited, survivors))
}

// Whether the tablets show that the first has the earlier words. They're numbered as they're cut,
// but a recutting has no number. It comes after all that was written at the time of the event, and
// may come before or after a memoir.
fn is_shown_earlier(first: Tablet, second: Tablet) -> Bool {
  if is_recut(first) == is_recut(second) { return first.number < second.number }
  is_recut(second) and not is_memoir(first)
}

// Whether her reason for preferring the cited tablet is true of the two.
fn is_true_reason(reason: Str, rejected: Tablet, cited: Tablet, survivors: [Tablet]) -> Bool {
  is_earlier = is_shown_earlier(cited, rejected)
  source = cited.report()?.source
  has_doubts = not caught_memoirs(survivors).is_empty()
  match reason {
    "of two fantasies I take the earlier" => {
      is_fantasy(rejected, survivors) and is_fantasy(cited, survivors) and is_earlier
    }
    "I trust least a text that asserts the impossible" => {
      is_fantasy(rejected, survivors) and not is_fantasy(cited, survivors)
    }
    "I know a chisel mark when I see one" => is_recut(rejected)
    "that was not written to impress anyone" => source == :receipt or source == :confession
    "a scribe who admits the mishap has earned my trust" => {
      cited.colophon() is not none and cited.account()?.has_mishap == true
    }
    "foreigners had no king of Ummara to please" => source == :annal
    "nobody lies to a diary" => {
      source == :memoir
        and not has_doubts
        and not is_recut(rejected)
        and not is_fantasy(rejected, survivors)
    }
    "the memoirs are not to be relied on" => {
      is_memoir(rejected)
        and has_doubts
        and source != :memoir
        and not is_fantasy(rejected, survivors)
    }
    "it is the earlier" => is_earlier
    else => panic("he doesn't know this reason: {reason}")
  }
}

fn is_recut(tablet: Tablet) -> Bool { tablet.colophon()?.recut_under is not none }

fn is_fantasy(tablet: Tablet, survivors: [Tablet]) -> Bool {
  account = tablet.account() else return false
  Part.all
    .filter_map(part => account.says(part))
    .any(statement => survivors.any(other => disproof(other, statement, account) is not none))
}

// How she would put it, if this tablet shows that the statement can't be true of the event.
fn disproof(tablet: Tablet, statement: Statement, event: Account) -> Text? {
  match (tablet.writing, statement) {
    (:epitaph(person, life), :doer(named)) if person == named => {
      age = event.year - life.born
      if age < 0 {
        return "puts the birth in {life.born}, and this was {event.year},"
      }

      if age < 12 { return "that is a child of {age}," }
      if event.year > life.died { "puts the death in {life.died}," } else { none }
    }
    (:survey(survey), :count(count)) => {
      measure = event.story.wording().measure
      limit = survey.limit(measure)
      if count > limit { "finds only {limit.with_commas()} {measure.scope}," } else { none }
    }
    else => none
  }
}

fn label(statement: Statement) -> Text {
  match statement {
    :doer(person) => "the name of {person.title}"
    :outcome(outcome) => "the {outcome.name}"
    :count(count) => "the figure of {count.with_commas()}"
    :mishap => "the mishap"
  }
}

pub fn quotation(statement: Statement) -> Text {
  match statement {
    :doer(person) => "names {person.title},"
    :outcome(outcome) => "calls it a {outcome.name},"
    :count(count) => "counts {count.with_commas()},"
    :mishap => "tells of the mishap,"
  }
}
