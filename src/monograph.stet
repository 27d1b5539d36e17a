// The historian's book, written from her findings alone.
import ./accounts { Account, Outcome, Statement }
import ./historian { Doubt, Finding, History, Rejection, Trust }
import ./inscriptions
import ./pages
import ./people { Person }
import ./prose
import ./tablets { Tablet }

pub fn write(history: History) -> Text {
  claim never uses people.life_of
  claim before chapter(written) { history.findings.has(written) }
  claim every finding in history.findings { chapter(finding) called }
  claim before on_memoirs(listed, doubt) {
    listed == history.memoirs and doubt == history.first_doubt()
  }

  claim if history.memoirs.is_empty() { on_memoirs never called } else { on_memoirs called }

  var sections: List<Text> = [pages.banner("THE KINGS OF UMMARA, by Dr. Ione Parrish")]
  if not history.memoirs.is_empty() {
    sections.push(on_memoirs(history.memoirs, history.first_doubt()))
  }

  for finding in history.findings { sections.push(chapter(finding)) }
  sections.push(pages.heading("Conclusion"))
  sections.push("\n{prose.wrapped(conclusion(history))}")
  sections.join("\n")
}

fn on_memoirs(memoirs: [Tablet], doubt: Doubt?) -> Text {
  verdict: Text = if doubt is some(Doubt { memoir, source }) {
    "I have my doubts, since {pages.citation(memoir)} cannot be squared with {pages.citation(source)}."
  } else {
    "I find no cause for doubt."
  }

  listed = pages.tablet_list(memoirs.map(memoir => memoir.number))
  paragraph = prose.wrapped("The scribe speaks in private on {listed}. {verdict}")
  "{pages.heading("The memoirs")}\n\n{paragraph}"
}

fn chapter(finding: Finding) -> Text {
  // The only account that a chapter tells in full is the one that she believes.
  claim before inscriptions.plain(told) { told == finding.believed }
  claim inscriptions.plain called

  believed = finding.believed
  sources = pages.tablet_list(finding.witnesses.map(witness => witness.tablet.number))
  belief = "From {sources}, I believe this. {inscriptions.plain(believed)}{remark(finding)}"
  var lines: List<Text> = [
    pages.heading("Year {believed.year}: {believed.story.title()}"),
    "",
    prose.wrapped(belief),
  ]

  for refutation in refutations(finding.rejections) {
    lines.push(prose.wrapped(refutation, "  * ", "    "))
  }

  lines.join("\n")
}

fn remark(finding: Finding) -> Str {
  believed = finding.believed
  if believed.doer is none { return " Who it was, I cannot say." }
  if believed.outcome is none { return " How it ended, nobody says, which is suggestive." }
  if believed.doer == :oum { return " I have looked hard for evidence against the god." }
  if not finding.rejections.is_empty() { return "" }
  if finding.witnesses.size == 1 { " Why would anyone make it up?" } else { " The sources agree." }
}

fn rejected_statement(rejection: Rejection) -> Statement {
  rejection.witness.account.says(rejection.part) else panic("she rejects only what a tablet says")
}

// One sentence for each statement that she rejects. She gives each reason for preferring a tablet
// only once in a chapter, but always cites the tablet.
fn refutations(rejections: [Rejection]) -> List<Text> {
  var sentences = List<Text>(), reasons_given = List<Reason>()
  for statement, alike in rejections.group_by(rejection => rejected_statement(rejection)) {
    rejected = pages.tablet_list(alike.map(rejection => rejection.witness.tablet.number))

    // The rejections of one statement share an objection, so any of them has the evidence.
    var sentence = "I reject {claimed(statement)} on {rejected}: {evidence(alike[0])}"
    if reason_for(alike) is some(reason) and not reasons_given.has(reason) {
      sentence.add(", and {reason.words}")
      reasons_given.push(reason)
    }

    sentences.push("{sentence}.")
  }

  sentences
}

// What the tablet that she cites shows.
fn evidence(rejection: Rejection) -> Text {
  account = rejection.witness.account
  cited = pages.citation(rejection.objection.source)
  match rejection.objection.ground {
    :contradicted(statement, _) => "{cited} {inscriptions.asserts(statement)}"
    :unborn(born) => "{cited} puts the birth in {born}, and this was {account.year}"
    :child(age) => "by {cited}, that is a child of {age}, however gifted"
    :dead(died) => "{cited} puts the death in {died}, and few do their best work afterward"
    :too_many(limit) => {
      "{cited} finds only {limit.with_commas()} {account.story.wording().measure.scope}"
    }
  }
}

fn claimed(statement: Statement) -> Text {
  match statement {
    :doer(person) => "the name of {person.title}"
    :outcome(outcome) => "the {outcome.name}"
    :count(count) => "the figure of {count.with_commas()}"
    :mishap => "the mishap"
  }
}

// Why she prefers one tablet to another.
table Reason      | words: Str {
  earlier         | "it is the earlier"
  earlier_fantasy | "of two fantasies I take the earlier"
  impossible      | "I trust least a text that asserts the impossible"
  doubted_memoirs | "the memoirs are not to be relied on"
  chisel_marks    | "I know a chisel mark when I see one"
  private         | "that was not written to impress anyone"
  diary           | "nobody lies to a diary"
  candid          | "a scribe who admits the mishap has earned my trust"
  foreign         | "foreigners had no king of Ummara to please"
}

// `alike` has the rejections of one statement, and her reason is about the tablet in them that she
// trusts most. None if the statement is impossible, since she then has no tablet to prefer.
fn reason_for(alike: [Rejection]) -> Reason? {
  strongest =
    alike.max_by(rejection => Int(rejection.witness.trust)) else panic("a group isn't empty")
  :contradicted(_, preferred) = strongest.objection.ground else return none
  is_memoir_over_recut = strongest.objection.source.is_memoir()
    and alike.any(rejection => rejection.witness.tablet.is_recut())
  preference(strongest.witness.trust, preferred, is_memoir_over_recut)
}

// Two impossible tablets tie, and she takes the earlier. But she can't date a recutting against a
// memoir, so there she goes by the chisel marks.
table preference(rejected: Trust, preferred: Trust, is_memoir_over_recut: Bool) -> Reason {
  :discredited    | :discredited    | true  => :chisel_marks
  :discredited    | :discredited    | false => :earlier_fantasy
  :discredited    | _               | _     => :impossible
  :doubted_memoir | :doubted_memoir | _     => :earlier
  :doubted_memoir | _               | _     => :doubted_memoirs
  :recut          | _               | _     => :chisel_marks
  _               | :private        | _     => :private
  _               | :trusted_memoir | _     => :diary
  _               | :candid         | _     => :candid
  _               | :foreign        | _     => :foreign
  _               | _               | _     => :earlier
}

fn conclusion(history: History) -> Text {
  findings = history.findings
  if findings.is_empty() {
    return "Nothing ever happened in Ummara. It must have been lovely."
  }

  believed = findings.map(finding => finding.believed)
  hero = match best_known_for(believed, :triumph) {
    some(person) => "The great figure of the age was {person.title} {person.praise}."
    none if believed.any(account => account.outcome == :triumph) => {
      "Great things were done in Ummara, though I cannot say by whom."
    }
    none => "I cannot show that anyone in Ummara ever succeeded at anything."
  }

  fool = match best_known_for(believed, :failure) {
    some(person) => "Its chief misfortune was {person.title}, {person.scorn}."
    none => "I cannot pin a single failure on anyone."
  }

  "{hero} {fool} {on_scribe(findings, history.doubts)}"
}

fn best_known_for(believed: [Account], outcome: Outcome) -> Person? {
  Person.all
    .filter(person => believed.any(account => account.tells(person, outcome)))
    .max_by(person => believed.count(account => account.tells(person, outcome)))
}

fn is_scribes_work(tablet: Tablet) -> Bool { tablet.is_inscription() or tablet.is_memoir() }

fn on_scribe(findings: [Finding], doubts: [Doubt]) -> Text {
  inscribed = findings.count(finding => {
    finding.witnesses.any(witness => is_scribes_work(witness.tablet))
  })

  // An oath can catch out a memoir without her rejecting a word of it.
  caught = findings.count(finding => {
    finding.rejections.any(rejection => is_scribes_work(rejection.witness.tablet))
      or finding.witnesses.any(witness => doubts.any(doubt => doubt.memoir == witness.tablet))
  })

  if inscribed == 0 {
    has_confession = findings.any(finding => {
      finding.witnesses.any(witness => witness.tablet.report()?.source == :confession)
    })

    if has_confession {
      return "All that I have of the court's scribe is an apology."
    }

    return "Of the court's scribe, if it had one, I have not found a line."
  }

  if caught == 0 {
    return "I have never caught the court's scribe in a lie. A rare, honest soul."
  }

  opinion = if 2 * caught > inscribed {
    "I would not buy a goat from this person."
  } else {
    "For a royal servant, that is almost candor."
  }

  "I catch the court's scribe out on {caught.with_noun("event", "events")} of {inscribed}. {opinion}"
}
