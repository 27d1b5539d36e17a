// How the historian weighs the tablets on her shelf. She is given nothing else.
import ./accounts { Account, Part, Statement }
import ./people
import ./standards {
  catches_out, cites_the_first_doubt, doubts_for_cause, is_first_to_catch_out, lists_the_memoirs,
  believes_nothing_impossible, believes_only_tablets, cites_for_every_rejection,
  drops_nothing_in_silence, is_credible, is_possible, is_sound, proves_impossible,
  sides_with_the_better_tablet, takes_a_recutting_only_on_merit, testifies, worth,
}
import ./tablets { Report, Tablet }

// Nobody younger than this leads an army or digs a canal.
const age_of_deeds = 12

// How far she trusts a tablet, from the least to the most.
pub type Trust =
  | discredited
  | doubted_memoir
  | recut
  | official
  | foreign
  | candid
  | trusted_memoir
  | private

// Why a statement can't stand.
pub type Ground =
  | contradicted(by: Statement, trust: Trust)
  | unborn(born: Int)
  | child(age: Int)
  | dead(died: Int)
  | too_many(limit: Int)

// `source` is the tablet that she cites.
pub data Objection { source: Tablet, ground: Ground }

// A tablet that tells of the event in question.
pub data Witness { tablet: Tablet, account: Account, trust: Trust }

pub data Rejection { witness: Witness, part: Part, objection: Objection }

// What she makes of one event. A part that's left out of `believed` is one that she doesn't know.
pub data Finding { believed: Account, witnesses: List<Witness>, rejections: List<Rejection> }

// A memoir that's caught out, and the lowest-numbered tablet that catches it.
pub data Doubt { memoir: Tablet, source: Tablet }

// There's one finding for each event that's mentioned on the shelf, in order of date.
pub data History { memoirs: List<Tablet>, doubts: List<Doubt>, findings: List<Finding> }

// The doubt that her book gives.
pub fn History.first_doubt(self) -> Doubt? { @doubts.min_by(doubt => doubt.memoir.number) }

pub fn study(shelf: [Tablet]) -> History {
  claim never uses people.life_of
  claim lists_the_memoirs(shelf, result.memoirs)
  claim doubts_for_cause(shelf, result.doubts)
  claim cites_the_first_doubt(shelf, result.first_doubt())
  claim every finding in result.findings { is_sound(shelf, finding) }
  claim every tablet in shelf {
    if tablet.account() is some(account) {
      any finding in result.findings { finding.believed.blank() == account.blank() }
    }
  }

  History {
    memoirs: shelf.filter(tablet => tablet.is_memoir()),
    doubts: find_doubts(shelf),
    findings: topics(shelf).map(topic => investigate(shelf, topic)),
  }
}

fn find_doubts(shelf: [Tablet]) -> List<Doubt> {
  claim doubts_for_cause(shelf, result)

  var doubts = List<Doubt>()
  for memoir in shelf {
    source = first_to_expose(shelf, memoir) else continue
    doubts.push(Doubt { memoir, source })
  }

  doubts
}

fn first_to_expose(shelf: [Tablet], memoir: Tablet) -> Tablet? {
  claim if result is some(source) {
    is_first_to_catch_out(shelf, source, memoir)
  } else {
    every source in shelf { not catches_out(source, memoir) }
  }

  shelf.filter(source => exposes(source, memoir)).min_by(source => source.number)
}

fn exposes(source: Tablet, memoir: Tablet) -> Bool {
  claim result == catches_out(source, memoir)

  :report(Report { account, source: :memoir }) = memoir.writing else return false
  match source.writing {
    :survey(_) | :epitaph(_, _) =>
      Part.all.any(part => rules_out(source, account, part) is not none)
    :oath(against) => against == memoir.number
    :report(report) => match report.source {
      :receipt | :confession | :memoir => account.conflict_with(report.account) is not none
      :inscription(_) | :annal => false
    }
  }
}

// A topic is a blank account, which has only a story and a year.
fn topics(shelf: [Tablet]) -> List<Account> {
  claim every topic in result { topic.is_blank() }
  claim every tablet in shelf {
    if tablet.account() is some(account) { result.has(account.blank()) }
  }

  var found = List<Account>()
  for tablet in shelf {
    account = tablet.account() else continue
    if not found.has(account.blank()) { found.push(account.blank()) }
  }

  found.sorted_by(topic => topic.year)
}

fn investigate(shelf: [Tablet], topic: Account) -> Finding {
  require topic.is_blank()
  claim result.believed.blank() == topic
  claim cites_for_every_rejection(shelf, result)
  claim drops_nothing_in_silence(shelf, result)
  claim believes_only_tablets(shelf, result)
  claim believes_nothing_impossible(shelf, result)
  claim sides_with_the_better_tablet(shelf, result)
  claim takes_a_recutting_only_on_merit(shelf, result)

  witnesses = witnesses_to(shelf, topic)
  believed = Account {
    ..topic,
    doer: best_witness(shelf, witnesses, :name)?.account.doer,
    outcome: best_witness(shelf, witnesses, :outcome)?.account.outcome,
    count: best_witness(shelf, witnesses, :number)?.account.count,
    has_mishap: best_witness(shelf, witnesses, :mishap) is not none,
  }

  rejections = Part.all.flat_map(part => rejections_of(shelf, witnesses, part))
  Finding { believed, witnesses, rejections }
}

fn witnesses_to(shelf: [Tablet], topic: Account) -> List<Witness> {
  claim every witness in result { testifies(shelf, witness, topic) }
  claim every witness in result { Int(witness.trust) == worth(shelf, witness.tablet) }
  claim every tablet in shelf {
    if tablet.account()?.blank() == topic {
      any witness in result { witness.tablet == tablet }
    }
  }

  var witnesses = List<Witness>()
  for tablet in shelf {
    report = tablet.report() else continue
    if report.account.blank() != topic { continue }
    witnesses.push(Witness { tablet, account: report.account, trust: trust_in(shelf, report) })
  }

  witnesses
}

fn trust_in(shelf: [Tablet], report: Report) -> Trust {
  if Part.all.any(part => impossibility(shelf, report.account, part) is not none) {
    return :discredited
  }

  match report.source {
    :inscription(colophon) if colophon.is_recut() => :recut
    :inscription(_) => if report.account.has_mishap { :candid } else { :official }
    :annal => :foreign
    :memoir => if find_doubts(shelf).is_empty() { :trusted_memoir } else { :doubted_memoir }
    :receipt | :confession => :private
  }
}

// The higher, the better. Of two that she trusts alike, one that wasn't recut has the earlier
// words.
fn Witness.rank(self) -> (Int, Bool) { (Int(@trust), not @tablet.is_recut()) }

// The best witness that says something possible about this part. The first wins a tie.
fn best_witness(shelf: [Tablet], witnesses: [Witness], part: Part) -> Witness? {
  claim if result is some(best) {
    witnesses.has(best) and is_credible(shelf, best.account, part)
  } else {
    every witness in witnesses { not is_credible(shelf, witness.account, part) }
  }

  claim every witness in witnesses {
    if is_credible(shelf, witness.account, part) {
      result is some(best) and best.rank() >= witness.rank()
    }
  }

  var best: Witness? = none
  for witness in witnesses {
    if witness.account.says(part) is none { continue }
    if impossibility(shelf, witness.account, part) is not none { continue }
    if not (best is some(other) and other.rank() >= witness.rank()) { best = witness }
  }

  best
}

fn rejections_of(shelf: [Tablet], witnesses: [Witness], part: Part) -> List<Rejection> {
  spec accepted = best_witness(shelf, witnesses, part)
  claim every rejection in result {
    rejection.part == part
      and witnesses.has(rejection.witness)
      and objection_to(shelf, accepted, rejection.witness.account, part) == rejection.objection
  }

  claim every witness in witnesses {
    objection_to(shelf, accepted, witness.account, part) is none
      or any rejection in result { rejection.witness == witness }
  }

  best = best_witness(shelf, witnesses, part)
  var rejections = List<Rejection>()
  for witness in witnesses {
    objection = objection_to(shelf, best, witness.account, part) else continue
    rejections.push(Rejection { witness, part, objection })
  }

  rejections
}

fn objection_to(shelf: [Tablet], best: Witness?, account: Account, part: Part) -> Objection? {
  impossibility(shelf, account, part) else contradiction(best, account, part)
}

fn contradiction(best: Witness?, account: Account, part: Part) -> Objection? {
  witness = try best
  theirs = try witness.account.says(part)
  if (try account.says(part)) == theirs { return none }
  Objection { source: witness.tablet, ground: :contradicted(theirs, witness.trust) }
}

fn impossibility(shelf: [Tablet], account: Account, part: Part) -> Objection? {
  claim if result is some(objection) {
    shelf.has(objection.source) and proves_impossible(objection, account, part)
  } else {
    is_possible(shelf, account, part)
  }

  for source in shelf {
    if rules_out(source, account, part) is some(ground) { return Objection { source, ground } }
  }

  none
}

// An epitaph can rule out a name, and the survey can rule out a number.
fn rules_out(source: Tablet, account: Account, part: Part) -> Ground? {
  match source.writing {
    :epitaph(person, life) if part == :name and account.doer == person => {
      age = account.year - life.born
      if age < 0 { return :unborn(life.born) }
      if age < age_of_deeds { return :child(age) }
      if account.year > life.died { :dead(life.died) } else { none }
    }
    :survey(survey) if part == :number => {
      limit = survey.limit(account.story.wording().measure)
      if (try account.count) > limit { :too_many(limit) } else { none }
    }
    else => none
  }
}
