// The standards that the historian's findings are proved to meet. They are written from the rules
// in README.md and NOTES.md, and call none of her code.
import ./accounts { Account, Part, differ_on }
import ./historian { Doubt, Finding, Objection, Rejection, Witness }
import ./tablets { Tablet }

pub spec fn is_sound(shelf: [Tablet], finding: Finding) -> Bool {
  cites_for_every_rejection(shelf, finding)
    and drops_nothing_in_silence(shelf, finding)
    and believes_only_tablets(shelf, finding)
    and believes_nothing_impossible(shelf, finding)
    and sides_with_the_better_tablet(shelf, finding)
    and takes_a_recutting_only_on_merit(shelf, finding)
}

pub spec fn cites_for_every_rejection(shelf: [Tablet], finding: Finding) -> Bool {
  every rejection in finding.rejections { is_founded(shelf, finding.believed, rejection) }
}

// A tablet on the shelf says it, she doesn't believe it, and the tablet that she cites is on the
// shelf too, and really shows what she says that it does.
pub spec fn is_founded(shelf: [Tablet], believed: Account, rejection: Rejection) -> Bool {
  account = rejection.witness.account
  part = rejection.part
  objection = rejection.objection
  testifies(shelf, rejection.witness, believed.blank())
    and account.says(part) is not none
    and account.says(part) != believed.says(part)
    and shelf.has(objection.source)
    and (proves_impossible(objection, account, part) or contradicts(objection, account, part))
}

// Whatever a tablet says of the event, she either believes it or rejects it openly.
pub spec fn drops_nothing_in_silence(shelf: [Tablet], finding: Finding) -> Bool {
  every tablet in shelf {
    every part: Part {
      if tablet.account() is some(account) and account.blank() == finding.believed.blank() {
        account.says(part) is none
          or account.says(part) == finding.believed.says(part)
          or any rejection in finding.rejections {
            rejection.witness.tablet == tablet and rejection.part == part
          }
      }
    }
  }
}

pub spec fn believes_only_tablets(shelf: [Tablet], finding: Finding) -> Bool {
  believed = finding.believed
  (every witness in finding.witnesses { testifies(shelf, witness, believed.blank()) })
    and every part: Part {
      believed.says(part) is none
        or any witness in finding.witnesses { witness.account.says(part) == believed.says(part) }
    }
}

pub spec fn believes_nothing_impossible(shelf: [Tablet], finding: Finding) -> Bool {
  every part: Part { is_possible(shelf, finding.believed, part) }
}

// When she cites a conflicting text, she believes it, and it's at least as trustworthy as the one
// that she rejects. So she can't reject both sides of a dispute.
pub spec fn sides_with_the_better_tablet(shelf: [Tablet], finding: Finding) -> Bool {
  every rejection in finding.rejections {
    if rejection.objection.ground is :contradicted(theirs, _) {
      finding.believed.says(rejection.part) == theirs
        and worth(shelf, rejection.objection.source) >= worth(shelf, rejection.witness.tablet)
    }
  }
}

// A recut tablet's words are later than those of any tablet that was left alone, so it never wins a
// tie with one.
pub spec fn takes_a_recutting_only_on_merit(shelf: [Tablet], finding: Finding) -> Bool {
  every rejection in finding.rejections {
    cited = rejection.objection.source
    rejected = rejection.witness.tablet
    if shows_chisel_marks(cited) and not shows_chisel_marks(rejected) {
      worth(shelf, cited) > worth(shelf, rejected)
    }
  }
}

pub spec fn shows_chisel_marks(tablet: Tablet) -> Bool {
  tablet.colophon() is some(colophon) and colophon.recut_under is not none
}

// The order of trust that `help` gives the player. The higher, the more trusted.
pub spec fn worth(shelf: [Tablet], tablet: Tablet) -> Int {
  report = tablet.report() else return 0
  account = report.account
  if not is_possible(shelf, account, :name) or not is_possible(shelf, account, :number) { return 0 }
  match report.source {
    :receipt | :confession => 7
    :memoir if not has_cause_for_doubt(shelf) => 6
    :inscription(colophon) if colophon.recut_under is none and account.has_mishap => 5
    :annal => 4
    :inscription(colophon) if colophon.recut_under is none => 3
    :inscription(_) => 2
    :memoir => 1
  }
}

pub spec fn testifies(shelf: [Tablet], witness: Witness, topic: Account) -> Bool {
  shelf.has(witness.tablet)
    and witness.tablet.account() == witness.account
    and witness.account.blank() == topic
}

pub spec fn is_credible(shelf: [Tablet], account: Account, part: Part) -> Bool {
  account.says(part) is not none and is_possible(shelf, account, part)
}

// The cited tablet tells of the same event, and says something else about this part.
pub spec fn contradicts(objection: Objection, account: Account, part: Part) -> Bool {
  objection.ground is :contradicted(theirs, _)
    and objection.source.account() is some(other)
    and other.blank() == account.blank()
    and other.says(part) == theirs
    and account.says(part) != theirs
}

// The date or the limit that she quotes is the one on the cited tablet, and the account breaks it.
pub spec fn proves_impossible(objection: Objection, account: Account, part: Part) -> Bool {
  match objection.source.writing {
    :epitaph(person, life) => part == :name and account.doer == person and match objection.ground {
      :unborn(born) => born == life.born and account.year < born
      :child(age) => age == account.year - life.born and 0 <= age < 12
      :dead(died) => died == life.died and account.year > died
      :contradicted(_, _) | :too_many(_) => false
    }
    :survey(survey) => part == :number
      and objection.ground is :too_many(limit)
      and limit == survey.limit(account.story.wording().measure)
      and account.count is some(count)
      and count > limit
    :report(_) | :oath(_) => false
  }
}

// The doer was alive and at least twelve, and the number is within the survey's, as far as the
// shelf can tell.
pub spec fn is_possible(shelf: [Tablet], account: Account, part: Part) -> Bool {
  every tablet in shelf {
    match tablet.writing {
      :epitaph(person, life) if part == :name and account.doer == person => {
        life.born + 12 <= account.year <= life.died
      }
      :survey(survey) if part == :number and account.count is some(count) => {
        count <= survey.limit(account.story.wording().measure)
      }
      else => true
    }
  }
}

pub spec fn lists_the_memoirs(shelf: [Tablet], memoirs: [Tablet]) -> Bool {
  (every memoir in memoirs { shelf.has(memoir) and memoir.is_memoir() }) and every tablet in shelf {
    if tablet.is_memoir() { memoirs.has(tablet) }
  }
}

// She has a doubt about each memoir that's caught out, and about no other.
pub spec fn doubts_for_cause(shelf: [Tablet], doubts: [Doubt]) -> Bool {
  (every doubt in doubts {
    shelf.has(doubt.memoir) and is_first_to_catch_out(shelf, doubt.source, doubt.memoir)
  })
    and every memoir in shelf {
      if is_caught_out(shelf, memoir) {
        any doubt in doubts { doubt.memoir == memoir }
      }
    }
}

// She gives a doubt just if a memoir is caught out. It's about the lowest-numbered one that is.
pub spec fn cites_the_first_doubt(shelf: [Tablet], cited: Doubt?) -> Bool {
  doubt = cited else return not has_cause_for_doubt(shelf)
  shelf.has(doubt.memoir)
    and is_first_to_catch_out(shelf, doubt.source, doubt.memoir)
    and every memoir in shelf {
      if is_caught_out(shelf, memoir) { doubt.memoir.number <= memoir.number }
    }
}

spec fn has_cause_for_doubt(shelf: [Tablet]) -> Bool {
  any memoir in shelf { is_caught_out(shelf, memoir) }
}

spec fn is_caught_out(shelf: [Tablet], memoir: Tablet) -> Bool {
  any source in shelf { catches_out(source, memoir) }
}

pub spec fn is_first_to_catch_out(shelf: [Tablet], source: Tablet, memoir: Tablet) -> Bool {
  shelf.has(source) and catches_out(source, memoir) and every other in shelf {
    if catches_out(other, memoir) { source.number <= other.number }
  }
}

// Inscriptions and annals never catch a memoir out.
pub spec fn catches_out(source: Tablet, memoir: Tablet) -> Bool {
  memoir.is_memoir() and memoir.account() is some(account) and match source.writing {
    :survey(survey) => {
      account.count is some(count) and count > survey.limit(account.story.wording().measure)
    }
    :epitaph(person, life) => {
      account.doer == person and not (life.born + 12 <= account.year <= life.died)
    }
    :report(report) => report.source is :receipt | :confession | :memoir
      and any part: Part { differ_on(account, report.account, part) }
    :oath(against) => against == memoir.number
  }
}
