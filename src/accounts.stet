// An account is one telling of an event, true or not, and an edit is what a scribe does to it.
import ./people { Person, Year }
import ./stories { Story }

pub type Outcome = triumph | failure
pub type Count = Int where it >= 1
pub type Factor = Int where it >= 2

// A part that's none has been left out.
pub data Account {
  story: Story,
  year: Year,
  doer: Person? = none,
  outcome: Outcome? = none,
  count: Count? = none,
  has_mishap: Bool = false,
}

// The four parts of an account, named as the player types them.
pub type Part = name | outcome | number | mishap

// What an account says about one part. The spec calls this a claim.
pub type Statement = doer(Person) | outcome(Outcome) | count(Count) | mishap

pub fn Account.says(self, part: Part) -> Statement? {
  match part {
    :name => Statement.doer(try @doer)
    :outcome => Statement.outcome(try @outcome)
    :number => Statement.count(try @count)
    :mishap => if @has_mishap { Statement.mishap } else { none }
  }
}

// The claims about edits and about the historian look at an account through `says`, so it mustn't
// hide any difference.
pub proof fn says_hides_nothing(a: Account, b: Account) {
  require a.blank() == b.blank()
  require a.says(:name) == b.says(:name) and a.says(:outcome) == b.says(:outcome)
  require a.says(:number) == b.says(:number) and a.says(:mishap) == b.says(:mishap)

  claim a == b
}

pub fn Account.blank(self) -> Account { Account { story: @story, year: @year } }

pub fn Account.is_blank(self) -> Bool { self == @blank() }

pub fn Account.tells(self, person: Person, outcome: Outcome) -> Bool {
  @doer == person and @outcome == outcome
}

// The first part on which two accounts of one story disagree. Silence contradicts nothing.
pub fn Account.conflict_with(self, other: Account) -> Part? {
  claim if result is some(part) {
    differ_on(self, other, part)
  } else {
    every part: Part { not differ_on(self, other, part) }
  }

  if @story != other.story { return none }
  for part in Part.all {
    if @says(part) is some(ours) and other.says(part) is some(theirs) and ours != theirs {
      return part
    }
  }

  none
}

pub spec fn differ_on(a: Account, b: Account, part: Part) -> Bool {
  a.story == b.story
    and a.says(part) is not none
    and b.says(part) is not none
    and a.says(part) != b.says(part)
}

pub type Edit = omit(Part) | inflate(Factor) | reverse | credit(Person)

pub type EditError = left_out(Part) | too_large | unborn

// The edit as a scribe can make it in the present year. Only someone who has been born by then can
// be named, though for any event.
pub fn Account.edited_in(self, present_year: Int, change: Edit) -> Account {
  if change is :credit(person) and not person.is_born_by(present_year) { fail EditError.unborn }
  @edited(change)
}

pub fn Account.edited(self, change: Edit) -> Account {
  claim if succeeds { result.story == @story and result.year == @year }
  claim if succeeds {
    every part: Part {
      part == part_changed_by(change) or result.says(part) == @says(part)
    }
  }

  claim if succeeds {
    match change {
      :omit(part) => result.says(part) is none
      :inflate(factor) => @count is some(was) and result.count is some(now) and now == was * factor
      :reverse => result.outcome is not none and result.outcome != @outcome
      :credit(person) => result.doer == person
    }
  }

  claim fails == match change {
    :omit(part) => @says(part) is none
    :inflate(factor) => not (@count is some(was) and was * factor <= Int.max_value())
    :reverse => @outcome is none
    :credit(_) => false
  }

  match change {
    :omit(part) => {
      if @says(part) is none { fail EditError.left_out(part) }
      @without(part)
    }
    :inflate(factor) => {
      count = @count else fail EditError.left_out(:number)
      Account { ..self, count: count.checked_mul(factor) else fail EditError.too_large }
    }
    :reverse => {
      outcome = @outcome else fail EditError.left_out(:outcome)
      Account { ..self, outcome: if outcome == :triumph { :failure } else { :triumph } }
    }
    :credit(person) => Account { ..self, doer: person }
  }
}

fn Account.without(self, part: Part) -> Account {
  match part {
    :name => Account { ..self, doer: none }
    :outcome => Account { ..self, outcome: none }
    :number => Account { ..self, count: none }
    :mishap => Account { ..self, has_mishap: false }
  }
}

spec fn part_changed_by(change: Edit) -> Part {
  match change {
    :omit(part) => part
    :inflate(_) => :number
    :reverse => :outcome
    :credit(_) => :name
  }
}
