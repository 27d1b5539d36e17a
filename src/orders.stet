// The revisions that a new king orders, and how he takes the result.
import ./accounts { Account, Count, Part }
import ./people { King, Person }
import ./tablets { Colophon, Tablet }

const max_orders = 2

pub type Demand = glorify(Person) | disgrace(Person) | drop_mishap | reduce_to(Count)

// `account` and `colophon` are what the tablet has on it now.
pub data Order { king: King, tablet: Tablet, account: Account, colophon: Colophon, demand: Demand }

type Wish =
  | clear_own_name
  | take_credit
  | restore(Person)
  | ruin(Person)
  | give_to_founder(from: Person)
  | hush_mishap
  | audit

// What each king wants of the old tablets, the most urgent first.
fn wishes(king: King) -> List<Wish> {
  match king {
    :ashmu => []
    :belu => [:clear_own_name, :take_credit, :restore(:ashmu), :hush_mishap]
    :korrag => [:clear_own_name, :ruin(:belu), :ruin(:ashmu), :audit, :take_credit, :hush_mishap]
    :nintu => [:clear_own_name, :audit, :ruin(:korrag), :take_credit, :hush_mishap]
    :ezzo => [
      :clear_own_name,
      :give_to_founder(:korrag),
      :restore(:ashmu),
      :restore(:belu),
      :give_to_founder(:nintu),
      :take_credit,
      :hush_mishap,
    ]
  }
}

// What a wish asks of this account, if anything.
fn demand_for(wish: Wish, king: King, account: Account, shelf: [Tablet]) -> Demand? {
  own = king.person
  match wish {
    :clear_own_name if account.tells(own, :failure) => :glorify(own)
    :take_credit if account.outcome == :triumph and account.doer != own => :glorify(own)
    :restore(person) if account.doer == person and account.outcome != :triumph => :glorify(person)
    :ruin(person) if account.tells(person, :triumph) => :disgrace(person)
    :give_to_founder(person) if account.tells(person, :triumph) => :glorify(:ashmu)
    :hush_mishap if account.has_mishap and account.outcome is not none => :drop_mishap
    :audit => {
      limit = try tablets.survey_limit(shelf, account.story.wording().measure)
      if (try account.count) > limit { :reduce_to(try Count.of(limit)) } else { none }
    }
    else => none
  }
}

// Each wish falls on the oldest tablet that it fits. The king spares `basis`, on which his claim
// rests, and orders nothing twice.
pub fn issue(king: King, shelf: [Tablet], basis: Tablet?) -> List<Order> {
  claim every order in result {
    order.king == king and rests_on(order, shelf) and order.tablet != basis
  }

  claim result.size <= 2
  claim result.size < 2 or result[0].tablet != result[1].tablet

  var issued = List<Order>()
  for wish in wishes(king) {
    if issued.size == max_orders { break }
    for tablet in shelf {
      is_spared = tablet == basis or issued.any(order => order.tablet == tablet)
      if tablet.place != :palace or is_spared { continue }
      account = tablet.account() else continue
      colophon = tablet.colophon() else continue
      demand = demand_for(wish, king, account, shelf) else continue
      issued.push(Order { king, tablet, account, colophon, demand })
      break
    }
  }

  issued
}

// The order quotes a palace tablet on the shelf, word for word, and asks for something that it
// doesn't yet say. An audit holds it to the limit in the shelf's survey.
pub spec fn rests_on(order: Order, shelf: [Tablet]) -> Bool {
  shelf.has(order.tablet)
    and order.tablet.place == :palace
    and quotes_its_tablet(order)
    and not meets(order.account, order.demand)
    and if order.demand is :reduce_to(limit) {
      tablets.survey_limit(shelf, order.account.story.wording().measure) == limit
    }
}

pub spec fn quotes_its_tablet(order: Order) -> Bool {
  order.tablet.account() == order.account and order.tablet.colophon() == order.colophon
}

spec fn meets(account: Account, demand: Demand) -> Bool {
  match demand {
    :glorify(person) => account.doer == person and account.outcome == :triumph
    :disgrace(person) => account.doer == person and account.outcome == :failure
    :drop_mishap => not account.has_mishap
    :reduce_to(limit) => not (account.count is some(count) and count > limit)
  }
}

spec fn concerns(demand: Demand, part: Part) -> Bool {
  match demand {
    :glorify(_) | :disgrace(_) => part is :name | :outcome
    :drop_mishap => part == :mishap
    :reduce_to(_) => part == :number
  }
}

// The account with the demand carried out, and nothing else changed.
pub fn Demand.applied_to(self, account: Account) -> Account {
  claim meets(result, self) and result.blank() == account.blank()
  claim every part: Part {
    concerns(self, part) or result.says(part) == account.says(part)
  }

  claim if meets(account, self) { result == account }
  claim if self is :reduce_to(limit) and result != account { result.count == limit }

  match self {
    :glorify(person) => Account { ..account, doer: person, outcome: :triumph }
    :disgrace(person) => Account { ..account, doer: person, outcome: :failure }
    :drop_mishap => Account { ..account, has_mishap: false }
    :reduce_to(limit) if account.count is some(count) and count > limit => {
      Account { ..account, count: limit }
    }
    :reduce_to(_) => account
  }
}

// `refused` leaves the tablet as it was, and `defied` recuts it, but not as ordered.
pub table Response | points: Int {
  obeyed           | 0
  smashed          | -1
  refused          | -2
  defied           | -2
}

// Any wording that meets the demand will do, unless it slips in a new slur on the king.
pub fn Order.response_to(self, revised: Account) -> Response {
  claim (result == :smashed) == revised.is_blank()
  claim (result == :refused) == (revised == @account and not revised.is_blank())
  claim if result == :obeyed { meets(revised, @demand) }
  claim if result == :defied {
    not meets(revised, @demand) or revised.tells(@king.person, :failure)
  }

  if revised.is_blank() { return :smashed }
  if revised == @account { return :refused }
  adds_slur = revised.tells(@king.person, :failure) and not @account.tells(@king.person, :failure)
  if @demand.applied_to(revised) == revised and not adds_slur { :obeyed } else { :defied }
}
