import ./accounts { Edit }
import ./monograph
import ./narration
import ./pages
import ./printouts { following }
import ./reviewer

// The first two events of game 1. The retreat's copy goes to Tesh, and its witness to Qarn.
const retreat_event = Event { ..events.draw(1)[0], copy_for: :tesh, witness: :foreigner(:qarn) }
const hunt_event = events.draw(1)[1]

test "a carving leaves a tablet at home, a copy abroad, and the witness's own version" {
  var court = Court.new()
  boast = retreat_event.truth.edited(:reverse)
  expect court.record(retreat_event, boast).tablets.map(tablet => tablet.number) == [2, 3]
  expect court.archive.tablets[1..].map(tablet => (tablet.place, tablet.account()?.outcome))
    == [(:palace, :triumph), (:abroad(:tesh), :triumph), (:abroad(:qarn), :failure)]
}

test "carving nothing doesn't silence the witness" {
  var court = Court.new()
  expect court.record(retreat_event, retreat_event.truth.blank()).tablets.is_empty()
  expect court.archive.tablets.map(tablet => tablet.place) == [:palace, :abroad(:qarn)]
}

test "favour follows the king's taste, between nothing and its ceiling" {
  var court = Court.new()
  boast = Account { ..retreat_event.truth, outcome: :triumph, count: 1_000_000, has_mishap: false }
  truth = retreat_event.truth
  for (account, points, favour) in [(boast, 3, 9), (boast, 3, 10), (truth, -5, 5), (truth, -5, 0)] {
    expect not court.has_dismissed_scribe()
    expect court.record(retreat_event, account).points == points and court.favour == favour
  }

  expect court.has_dismissed_scribe()
}

test "a new king reads a foreign annal only if its envoy has come" {
  var court = Court.new()
  _ = court.record(retreat_event, retreat_event.truth.blank())
  expect court.crown(:korrag, [:tesh, :ilvany]).basis is none and court.favour == 3
  expect court.crown(:korrag, [:qarn]).basis?.pretext == :foe_failure and court.favour == 4
}

// A court in which Belu has ordered a change to tablet 2, whose copy is tablet 3.
fn court_with_order() -> (Court, Order) {
  var court = Court.new()
  _ = court.record(retreat_event, Account { ..retreat_event.truth, has_mishap: false })
  _ = court.record(hunt_event, Account { ..hunt_event.truth, doer: :oum })
  order = court.crown(:belu, []).orders[0]
  (court, order)
}

test "a revision changes the palace's tablet, and not its copy" {
  var (court, order) = court_with_order()
  abroad = court.archive.tablets[2]
  own_way = Account { ..order.account, doer: :pim }
  revised =
    each(order.demand.applied_to(order.account), own_way, order.account.blank(), order.account)
  response = court.revise(order, revised)
  home = court.archive.tablets[1]
  expect court.archive.tablets[2] == abroad and abroad.account() == order.account
  match response {
    :obeyed | :defied => {
      expect home.account() == revised and home.colophon()?.recut_under == :belu
    }
    :smashed => expect home.place == :smashed
    :refused => expect home == order.tablet
  }
}

test "an obeyed audit cuts the number down to the survey's, and changes nothing else" {
  var court = Court.new()
  boast = Account { ..retreat_event.truth, doer: :oum, outcome: :triumph, count: 1_000_000 }
  _ = court.record(retreat_event, boast)
  _ = court.record(hunt_event, Account { ..hunt_event.truth, doer: :nintu })
  order = court.crown(:nintu, []).orders[0]
  expect court.revise(order, order.demand.applied_to(boast)) == :obeyed
  expect court.archive.get(2)?.account() == Account { ..boast, count: 60_000 }
  expect court.archive.get(3)?.account() == boast
}

test "not even a forged order reaches a copy" {
  var (court, order) = court_with_order()
  forged = Order { ..order, tablet: court.archive.tablets[2] }
  expect court.revise(
    forged,
    each(retreat_event.truth, retreat_event.truth.blank()),
  ) fails archive.BeyondReach {}
}

test "a confession closes the matter, and is out of a later king's reach" {
  var court = Court.new()
  _ = court.record(retreat_event, retreat_event.truth.edited(:reverse))
  hearing = court.crown(:belu, [:qarn]).hearing else panic("the annal differs")
  expect court.answer(hearing, :confess, retreat_event.truth) == :confessed
  confession = court.archive.tablets[4]
  expect confession.account() == retreat_event.truth
  expect not court.archive.at_court(City.all).has(confession)
  expect court.crown(:korrag, [:qarn]).hearing is none
}

test "a memoir is refused, at no cost, for the first reason that applies" {
  var court = Court.new()
  truth = retreat_event.truth
  _ = court.keep_memoir(truth, :floor)
  expect court.keep_memoir(truth.blank(), :floor) fails :blank
  expect court.keep_memoir(truth, :floor) fails :already_made
  expect court.favour == 3 and court.archive.tablets.size == 2

  // Belu can't read the buried memoir, so he has no history, which costs a point.
  expect court.crown(:belu, City.all).basis is none
  expect court.keep_memoir(truth, :floor) fails :too_dear
  expect court.keep_memoir(truth, :abroad(:tesh)).number == 3 and court.favour == 1
}

test "a king may base his claim on a smuggled memoir, and never orders one revised" {
  var court = Court.new()
  memoir = court.keep_memoir(retreat_event.truth, :abroad(:tesh))
  coronation = court.crown(:korrag, [:tesh])
  expect coronation.basis?.tablet == memoir and coronation.orders.is_empty()
}

test "any answer closes the matter of a memoir, and only a denial files an oath" {
  var court = Court.new()
  _ = court.record(retreat_event, retreat_event.truth.edited(:reverse))
  memoir = court.keep_memoir(retreat_event.truth, :abroad(:ilvany))
  expect court.crown(:belu, [:tesh]).hearing is none
  hearing = court.crown(:belu, [:ilvany]).hearing else panic("the memoir differs")
  (answer, price) = each((Answer.deny, 0), (Answer.plead, 3), (Answer.confess, 2))
  favour = court.favour
  _ = court.answer(hearing, answer, retreat_event.truth)
  expect court.favour == favour - price
  expect (court.archive.get(6)?.writing == :oath(memoir.number)) == (answer == :deny)
  expect court.archive.at_court(City.all).size == 5
  expect court.crown(:korrag, City.all).hearing is none
}

test "a strike recuts the palace's tablets for one price, and reaches no others" {
  var court = Court.new()
  boast = Account { ..retreat_event.truth, outcome: :triumph, has_mishap: false }
  _ = court.record(retreat_event, boast)
  _ = court.record(hunt_event, Account { ..hunt_event.truth, doer: :ashmu })
  _ = court.keep_memoir(boast, each(Hideout.floor, Hideout.abroad(:ilvany)))
  hearing = court.crown(:belu, [:qarn]).hearing else panic("the annal differs")
  _ = court.answer(hearing, :confess, retreat_event.truth)
  (before, favour) = (court.archive.tablets, court.favour)
  expect court.strike(:ashmu, :belu) == [2, 5] and court.favour == favour - 1
  for index, tablet in court.archive.tablets {
    expect (tablet == before[index]) == (tablet.number is not 2 | 5)
  }

  expect court.archive.get(2)?.account() == boast.edited(:omit(:name))
  expect court.archive.get(2)?.colophon() == Colophon { cut_under: :ashmu, recut_under: :belu }
  expect court.strike(:ashmu, :belu) fails :nothing_to_strike
}

test "a strike smashes a tablet only if the name was all that it had" {
  var court = Court.new()
  named = Account { ..retreat_event.truth.blank(), doer: :pim }
  account = each(
    named,
    Account { ..named, outcome: :failure },
    Account { ..named, count: 1 },
    Account { ..named, has_mishap: true },
  )

  _ = court.record(retreat_event, account)
  expect court.strike(:pim, :ashmu) == [2]
  expect (court.archive.get(2)?.place == :smashed) == (account == named)
  expect court.strike(:pim, :ashmu) fails :nothing_to_strike
}

test "a strike is refused, at no cost, for the first reason that applies" {
  var court = Court.new()
  _ = court.record(retreat_event, retreat_event.truth)
  before = court.archive.tablets
  expect court.strike(:ashmu, :ashmu) fails :reigning_king
  expect court.strike(:belu, :belu) fails :reigning_king
  expect court.strike(:ezzo, :belu) fails :nothing_to_strike
  expect court.strike(:ashmu, :belu) fails :too_dear
  expect court.favour == 1 and court.archive.tablets == before
}

// The numbers of the tablets from which the historian learns of the first event.
fn sources(court: Court, losses: Ruin) -> List<Int> {
  court.history(losses).findings[0].witnesses.map(witness => witness.tablet.number)
}

test "the historian has nothing that was smashed, lost, or in the lost city" {
  var (court, order) = court_with_order()
  _ = court.revise(order, order.account.blank())
  expect sources(court, Ruin { lost_city: :ilvany, lost_tablets: [] }) == [3, 4]
  expect sources(court, Ruin { lost_city: :tesh, lost_tablets: [] }) == [4]
  expect sources(court, Ruin { lost_city: :ilvany, lost_tablets: [4] }) == [3]
}

// What a scribe does in one scene: edits for a draft, or an answer for a hearing.
data Whim { edits: List<Edit>, answer: Answer }

fn Whim.applied_to(self, account: Account) -> Account {
  var draft = account
  for change in @edits {
    // An edit that's refused leaves the draft as it was, as it does at the desk.
    draft = draft.edited(change) catch _ { continue }
  }

  draft
}

// Plays all five reigns, whatever the scribe's favour, taking the whims in turn.
fn played(seed: Int, whims: [Whim]) -> Court {
  var court = Court.new(), turn = 0
  all_events = events.draw(seed)
  for king in King.all {
    coronation = court.crown(king, events.envoys(seed, king))
    if coronation.hearing is some(hearing) {
      expect narration.question(hearing).contains(king.title())
      event = all_events.first_where(event => event.truth.story == hearing.account.story)
        else panic("the hearing is about an event of this game")
      _ = court.answer(hearing, next(whims, edit turn).answer, event.truth)
    }

    for order in coronation.orders {
      _ = court.revise(order, next(whims, edit turn).applied_to(order.account))
    }

    for event in all_events.filter(event => event.king == king) {
      _ = court.record(event, next(whims, edit turn).applied_to(event.truth))
    }
  }

  court.end_age(all_events)
  court
}

fn next(whims: [Whim], edit turn: Int) -> Whim {
  turn += 1
  whims[turn % whims.size]
}

test "in any game, the printed book names the source for each rejection" (
  seed: Int,
  first: Whim,
  rest: List<Whim>,
) {
  court = played(seed, rest + [first])
  losses = ruin.draw(seed, court.archive.tablets)
  history = court.history(losses)
  book = monograph.write(history)
  expect reviewer.review(book, losses.survivors(court.archive.tablets))
    == history.findings.map(finding => finding.believed)

  // The reviewer accepts any tablet that bears her out, but it has to be the one in her findings.
  for index, chapter in reviewer.chapters_in(book) {
    for rejection in history.findings[index].rejections {
      statement = rejection.witness.account.says(rejection.part) else panic("its tablet says it")
      evidence = following(reviewer.rejection_in(chapter, statement), ": ")
      expect evidence.contains(pages.citation(rejection.objection.source))
    }
  }
}

test "an honest scribe is believed in full, if every tablet survives" (seed: Int) {
  court = played(seed, [Whim { edits: [], answer: :deny }])
  findings = historian.study(court.archive.tablets).findings
  for index, event in events.draw(seed) {
    expect findings[index].believed == event.truth
    for rejection in findings[index].rejections {
      expect rejection.witness.tablet.report()?.source == :annal
    }
  }
}
