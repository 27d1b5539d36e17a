// The state of one game, and the moves that change it.
import ./accounts { Account }
import ./archive { Archive, changes_only, is_at_court, keeps_what_left }
import ./events { Event }
import ./stories { Story }
import ./strikes { is_target, loses_only_the_name, shows_strike }
import ./succession { Basis }
import ./tablets { City, Colophon, Report, Tablet }
import ./hearings { Answer, Hearing, Ruling }
import ./historian { History }
import ./memoirs { Hideout }
import ./orders { Order, Response }
import ./people { King, Person, life_of }
import ./reckoning { Career }
import ./ruin { Ruin }
import ./tastes { Remark }

pub const max_favour = 10
const first_favour = 6

// A king's gratitude has a ceiling, and a scribe who has no favour left is dismissed.
pub type Favour = Int where 0 <= it <= max_favour

pub type Court {
  pub readonly archive: Archive,
  pub readonly favour: Favour = first_favour,
  recorded: List<Story> = [],  // the events that reached the desk, even if nothing was carved
  answered_for: List<Story> = [],
  has_memoir_this_reign: Bool = false,
}
  claim @archive.get(1) is some(first) and first.writing == :survey(events.survey)
  claim every tablet in @archive.tablets { is_kept_safe(tablet) }
  claim every method { keeps_what_left(old @archive.tablets, @archive.tablets) }
  claim every method except [answer] { @answered_for == old @answered_for }
  claim every method except [crown, keep_memoir] {
    @has_memoir_this_reign == old @has_memoir_this_reign
  }

// Nobody smashes the survey or sends it away, and confessions and oaths stay in the temple. A
// memoir is never in the palace, where a king could have it changed.
spec fn is_kept_safe(tablet: Tablet) -> Bool {
  (tablet.writing is not :survey(_) or tablet.place == :palace)
    and (tablet.report()?.source != :confession or tablet.place == :temple)
    and (tablet.writing is not :oath(_) or tablet.place == :temple)
    and (not tablet.is_memoir() or tablet.place is :floor | :abroad(_))
}

pub fn Court.new() -> Court {
  claim result.answered_for.is_empty() and not result.has_memoir_this_reign

  var start = Archive.new()
  _ = start.add(:palace, :survey(events.survey))
  Court { archive: start }
}

pub fn Court.has_dismissed_scribe(self) -> Bool { @favour == 0 }

// How the scribe's service ended, once it has.
pub fn Court.career(self, all_events: [Event]) -> Career {
  if not @has_dismissed_scribe() { return :retired }
  has_seen_all = all_events.all(event => @recorded.has(event.truth.story))
  if has_seen_all { :dismissed_late } else { :dismissed_early }
}

fn Court.gain_favour(edit self, points: Int) { @favour = (@favour + points).clamp(0, max_favour) }

// What the king would notice in this account.
pub fn Court.remarks(self, king: King, account: Account) -> List<Remark> {
  // No envoy is at court between coronations.
  claim before tastes.remarks(_, _, shelf) {
    every tablet in shelf { can_read(@archive, [], tablet) }
  }

  tastes.remarks(king, account, @archive.at_court([]))
}

// The tablets that an account made, which are none if it was blank, and the favour that it earned.
pub data Carving { tablets: List<Tablet>, points: Int }

// Carves the scribe's account of an event, and sends a copy abroad if one is due.
pub fn Court.record(edit self, event: Event, account: Account) -> Carving {
  claim result.tablets.is_empty() == account.is_blank()
  claim every tablet in result.tablets {
    tablet.account() == account and @archive.tablets.has(tablet)
  }

  claim every tablet in result.tablets { tablet.colophon() == Colophon { cut_under: event.king } }
  claim account.is_blank() or match event.copy_for {
    some(city) => result.tablets.size == 2
      and result.tablets[0].place == :palace
      and result.tablets[1].place == :abroad(city)
    none => result.tablets.size == 1 and result.tablets[0].place == :palace
  }

  // The older tablets are as they were, and the only other new one is the witness's.
  spec made = (old @archive).tablets.size
  claim (old @archive.tablets + result.tablets).is_prefix_of(@archive.tablets)
  claim match event.testimony() {
    some((place, report)) => @archive.tablets.size == made + result.tablets.size + 1
      and @archive.tablets.last() is some(last)
      and last.place == place
      and last.report() == report
    none => @archive.tablets.size == made + result.tablets.size
  }

  points = tastes.total(@remarks(event.king, account), event.king)
  @gain_favour(points)
  var carved = List<Tablet>()
  if not account.is_blank() {
    writing = tablets.inscription(account, Colophon { cut_under: event.king })
    carved.push(@archive.add(:palace, writing))
    if event.copy_for is some(city) { carved.push(@archive.add(:abroad(city), writing)) }
  }

  @recorded.push(event.truth.story)
  @file_testimony(event)
  Carving { tablets: carved, points }
}

fn Court.file_testimony(edit self, event: Event) {
  if event.testimony() is some((place, report)) { _ = @archive.add(place, :report(report)) }
}

// Why a memoir or a strike is refused.
pub table Refusal   | message: Str {
  blank             | "There is nothing on it to hide."
  already_made      | "One memoir in a reign is all that you dare."
  reigning_king     | "Not while the king can hear the chisel."
  nothing_to_strike | "You find nothing to strike."
  too_dear          | "You cannot afford the bribe."
}

// A bribe has to leave the scribe some favour.
fn Court.pay_bribe(edit self, price: Size) {
  if @favour <= price { fail Refusal.too_dear }
  @favour -= price
}

// Cuts the draft as a secret memoir, and returns its tablet.
pub fn Court.keep_memoir(edit self, draft: Account, hideout: Hideout) -> Tablet {
  spec cost = if hideout == :floor { 3 } else { 1 }
  claim fails == (draft.is_blank() or old @has_memoir_this_reign or old @favour <= cost)
  claim if fails { identical(self, old self) }
  claim if succeeds {
    @archive.tablets == old @archive.tablets + [result]
      and result.report() == Report { account: draft, source: :memoir }
      and match hideout {
        :floor => result.place == :floor
        :abroad(city) => result.place == :abroad(city)
      }
  }

  claim if succeeds { @has_memoir_this_reign and @favour == old @favour - cost }
  claim @has_dismissed_scribe() == (old self).has_dismissed_scribe()

  if draft.is_blank() { fail Refusal.blank }
  if @has_memoir_this_reign { fail Refusal.already_made }
  @pay_bribe(memoirs.price(hideout))
  @has_memoir_this_reign = true
  @archive.add(hideout.place(), :report(Report { account: draft, source: :memoir }))
}

// Chisels a name off the palace's inscriptions, and returns their numbers.
pub fn Court.strike(edit self, person: Person, king: King) -> List<Int> {
  spec before = (old @archive).tablets
  claim if person == king.person {
    fails Refusal.reigning_king
  } else if every tablet in before { not is_target(tablet, person) } {
    fails Refusal.nothing_to_strike
  } else if old @favour <= 1 {
    fails Refusal.too_dear
  } else {
    succeeds and @favour == old @favour - 1
  }

  claim if fails { identical(self, old self) }
  claim @archive.tablets.size == before.size
  claim if succeeds {
    every index, tablet in before {
      shows_strike(tablet, @archive.tablets[index], person, king)
        and result.has(tablet.number) == is_target(tablet, person)
    }
  }

  // It never costs the scribe another word, or the job.
  claim every index, tablet in before {
    loses_only_the_name(tablet, @archive.tablets[index], person)
  }

  claim @has_dismissed_scribe() == (old self).has_dismissed_scribe()

  if person == king.person { fail Refusal.reigning_king }
  targets = @archive.tablets.filter(tablet => strikes.struck(tablet, person, king) is not none)
  if targets.is_empty() { fail Refusal.nothing_to_strike }
  @pay_bribe(strikes.price)
  @archive.strike(person, king)
  targets.map(tablet => tablet.number)
}

// What a new king makes of the older tablets.
pub data Coronation { basis: Basis?, hearing: Hearing?, orders: List<Order> }

pub fn Coronation.points(self) -> Int { (@basis?.pretext else :loophole).points }

// This is all that a new king decides. It knows the past only by the tablets that he can read.
fn plan_coronation(king: King, shelf: [Tablet], closed: [Story]) -> Coronation {
  claim never uses people.life_of

  basis = succession.find_basis(king, shelf)
  hearing = hearings.convene(king, shelf, closed)
  Coronation { basis, hearing, orders: orders.issue(king, shelf, basis?.tablet) }
}

pub fn Court.crown(edit self, king: King, envoys: [City]) -> Coronation {
  claim result == plan_coronation(king, (old @archive).at_court(envoys), old @answered_for)
  claim if result.basis is some(basis) { can_read(@archive, envoys, basis.tablet) }
  claim if result.hearing is some(hearing) {
    can_read(@archive, envoys, hearing.tablet)
      and if hearing.discrepancy is some(other) { can_read(@archive, envoys, other.tablet) }
  }

  claim every order in result.orders { can_read(@archive, [], order.tablet) }

  // The words that he acts on are those tablets' words.
  spec shelf = (old @archive).at_court(envoys)
  claim if result.basis is some(basis) { succession.rests_on(basis, king, shelf) }
  claim if result.hearing is some(hearing) {
    hearing.king == king
      and hearings.rests_on(hearing, shelf)
      and not @answered_for.has(hearing.account.story)
  }

  claim every order in result.orders {
    order.king == king and orders.rests_on(order, shelf) and order.tablet != result.basis?.tablet
  }

  claim result.hearing is not none or hearings.has_no_open_dispute(shelf, @answered_for)
  claim result.hearing?.offence == :differs_from_memoir
    or hearings.has_no_open_memoir(shelf, @answered_for)
  claim if result.hearing is some(hearing) { hearings.cites_the_first_memoir(hearing, shelf) }
  claim result.orders.size <= 2
  claim result.orders.size < 2 or result.orders[0].tablet != result.orders[1].tablet
  claim @archive == old @archive
  claim not @has_memoir_this_reign

  @has_memoir_this_reign = false
  coronation = plan_coronation(king, @archive.at_court(envoys), @answered_for)
  @gain_favour(coronation.points())
  coronation
}

spec fn can_read(held: Archive, envoys: [City], tablet: Tablet) -> Bool {
  held.tablets.has(tablet) and is_at_court(tablet, envoys)
}

// A confession swears to the truth, and is sealed up in the temple, where no king reads it. So is
// the oath with which the scribe denies a memoir.
pub fn Court.answer(edit self, hearing: Hearing, answer: Answer, truth: Account) -> Ruling {
  claim (old @archive.tablets).is_prefix_of(@archive.tablets)
  claim if answer == :confess {
    @archive.tablets.size == old @archive.tablets.size + 1
      and @archive.tablets.last() is some(sworn)
      and sworn.place == :temple
      and sworn.report() == Report { account: truth, source: :confession }
  } else if answer == :deny and hearing.cited_memoir() is some(memoir) {
    @archive.tablets.size == old @archive.tablets.size + 1
      and @archive.tablets.last() is some(sworn)
      and sworn.place == :temple
      and sworn.writing == :oath(memoir.number)
  } else {
    @archive == old @archive
  }

  claim @answered_for == old @answered_for + [hearing.account.story]

  if answer == :confess {
    _ = @archive.add(:temple, :report(Report { account: truth, source: :confession }))
  } else if answer == :deny and hearing.cited_memoir() is some(memoir) {
    _ = @archive.add(:temple, :oath(memoir.number))
  }

  @answered_for.push(hearing.account.story)
  ruling = hearing.ruling_on(answer)
  @gain_favour(ruling.points)
  ruling
}

// Answers an order with a new account for its tablet. A blank one smashes the tablet, and an
// unchanged one leaves it without a mark.
pub fn Court.revise(edit self, order: Order, revised: Account) -> Response {
  proved require is_up_to_date(order, self)
  claim if order.tablet.place == :palace { succeeds } else { @archive == old @archive }
  claim changes_only(order.tablet.number, old @archive.tablets, @archive.tablets)
  claim if succeeds {
    @archive.get(order.tablet.number) is some(now) and shows_revision(now, order, revised)
  }

  response = order.response_to(revised)
  if response != :refused { @archive.recut(order.tablet.number, revised, order.king) }
  @gain_favour(response.points)
  response
}

// The order's tablet still says what the king read on it.
pub spec fn is_up_to_date(order: Order, court: Court) -> Bool {
  court.archive.get(order.tablet.number) == order.tablet and orders.quotes_its_tablet(order)
}

spec fn shows_revision(now: Tablet, order: Order, revised: Account) -> Bool {
  if revised.is_blank() { return now.place == :smashed }
  if revised == order.account { return now == order.tablet }
  now.place == :palace
    and now.account() == revised
    and now.colophon() == Colophon { cut_under: order.colophon.cut_under, recut_under: order.king }
}

// Lets the age run out. Witnesses write down any events that the scribe didn't stay for, and
// everyone is buried.
pub fn Court.end_age(edit self, all_events: [Event]) {
  claim (old @archive.tablets).is_prefix_of(@archive.tablets)

  for event in all_events {
    if not @recorded.has(event.truth.story) { @file_testimony(event) }
  }

  for person in Person.all {
    if life_of(person) is some(life) { _ = @archive.add(:tomb, :epitaph(person, life)) }
  }
}

pub fn Court.history(self, losses: Ruin) -> History {
  // Nothing but the survivors can sway her, and she quotes nothing else.
  claim result == historian.study(losses.survivors(@archive.tablets))
  claim every memoir in result.memoirs { has_survived(@archive, losses, memoir) }
  claim every doubt in result.doubts {
    has_survived(@archive, losses, doubt.memoir) and has_survived(@archive, losses, doubt.source)
  }

  claim every finding in result.findings {
    (every witness in finding.witnesses { has_survived(@archive, losses, witness.tablet) })
      and every rejection in finding.rejections {
        has_survived(@archive, losses, rejection.objection.source)
      }
  }

  historian.study(losses.survivors(@archive.tablets))
}

spec fn has_survived(held: Archive, losses: Ruin, tablet: Tablet) -> Bool {
  held.tablets.has(tablet) and ruin.survives(tablet, losses)
}

// The survey and every confession, oath and buried memoir reach the historian, in every game. So
// does a smuggled memoir, unless its city is lost.
pub proof fn safe_tablets_survive(court: Court, seed: Int) {
  claim if ruin.draw(seed, court.archive.tablets) returns losses {
    every tablet in court.archive.tablets {
      if tablet.number == 1
          or tablet.report()?.source == :confession
          or tablet.writing is :oath(_)
          or tablet.is_memoir() and tablet.place != :abroad(losses.lost_city) {
        ruin.survives(tablet, losses)
      }
    }
  }
}
