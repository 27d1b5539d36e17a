// The conversation with the player. It asks and prints, and leaves the rules to other modules.
import io
import ./accounts { Account }
import ./archive { adds_only_memoirs, keeps_what_left, revises_only }
import ./commands { Command, DeskCommand, Query }
import ./court { Court, is_up_to_date }
import ./events { Event }
import ./hearings { Answer, Hearing }
import ./inscriptions
import ./memoirs { Hideout }
import ./monograph
import ./narration
import ./orders { Order }
import ./pages
import ./people { King, Person }
import ./prose
import ./reckoning
import ./ruin
import ./stories { Story }
import ./tablets { Tablet }

// The player typed `quit`, or the input ended.
type Quit {}

// The scribe has run out of favour.
type Dismissed {}

unique type Session {
  input: io.Reader,
  seed: Int,
  events: List<Event>,
  court: Court,
  year: Int = 0,                   // of the scribe's latest scene
  never_found: List<Tablet> = [],  // empty until the excavation
}
  claim every method {
    keeps_what_left(old @court.archive.tablets, @court.archive.tablets)
  }
  claim every method { @seed == old @seed and @events == old @events }
  claim every method except [run] { @never_found == old @never_found }

pub fn play(seed: Int) {
  claim before Session.run(session) { session.never_found.is_empty() }

  Console.print(pages.opening)
  say(narration.game_number(seed))
  var session = Session { input: io.stdin(), seed, events: events.draw(seed), court: Court.new() }
  session.run() catch Quit(_) { say(narration.farewell) }
}

fn say(paragraph: Str) { Console.print("\n{prose.wrapped(paragraph)}") }

fn Session.run(edit self) {
  // The historian gets what this game's excavation found, and the book is written from that alone.
  claim before Court.history(court, losses) {
    losses == ruin.draw(old @seed, court.archive.tablets)
  }

  claim before monograph.write(history) {
    last Court.history returned studied and history == studied
  }

  // Nothing is marked as never found while the scribe serves. Afterward, just what she lacked is.
  claim before Session.serve(session) { session.never_found == old @never_found }
  claim before Session.haunt_the_library(session) {
    last Court.history(studied, lost) returned _
      and session.court == studied
      and every tablet in studied.archive.tablets {
        session.never_found.has(tablet) == not ruin.survives(tablet, lost)
      }
  }

  claim if succeeds { Session.serve called and monograph.write called }

  @serve() catch Dismissed(_) { say(narration.dismissal) }
  @court.end_age(@events)
  held = @court.archive.tablets
  losses = ruin.draw(@seed, held)
  found = losses.survivors(held)
  @never_found = held.filter(tablet => not found.has(tablet))
  say(narration.excavation(losses.lost_city, found.size, held.size))
  history = @court.history(losses)
  Console.print(monograph.write(history))
  @haunt_the_library() catch Quit(_) { return }
  truths = @events.map(event => event.truth)
  Console.print(reckoning.write(truths, history.findings, @court.career(@events)))
}

// Lets the player check her citations, until they ask for the truth.
fn Session.haunt_the_library(edit self) {
  while @ask(narration.library_choices) != :desk(:truth) { say(narration.can_only_read) }
}

fn Session.serve(edit self) {
  claim if succeeds {
    every king in King.all { Session.reign(_, king) called }
  }

  for king in King.all { @reign(king) }
  say(narration.retirement)
}

fn Session.reign(edit self, king: King) {
  claim if succeeds and king != :ashmu { Session.crown(_, king) called }

  @year = king.crowned
  Console.print(pages.banner(narration.reign_title(king)))
  say(narration.character(king))
  if king != :ashmu { @crown(king) }
  for event in @events.filter(event => event.king == king) { @record(event) }
}

fn Session.crown(edit self, king: King) {
  // The king hears just the envoys who were announced.
  claim before Court.crown(_, crowned, heard) {
    crowned == king
      and heard == events.envoys(old @seed, king)
      and any narration.arrival(announced) returned _ { announced == heard }
  }

  claim if succeeds {
    any Court.crown(_, _, _) returned coronation {
      (coronation.hearing is none or Session.stand_trial called)
        and every order in coronation.orders { Session.revise(_, order) called }
    }
  }

  // The scribe faces the question and the orders that the king decided on, and no others.
  claim before Session.stand_trial(_, hearing) {
    last Court.crown returned coronation and coronation.hearing == hearing
  }

  claim before Session.revise(_, order) {
    last Court.crown returned coronation and coronation.orders.has(order)
  }

  envoys = events.envoys(@seed, king)
  say(narration.arrival(envoys))
  coronation = @court.crown(king, envoys)
  if coronation.basis is some(basis) {
    say(narration.reading(king, basis))
    say(narration.proclamation(king, basis))
  } else {
    say(narration.proclamation_without_tablets(king))
  }

  @show_favour(coronation.points())
  if coronation.hearing is some(hearing) { @stand_trial(hearing) }
  for order in coronation.orders { @revise(order) }
}

fn Session.stand_trial(edit self, hearing: Hearing) {
  claim (old @court.archive.tablets).is_prefix_of(@court.archive.tablets)

  // The court hears the player's own answer, and a confession swears to what really happened.
  claim before Court.answer(_, heard, answer, sworn) {
    heard == hearing
      and (last Session.choose_answer returned chosen and answer == chosen)
      and sworn.story == hearing.account.story
      and any event in old @events { event.truth == sworn }
  }

  claim if succeeds { Court.answer called }

  Console.print(pages.heading(narration.question_title(hearing)))
  answer = @choose_answer(hearing)
  ruling = @court.answer(hearing, answer, @truth_of(hearing.account.story))
  say(narration.ruling_text(hearing, ruling))
  @show_favour(ruling.points)
}

fn Session.choose_answer(edit self, hearing: Hearing) -> Answer {
  show_question(hearing)
  loop {
    match @ask(narration.question_choices) {
      :answer(answer) => return answer
      :look => show_question(hearing)
      else => say(narration.not_now)
    }
  }
}

fn show_question(hearing: Hearing) {
  Console.print("\n{pages.tablet_page(hearing.tablet)}")
  say(narration.question(hearing))
  Console.print("\n{narration.answers(hearing)}")
}

// Ends every scene that can change the scribe's favour.
fn Session.show_favour(self, points: Int) {
  say(narration.standing(@court.favour, points))
  if @court.has_dismissed_scribe() { fail Dismissed {} }
}

fn Session.record(edit self, event: Event) {
  claim before Court.record(_, recorded, account) {
    recorded == event and last Session.compose returned chosen and account == chosen
  }

  claim if succeeds { Court.record called }

  truth = event.truth
  @year = truth.year
  Console.print(pages.heading(narration.event_title(truth)))
  say(events.recollection(truth.story))
  say(narration.what_happened(truth))
  say(narration.risks(event))
  account = @compose(:fresh(event))
  carving = @court.record(event, account)
  say(narration.carving(carving.tablets))
  say(narration.reception(event.king, carving.points))
  @show_favour(carving.points)
}

fn Session.revise(edit self, order: Order) {
  proved require is_up_to_date(order, @court) and order.tablet.place == :palace
  claim Court.revise never failed
  claim if succeeds { Court.revise called }
  claim revises_only(order.tablet.number, old @court.archive.tablets, @court.archive.tablets)
  claim before Court.revise(_, given, revised) {
    given == order and last Session.compose returned chosen and revised == chosen
  }

  Console.print(pages.heading(narration.revision_title(order)))
  say("{narration.command(order)} {narration.copies_abroad(order, @court.archive.tablets)}")
  revised = @compose(:revision(order))
  response = @court.revise(order, revised) catch _ { panic("orders name only palace tablets") }
  if response is :obeyed | :defied {
    Console.print("\n{pages.quoted(inscriptions.stately(revised, order.colophon.cut_under))}")
  }

  say(narration.order_outcome(order.king, response))
  @show_favour(response.points)
}

// What's on the scribe's desk.
type Job = fresh(Event) | revision(Order)

fn Job.first_draft(self) -> Account {
  match self {
    :fresh(event) => event.truth
    :revision(order) => order.account
  }
}

table choices_for(job: Job) -> Str {
  :fresh(_)    => narration.event_choices
  :revision(_) => narration.revision_choices
}

// Lets the player work on a draft, and returns it once it's to be carved.
fn Session.compose(edit self, job: Job) -> Account {
  // What's carved is the last draft that was shown, or what the player's reply makes of it.
  claim if succeeds {
    last Session.show_draft(_, _, shown) returned _
      and last Session.ask returned command
      and match (command, job) {
        (:carve, _) => result == shown
        (:reply(:obey), :revision(order)) => result == order.demand.applied_to(shown)
        (:reply(:refuse), :revision(order)) => result == order.account
        (:reply(:smash), :revision(_)) => result.is_blank()
        else => false
      }
  }

  // Each command works on the draft that's on show.
  claim before Session.redrafted(_, _, worked_on, command) {
    last Session.show_draft(_, _, shown) returned _
      and worked_on == shown
      and last Session.ask returned :desk(typed)
      and command == typed
  }

  // So does a memoir, which goes where the player said. A strike is of the name that was typed, at
  // a new event, and under that event's king.
  claim before Session.attempt(_, scheme) {
    match scheme {
      :memoir(kept, hideout) => last Session.show_draft(_, _, shown) returned _
        and kept == shown
        and last Session.ask returned :hide(typed)
        and hideout == typed
      :strike(person, king) => job is :fresh(event)
        and king == event.king
        and last Session.ask returned :strike(typed)
        and person == typed
    }
  }

  claim if job is :revision(_) or Court.strike never called {
    adds_only_memoirs(old @court.archive.tablets, @court.archive.tablets)
  }

  var draft = job.first_draft()
  @show_draft(job, draft)
  loop {
    invariant last Session.show_draft(_, _, shown) returned _ and shown == draft

    match (@ask(choices_for(job)), job) {
      (:carve, _) => return draft
      (:desk(command), _) => draft = @redrafted(job, draft, command) else continue
      (:hide(hideout), _) => if not @attempt(:memoir(draft, hideout)) { continue }
      (:strike(person), :fresh(event)) => if not @attempt(:strike(person, event.king)) { continue }
      (:reply(:obey), :revision(order)) => return order.demand.applied_to(draft)
      (:reply(:refuse), :revision(order)) => return order.account
      (:reply(:smash), :revision(_)) => return draft.blank()
      (:look, _) => {}
      else => {
        say(narration.not_now)
        continue
      }
    }

    @show_draft(job, draft)
  }
}

// What the scribe can pay to have done behind the king's back.
type Scheme = memoir(Account, Hideout) | strike(Person, King)

// Returns false, after saying why, if the scheme is refused.
fn Session.attempt(edit self, scheme: Scheme) -> Bool {
  claim before Court.keep_memoir(_, kept, hidden) { scheme == :memoir(kept, hidden) }
  claim before Court.strike(_, named, reigning) { scheme == :strike(named, reigning) }
  claim if scheme is :memoir(_, _) { Court.keep_memoir called } else { Court.strike called }
  claim result or identical(@court, old @court)
  claim if scheme is :memoir(_, _) {
    adds_only_memoirs(old @court.archive.tablets, @court.archive.tablets)
  }

  favour_before = @court.favour
  news = match scheme {
    :memoir(draft, hideout) => narration.hiding(@court.keep_memoir(draft, hideout))
    :strike(person, king) => narration.striking(person, @court.strike(person, king))
  } catch e {
    say(e.message)
    return false
  }

  say(news)
  say(narration.standing(@court.favour, @court.favour - favour_before))
  true
}

fn Session.show_draft(self, job: Job, draft: Account) {
  match job {
    :fresh(event) => {
      Console.print("\n{pages.draft(draft, event.king)}")
      say(narration.forecast(@court.remarks(event.king, draft), event.king, @court.favour))
    }
    :revision(order) => {
      Console.print("\n{pages.draft(draft, order.colophon.cut_under)}")
      say(narration.order_forecast(order.response_to(draft), @court.favour))
    }
  }
}

// Returns none, after saying why, if the command can't be carried out.
fn Session.redrafted(self, job: Job, draft: Account, command: DeskCommand) -> Account? {
  claim if result is some(next) {
    match command {
      :change(change) => draft.edited(change) returns edited and next == edited
      :omit_all => next == draft.blank()
      :truth => next.story == draft.story and any event in @events { event.truth == next }
      :undo => next == job.first_draft()
    }
  }

  claim if command is :change(:credit(person)) { (result is none) == not person.is_born_by(@year) }

  match command {
    :change(change) => draft.edited_in(@year, change) catch e {
      say(narration.failed_edit(e, job.first_draft()))
      return none
    }
    :omit_all => draft.blank()
    :truth => @truth_of(draft.story)
    :undo => job.first_draft()
  }
}

fn Session.truth_of(self, story: Story) -> Account {
  event = @events.first_where(event => event.truth.story == story)
    else panic("every tablet tells of one of the game's events")
  event.truth
}

// Returns the next command, after dealing with any mistakes and queries that come before it.
fn Session.ask(edit self, choices: Str) -> Command {
  loop {
    Console.print("\n[{choices}]")
    line = @input.read_line() else fail Quit {}
    command = commands.parse(line.utf8_lossy()) catch e {
      say(e.message)
      continue
    }

    match command {
      :quit => fail Quit {}
      :query(query) => Console.print("\n{@page(query)}")
      else => return command
    }
  }
}

fn Session.page(self, query: Query) -> Text {
  claim before pages.catalogue(_, marked) { marked == @never_found }
  claim before pages.reading(_, marked) { marked == @never_found }

  match query {
    :tablets => pages.catalogue(@court.archive.tablets, @never_found)
    :read(number) => {
      @court.archive.get(number).map(tablet => pages.reading(tablet, @never_found))
        else narration.no_such_tablet
    }
    :people => pages.people_in(@year)
    :help => pages.help
  }
}
