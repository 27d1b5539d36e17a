// The conversation with the player. It asks and prints, and leaves the rules to other modules.
import io
import ./accounts { Account }
import ./commands { Command, DeskCommand, Query }
import ./court { Court }
import ./events { Event }
import ./inscriptions
import ./narration
import ./pages
import ./people { King }
import ./prose
import ./tastes

// The player typed `quit`, or the input ended.
type Quit {}

// The scribe has run out of favour.
type Dismissed {}

unique type Session { input: io.Reader, seed: Int, court: Court, year: Int = 0 }

pub fn play(seed: Int) {
  Console.print(pages.opening)
  Console.print("\nThis is game {seed}. Type `help` at any time.")
  var session = Session { input: io.stdin(), seed, court: Court.new() }
  session.serve() catch Quit(_) { say("You put down your stylus and go to look at the river.") }
}

fn say(paragraph: Str) { Console.print("\n{prose.wrapped(paragraph)}") }

fn Session.serve(edit self) {
  happenings = events.draw(@seed)
  for king in King.all {
    @reign(king, happenings) catch Dismissed(_) {
      say(narration.dismissal)
      break
    }
  }
}

fn Session.reign(edit self, king: King, happenings: [Event]) {
  @year = king.crowned
  Console.print(pages.banner("THE {king.ordinal} KING: {king.title().upper_ascii()}, year {@year}"))
  say(narration.character(king))
  if king != :ashmu { @crown(king) }
  for event in happenings {
    if event.king == king { @record(event) }
  }
}

fn Session.crown(edit self, king: King) {
  envoys = events.envoys(@seed, king)
  say(narration.arrival(envoys))
  coronation = @court.crown(king, envoys)
  if coronation.basis is some(basis) {
    say(narration.reading(king, basis))
    say(narration.proclamation(king, basis))
  } else {
    say(narration.proclamation_without_tablets(king))
  }

  @show_favour(coronation.points())
}

// Ends every scene that can change the scribe's favour.
fn Session.show_favour(self, points: Int) {
  say(narration.standing(@court.favour, points))
  if @court.has_dismissed_scribe() { fail Dismissed {} }
}

fn Session.record(edit self, event: Event) {
  truth = event.truth
  @year = truth.year
  Console.print(pages.heading("Year {truth.year}: {truth.story.title()}"))
  say(events.recollection(truth.story))
  say("What happened: {inscriptions.plain(truth)}")
  say(narration.risks(event))
  account = @compose(event)
  points = tastes.total(@court.remarks(event.king, account), event.king)
  say(narration.carving(@court.record(event, account)))
  say(narration.reception(event.king, points))
  @show_favour(points)
}

// Lets the player work on a draft, and returns it once it's to be carved.
fn Session.compose(edit self, event: Event) -> Account {
  var draft = event.truth
  loop {
    Console.print("\n{pages.draft(draft, event.king)}")
    say(narration.forecast(@court.remarks(event.king, draft), event.king, @court.favour))
    loop {
      :desk(command) = @ask("omit PART, inflate, reverse, credit NAME, undo, carve") else break
      if command == :carve { return draft }
      draft = @redrafted(draft, command, event.truth) else continue
      break
    }
  }
}

// Returns none, after saying why, if the command can't be carried out.
fn Session.redrafted(self, draft: Account, command: DeskCommand, truth: Account) -> Account? {
  match command {
    :change(:credit(person)) if not person.is_born_by(@year) => {
      say("You have never heard of anyone by that name.")
      none
    }
    :change(change) => draft.edited(change) catch e {
      say(e.message)
      return none
    }
    :omit_all => draft.blank()
    :truth | :undo => truth
    :carve => draft
  }
}

// Returns the next command, after dealing with any mistakes and queries that come before it.
fn Session.ask(edit self, choices: Str) -> Command {
  loop {
    Console.print("\n[{choices}]")
    line = @input.read_line() else fail Quit {}
    command = commands.parse(line.utf8_lossy()) catch e {
      say(e.message)
      continue
    }

    match command {
      :quit => fail Quit {}
      :query(query) => Console.print("\n{@page(query)}")
      else => return command
    }
  }
}

fn Session.page(self, query: Query) -> Text {
  match query {
    :tablets => pages.catalogue(@court.archive.tablets)
    :read(number) => {
      @court.archive.get(number).map(tablet => pages.tablet_page(tablet))
        else "You have no such tablet. `tablets` lists them."
    }
    :people => pages.people_in(@year)
    :help => pages.help
  }
}
