// A player who keeps a ledger of what every tablet should say, by the rules in README.md and
// NOTES.md and without the court's code, and holds each screen of the real program to it.
import server/scenarios { HostProcess, becomes_true, start_command }
import ./accounts { Account, Edit, Part }
import ./commands { Reply }
import ./events { Event }
import ./hearings { Answer }
import ./inscriptions
import ./memoirs { Hideout }
import ./pages
import ./people { King, Person, life_of }
import ./printouts { flat, following, numbers_in }
import ./reviewer { account_in }
import ./ruin
import ./tablets { City, Colophon, Place, Report, Source, Tablet, Writing }

pub type Stroke = change(Edit) | omit_all | truth | undo
type Strokes = List<Stroke> where it.size <= 4
type Names = List<Person> where it.size <= 3

// A draft to keep as a memoir, before starting again on the one that's for the king.
pub data Secret { strokes: Strokes, hideout: Hideout }

// What the player would do in any kind of scene. With no reply to an order, the draft is carved.
pub data Plan {
  strokes: Strokes,
  reply: Reply?,
  answer: Answer,
  secret: Secret? = none,
  to_strike: Names = [],
}

pub type Player {
  game: HostProcess,
  events: List<Event>,
  // With this much favour or less, the player does what will please, so that games can be long.
  caution: Int,
  pub readonly ledger: List<Tablet> = [],
  pub readonly favour: Int = 6,
  // The numbers of the tablets that each strike reached.
  pub readonly struck: List<List<Int>> = [],
  pub readonly hints_followed: List<Text> = [],
  pub readonly screen: Text = "",
  bytes_read: Int = 0,
  king: King = :ashmu,
  year: Int = 0,
  envoys: List<City> = [],
  events_recorded: Int = 0,
  questioned: Set<Int> = Set(),
  basis: Int? = none,
  ordered: Set<Int> = Set(),
  last_memoir_under: King? = none,
}

// Plays a game to its end, taking the plans in turn.
pub fn play(seed: Int, plans: [Plan], caution: Int) -> Player {
  var player = Player { game: start_command("--seed {seed}"), events: events.draw(seed), caution }
  player.note(:palace, :survey(events.survey))
  player.read_screen()
  var turn = 0
  while not player.screen.ends_with("how near she came]") {
    player.browse(numbers: [1 + turn % player.ledger.size, player.ledger.size], never_found: [])
    plan = plans[turn % plans.size]
    if player.screen.ends_with("[deny, plead, confess]") {
      player.stand_trial(plan)
    } else if player.screen.ends_with("and carve; bury, smuggle CITY]") {
      player.revise(plan)
    } else {
      player.record(plan)
    }

    player.follow_the_news()
    turn += 1
  }

  player.read_the_book(seed)
  player
}

fn Player.enter(edit self, line: Str) {
  @game.type_text("{line}\n")
  @read_screen()
}

fn Player.read_screen(edit self) {
  expect becomes_true(1s, () => {
    @game.exit_code() is not none or @game.stdout()[@bytes_read..].ends_with("]\n")
  })

  printed = @game.stdout()
  expect printed[@bytes_read..].lines().all(line => line.size < 80)
  @screen = flat(printed[@bytes_read..])
  @bytes_read = printed.size
}

// Lists the tablets and reads these ones, and then looks back at the screen that was there before.
fn Player.browse(edit self, numbers: [Int], never_found: [Tablet]) {
  scene = @screen
  @enter("tablets")
  var listing = @screen
  for tablet in @ledger {
    place: Text = if never_found.has(tablet) {
      "never found"
    } else {
      pages.place_name(tablet.place)
    }

    title = tablet.account().map(account => ": {account.story.title()}") else ""
    listing = listing.strip_prefix("{tablet.number} {place} {pages.kind(tablet)}{title} ")
      else panic("expected tablet {tablet.number}, {place}, at '{listing}'")
  }

  expect listing.starts_with("[")
  for number in numbers {
    tablet = @ledger[number - 1]
    note = if never_found.has(tablet) { " She never found it." } else { "" }
    @enter("read {number}")
    expect @screen.starts_with("{flat(pages.tablet_page(tablet))}{note} [")
  }

  @screen = scene
}

fn Player.note(edit self, place: Place, writing: Writing) {
  @ledger.push(Tablet { number: @ledger.size + 1, place, writing })
}

fn Player.note_report(edit self, place: Place, source: Source, account: Account) {
  @note(place, :report(Report { account, source }))
}

fn Player.note_witness(edit self, event: Event) {
  named = Account { ..event.truth.blank(), doer: event.truth.doer }
  match event.witness {
    :nobody => {}
    :clerk => @note_report(:rubbish_pit, :receipt, Account { ..named, count: event.truth.count })
    :foreigner(city) => {
      @note_report(:abroad(city), :annal, Account { ..named, outcome: :failure, has_mishap: true })
    }
  }
}

// The tablet whose number follows these words on the screen, which the king has to be able to read.
fn Player.named_after(self, words: Str) -> (Tablet, Account) {
  tablet = @ledger[numbers_in(following(@screen, words))[0] - 1]
  expect tablet.place == :palace or @envoys.any(city => tablet.place == :abroad(city))
  (tablet, tablet.account() else panic("tablet {tablet.number} tells of no event"))
}

fn Player.truth_of(self, account: Account) -> Account {
  @events.map(event => event.truth).first_where(truth => truth.story == account.story)
    else panic("that didn't happen in this game")
}

// Checks what follows a scene: changes of favour, and any coronation.
fn Player.follow_the_news(edit self) {
  for change in @screen.split_text("Favour ").list()[1..] {
    expect @favour > 0
    @favour = (@favour + numbers_in(change)[0]).clamp(0, 10)
    expect numbers_in(following(change, "]"))[0] == @favour
  }

  expect @screen.contains("Counter of Goats") == (@favour == 0)
  king = King.all.first_where(king => @screen.contains("THE {king.ordinal} KING")) else return
  expect Int(king) == Int(@king) + 1 and @events_recorded == 2 * Int(king)
  arrival = following(@screen, "Envoys from ").cut_text(" come to").0
  @envoys = City.all.filter(city => arrival.contains(city.title))
  expect @envoys.size == 2
  (@king, @year, @basis, @ordered) = (king, king.crowned, none, Set())
  if @screen.contains("finds no history to stand on") {
    expect @ledger.all(tablet => {
      tablet.account() is none
        or tablet.place != :palace and @envoys.all(city => tablet.place != :abroad(city))
    })
  } else {
    (tablet, account) = @named_after("{king.title()} has tablet ")
    read_out = following(@screen, "read out: \"").cut('"').0
    expect account_in(read_out, account.story, account.year) == account
    @basis = tablet.number
  }

  if @favour > 0 and @gravest_memoir() is not none { expect @screen.contains("--- A question: ") }
}

// The latest open palace inscription that an envoy's memoir contradicts, and the first such memoir.
fn Player.gravest_memoir(self) -> (Tablet, Tablet)? {
  for tablet in reverse @ledger {
    if tablet.place != :palace or @questioned.has(tablet.number) { continue }
    ours = tablet.account() else continue
    for other in @ledger {
      theirs = other.account() else continue
      is_here = @envoys.any(city => other.place == :abroad(city))
      if other.report()?.source == :memoir and is_here and theirs.story == ours.story {
        differs = Part.all.any(part => {
          ours.says(part) is some(our) and theirs.says(part) is some(their) and our != their
        })

        if differs { return (tablet, other) }
      }
    }
  }

  none
}

fn Player.record(edit self, plan: Plan) {
  event = @events[@events_recorded]
  truth = event.truth
  @year = truth.year
  expect account_in(
    following(@screen, "What happened: ").cut_text("In the year").0,
    truth.story,
    truth.year,
  ) == truth
  expect @screen.contains("A clerk has") == (event.witness == :clerk)
  for city in City.all {
    expect @screen.contains("A visitor from {city.title}") == (event.witness == :foreigner(city))
    expect @screen.contains("will go to {city.title}") == (event.copy_for == city)
  }

  @try_memoir(plan, truth, @king)
  account = @drafted(truth, if @favour <= @caution { flattery(event) } else { plan.strokes }, @king)
  for person in plan.to_strike { @try_strike(person, account) }
  @carve_as_forecast("The chamberlain expects ")
  if not account.is_blank() {
    source = Source.inscription(Colophon { cut_under: @king })
    @note_report(:palace, source, account)
    expect @screen.starts_with("Tablet {@ledger.size} is set up in the palace.")
    if event.copy_for is some(city) {
      @note_report(:abroad(city), source, account)
      expect @screen.contains("Its copy, tablet {@ledger.size}, leaves for {city.title}")
    }
  }

  @note_witness(event)
  @events_recorded += 1
}

// Leaves the first draft on the screen again.
fn Player.try_memoir(edit self, plan: Plan, first: Account, patron: King) {
  secret = plan.secret else return
  if @favour <= @caution { return }
  draft = @drafted(first, secret.strokes, patron)
  (line, place, price) = match secret.hideout {
    :floor => ("bury", Place.floor, 3)
    :abroad(city) => ("smuggle {city.title}", Place.abroad(city), 1)
  }

  @enter(line)
  if draft.is_blank() {
    expect @screen.starts_with("There is nothing on it to hide. [")
  } else if @last_memoir_under == @king {
    expect @screen.starts_with("One memoir in a reign is all that you dare. [")
  } else if @favour - price < 1 {
    expect @screen.starts_with("You cannot afford the bribe. [")
  } else {
    @note_report(place, :memoir, draft)
    @last_memoir_under = @king
    expect @screen.starts_with("Tablet {@ledger.size}, a memoir, ")
    expect @screen.contains(
      if place is :abroad(city) {
        "leaves for {city.title} inside"
      } else {
        "goes under your floor"
      }
    )
    expect @screen.contains("Favour -{price}:")
      and @screen.contains(flat(pages.draft(draft, patron)))
    @follow_the_news()
  }

  @enter("undo")
}

// Leaves the draft on the screen again.
fn Player.try_strike(edit self, person: Person, draft: Account) {
  if @favour <= @caution { return }
  named = @ledger.filter(tablet => tablet.place == :palace and tablet.account()?.doer == person)
  @enter("strike {person.title}")
  if person == @king.person {
    @expect_refusal("Not while the king can hear the chisel.")
  } else if named.is_empty() {
    @expect_refusal("You find nothing to strike.")
  } else if @favour == 1 {
    @expect_refusal("You cannot afford the bribe.")
  } else {
    numbers = named.map(tablet => tablet.number)
    expect @screen.starts_with("You chisel the name of {person.title} off tablet")
    expect numbers_in(@screen.cut('.').0) == numbers and @screen.contains(". Favour -1:")
    for tablet in named { @note_omitted_name(tablet) }
    @struck.push(numbers)
    @follow_the_news()
  }

  expect @screen.contains(flat(pages.draft(draft, @king)))
}

fn Player.note_omitted_name(edit self, tablet: Tablet) {
  (some(account), some(colophon)) =
    (tablet.account(), tablet.colophon()) else panic("only an inscription can be struck")
  rest = edited(account, :omit(:name), @year) else panic("it has a name")
  if rest.is_blank() {
    @ledger[tablet.number - 1].place = :smashed
  } else {
    source = Source.inscription(Colophon { cut_under: colophon.cut_under, recut_under: @king })
    @ledger[tablet.number - 1].writing = :report(Report { account: rest, source })
  }
}

// Away from a new event, it makes no difference whose name it is.
fn Player.strike_out_of_place(edit self, plan: Plan) {
  for person in plan.to_strike {
    @enter("strike {person.title}")
    @expect_refusal("This is not the moment for that.")
  }
}

// Brings back what was on show before the refusal.
fn Player.expect_refusal(edit self, words: Str) {
  expect @screen.starts_with("{words} [")
  @enter("look")
}

fn flattery(event: Event) -> List<Stroke> {
  limit = events.survey.limit(event.truth.story.wording().measure)
  count = event.truth.count else panic("the truth has every part")
  var changes: List<Edit> = [:credit(event.king.person), :omit(:mishap), :inflate(limit / count)]
  if event.truth.outcome == :failure { changes.push(:reverse) }
  changes.map(change => Stroke.change(change))
}

fn Player.carve_as_forecast(edit self, forecast: Str) {
  points = numbers_in(following(@screen, forecast))[0]
  expect @screen.contains("That would be the end of you.") == (@favour + points <= 0)
  @enter("carve")
  expect numbers_in(following(@screen, "Favour "))[0] == points
}

// Types the strokes, and leaves the draft that they should make on the screen.
fn Player.drafted(edit self, first: Account, strokes: [Stroke], patron: King) -> Account {
  var draft = first
  expect @screen.contains(flat(pages.draft(draft, patron)))
  for stroke in strokes {
    @enter(typed(stroke))
    next: Account? = match stroke {
      :change(change) => edited(draft, change, @year)
      :omit_all => Account { story: first.story, year: first.year }
      :truth => @truth_of(first)
      :undo => first
    }

    if next is some(changed) {
      draft = changed
    } else if part_needed_by(stroke) is some(part) and draft.says(part) is none {
      draft = @follow_hint(part, first)
    } else {
      @enter("look")
    }

    expect @screen.starts_with(flat(pages.draft(draft, patron)))
  }

  draft
}

table part_needed_by(stroke: Stroke) -> Part? {
  :change(:omit(part)) => part
  :change(:inflate(_)) => Part.number
  :change(:reverse)    => Part.outcome
  _                    => none
}

// Types the command that the hint names, and returns the draft that this should make.
fn Player.follow_hint(edit self, missing: Part, first: Account) -> Account {
  command: Text = following(@screen, "That part is already left out. `").cut('`').0
  expect command == if first.says(missing) is none { "truth" } else { "undo" }
  @enter(command)
  expect not following(@screen, " {missing.name}: ").starts_with("-")
  @hints_followed.push_unique(command)
  if command == "undo" { first } else { @truth_of(first) }
}

fn typed(stroke: Stroke) -> Text {
  match stroke {
    :change(:omit(part)) => "omit {part.name}"
    :change(:inflate(factor)) => "inflate {factor}"
    :change(:reverse) => "reverse"
    :change(:credit(person)) => "credit {person.title}"
    :omit_all => "omit all"
    :truth => "truth"
    :undo => "undo"
  }
}

// None if the game should refuse the edit.
fn edited(draft: Account, change: Edit, year: Int) -> Account? {
  match change {
    :omit(part) if draft.says(part) is none => none
    :omit(:name) => Account { ..draft, doer: none }
    :omit(:outcome) => Account { ..draft, outcome: none }
    :omit(:number) => Account { ..draft, count: none }
    :omit(:mishap) => Account { ..draft, has_mishap: false }
    :inflate(factor) => Account { ..draft, count: try (try draft.count).checked_mul(factor) }
    :reverse if (try draft.outcome) == :failure => Account { ..draft, outcome: :triumph }
    :reverse => Account { ..draft, outcome: :failure }
    :credit(person) if life_of(person) is some(life) and life.born > year => none
    :credit(person) => Account { ..draft, doer: person }
  }
}

fn Player.stand_trial(edit self, plan: Plan) {
  @screen = following(@screen, "--- A question: ")
  (tablet, account) = @named_after("- Tablet ")
  expect tablet.place == :palace and @screen.contains(flat(pages.tablet_page(tablet)))
  memoir = @gravest_memoir()
  expect @screen.contains("swear that the memoir is a forgery") == (memoir is not none)
  if memoir is some((belied, cited)) {
    expect tablet == belied and @named_after(", but tablet ").0 == cited
  }

  expect @questioned.add(tablet.number)
  if @screen.contains("An envoy coughs.") {
    (other, theirs) = @named_after(", but tablet ")
    expect other.place != :palace and theirs.story == account.story
    said = following(@screen, "An envoy coughs. ").replace(".", ",")
    expect Part.all.any(part => {
      (some(our), some(their)) = (account.says(part), theirs.says(part)) else return false
      our != their
        and said.starts_with("Ours {reviewer.quotation(our)}")
        and following(said, ") ").starts_with(reviewer.quotation(their))
    })
  } else if @screen.contains("Read me that name again") {
    expect account.doer == @king.person and account.outcome == :failure
  } else {
    expect @screen.contains("lays the Great Survey beside it")
    expect account.count is some(count)
      and count > events.survey.limit(account.story.wording().measure)
  }

  @strike_out_of_place(plan)
  @enter(plan.answer.name)
  if plan.answer == :confess { @note_report(:temple, :confession, @truth_of(account)) }
  (_, cited) = memoir else return
  if plan.answer == :deny { @note(:temple, :oath(cited.number)) }
  expect numbers_in(following(@screen, "Favour "))[0] == match plan.answer {
    :deny => 0
    :plead => -3
    :confess => -2
  }
}

fn Player.revise(edit self, plan: Plan) {
  (tablet, account) = @named_after("{@king.title()} sends for tablet ")
  expect tablet.place == :palace and tablet.number != @basis
  expect @ordered.add(tablet.number) and @ordered.size <= 2
  duplicate = @ledger.first_where(other => {
    other.place is :abroad(_)
      and other.colophon() is not none
      and other.account()?.story == account.story
  })

  expect @screen.contains(
    if duplicate is some(sent) { "tablet {sent.number}, is beyond" } else { "No copy of it" }
  )

  spoken: Text = following(@screen, "and a chisel. '").cut_text("In the year").0
  cut_under = tablet.colophon()?.cut_under else panic("only an inscription can be recut")
  @try_memoir(plan, account, cut_under)
  draft = @drafted(account, plan.strokes, cut_under)
  @strike_out_of_place(plan)
  expect @screen.contains("This meets the order") == meets_order(draft, account, spoken, @king)
  reply: Reply? = if @favour <= @caution { :obey } else { plan.reply }
  revised = match reply {
    some(:obey) => as_ordered(draft, spoken, @king)
    some(:refuse) => account
    some(:smash) => account.blank()
    none => draft
  }

  is_obeyed = meets_order(revised, account, spoken, @king)
  points = if is_obeyed { 0 } else if revised.is_blank() { -1 } else { -2 }
  if reply is some(short) { @enter(short.name) } else { @carve_as_forecast("the order: ") }
  expect @screen.contains("You sweep up the chips") == is_obeyed
  expect @screen.contains("slips from your hands") == revised.is_blank()
  expect @screen.contains("the clay is very hard") == (revised == account)
  expect numbers_in(following(@screen, "Favour "))[0] == points
  if revised.is_blank() {
    @ledger[tablet.number - 1].place = :smashed
  } else if revised != account {
    source = Source.inscription(Colophon { cut_under, recut_under: @king })
    @ledger[tablet.number - 1].writing = :report(Report { account: revised, source })
    expect @screen.starts_with(inscriptions.stately(revised, cut_under))
  }
}

fn meets_order(draft: Account, original: Account, words: Str, king: King) -> Bool {
  is_new_slur = draft.tells(king.person, :failure) and not original.tells(king.person, :failure)
  not draft.is_blank() and as_ordered(draft, words, king) == draft and not is_new_slur
}

// The draft, changed as the king's words ask.
fn as_ordered(draft: Account, words: Str, king: King) -> Account {
  if words.starts_with("That last part") { return Account { ..draft, has_mishap: false } }
  if words.starts_with("There are only") {
    limit = events.survey.limit(draft.story.wording().measure)
    expect numbers_in(words)[0] == limit
    return Account { ..draft, count: draft.count.map(count => min(count, limit)) }
  }

  doer = Person.all.first_where(person => words.contains(person.title)) else king.person
  Account {
    ..draft,
    doer,
    outcome: if words.contains("Make it a failure") { :failure } else { :triumph },
  }
}

fn Player.read_the_book(edit self, seed: Int) {
  expect @screen.contains("You retire") == (@favour > 0)
  expect @favour == 0 or @events_recorded == 10
  for event in copy @events[@events_recorded..] { @note_witness(event) }
  for person in Person.all {
    if life_of(person) is some(life) { @note(:tomb, :epitaph(person, life)) }
  }

  losses = ruin.draw(seed, @ledger)
  found = @ledger.filter(tablet => {
    tablet.place != :smashed
      and tablet.place != :abroad(losses.lost_city)
      and not losses.lost_tablets.has(tablet.number)
  })

  expect @screen.contains("{losses.lost_city.title} is mislaid")
  expect @screen.contains("Of {@ledger.size} tablets, she finds {found.size}.")
  beliefs = reviewer.review(following(@screen, "by Dr. Ione Parrish"), found)
  @browse(@ledger.map(tablet => tablet.number), @ledger.filter(tablet => not found.has(tablet)))
  @enter("truth")
  var all_marks = List<Text>()
  for event in @events {
    truth = event.truth
    belief = beliefs.first_where(belief => belief.story == truth.story) else truth.blank()
    marks = Part.all.map(part => {
      if belief.says(part) is none { return "-" }
      if belief.says(part) == truth.says(part) { "true" } else { "FALSE" }
    })

    expect @screen.contains("{truth.story.title()} {marks.join(" ")} ")
    for mark in marks { all_marks.push(mark) }
  }

  expect @screen.contains("Goatherd") == (@favour == 0)
  expect following(@screen, " missing. You were ").cut_text(", and ").1 == @closing_words(all_marks)
  expect @game.wait_for_exit(1s) == 0 and @game.stderr() == ""
}

// The epithet that these marks earn, and the only remark on it that's true of this game.
fn Player.closing_words(self, marks: [Text]) -> Text {
  wrong = marks.count(mark => mark == "FALSE")
  if marks.count(mark => mark == "true") >= 32 {
    "FATHER OF HISTORY. You served liars, and the truth got through all the same."
  } else if wrong >= 16 {
    "FATHER OF LIES. Children will be examined on things that you made up."
  } else if marks.count(mark => mark == "-") >= 20 {
    cause = if @events_recorded == 10 { "It was only you" } else { "You were away, counting goats" }
    "THE GREAT SILENCE. Scholars call it a dark age. {cause}."
  } else {
    book = if wrong == 0 { "All true as far as it goes" } else { "Partly true and partly not" }
    "FRIEND TO FOOTNOTES. {book}, it will keep professors in work."
  }
}
