// The words for what happens at court. Each is one paragraph, title or prompt.
import ./accounts { Account, EditError }
import ./court { Favour, max_favour }
import ./events { Event }
import ./hearings { Hearing, Ruling }
import ./orders { Order, Response }
import ./pages
import ./people { King, Person }
import ./inscriptions
import ./prose
import ./succession { Basis }
import ./tablets { City, Tablet }
import ./tastes { Remark }

pub fn game_number(seed: Int) -> Text { "This is game {seed}. Type `help` at any time." }

pub const farewell = "You put down your stylus and go to look at the river."

// What each prompt offers.
pub const event_choices =
  "omit PART, inflate, reverse, credit NAME, undo, carve; bury, smuggle CITY"

pub const question_choices = "deny, plead, confess"

pub const revision_choices =
  "obey, refuse, smash; or edit it your own way, and carve; bury, smuggle CITY"

pub const library_choices = "read N to check her sources; truth to see how near she came"

pub fn reign_title(king: King) -> Text {
  "THE {king.ordinal} KING: {king.title().upper_ascii()}, year {king.crowned}"
}

pub table character(king: King) -> Str {
  :ashmu  => "Ashmu founded the royal house, and likes a number he can't imagine."
  :belu   => "Belu, Ashmu's son, cannot bear to hear of anyone else doing well."
  :korrag => "Korrag the general has seized the throne. He wants it plain, and he can count."
  :nintu  => "Nintu the treasurer has foreclosed on the throne. She checks every figure."
  :ezzo   => "Ezzo, Belu's lost son, is back with an army of priests. He loves a miracle."
}

pub fn event_title(truth: Account) -> Text { "Year {truth.year}: {truth.story.title()}" }

pub fn what_happened(truth: Account) -> Text { "What happened: {inscriptions.plain(truth)}" }

// What the scribe should know before carving: who else saw it, and where a copy will go.
pub fn risks(event: Event) -> Text {
  witness = match event.witness {
    :nobody => "Nobody else who can write was there."
    :clerk => "A clerk has a receipt with the true name and number on it."
    :foreigner(city) => "A visitor from {city.title} saw it, and will make the worst of it at home."
  }

  city = event.copy_for else return "{witness} Your tablet will stay in the palace."
  "{witness} A copy of your tablet will go to {city.title}."
}

pub fn carving(carved: [Tablet]) -> Text {
  if carved.is_empty() { return "You carve nothing. It was a quiet year." }
  carved
    .map(tablet => match tablet.place {
      :abroad(city) => "Its copy, tablet {tablet.number}, leaves for {city.title} on a donkey."
      else => "Tablet {tablet.number} is set up {pages.place_name(tablet.place)}."
    })
    .join(" ")
}

pub fn hiding(memoir: Tablet) -> Text {
  if memoir.place is :abroad(city) {
    "Tablet {memoir.number}, a memoir, leaves for {city.title} inside a cheese."
  } else {
    "Tablet {memoir.number}, a memoir, goes under your floor."
  }
}

pub fn striking(person: Person, numbers: [Int]) -> Text {
  "You chisel the name of {person.title} off {pages.tablet_list(numbers)}."
}

// `first_draft` is what `undo` goes back to.
pub fn failed_edit(problem: EditError, first_draft: Account) -> Str {
  match problem {
    :left_out(part) if first_draft.says(part) is none => {
      "That part is already left out. `truth` starts again from what happened."
    }
    :left_out(_) => "That part is already left out. `undo` starts again."
    :too_large => "There is no sign for a number that large."
    :unborn => "You have never heard of anyone by that name."
  }
}

pub fn signed(points: Int) -> Text {
  if points > 0 { "+{points}" } else { "{points}" }
}

pub fn forecast(noticed: [Remark], king: King, favour: Favour) -> Text {
  points = tastes.total(noticed, king)
  reasons = noticed.map(remark => "{remark.label} {signed(remark.points(king))}").join(", ")
  "The chamberlain expects {signed(points)} favour ({reasons}).{warning(favour, points)}"
}

fn warning(favour: Favour, points: Int) -> Str {
  if favour + points <= 0 { " That would be the end of you." } else { "" }
}

pub fn standing(favour: Favour, points: Int) -> Text {
  "Favour {signed(points)}: [{"#".repeat(favour).pad_end(max_favour, '.')}] {favour} of {max_favour}"
}

pub table reception(king: King, points: Int) -> Str {
  :ashmu  | 2..=9 => "Ashmu has it read to him twice. 'It all comes back to me,' he says."
  :ashmu  | 0..=1 => "Ashmu grunts, and asks whether the letters could be bigger."
  :ashmu  | _     => "Ashmu asks, thoughtfully, how long it takes to train a scribe."
  :belu   | 2..=9 => "'Father never had one like that,' says Belu, and takes it to bed."
  :belu   | 0..=1 => "Belu lays it beside one of his father's, and sends for a measuring rod."
  :belu   | _     => "Belu says that it's fine. He says so several times, in a high voice."
  :korrag | 2..=9 => "Korrag slaps you on the back. You will be able to write again soon."
  :korrag | 0..=1 => "'That'll do,' says Korrag. It is his longest speech of the year."
  :korrag | _     => "Korrag looks at you as he once looked at the previous king."
  :nintu  | 2..=9 => "Nintu checks it three times, and allows you a second lamp."
  :nintu  | 0..=1 => "Nintu initials it."
  :nintu  | _     => "Nintu deducts the cost of the clay from your wages, and then the water."
  :ezzo   | 2..=9 => "Ezzo reads it aloud to his grandfather's urn, which he says is delighted."
  :ezzo   | 0..=1 => "Ezzo consults a liver. The liver has no objection."
  :ezzo   | _     => "Ezzo forgives you, publicly, for most of an afternoon."
}

pub const not_now = "This is not the moment for that."
pub const no_such_tablet = "You have no such tablet. `tablets` lists them."

pub const dismissal =
  "You are promoted to Counter of Goats in the far hills. Nothing more is carved in Ummara."

pub fn arrival(envoys: [City]) -> Text {
  cities = prose.listed(envoys.map(city => "{city.title}"))
  "Envoys from {cities} come to the coronation, with every tablet they own, and keep hold of them."
}

pub fn reading(king: King, basis: Basis) -> Text {
  "{king.title()} has {pages.citation(basis.tablet)} read out: \"{inscriptions.plain(basis.account)}\""
}

pub fn proclamation(king: King, basis: Basis) -> Text {
  doer = basis.account.doer?.title else "That someone"
  argument = match basis.pretext {
    :own_triumph => "I had forgotten doing that, but there it is in clay"
    :ancestor_triumph => "The blood of {doer} is in my veins, and so I as good as did that myself"
    :foe_failure => "So much for {doer}. Heaven was plainly asking for a change"
    :miscount => "There are not that many. This kingdom needs someone who can count"
    :borrowed_triumph => "{doer}, I have just discovered, is a sort of cousin"
    :loophole => "Nowhere does that say that I should not reign"
  }

  "'{argument},' says {king.title()}. 'Therefore I am king.'"
}

pub fn proclamation_without_tablets(king: King) -> Text {
  "{king.title()} finds no history to stand on, and has to be crowned on merit. It is not forgiven."
}

pub fn question_title(hearing: Hearing) -> Text { "A question: {hearing.account.story.title()}" }

pub fn question(hearing: Hearing) -> Text {
  king = hearing.king.title()
  match hearing.offence {
    :slur => "'Read me that name again, scribe,' says {king}. 'Slowly.'"
    :miscount => "{king} lays the Great Survey beside it. 'Where did you keep them all, scribe?'"
    :differs_from_memoir | :differs_from_copy | :differs_from_annal => {
      other = hearing.discrepancy else panic("these offences come from a discrepancy")
      (some(ours), some(theirs)) = (
        hearing.account.says(other.part),
        other.account.says(other.part),
      ) else panic("both tablets speak of the part on which they differ")
      [
        "An envoy coughs. Ours {inscriptions.asserts(ours)}, but {pages.citation(other.tablet)}",
        "{inscriptions.asserts(theirs)}. 'Well, scribe?' says {king}.",
      ].join(" ")
    }
  }
}

pub fn answers(hearing: Hearing) -> Text {
  excuses = if hearing.offence == :differs_from_memoir {
    [
      "  deny      swear that the memoir is a forgery. It costs nothing, but the",
      "            historian will find your oath",
      "  plead     own up to the memoir, and beg for mercy (-3 favour)",
    ].join("\n")
  } else {
    [
      "  deny      stand by it. Only a foreign annal can be faced down, and only",
      "            by a tablet with no recutting and no impossible number",
      "  plead     say that {hearing.last_patron().title()} made you do it. Recutting bears you out, but",
      "            never say it of a king's own father or grandfather",
    ].join("\n")
  }

  "{excuses}\n  confess   swear to the truth, on a tablet for the temple (-2 favour)"
}

pub fn ruling_text(hearing: Hearing, ruling: Ruling) -> Text {
  king = hearing.king.title()
  patron = hearing.last_patron().title()
  match ruling {
    :vindicated =>
      "You ask who is likelier to lie, a king or a foreigner. {envoy_fate(hearing.king)}"
    :excused => "{king} runs a thumb over the chisel marks. 'That is {patron} all over.'"
    :forsworn => "You have never seen such handwriting. The priests file your oath."
    :doubted => "'I see no sign of a struggle,' says {king}, but lets it pass."
    :confessed => "You tell it as it was. The priests seal it up in the temple, with tongs."
    :insulted => "'You are calling {patron} a liar,' says {king}. 'My own flesh and blood.'"
    :caught => "{king} looks at the tablet, and at you, and at the tablet. Someone fetches a guard."
    :spared => "{king} lets you keep your head, and has your desk moved to the corridor."
  }
}

table envoy_fate(king: King) -> Str {
  :ashmu or :belu => "The envoy is shown the moat."
  :korrag         => "The envoy leaves by the window."
  :nintu          => "The envoy is charged duty on the tablet."
  :ezzo           => "The envoy is prayed for, at close range."
}

pub fn revision_title(order: Order) -> Text { "A revision: {order.account.story.title()}" }

pub fn command(order: Order) -> Text {
  king = order.king
  words = match order.demand {
    :glorify(person) if person == king.person => "That was my triumph. I remember it distinctly."
    :glorify(person) => "That was a triumph, and it was {person.title}'s. Make it say so."
    :disgrace(person) => "{person.title} never did anything of the kind. Make it a failure."
    :drop_mishap => "That last part makes kings look silly. Take it out."
    :reduce_to(limit) => "There are only {limit.with_commas()} of those. Make the number fit."
  }

  "{king.title()} sends for tablet {order.tablet.number} and a chisel. '{words}'"
}

pub fn copies_abroad(order: Order, held: [Tablet]) -> Text {
  for tablet in held {
    if tablet.account()?.story != order.account.story { continue }
    if tablet.is_copy() and tablet.place is :abroad(city) {
      return "Its copy in {city.title}, tablet {tablet.number}, is beyond any chisel."
    }
  }

  "No copy of it ever left the palace."
}

pub fn order_forecast(response: Response, favour: Favour) -> Text {
  verdict = if response == :obeyed { "meets the order" } else { "does not meet the order" }
  "This {verdict}: {signed(response.points)} favour.{warning(favour, response.points)}"
}

pub fn order_outcome(king: King, response: Response) -> Text {
  match response {
    :obeyed => "You sweep up the chips. {approval(king)}"
    :smashed => "The tablet slips from your hands, twice. {king.title()} is not quite convinced."
    :refused => "You explain that the clay is very hard. {king.title()} says that so are the mines."
    :defied => "You recut it your own way. {king.title()} reads it, and asks who is king here."
  }
}

table approval(king: King) -> Str {
  :ashmu or :belu => "'It has always said that,' says the king."
  :korrag         => "Korrag holds it the wrong way up, and nods."
  :nintu          => "Nintu enters it in the accounts as a correction."
  :ezzo           => "Ezzo gives thanks for the miraculous recovery of the original."
}

pub const retirement =
  "You have outlasted four kings and satisfied a fifth. You retire with both hands."

pub fn excavation(lost_city: City, found: Int, made: Int) -> Text {
  [
    "Three thousand years go by. The palace burns, some tombs are robbed, and {lost_city.title} is",
    "mislaid under a reservoir. Then a woman comes with a small brush. Of {made} tablets, she",
    "finds {found}.",
  ].join(" ")
}

pub const can_only_read = "You have been dead for some time, and can only read."
