// What really happened. Only the scribe knows this: rulers and the historian have only tablets.
import random
import ./accounts { Account, Count, Outcome }
import ./people { King, Person, Year }
import ./stories { Story }
import ./tablets { City, Place, Report, Survey }

// Who else writes the event down.
pub type Witness = nobody | clerk | foreigner(City)

// `copy_for` is the city that will be sent a copy of the inscription.
pub data Event { king: King, truth: Account, witness: Witness, copy_for: City? }

pub const survey = Survey {
  people: 60_000,
  beasts: 20_000,
  jars: 90_000,
  boats: 800,
  cubits: 3_000,
}

// What the witness writes, and where it ends up. A clerk notes who signed for how many. Foreigners
// don't count, and call everything a failure even when it wasn't.
pub fn Event.testimony(self) -> (Place, Report)? {
  match @witness {
    :nobody => none
    :clerk => {
      account = Account { ..@truth, outcome: none, has_mishap: false }
      (:rubbish_pit, Report { account, source: :receipt })
    }
    :foreigner(city) => {
      account = Account { ..@truth, outcome: :failure, count: none }
      (:abroad(city), Report { account, source: :annal })
    }
  }
}

// A game's true number is between `least` and twice that.
data Facts { king: King, doer: Person, outcome: Outcome, least: Count }

table facts_of(story: Story) -> Facts {
  :ford       => Facts { king: :ashmu, doer: :ashmu, outcome: :failure, least: 30 }
  :lion       => Facts { king: :ashmu, doer: :pim, outcome: :triumph, least: 2 }
  :tower      => Facts { king: :ashmu, doer: :ashmu, outcome: :failure, least: 12 }
  :fleet      => Facts { king: :belu, doer: :belu, outcome: :failure, least: 5 }
  :feast      => Facts { king: :belu, doer: :belu, outcome: :failure, least: 7 }
  :canal      => Facts { king: :belu, doer: :nintu, outcome: :triumph, least: 250 }
  :siege      => Facts { king: :korrag, doer: :korrag, outcome: :failure, least: 18 }
  :elephants  => Facts { king: :korrag, doer: :ulla, outcome: :triumph, least: 2 }
  :bridge     => Facts { king: :korrag, doer: :korrag, outcome: :failure, least: 14 }
  :tax        => Facts { king: :nintu, doer: :nintu, outcome: :failure, least: 300 }
  :granary    => Facts { king: :nintu, doer: :pim, outcome: :triumph, least: 700 }
  :obelisk    => Facts { king: :nintu, doer: :nintu, outcome: :failure, least: 20 }
  :eclipse    => Facts { king: :ezzo, doer: :ezzo, outcome: :failure, least: 400 }
  :pilgrimage => Facts { king: :ezzo, doer: :ezzo, outcome: :failure, least: 60 }
  :rain       => Facts { king: :ezzo, doer: :ulla, outcome: :triumph, least: 6 }
}

// How the scribe remembers it.
pub table recollection(story: Story) -> Str {
  :ford       => "They are calling it a victory parade. You were there. It was going rather fast."
  :lion       => "The king has come home with the skins. You saw who was holding the frying pan."
  :tower      => "The dust has settled, and the king asks whether 'everlasting' need mean very long."
  :fleet      => "The admiral has waded back to say that the world is smaller than was thought."
  :feast      => "You took the minutes. There were eleven of them."
  :canal      => "It works, which is awkward: it's the treasurer's canal. The king's went indoors."
  :siege      => "The army is home, much thinner, and owes Little Hup a good deal of money."
  :elephants  => "The ferrywoman said 'shoo'. The king wishes it known that he was about to."
  :bridge     => "The king has been returned by some fishermen, and is not taking questions."
  :tax        => "On clay, the scheme was flawless. Nobody had explained it to the geese."
  :granary    => "The cook, it turns out, had been stealing barley for years. He is a hero."
  :obelisk    => "It was measured nine times. You are asked not to look at it on your way in."
  :eclipse    => "The astronomers now feel that they may have meant next year."
  :pilgrimage => "The king wept for three hours at the graveside. Then someone read the name."
  :rain       => "The ferrywoman went to look for a lost ox, and fell into the answer."
}

// How many years into a reign each of its events comes.
const years_into_reign = [2, 7]

// A game's events, in order. Every game opens with the parade, and sends news of it abroad.
pub fn draw(seed: Int) -> List<Event> {
  var rng = random.new(seed), events = List<Event>()
  for king in King.all {
    var stories = Story.all.filter(story => facts_of(story).king == king)
    rng.shuffle(edit stories)
    stories.sort_by(story => story != :ford)
    for index, years in years_into_reign {
      truth = draw_truth(edit rng, stories[index], king.crowned + years)
      is_parade = truth.story == :ford
      copy_for: City? = if is_parade or rng.below(3) > 0 { draw_city(edit rng) } else { none }
      events.push(Event { king, truth, witness: draw_witness(edit rng), copy_for })
    }
  }

  events
}

// The cities that send envoys to a coronation: all but one.
pub fn envoys(seed: Int, king: King) -> List<City> {
  var rng = random.stream(seed, 1 + Int(king))
  absent = draw_city(edit rng)
  City.all.filter(city => city != absent)
}

fn draw_truth(edit rng: random.Rng, story: Story, year: Year) -> Account {
  facts = facts_of(story)
  count = rng.between(facts.least, 2 * facts.least)
  Account { story, year, doer: facts.doer, outcome: facts.outcome, count, has_mishap: true }
}

fn draw_city(edit rng: random.Rng) -> City { City.all[rng.below(City.all.size)] }

fn draw_witness(edit rng: random.Rng) -> Witness {
  match rng.below(7) {
    0 | 1 => :nobody
    2 | 3 => :clerk
    else => :foreigner(draw_city(edit rng))
  }
}

test "a game has ten different events in order, and opens with the parade" (seed: Int) {
  events = draw(seed)
  expect events[0].truth.story == :ford
  expect Set.of(events.map(event => event.truth.story)).size == 10
  expect events.map(event => event.truth.year).is_sorted()
  expect King.all.all(king => events.count(event => event.king == king) == 2)
}
