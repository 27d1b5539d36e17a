// Reads what the player types.
import ./accounts { Edit, Factor, Part }
import ./hearings { Answer }
import ./memoirs { Hideout }
import ./people { Person }
import ./tablets { City }

// The ways to change the draft on the desk.
pub type DeskCommand = change(Edit) | omit_all | truth | undo

// The short answers to an order to revise a tablet.
pub type Reply = obey | refuse | smash

// What can be asked at any prompt.
pub type Query = tablets | read(Int) | people | help

pub type Command =
  | desk(DeskCommand)
  | carve
  | hide(Hideout)
  | strike(Person)
  | reply(Reply)
  | answer(Answer)
  | query(Query)
  | look
  | quit

pub table ParseError | message: Str {
  unknown            | "That is not a thing that scribes do. Try `help`."
  bad_part           | "Omit what? The name, outcome, number, mishap, or all."
  bad_factor         | "Inflate by a whole number, 2 or more, as in `inflate 3`. Plain `inflate` is tenfold."
  bad_person         | "Credit whom? `people` lists them."
  bad_tablet         | "Read which tablet? Give its number, as in `read 1`."
  bad_city           | "Smuggle it where? Tesh, Qarn or Ilvany."
  bad_target         | "Strike whom? `people` lists them."
}

pub fn parse(line: Str) -> Command {
  lowered = line.lower_ascii()
  match lowered.words().filter(word => word != "the") {
    ["omit", "all"] => :desk(:omit_all)
    ["omit", word] => change(:omit(Part.from_name(word) else fail ParseError.bad_part))
    ["omit", ..] => fail ParseError.bad_part
    ["inflate"] | ["inflate", "number"] => change(:inflate(10))
    ["inflate", word] => change(:inflate(parse_factor(word) else fail ParseError.bad_factor))
    ["inflate", ..] => fail ParseError.bad_factor
    ["reverse"] | ["reverse", "outcome"] => change(:reverse)
    ["credit" | "blame", word] => {
      change(:credit(Person.from_name(word) else fail ParseError.bad_person))
    }
    ["credit" | "blame", ..] => fail ParseError.bad_person
    ["truth"] => :desk(:truth)
    ["undo"] => :desk(:undo)
    ["carve"] => :carve
    ["bury"] => :hide(:floor)
    ["smuggle", word] => :hide(:abroad(City.from_name(word) else fail ParseError.bad_city))
    ["smuggle", ..] => fail ParseError.bad_city
    ["strike", word] => :strike(Person.from_name(word) else fail ParseError.bad_target)
    ["strike", ..] => fail ParseError.bad_target
    ["obey"] => :reply(:obey)
    ["refuse"] => :reply(:refuse)
    ["smash"] => :reply(:smash)
    ["deny"] => :answer(:deny)
    ["plead"] => :answer(:plead)
    ["confess"] => :answer(:confess)
    ["tablets"] => :query(:tablets)
    ["read", word] | ["read", "tablet", word] => {
      :query(:read(word.to_int() else fail ParseError.bad_tablet))
    }
    ["read", ..] => fail ParseError.bad_tablet
    ["people"] => :query(:people)
    ["help" | "?"] => :query(:help)
    ["look"] | [] => :look
    ["quit"] => :quit
    else => fail ParseError.unknown
  }
}

fn change(made: Edit) -> Command { :desk(:change(made)) }

// A number with commas has to be written as the game prints it.
fn parse_factor(word: Str) -> Factor? {
  number = try word.replace(",", "").to_int()
  if word.has(',') and word != number.with_commas() { return none }
  Factor.of(number)
}

test parse {
  "omit the mishap" => change(:omit(:mishap))
  "  Credit  PIM "  => change(:credit(:pim))
  "blame oum"       => change(:credit(:oum))
  "inflate"         => change(:inflate(10))
  "inflate 1,000"   => change(:inflate(1000))
  "bury"            => :hide(:floor)
  "SMUGGLE Qarn"    => :hide(:abroad(:qarn))
  "STRIKE pim"      => :strike(:pim)
  ""                => :look
}

test "a mistake says what was wrong" {
  expect parse(
    each("inflate 1", "inflate -5", "inflate 99999999999999999999", "inflate to 500")
  ) fails :bad_factor
  expect parse(each("omit", "omit king")) fails :bad_part
  expect parse(each("credit", "credit me")) fails :bad_person
  expect parse(each("read", "read two")) fails :bad_tablet
  expect parse(each("smuggle", "smuggle Babel", "smuggle tesh qarn")) fails :bad_city
  expect parse(each("strike", "strike me", "strike Pim Oum")) fails :bad_target
  expect parse("carve it") fails :unknown
}
