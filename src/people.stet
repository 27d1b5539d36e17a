// Everyone who can be named on a tablet.

// `praise` follows the name in a triumph, and `scorn` follows it in a failure.
pub table Person | title: Str | praise: Str                              | scorn: Str {
  ashmu          | "Ashmu"    | "the Immense, Bull of Both Rivers"       | "who had been warned"
  belu           | "Belu"     | "the Also Immense, Calf of the Bull"     | "who was not his father"
  korrag         | "Korrag"   | "the Blunt, Wall of the Kingdom"         | "who would not ask the way"
  nintu          | "Nintu"    | "the Exact, Counter of the Stars"        | "who had done the sums twice"
  ezzo           | "Ezzo"     | "the Restorer, Darling of the Dead"      | "who had consulted a liver"
  pim            | "Pim"      | "the Cook, Terror of Onions"             | "who was only the cook"
  ulla           | "Ulla"     | "the Ferrywoman, Mistress of Both Banks" | "who happened to be passing"
  oum            | "Oum"      | "the River God, the Ever Damp"           | "whose ways are mysterious"
}

// The five kings, in the order of their reigns.
pub table King | person: Person | crowned: Int | ordinal: Str {
  ashmu        | :ashmu         | 101          | "FIRST"
  belu         | :belu          | 112          | "SECOND"
  korrag       | :korrag        | 121          | "THIRD"
  nintu        | :nintu         | 131          | "FOURTH"
  ezzo         | :ezzo          | 142          | "FIFTH"
}

pub fn King.title(self) -> Str { @person.title }

// Years are counted from the founding of the city.
pub type Year = Int where 0 <= it <= 999
pub data Life { born: Year, died: Year }

// The god has no dates.
pub table life_of(person: Person) -> Life? {
  :ashmu  => Life { born: 60, died: 112 }
  :belu   => Life { born: 96, died: 121 }
  :korrag => Life { born: 75, died: 131 }
  :nintu  => Life { born: 88, died: 142 }
  :ezzo   => Life { born: 119, died: 163 }
  :pim    => Life { born: 85, died: 149 }
  :ulla   => Life { born: 105, died: 171 }
  :oum    => none
}

pub fn Person.is_born_by(self, year: Int) -> Bool {
  life = life_of(self) else return true
  life.born <= year
}

test "each king is crowned in the year that the last one dies" {
  for index in 1..King.all.size {
    expect life_of(King.all[index - 1].person)?.died == King.all[index].crowned
  }
}
