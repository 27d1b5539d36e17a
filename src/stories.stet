// The words in which tablets tell each story. What really happened is in events.stet.

// What a story's number counts. `scope` finishes the sentence "There are N ...".
pub table Measure | scope: Str {
  people          | "people in the known world"
  beasts          | "beasts in the kingdom, wild and tame"
  jars            | "jars in the kingdom"
  boats           | "boats on both rivers"
  cubits          | "cubits from the ground to the sky"
}

pub type Story =
  | ford
  | lion
  | tower
  | fleet
  | feast
  | canal
  | siege
  | elephants
  | bridge
  | tax
  | granary
  | obelisk
  | eclipse
  | pilgrimage
  | rain

// A tablet reads "<name> <attempt>, and <triumph or failure>". The `#` stands for the number. The
// mishap has to make sense beside either outcome, whoever is named.
pub data Wording {
  title: Str,
  measure: Measure,
  attempt: Str,
  triumph: Str,
  failure: Str,
  mishap: Str,
}

pub fn Story.wording(self) -> Wording {
  match self {
    :ford => Wording {
      title: "the Battle of the Reed Ford",
      measure: :people,
      attempt: "went out to the Reed Ford against # spearmen",
      triumph: "scattered them like chaff, and came home in a great parade",
      failure: "fled from them, and did not stop until the city gate",
      mishap: "the royal chariot reached home a day before the army",
    }
    :lion => Wording {
      title: "the Great Lion Hunt",
      measure: :beasts,
      attempt: "went into the thicket after # lions",
      triumph: "slew them all before breakfast",
      failure: "was chased out again",
      mishap: "the king passed the night in a fig tree",
    }
    :tower => Wording {
      title: "the Everlasting Tower",
      measure: :cubits,
      attempt: "raised a tower of # cubits",
      triumph: "made it so firm that the sky leans on it",
      failure: "saw it fall down during the speeches",
      mishap: "nobody had thought of stairs",
    }
    :fleet => Wording {
      title: "the Voyage to the World's End",
      measure: :boats,
      attempt: "set out for the end of the world with # ships",
      triumph: "reached it, and had it fenced",
      failure: "ran aground within sight of the laundry",
      mishap: "the king was seasick before the ropes were untied",
    }
    :feast => Wording {
      title: "the Feast of Perpetual Peace",
      measure: :people,
      attempt: "sat down to make peace with # chieftains",
      triumph: "sent them home as brothers",
      failure: "was at war with them all by the soup",
      mishap: "the king's ceremonial beard came off in the gravy",
    }
    :canal => Wording {
      title: "the Grand Canal",
      measure: :people,
      attempt: "dug a canal with # laborers",
      triumph: "made the desert bring forth cucumbers",
      failure: "learned that water does not go uphill",
      mishap: "there are still frogs in the throne room",
    }
    :siege => Wording {
      title: "the Siege of Little Hup",
      measure: :people,
      attempt: "laid siege to Little Hup and its # defenders",
      triumph: "trod its gates into the dust",
      failure: "ran out of food first, and had to buy it from them",
      mishap: "the town already belonged to us",
    }
    :elephants => Wording {
      title: "the Taming of the Elephants",
      measure: :beasts,
      attempt: "stood in the path of # elephants",
      triumph: "brought them to their knees with a word",
      failure: "was moved aside",
      mishap: "the king was found afterward in a large pot",
    }
    :bridge => Wording {
      title: "the Bridge of Boats",
      measure: :boats,
      attempt: "yoked the river with a bridge of # boats",
      triumph: "led the army over with dry feet",
      failure: "was carried out to sea on it",
      mishap: "there was a perfectly good bridge around the bend",
    }
    :tax => Wording {
      title: "the Tax on Geese",
      measure: :beasts,
      attempt: "laid a tax upon # geese",
      triumph: "filled the treasury to the rafters",
      failure: "spent more on bandages than was collected",
      mishap: "a goose held the throne for most of an afternoon",
    }
    :granary => Wording {
      title: "the Hungry Winter",
      measure: :jars,
      attempt: "met the famine with # jars of barley",
      triumph: "fed every mouth until the spring",
      failure: "fed chiefly the mice",
      mishap: "the king had filed the granary key, and could not say under what",
    }
    :obelisk => Wording {
      title: "the Obelisk of Accuracy",
      measure: :cubits,
      attempt: "quarried an obelisk of # cubits",
      triumph: "stood it up straighter than a sunbeam",
      failure: "stood it up on the wrong end",
      mishap: "the word 'accuracy' is misspelled on all four sides",
    }
    :eclipse => Wording {
      title: "the Darkening of the Sun",
      measure: :people,
      attempt: "commanded the sun to go dark before # witnesses",
      triumph: "was obeyed at once",
      failure: "stood pointing at it until it set",
      mishap: "the king was sunburned on one arm",
    }
    :pilgrimage => Wording {
      title: "the Offering to the Ancestors",
      measure: :jars,
      attempt: "poured out # jars of wine for the royal dead",
      triumph: "heard them murmur their approval",
      failure: "was answered by no one",
      mishap: "the tomb turned out to be a horse's",
    }
    :rain => Wording {
      title: "the Ending of the Drought",
      measure: :beasts,
      attempt: "went up the dry hill with # oxen to find water",
      triumph: "brought forth a spring that has not failed since",
      failure: "came down again thirstier",
      mishap: "the king had been praying all week to the god of dust",
    }
  }
}

pub fn Story.title(self) -> Text { @wording().title }

test "every attempt has one place for its number" {
  expect each(Story.all).wording().attempt.count("#") == 1
}

test "each number is held to the limit for the thing that it counts" {
  wording = each(Story.all).wording()
  counted = wording.attempt.cut_text("# ").1?.cut(' ').0 else panic("a noun follows the number")
  expected: Measure = match counted {
    "spearmen" | "chieftains" | "laborers" | "defenders" | "witnesses" => :people
    "lions" | "elephants" | "geese" | "oxen" => :beasts
    "jars" => :jars
    "ships" | "boats" => :boats
    "cubits" => :cubits
    else => panic("which limit do {counted} come under?")
  }

  expect wording.measure == expected
}
