// Where a secret memoir can go, what that costs, and why one may be refused.
import ./tablets { City, Place }

pub type Hideout = floor | abroad(City)

pub fn Hideout.place(self) -> Place {
  match self {
    :floor => :floor
    :abroad(city) => :abroad(city)
  }
}

// In favour.
pub table price(hideout: Hideout) -> Int {
  :floor     => 3
  :abroad(_) => 1
}

pub table Refusal | message: Str {
  blank           | "There is nothing on it to hide."
  already_made    | "One memoir in a reign is all that you dare."
  too_dear        | "You cannot afford the bribe."
}
