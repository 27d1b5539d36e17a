// Where a secret memoir can go, and what that costs.
import ./tablets { City, Place }

pub type Hideout = floor | abroad(City)

pub fn Hideout.place(self) -> Place {
  match self {
    :floor => :floor
    :abroad(city) => :abroad(city)
  }
}

// In favour.
pub table price(hideout: Hideout) -> Int {
  :floor     => 3
  :abroad(_) => 1
}
