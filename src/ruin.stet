// What three thousand years do to the tablets. A lost one isn't changed, only never found.
import random
import ./people { King }
import ./tablets { City, Place, Tablet }

// `lost_tablets` holds tablet numbers.
pub data Ruin { lost_city: City, lost_tablets: List<Int> }

table percent_lost(place: Place) -> Int {
  :palace                         => 15
  :abroad(_) or :temple or :floor => 0
  :rubbish_pit                    => 25
  :tomb                           => 15
  :smashed                        => 100
}

// One city is never found, and nor are some tablets at home. The survey always is.
pub fn draw(seed: Int, held: [Tablet]) -> Ruin {
  claim every number in result.lost_tablets {
    any tablet in held { tablet.number == number and can_be_lost_by_chance(tablet) }
  }

  // The lower streams choose the events and each coronation's envoys.
  var rng = random.stream(seed, 1 + King.all.size), lost_tablets = List<Int>()
  lost_city = City.all[rng.below(City.all.size)]
  for tablet in held {
    if tablet.writing is :survey(_) { continue }
    if rng.below(100) < percent_lost(tablet.place) { lost_tablets.push(tablet.number) }
  }

  Ruin { lost_city, lost_tablets }
}

pub spec fn can_be_lost_by_chance(tablet: Tablet) -> Bool {
  tablet.writing is not :survey(_) and tablet.place is not :temple | :floor | :abroad(_)
}

pub fn Ruin.survivors(self, held: [Tablet]) -> List<Tablet> {
  claim every tablet in result { held.has(tablet) and survives(tablet, self) }
  claim every tablet in held { result.has(tablet) == survives(tablet, self) }

  held.filter(
    tablet => not @lost_tablets.has(tablet.number) and match tablet.place {
      :abroad(city) => city != @lost_city
      :smashed => false
      :palace | :temple | :floor | :rubbish_pit | :tomb => true
    }
  )
}

pub spec fn survives(tablet: Tablet, ruin: Ruin) -> Bool {
  tablet.place != :smashed
    and tablet.place != :abroad(ruin.lost_city)
    and not ruin.lost_tablets.has(tablet.number)
}
