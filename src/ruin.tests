import ./samples { inscribed, memoir, parade, reporting, retreat, survey }

const held: List<Tablet> = [
  survey,
  inscribed(2, parade),
  inscribed(3, parade, :abroad(:tesh)),
  inscribed(4, parade, :smashed),
  reporting(5, :rubbish_pit, :receipt, retreat),
  reporting(6, :temple, :confession, retreat),
  Tablet { number: 7, place: :tomb, writing: :epitaph(:pim, people.Life { born: 85, died: 149 }) },
]

test "over many games, each kind of tablet is found as often as it should be" {
  found = List.filled_by(1_000, seed => draw(seed, held).survivors(held))
  times = held.map(tablet => found.count(survivors => survivors.has(tablet)))
  expect (times[0], times[3], times[5]) == (1_000, 0, 1_000)

  // These are lost by chance, 15, 33, 25 and 15 times in a hundred.
  for (index, expected) in [(1, 850), (2, 667), (4, 750), (6, 850)] {
    expect (times[index] - expected).abs() < 45
  }
}

test "a memoir is lost only with its city, and doesn't move the luck of other numbers" (seed: Int) {
  var with_memoirs = held
  with_memoirs[1] = memoir(2, retreat)
  with_memoirs[2] = memoir(3, retreat, :abroad(:tesh))
  losses = draw(seed, with_memoirs)
  found = losses.survivors(with_memoirs).map(tablet => tablet.number)
  expect found.has(2) and found.has(3) == (losses.lost_city != :tesh)
  expect losses.lost_tablets == draw(seed, held).lost_tablets.filter(number => number != 2)
}
