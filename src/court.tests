fn parade() -> Event {
  Event { ..events.draw(1)[0], copy_for: :tesh, witness: :foreigner(:qarn) }
}

test "a carving leaves a tablet at home, a copy abroad, and the witness's own version" {
  var court = Court.new()
  event = parade()
  boast = event.truth.edited(:reverse)
  expect court.record(event, boast).map(tablet => tablet.number) == [2, 3]
  expect court.archive.tablets[1..].map(tablet => (tablet.place, tablet.account()?.outcome))
    == [(:palace, :triumph), (:abroad(:tesh), :triumph), (:abroad(:qarn), :failure)]
}

test "carving nothing doesn't silence the witness" {
  var court = Court.new()
  expect court.record(parade(), parade().truth.blank()).is_empty()
  expect court.archive.tablets.map(tablet => tablet.place) == [:palace, :abroad(:qarn)]
}

test "favour follows the king's taste, between nothing and its ceiling" {
  var court = Court.new()
  event = parade()
  boast = Account { ..event.truth, outcome: :triumph, count: 1_000_000, has_mishap: false }
  for (account, favour) in [(boast, 9), (boast, 10), (event.truth, 5), (event.truth, 0)] {
    expect not court.has_dismissed_scribe()
    _ = court.record(event, account)
    expect court.favour == favour
  }

  expect court.has_dismissed_scribe()
}

test "a new king reads a foreign annal only if its envoy has come" {
  var court = Court.new()
  _ = court.record(parade(), parade().truth.blank())
  expect court.crown(:korrag, [:tesh, :ilvany]).basis is none and court.favour == 3
  expect court.crown(:korrag, [:qarn]).basis?.pretext == :foe_failure and court.favour == 4
}
