import ./samples { hunt, inscribed, parade, retreat, survey }

fn pretext(king: King, account: Account) -> Pretext? {
  find_basis(king, [survey, inscribed(2, account)])?.pretext
}

test pretext {
  :belu, parade                                => :ancestor_triumph
  :belu, retreat                               => :loophole
  :korrag, retreat                             => :foe_failure
  :korrag, parade                              => :borrowed_triumph
  :korrag, Account { ..parade, doer: :korrag } => :own_triumph
  :nintu, Account { ..parade, count: 60_001 }  => :miscount
  :ezzo, Account { ..parade, doer: :pim, count: 60_001 } => :borrowed_triumph
}

test "a king takes the latest of two equal tablets" {
  expect find_basis(:belu, [inscribed(2, parade), inscribed(3, hunt)])?.tablet.number == 3
}

test "an envoy's copy serves when the palace's tablet no longer does" {
  abroad = inscribed(3, parade, :abroad(:tesh))
  expect find_basis(:ezzo, [inscribed(2, retreat), abroad])?.tablet == abroad
  expect find_basis(:ezzo, [abroad, inscribed(2, parade)])?.tablet.number == 2
}
