import ./samples { hunt, inscribed, parade, retreat, survey }

fn demands(king: King, account: Account) -> List<Demand> {
  issue(king, [survey, inscribed(2, account)], none).map(order => order.demand)
}

test demands {
  :belu, parade                                 => [:glorify(:belu)]
  :belu, retreat                                => [:glorify(:ashmu)]
  :korrag, parade                               => [:disgrace(:ashmu)]
  :korrag, retreat                              => [:drop_mishap]
  :korrag, Account { ..retreat, doer: :korrag } => [:glorify(:korrag)]
  :nintu, Account { ..parade, count: 60_001 }   => [:reduce_to(60_000)]
  :nintu, Account { ..parade, doer: :nintu, count: 60_000 } => []
  :ezzo, Account { ..parade, doer: :korrag }    => [:glorify(:ashmu)]
  :ezzo, Account { ..retreat, doer: :belu }     => [:glorify(:belu)]
  :ezzo, Account { ..retreat, doer: :pim }      => [:drop_mishap]
}

test "a king spares his own claim, and can't reach a copy" {
  basis = inscribed(2, parade)
  shelf = [basis, inscribed(3, parade, :abroad(:tesh)), inscribed(4, hunt)]
  expect issue(:belu, shelf, basis).map(order => order.tablet.number) == [4]
}

test "every order asks for a change, and doing as it says obeys it" (king: King, told: [Account]) {
  var shelf: List<Tablet> = [survey]
  for account in told { shelf.push(inscribed(shelf.size + 1, account)) }
  issued = issue(king, shelf, none)
  expect Set.of(issued.map(order => order.tablet.number)).size == issued.size <= 2
  for order in issued {
    expect order.response_to(order.account) == :refused
    expect order.response_to(order.demand.applied_to(order.account)) == :obeyed
    expect order.response_to(order.account.blank()) == :smashed
  }
}

test "an order can be met in the scribe's own way, but not with a slur" {
  order = issue(:nintu, [survey, inscribed(2, Account { ..parade, count: 60_001 })], none)[0]
  expect order.response_to(retreat) == :obeyed
  expect order.response_to(Account { ..retreat, doer: :nintu }) == :defied
}

test "a slur that was there already doesn't spoil a revision" {
  slur = Account { ..retreat, doer: :nintu }
  tablet = inscribed(2, slur)
  colophon = Colophon { cut_under: :ashmu }
  order = Order { king: :nintu, tablet, account: slur, colophon, demand: :drop_mishap }
  expect order.response_to(Account { ..slur, has_mishap: false }) == :obeyed
}
