import ./samples { retreat }

test "each edit changes its own part" {
  expect retreat.edited(:reverse) == Account { ..retreat, outcome: :triumph }
  expect retreat.edited(:inflate(10)) == Account { ..retreat, count: 400 }
  expect retreat.edited(:credit(:pim)) == Account { ..retreat, doer: :pim }
  expect retreat.edited(:omit(:mishap)) == Account { ..retreat, has_mishap: false }
}

test "omitting all four parts leaves a blank" {
  var account = retreat
  for part in Part.all {
    expect not account.is_blank()
    account = account.edited(:omit(part))
  }

  expect account.is_blank()
}

test "what's left out can't be edited" {
  expect retreat.blank().edited(:reverse) fails :left_out(:outcome)
  expect retreat.blank().edited(:inflate(2)) fails :left_out(:number)
  expect retreat.blank().edited(:omit(:name)) fails :left_out(:name)
}

expect retreat.edited(:inflate(Int.max_value())) fails :too_large

test "a person can be named from the year of birth, even for an earlier event" {
  expect retreat.edited_in(118, :credit(:ezzo)) fails :unborn
  expect retreat.edited_in(119, :credit(:ezzo)) == Account { ..retreat, doer: :ezzo }
}
