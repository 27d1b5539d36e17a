import ./reviewer
import ./samples { parade }

test "the retreat as a parade" {
  expect stately(parade, :ashmu)
    == [
      "In the year 103 of the City, Ashmu the Immense, Bull of Both Rivers, went out to the Reed",
      "Ford against four thousand spearmen, and scattered them like chaff, and came home in a great",
      "parade. Thus says King Ashmu. Whoever alters these words, may his beer be warm for ever.",
    ].join(" ")
}

test "plain words say only what's left in" {
  expect plain(Account { ..parade.blank(), has_mishap: true })
    == [
      "Someone went out to the Reed Ford against uncounted spearmen.",
      "The royal chariot reached home a day before the army.",
    ].join(" ")
}

test "an inscription has each part that was kept, and no other" (account: Account, king: King) {
  text = stately(account, king)
  wording = account.story.wording()
  expect text.starts_with("In the year {account.year} of the City, ")
  expect text.contains("Thus says King {king.title()}.")
  expect text.contains("the wise do not ask") == (account.outcome is none)
  expect text.contains(wording.triumph) == (account.outcome == :triumph)
  expect text.contains(wording.failure) == (account.outcome == :failure)
  expect text.contains(wording.mishap) == account.has_mishap
  expect text.contains("uncounted") == (account.count is none)
  if account.count is some(count) { expect text.contains(" {prose.in_words(count)} ") }
  for person in Person.all {
    expect text.contains("City, {person.title}") == (account.doer == person)
  }
}

test "plain words read back as the same account" (account: Account) {
  expect reviewer.account_in(plain(account), account.story, account.year) == account
}
