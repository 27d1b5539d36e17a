// Helpers for tests that read printed text. They know nothing of the game's rules.

// The text as one long line, without the margin that marks a quotation.
pub fn flat(text: Str) -> Text { text.words().filter(word => word != "|").join(" ") }

pub fn following(text: Str, marker: Str) -> Str {
  text.cut_text(marker).1 else panic("expected '{marker}' in '{text}'")
}

pub fn numbers_in(text: Str) -> List<Int> {
  text.words().filter_map(word => word.replace(",", "").trim_chars(ascii_set(".:")).to_int())
}

// `passages` are separated by "...", and have to be printed in that order.
pub fn expect_passages(printed: Str, passages: Str) {
  var rest = printed
  wanted = flat(passages)
  for passage in wanted.split_text(" ... ") { rest = following(rest, passage) }
}
