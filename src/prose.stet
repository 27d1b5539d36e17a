// Small tools for writing English.
import unicode/wrapping

const page_width = 76

const small_numbers: List<Text> = [
  "zero", "one", "two", "three", "four", "five", "six", "seven", "eight", "nine", "ten", "eleven",
  "twelve", "thirteen", "fourteen", "fifteen", "sixteen", "seventeen", "eighteen", "nineteen",
]

const tens: List<Text> = [
  "twenty", "thirty", "forty", "fifty", "sixty", "seventy", "eighty", "ninety",
]

// From the largest down.
table Scale   | size: Int {
  quintillion | 1_000_000_000_000_000_000
  quadrillion | 1_000_000_000_000_000
  trillion    | 1_000_000_000_000
  billion     | 1_000_000_000
  million     | 1_000_000
  thousand    | 1_000
  hundred     | 100
}

pub fn in_words(number: Int) -> Text {
  require number >= 0

  for scale in Scale.all {
    if number < scale.size { continue }
    head = "{in_words(number / scale.size)} {scale.name}"
    rest = number % scale.size
    if rest == 0 { return head }
    return if rest < 100 { "{head} and {in_words(rest)}" } else { "{head} {in_words(rest)}" }
  }

  if number < 20 { return small_numbers[number] }
  ten = tens[number / 10 - 2]
  if number % 10 == 0 { ten } else { "{ten}-{small_numbers[number % 10]}" }
}

test in_words {
  7         => "seven"
  40        => "forty"
  99        => "ninety-nine"
  112       => "one hundred and twelve"
  4_000     => "four thousand"
  1_200_005 => "one million two hundred thousand and five"
}

// The text has to start with an ASCII character, as all of the game's does.
pub fn capitalized(text: Str) -> Text { text[..1].upper_ascii() + text[1..] }

// As in "a, b and c".
pub fn listed(items: [Text]) -> Text {
  if items.size < 2 { return items.join("") }
  "{items[..items.size - 1].join(", ")} and {items[items.size - 1]}"
}

// Wraps a paragraph to the page. `first` starts its first line, and `rest` starts the others.
pub fn wrapped(text: Str, first: Str = "", rest: Str = "") -> Text {
  rows = wrapping.at_spaces(text, F64(page_width - first.size), word => F64(word.size))
  "{first}{rows.join("\n{rest}")}"
}

test "wrapping keeps to the page and loses no word" {
  text = "word ".repeat(40).trim_end()
  lines = wrapped(text, "- ", "  ").lines()
  expect lines.size == 3 and lines.all(line => line.size <= page_width)
  expect lines.map(line => line[2..]).join(" ") == text
}
