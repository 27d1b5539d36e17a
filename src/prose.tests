// Written out again, so that a slip in the code's lists isn't in the reader too.
const units = [
  "zero one two three four five six seven eight nine ten eleven twelve thirteen fourteen fifteen",
  "sixteen seventeen eighteen nineteen",
].join(" ")

const decades = "- - twenty thirty forty fifty sixty seventy eighty ninety"
const thousands = "- thousand million billion trillion quadrillion quintillion"

fn position(names: Str, word: Str) -> Int? { names.words().list().find(word) }

fn read_number(text: Str) -> Int {
  var total = 0, group = 0
  for word in text.replace("-", " ").words().filter(word => word != "and").map(word => "{word}") {
    if position(units, word) is some(unit) {
      group += unit
    } else if position(decades, word) is some(decade) {
      group += 10 * decade
    } else if word == "hundred" {
      group *= 100
    } else {
      total += group * 1_000.pow(position(thousands, word) else panic("{word} isn't a number"))
      group = 0
    }
  }

  total + group
}

type Natural = Int where it >= 0

test "a number in words reads back as itself" (number: Natural) {
  expect read_number(in_words(number)) == number
}

test "so does every small number, and each side of every power of ten" {
  powers = List.filled_by(19, n => 10.pow(n)).flat_map(power => [power - 1, power, power + 1])
  for number in List.filled_by(1_200, n => n) + powers + [Int.max_value()] {
    expect read_number(in_words(number)) == number
  }
}
