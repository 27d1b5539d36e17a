// None if `inflate` refuses the word.
fn factor_in(word: Str) -> Int? {
  command = parse("inflate {word}") catch :bad_factor { return none }
  :desk(:change(:inflate(factor))) = command else panic("{word} made another command")
  factor
}

// Any commas part the digits into threes, after a first group that doesn't start with 0.
fn has_commas_in_place(word: Str) -> Bool {
  groups = word.split(',').list()
  groups.size == 1
    or 1 <= groups[0].size <= 3
      and groups[0][0] is '1'..='9'
      and groups[1..].all(group => group.size == 3)
}

test "of all the short words of digits and commas, just the well-written numbers are taken" {
  var words: List<Text> = [each("", "+")]
  for _ in 0..9 {
    words = words.flat_map(word => [word + "0", word + "7", word + ","])
    for word in words {
      value = word.replace(",", "").to_int() else 0
      is_taken = has_commas_in_place(word) and value >= 2
      expect (word, factor_in(word)) == (word, if is_taken { some(value) } else { none })
    }
  }
}

test "any factor can be typed plainly, or as the game prints it" (factor: Factor) {
  expect factor_in("{factor}") == factor and factor_in(factor.with_commas()) == factor
}
