// These tests try every character, since a generated text seldom has a rare one.

fn every_char() -> List<Char> { List.filled_by(0x20000, code => Char.of(u32(code)) else ' ') }

fn numbers_in(text: Str) -> List<Text> { words(text).filter(word => is_number(word)) }

test "only a digit can lengthen a number" {
  for char in every_char() {
    if unicode.is_digit(char) { continue }
    numbers = numbers_in("{char}")
    expect numbers_in("12{char}") == ["12"] + numbers and numbers_in("{char}12") == numbers + ["12"]
  }
}
