// A generated text seldom has a rare character. Past these, Unicode has no case, digit or symbol.
fn every_char() -> List<Char> { List.filled_by(0x20000, code => Char.of(u32(code)) else ' ') }

fn numbers_in(text: Str) -> List<Text> { words(text).filter(word => is_number(word)) }

test "only a digit can lengthen a number" {
  for char in every_char() {
    if unicode.is_digit(char) { continue }
    numbers = numbers_in("{char}")
    expect numbers_in("12{char}") == ["12"] + numbers and numbers_in("{char}12") == numbers + ["12"]
  }
}

// Unicode's apostrophes, and the marks that keyboards and romanizations put in their place.
const apostrophes = "'`\u{b4}\u{2b9}\u{2bb}\u{2bc}\u{2bd}\u{2be}\u{2bf}\u{2c8}\u{2ca}\u{2cb}\u{384}"
  + "\u{55a}\u{5f3}\u{1fbd}\u{2018}\u{2019}\u{201b}\u{2032}\u{2035}\u{a78b}\u{a78c}\u{ff07}\u{ff40}"

test "no apostrophe changes the words of any text, wherever it is" (before: Text, after: Text) {
  for mark in apostrophes.chars {
    expect words("{before}{mark}{after}") == words(before + after)
  }
}

test "no letter's case matters" {
  for char in every_char() {
    for other in [unicode.lower_char(char), unicode.upper_char(char)] {
      if other != char { expect words("b{other}") == words("b{char}") }
    }
  }
}

test "ASCII has the same words by itself as it has beside other text" {
  for code in 0..128 {
    char = Char(u8(code))
    text = "{char}A{char}b1{char}2{char}c{char}3"
    expect words(text) == words("{text}\u{a0}")
  }
}
