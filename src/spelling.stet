// Reduces what people write to a form in which spellings of the same thing are equal.
import text_search
import unicode

// Returns the words of a text, without case or accents. An apostrophe is dropped, and any other
// punctuation ends a word. So does a change between letters and digits.
pub fn words(text: Str) -> List<Text> {
  folded = if text.bytes.is_ascii() { text.lower_ascii() } else { fold(text) }
  var spaced = ""
  for char in set_numbers_apart(folded).chars {
    is_in_word = unicode.is_printable(char) and not unicode.is_punctuation_or_symbol(char)
    spaced.push_char(if is_in_word { char } else { ' ' })
  }

  spaced.words().map(word => copy word)
}

// Folding turns ½ into 1/2, so the numbers that were written are set apart before it too.
fn fold(text: Str) -> Text {
  text_search.fold(unicode.fold_simple(unicode.nfkc(set_numbers_apart(text))))
}

// Returns about how many bytes `words` has to go through, once ligatures are written out.
pub fn unfolded_size(text: Str) -> Size { unicode.nfkc(text).size }

// Drops apostrophes and what can't be seen, and puts spaces around each run of digits.
fn set_numbers_apart(text: Str) -> Text {
  var spaced = "", was_digit = false
  for char in text.chars {
    if is_apostrophe(char) or unicode.is_default_ignorable(char) { continue }
    is_digit = unicode.is_digit(char)
    if is_digit != was_digit { spaced.push(' ') }
    was_digit = is_digit
    spaced.push_char(char)
  }

  spaced
}

// This has the marks that are typed for an apostrophe too.
fn is_apostrophe(char: Char) -> Bool {
  char is '\'' | '\u{2018}' | '\u{2019}' | '\u{201b}' | '\u{ff07}'  // quotation marks
    or char is '`' | '\u{b4}' | '\u{384}' | '\u{1fbd}' | '\u{ff40}'  // accents without a letter
    or char is '\u{2032}' | '\u{2035}'                               // primes
    // romanizations
    or char is '\u{2b9}' | '\u{2bb}'..='\u{2bf}' | '\u{2c8}' | '\u{2ca}' | '\u{2cb}'
    or char is '\u{55a}' | '\u{5f3}' | '\u{a78b}' | '\u{a78c}'  // Armenian, Hebrew and the saltillo
}

// Takes a word from `words`. A number has no initial.
pub fn initials(word: Str) -> List<Text> {
  if is_number(word) { return [] }
  letter = unicode.first_graphemes(word, 1)
  pair = unicode.first_graphemes(word, 2)
  if is_ligature(pair) { [letter, pair] } else { [letter] }
}

// These are Æ, Œ and Ĳ, as `words` writes them.
pub fn is_ligature(word: Str) -> Bool { word is "ae" | "oe" | "ij" }

// A letter is what a reader sees as one, with any marks that it has.
pub fn letters(word: Str) -> List<Str> { unicode.graphemes(word).list() }

pub fn is_one_letter(word: Str) -> Bool { unicode.first_graphemes(word, 1) == word }

pub fn is_of_letters(word: Str) -> Bool { word.chars.any(char => unicode.is_letter(char)) }

pub fn of_letters(all: [Text]) -> List<Text> { all.filter(word => is_of_letters(word)) }

pub fn is_number(word: Str) -> Bool { word.bytes.all(byte => byte.is_digit()) }

// Returns a key that's the same for every way of writing one plot's number.
pub fn plot_key(number: Str) -> Text { plot_key_of(words(number)) }

pub fn plot_key_of(its_words: [Text]) -> Text { its_words.join("-") }

expect words("  SMITH-Jones,Zoë\tA. ") == ["smith", "jones", "zoe", "a"]
expect words("O'Brien O’Brien") == ["obrien", "obrien"]
expect words("Jose\u{301} Łukasz Strauß Bjørn") == ["jose", "lukasz", "strauss", "bjorn"]
expect words("Иванов 王伟 प्रिया") == ["иванов", "王伟", "प्रिया"]
expect words("*?\u{1b}\u{0}").is_empty()

expect initials("john") == ["j"] and initials("王伟") == ["王"] and initials("12").is_empty()
expect initials("aegir") == ["a", "ae"]

expect plot_key(each("A-12", "a12", " A / 12 ", "Ａ１２")) == "a-12"
expect plot_key("1-12") != plot_key(each("11-2", "12-1", "1-012"))
