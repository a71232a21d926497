// Finds the words that a visitor may have misspelled. A slip is a letter that's added, dropped,
// changed, or swapped with its neighbor.
import ./spelling

// Words of letters. The sketches are kept apart, since a search scans all of them.
pub type Vocabulary { words: List<Text>, sketches: List<Sketch> }

// Enough of a word to rule out most others. Each letter sets one bit, which it may share.
type Sketch { letter_bits: u64, size: Size }

pub fn Vocabulary.new(take words: List<Text>) -> Vocabulary {
  sketches = words.map(word => sketch(word))
  Vocabulary { words, sketches }
}

// Returns the words that are within the slips allowed of this one, each with the fewest that it
// takes.
pub fn Vocabulary.similar_to(self, word: Str) -> List<(Text, Int)> {
  wanted = sketch(word)
  var similar = List<(Text, Int)>()
  for at, other in @sketches {
    allowed = slips_allowed(max(wanted.size, other.size))
    if wanted.slips_at_least(other) > allowed { continue }
    slips = slips_between(word, @words[at], allowed)
    if slips <= allowed { similar.push((@words[at], slips)) }
  }

  similar
}

table slips_allowed(longer_size: Size) -> Int {
  0..=3 => 0
  4..=6 => 1
  else  => 2
}

fn sketch(word: Str) -> Sketch {
  letters = spelling.letters(word)
  var letter_bits: u64 = 0
  for letter in letters {
    if letter.bytes.last() is some(byte) { letter_bits |= u64(1) << (byte % 64) }
  }

  Sketch { letter_bits, size: letters.size }
}

// One slip changes the size by one at most, and brings in or takes away one letter at most.
fn Sketch.slips_at_least(self, other: Sketch) -> Int {
  lost = (@letter_bits & ~other.letter_bits).count_ones()
  gained = (other.letter_bits & ~@letter_bits).count_ones()
  max(max(lost, gained), (@size - other.size).abs())
}

fn slips_between(a: Str, b: Str, limit: Int) -> Int {
  if a.bytes.is_ascii() and b.bytes.is_ascii() { return fewest_slips(a.bytes, b.bytes, limit) }
  fewest_slips(spelling.letters(a), spelling.letters(b), limit)
}

// Returns the fewest slips that turn one spelling into the other, or some number over the limit.
fn fewest_slips<T: Equal>(first: [T], second: [T], limit: Int) -> Int {
  require 0 <= limit <= 2
  decreases limit

  same = first.common_prefix(second).size
  a = first[same..]
  b = second[same..]
  if a.is_empty() or b.is_empty() { return a.size + b.size }
  if limit == 0 { return 1 }

  changed = fewest_slips(a[1..], b[1..], limit - 1)
  dropped = fewest_slips(a[1..], b, limit - 1)
  added = fewest_slips(a, b[1..], limit - 1)
  var rest = min(changed, min(dropped, added))
  if a.size > 1 and b.size > 1 and a[0] == b[1] and a[1] == b[0] {
    rest = min(rest, fewest_slips(a[2..], b[2..], limit - 1))
  }

  if is_swap_and_addition(a, b) or is_swap_and_addition(b, a) { rest = min(rest, 1) }
  1 + rest
}

// Returns true if the first two letters were swapped, and then another was put between them.
fn is_swap_and_addition<T: Equal>(a: [T], b: [T]) -> Bool {
  a.size >= 2 and b.size >= 3 and a[0] == b[2] and a[1] == b[0] and a[2..] == b[3..]
}
