// Counts the differences between a search's words of letters and each person's name.
import ./index { Index }
import ./slips { Vocabulary }
import ./spelling
import ./tally { Count, Tally }

// The most words that one word may be written as.
const max_pieces = 3

const short_forms: List<(Text, Text)> = [
  ("wm", "william"),
  ("thos", "thomas"),
  ("jas", "james"),
  ("chas", "charles"),
  ("geo", "george"),
  ("jno", "john"),
  ("robt", "robert"),
  ("eliz", "elizabeth"),
  ("margt", "margaret"),
]

// What it takes to compare names, besides the directory's index of people by their terms. Each
// person has the same position here as there.
pub type Names {
  vocabulary: Vocabulary = Vocabulary.new([]),
  by_lone_initial: Index = Index.new(),
  spaced: List<Text> = [],  // by `with_spaces`, to tell which words are neighbors
}
  claim @by_lone_initial.size == @spaced.size

pub fn Names.new() -> Names { Names {} }

// Adds the next person, who has these words in their name.
pub fn Names.add(edit self, name: [Text]) {
  words = spelling.of_letters(name)
  @by_lone_initial.add(
    words.filter(word => spelling.is_one_letter(word) or spelling.is_ligature(word))
  )
  @spaced.push(with_spaces(words))
}

// Call this once everyone has been added.
pub fn Names.learn_words(edit self, by_term: Index) {
  @vocabulary = Vocabulary.new(spelling.of_letters(by_term.keys()))
}

fn with_spaces(words: [Text]) -> Text { " {words.join(" ")} " }

// Adds to each person's count the fewest differences with which they have all of these words.
pub fn Names.count(self, words: [Text], by_term: Index, take start: Tally) -> Tally {
  var times_unjoined = Map<Text, Int>()

  // The first of these has counted all the words so far, the second all but one, and so on.
  var recent: List<Tally> = [start]
  for at, word in words {
    if recent.all(counted => counted.has_nobody()) { break }

    // Whoever lacks a word that's repeated is soon out of the running, and the rest all have it.
    is_last = at == words.size - 1
    is_in_middle = at > 0 and not is_last
    if is_in_middle and not can_be_joined(words, at, by_term) {
      times_unjoined.increment(word)
      if times_unjoined[word] > tally.too_many {
        recent.truncate(1)
        continue
      }
    }

    // A word in the middle may be lacking, and no other way of writing it takes fewer differences.
    var next = recent[0].plus(if is_in_middle { 1 } else { tally.too_many })
    next.allow(by_term.with_key(word), recent[0], 0)
    if not is_in_middle { @allow_other_spellings(edit next, recent[0], word, by_term) }

    if not is_last {
      for initial in spelling.initials(word) {
        next.allow(@by_lone_initial.with_key(initial), recent[0], 1)
      }
    }

    // With the word or two before it, this may be one word of the record.
    for back in 1..recent.size {
      next.allow(@with_word(words[at - back..=at].join(""), by_term), recent[back], 1)
    }

    recent.insert(0, next)
    recent.truncate(max_pieces)
  }

  recent.remove(0)
}

// Takes a word of two or more letters, and leaves out those for whom it's only an initial.
fn Names.with_word(self, word: Str, by_term: Index) -> [Size] {
  if spelling.is_ligature(word) { @by_lone_initial.with_key(word) } else { by_term.with_key(word) }
}

// Returns true if someone has a word that this one makes with its neighbors.
fn can_be_joined(words: [Text], at: Size, by_term: Index) -> Bool {
  for size in 2..=max_pieces {
    for first in at - size + 1..=at {
      pieces = words.slice(first, first + size) else continue
      if not by_term.with_key(pieces.join("")).is_empty() { return true }
    }
  }

  false
}

fn Names.allow_other_spellings(self, edit next: Tally, before: Tally, word: Str, by_term: Index) {
  for (similar, slips) in @vocabulary.similar_to(word) {
    if slips > 0 { next.allow(by_term.with_key(similar), before, Count(slips)) }
  }

  for (short, full) in short_forms {
    if word == short { next.allow(by_term.with_key(full), before, 1) }
    if word == full { next.allow(by_term.with_key(short), before, 1) }
  }

  for pieces in ways_to_split(word, max_pieces, by_term) {
    if pieces.size > 1 { next.allow(@with_neighbors(pieces, by_term), before, 1) }
  }
}

// Returns the ways to write a word as at most this many terms, each of which someone has.
fn ways_to_split(word: Str, most: Int, by_term: Index) -> List<List<Text>> {
  require most >= 1
  decreases most

  var ways = List<List<Text>>()
  if not by_term.with_key(word).is_empty() { ways.push([copy word]) }
  if most == 1 { return ways }

  for cut in 1..word.size {
    first = word.slice(0, cut) else continue
    if by_term.with_key(first).is_empty() { continue }

    // allow(deep-input): `most` begins at max_pieces.
    for rest in ways_to_split(word[cut..], most - 1, by_term) { ways.push([copy first] + rest) }
  }

  ways
}

// Returns the people whose names have these words side by side, in this order.
fn Names.with_neighbors(self, words: [Text], by_term: Index) -> List<Size> {
  rarest = words.min_by(word => by_term.with_key(word).size) else return []
  wanted = with_spaces(words)
  by_term.with_key(rarest).filter(at => @spaced[at].contains(wanted))
}
