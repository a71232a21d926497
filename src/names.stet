// Counts the differences between a search's words of letters and each person's name.
import ./index { Index }
import ./slips { Vocabulary }
import ./spelling
import ./tally { Count, Tally }

// What it takes to compare names, besides the directory's index of people by their terms.
pub type Names { vocabulary: Vocabulary }

pub fn Names.new(by_term: Index) -> Names {
  Names { vocabulary: Vocabulary.new(spelling.of_letters(by_term.keys())) }
}

// Adds to each person's count the fewest differences with which they have all of these words.
pub fn Names.count(self, words: [Text], by_term: Index, take start: Tally) -> Tally {
  var so_far = start
  for word in words {
    if so_far.has_nobody() { break }

    var next = so_far.only(by_term.with_key(word))
    for (similar, slips) in @vocabulary.similar_to(word) {
      next.allow(by_term.with_key(similar), so_far, Count(slips))
    }

    so_far = next
  }

  so_far
}
