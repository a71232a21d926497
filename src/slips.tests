fn slips_to(word: Str, other: Str) -> Int? {
  Vocabulary.new([copy other]).similar_to(word).first()?.1
}

test slips_to {
  "smith", "smith"         => 0
  "smiht", "smith"         => 1
  "smyth", "smith"         => 1
  "jon", "john"            => 1
  "john", "jon"            => 1
  "zoa", "zoe"             => none
  "tailer", "taylor"       => none
  "tailer", "taylors"      => none
  "tailor", "taylors"      => 2
  "catharine", "katherine" => 2
  "catharina", "katherine" => none
  "wlaiiam", "wiliam"      => 2
  "иваноф", "иванов"       => 1
  "ива", "ида"             => none
  "김철수", "김철호"       => none
  "कमलादेवी", "कमलीदेवा"     => none  // That's two slips in five letters.
  "कमलादेवी", "कमलादेव"      => 1
}

// The plain model makes every slip that it can, on words of these letters.
fn after_one_slip(word: [Char], alphabet: [Char]) -> List<List<Char>> {
  var all = List<List<Char>>()
  for at in 0..=word.size {
    for letter in alphabet { all.push(word[..at] + [letter] + word[at..]) }
    if at == word.size { break }
    for letter in alphabet { all.push(word[..at] + [letter] + word[at + 1..]) }
    all.push(word[..at] + word[at + 1..])
    if at > 0 {
      all.push(word[..at - 1] + [word[at], word[at - 1]] + word[at + 1..])
    }
  }

  all
}

fn text_of(letters: [Char]) -> Text { letters.map(letter => "{letter}").join("") }

type Letter = a | b | c | d
type Letters = List<Letter> where 1 <= it.size <= 9

test "a word is similar to just those that its slips can make" (letters: Letters, is_ascii: Bool) {
  alphabet = (if is_ascii { "abcd" } else { "aбв王" }).char_list()
  word = letters.map(letter => alphabet[Int(letter)])

  // Some of those that take three slips are there to be refused.
  var fewest = Map.of_pairs([(word, 0)])
  for slips in 1..=3 {
    for known in fewest.keys().last_items(if slips == 3 { 20 } else { 1000 }) {
      for made in after_one_slip(known, alphabet) { _ = fewest.get_or_insert(made, slips) }
    }
  }

  vocabulary = Vocabulary.new(fewest.map((made, _) => text_of(made)))
  expected = fewest.filter((made, slips) => {
    longer = max(word.size, made.size)
    slips == 0 or (slips == 1 and longer >= 4) or (slips == 2 and longer >= 7)
  })

  expect vocabulary.similar_to(text_of(word))
    == expected.map((made, slips) => (text_of(made), slips))
}
