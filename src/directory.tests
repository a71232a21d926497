// These tests compare who is near with a plain model of README.md's rules, which looks at one
// person at a time and tries every kind of difference on every word.
import random
import ./fixtures
import ./records { Interment, Records }

// Most of these are a difference or two from some others.
type Word =
  | j
  | r
  | w
  | jr
  | jo
  | jon
  | john
  | jno
  | wm
  | william
  | wiliam
  | willaim
  | gillian
  | van
  | der
  | berg
  | burg
  | vander
  | vanderberg
  | derberg
  | vanderburg
  | i
  | ij
  | ijs
  | n1900
  | n07

fn Word.written(self) -> Text { copy @name.trim_prefix("n") }

type Year = Int where 1899 <= it <= 1903
type Words = List<Word> where 1 <= it.size <= 6
type SearchWords = List<Word> where it.size <= 22
type Entry { name: Words, born: Year?, died: Year?, is_in_first_plot: Bool }

// Someone who is born in a year is born in its July, and a search's months are Julys and Augusts.
type Search { words: SearchWords, year: Year?, month: (Year, Bool)?, has_plot: Bool }

fn Entry.words(self) -> List<Text> { @name.map(word => word.written()) }

fn letters_only(words: [Text]) -> List<Text> { words.filter(word => word[0].is_letter()) }

// The textbook's table, which is enough for these words. src/slips.tests has the harder ones.
fn slips(a: Str, b: Str) -> Int {
  var fewest = List.filled_by(a.size + 1, i => List.filled_by(b.size + 1, k => Int(max(i, k))))
  for i in 1..=a.size {
    for k in 1..=b.size {
      var best = min(fewest[i - 1][k], fewest[i][k - 1]) + 1
      best = min(best, fewest[i - 1][k - 1] + Int(a[i - 1] != b[k - 1]))
      if i > 1 and k > 1 and a[i - 1] == b[k - 2] and a[i - 2] == b[k - 1] {
        best = min(best, fewest[i - 2][k - 2] + 1)
      }

      fewest[i][k] = best
    }
  }

  fewest[a.size][b.size]
}

fn is_initial_of(initial: Str, word: Str) -> Bool {
  word.starts_with(initial) and (initial.size == 1 or initial is "ae" | "oe" | "ij")
}

const never_near = 100

// The fewest differences that account for the search's words from this one on.
fn word_differences(asked: [Text], at: Int, name: [Text]) -> Int {
  word = asked.get(at) else return 0
  is_last = at == asked.size - 1

  var alone = [never_near].list()
  for place, own in name {
    if word == own or is_initial_of(word, own) { alone.push(0) }
    longer = max(word.size, own.size)
    count = slips(word, own)
    if (count == 1 and longer >= 4) or (count == 2 and longer >= 7) { alone.push(count) }
    if [2, 3].any(size => name.slice(place, place + size)?.join("") == word) { alone.push(1) }
    if "{word} {own}" is "wm william" | "william wm" | "jno john" | "john jno" { alone.push(1) }
    if not is_last and is_initial_of(own, word) { alone.push(1) }
  }

  if at > 0 and not is_last and not name.has(word) { alone.push(1) }

  var fewest = (alone.min() else never_near) + word_differences(asked, at + 1, name)
  for size in [2, 3] {
    if asked.slice(at, at + size) is some(pieces) and name.has(pieces.join("")) {
      fewest = min(fewest, 1 + word_differences(asked, at + size, name))
    }
  }

  fewest
}

fn Entry.years(self) -> List<Int> {
  [@born, @died].filter_map(year => year.map(known => Int(known)))
}

fn Entry.misfit(self, year: Int) -> Int {
  is_close = @years().any(own => year - 1 <= own <= year + 1)
  if is_close or @years().is_empty() { 1 } else { never_near }
}

fn Search.all_words(self) -> List<Text> {
  @words.map(word => word.written()) + if @year is some(year) { ["{year}"] } else { [] }
}

fn Entry.differences(self, asked: Search) -> Int {
  if asked.all_words().is_empty() and asked.month is none { return never_near }
  if asked.has_plot and not @is_in_first_plot { return never_near }

  var count = word_differences(letters_only(asked.all_words()), 0, letters_only(@words()))
  for word in asked.all_words() {
    number = word.to_int() else continue
    if @words().has(word) or @years().has(number) { continue }
    count += if word.size == 4 { @misfit(number) } else { never_near }
  }

  if asked.month is some((year, is_july)) {
    has_its_numbers =
      is_july and @words().has("07") and (@words().has("{year}") or @years().has(year))
    if not (@died == year or (@born == year and is_july) or has_its_numbers) {
      count += @misfit(year)
    }
  }

  if count > 0 and letters_only(asked.all_words()).all(word => word.size == 1) {
    never_near
  } else {
    count
  }
}

fn date_of(text: Str) -> PartialDate { PartialDate.read(text) else panic("that's a date") }

fn Entry.as_person(self) -> Person {
  Person {
    name: Label.of(@words().join(" ")) else panic("that's a label"),
    born: @born.map(year => date_of("{year}-07")),
    died: @died.map(year => date_of("{year}")),
    dead: none,
    interment: Interment { plot: if @is_in_first_plot { "1" } else { "2" }, date: none },
  }
}

fn Search.as_reading(self) -> Reading {
  var reading = Reading { words: @all_words(), plot: if @has_plot { "1" } else { none } }
  if @month is some((year, is_july)) {
    reading.dates.push(date_of("{year}-0{if is_july { 7 } else { 8 }}"))
  }

  reading
}

fn directory_of(entries: [Entry]) -> Directory {
  all = Records { cemetery: "Elm Hill", plots: [], people: entries.map(entry => entry.as_person()) }
  fixtures.published(all)
}

// Each of the searches is a reading of one query. Returns how many people are near.
fn check_near(cemetery: Directory, entries: [Entry], searches: [Search]) -> Int {
  counted = entries.sorted_by(entry => entry.died?.abs() else 9999).map(entry => {
    (entry.as_person(), searches.map(asked => entry.differences(asked)).min() else never_near)
  })

  near = [1, 2, 3]
    .flat_map(wanted => counted.filter(((_, count)) => count == wanted))
    .map(pair => pair.0)
  readings = searches.map(asked => asked.as_reading())
  matching = cemetery.search(readings)
  expect matching.total == counted.count(((_, count)) => count == 0)

  listed = cemetery.search_near(readings)
  expect listed.total == matching.total + near.size
  expect listed.shown == (matching.shown + near).first_items(50)
  near.size
}

test "those who are near are listed as the model does" (
  entries: List<Entry>,
  first: Search,
  second: Search?,
) {
  _ = check_near(directory_of(entries), entries, [some(first), second].filter_map(asked => asked))
}

test "those who are near a search that repeats its words are listed as the model does" {
  names: List<Words> = [
    [:van, :berg],
    [:vander, :berg],
    [:vanderberg],
    [:van, :der, :berg],
    [:jr, :van],
  ]
  entries = names.map(name => Entry { name, born: none, died: none, is_in_first_plot: true })
  repeated: List<Word> = each([:der], [:r], [:j, :r], [:der, :van], [:van, :van, :der])
  words: List<Word> =
    [Word.van].list() + repeated.repeat(each(2..7)) + each([:berg], [:van, :der, :berg])
  asked = Search { words, year: none, month: none, has_plot: false }
  _ = check_near(directory_of(entries), entries, [asked])
}

test "an initial of two letters, which could be a word or two initials, counts as in the model" {
  words: List<Word> = [:i, :j, :ij, :ijs, :berg]
  var names = List<Words>()
  for first in words {
    names.push([first])
    for second in words {
      names.push([first, second])
      for third in words { names.push([first, second, third]) }
    }
  }

  entries = names
    .filter(name => name.size < 3)
    .map(name => Entry { name, born: none, died: none, is_in_first_plot: true })
  cemetery = directory_of(entries)
  for name in names {
    asked = Search { words: name, year: none, month: none, has_plot: false }
    _ = check_near(cemetery, entries, [asked])
  }
}

// Names are often runs of `Word.all`, so that van, der and berg are neighbors.
fn some_words(edit rng: random.Rng) -> Words {
  var words = List<Word>(), at = 0
  for _ in 0..=rng.below(5) {
    at = if rng.below(3) == 0 { (at + 1) % Word.all.size } else { rng.below(Word.all.size) }
    words.push(Word.all[at])
  }

  Words.of(words) else panic("that's few enough")
}

fn some_year(edit rng: random.Rng) -> Year? { Year.of(1899 + rng.below(12)) }

// In a generated cemetery, few people are near.
test "those who are near in a crowded cemetery are listed as the model does" (seed: u8) {
  var rng = random.new(seed), entries = List<Entry>(), near_count = 0
  for _ in 0..100 {
    entries.push(Entry {
      name: some_words(edit rng),
      born: some_year(edit rng),
      died: some_year(edit rng),
      is_in_first_plot: rng.below(2) == 0,
    })
  }

  cemetery = directory_of(entries)
  for _ in 0..20 {
    asked = Search {
      words: some_words(edit rng),
      year: some_year(edit rng),
      month: some_year(edit rng).map(year => (year, rng.below(2) == 0)),
      has_plot: rng.below(4) == 0,
    }

    near_count += check_near(cemetery, entries, [asked])
  }

  expect near_count > 0
}
