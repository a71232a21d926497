// These tests compare whole answers with a plain model of README.md's rules, on made-up cemeteries.
// The names, years and plots are few, so that people often share them.
import json

type Word = ann | amy | lee | li
type PlotNumber = Int where 1 <= it <= 3

// The days that a date could be are from `first` to `last`. The tests' own day is `today`.
table When   | written: Str | first: Int | last: Int {
  year_1900  | "1900"       | 1900_01_01 | 1900_12_31
  year_1901  | "1901"       | 1901_01_01 | 1901_12_31
  june_1901  | "1901-06"    | 1901_06_01 | 1901_06_30
  day_1901   | "1901-07-14" | 1901_07_14 | 1901_07_14
  year_1902  | "1902"       | 1902_01_01 | 1902_12_31
  this_year  | "2027"       | 2027_01_01 | 2027_12_31
  today      | "2027-01-06" | 2027_01_06 | 2027_01_06
  tomorrow   | "2027-01-07" | 2027_01_07 | 2027_01_07
  next_month | "2027-02"    | 2027_02_01 | 2027_02_28
  filler     | "9999-12-31" | 9999_12_31 | 9999_12_31
}

fn When.year(self) -> Int { @first / 10_000 }

fn When.date(self) -> PartialDate { PartialDate.read(@written) else panic("that's a date") }

type Grave { plot: PlotNumber, date: When? }

type Entry {
  first_name: Word,
  surname: Word,
  born: When?,
  died: When?,
  dead: Bool?,
  grave: Grave?,
  deed: PlotNumber,
}

type Term = word(Word) | initial(Word) | year(When)

fn Entry.name(self) -> Text { "{@first_name.name} {@surname.name}" }

fn Entry.is_dead(self) -> Bool {
  if @dead == false { return false }
  for event in [@died, @grave?.date] {
    date = event else continue
    if date.first > When.today.first or date.last < (@born?.first else 0) { return false }
  }

  @dead == true or @died is not none or @grave is not none
}

fn Entry.matches(self, term: Term) -> Bool {
  match term {
    :word(word) => @first_name == word or @surname == word
    :initial(word) => @first_name.name[0] == word.name[0] or @surname.name[0] == word.name[0]
    :year(wanted) => [@born, @died, @grave?.date].any(date => date?.year() == wanted.year())
  }
}

fn Entry.as_person(self) -> Person {
  Person {
    name: @name(),
    born: @born?.date(),
    died: @died?.date(),
    dead: @dead,
    interment: @grave.map(grave => records.Interment {
      plot: "a{grave.plot}",
      date: grave.date?.date(),
    }),
    deeds: ["A-{@deed}"],
  }
}

fn Term.typed(self) -> Text {
  match self {
    :word(word) => word.name.upper_ascii()
    :initial(word) => "{word.name[..1]}."
    :year(date) => "{date.year()}"
  }
}

fn directory_of(entries: [Entry]) -> Directory {
  file = json.encode(Records {
    cemetery: "Elm Hill",
    plots: List.filled_by(3, at => Plot { number: "A-{at + 1}", location: none }),
    people: entries.map(entry => entry.as_person()),
  })

  Directory.new(privacy.publish(records.parse(file), time.Date { year: 2027, month: 1, day: 6 }))
}

fn written(date: When?) -> Str { date?.written else "unknown" }

// Runs of spaces become one, so that the model needn't line anything up.
fn unpadded_answer(entries: [Entry], query: Str) -> Text {
  answer(directory_of(entries), query).lines().map(line => line.words().list().join(" ")).join("\n")
}

fn Entry.block(self, title: Str) -> Text {
  "{title}: {@name()}\nBorn: {written(@born)}\nDied: {written(@died)}\n"
}

fn Entry.row(self) -> Text {
  burial = if @grave is some(grave) { "{written(grave.date)} a{grave.plot}" } else { "- -" }
  "{@name()} {written(@born)} {written(@died)} {burial} A-{@deed}"
}

test "a search answers as the model does" (entries: List<Entry>, first: Term, second: Term?) {
  terms: List<Term> = if second is some(term) { [first, term] } else { [first] }
  text = unpadded_answer(entries, terms.map(term => term.typed()).join(" "))
  expected = entries.filter(entry => entry.is_dead() and terms.all(term => entry.matches(term)))
  match expected {
    [] => expect text.contains("% No match.")
    [entry] => {
      expect text.contains(entry.block("Name")) and text.ends_with("Deed to: A-{entry.deed}")
      expect text.contains("Plot: A-{entry.grave?.plot else 0}\n") == (entry.grave is not none)
    }
    else => {
      expect text.contains("% {expected.size} people match.")
      expect text.contains("cut short") == (expected.size > 50)

      var unlisted = expected.map(entry => entry.row())
      for row in text.lines()[5..5 + min(expected.size, 50)] {
        _ = unlisted.remove(unlisted.find_where(other => other == row) else panic("a wrong row"))
      }
    }
  }
}

test "a plot lists whom the model does" (entries: List<Entry>, number: PlotNumber) {
  text = unpadded_answer(entries, "a {number}")
  buried = entries.filter(entry => entry.is_dead() and entry.grave?.plot == number)
  holders = entries.filter(entry => entry.is_dead() and entry.deed == number)
  expect text.count("Interment: ") == buried.size and text.count("Deed holder: ") == holders.size
  expect buried.all(entry => text.contains(entry.block("Interment")))
  expect holders.all(entry => text.contains(entry.block("Deed holder")))
}

// Unlike the proof, this covers the reading of the file.
test "an answer is the same without the living" (entries: List<Entry>, term: Term) {
  everyone = directory_of(entries)
  the_dead = directory_of(entries.filter(entry => entry.is_dead()))
  queries: List<Text> = [term.typed(), "A-1", "A-2", "A-3"]
  for query in queries { expect answer(everyone, query) == answer(the_dead, query) }
}

fn is_plain_text(text: Str) -> Bool {
  text.ends_with("\r\n") and not text.replace("\r\n", "").chars.any(c => c.is_unsafe_to_print())
}

test "any line gets plain text" (entries: List<Entry>, bytes: List<u8>, text: Text) {
  cemetery = directory_of(entries)
  expect is_plain_text(answer(cemetery, bytes)) and is_plain_text(answer(cemetery, text))
}
