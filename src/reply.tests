// These tests compare whole answers with a plain model of README.md's rules, on made-up cemeteries.
// The names, years and plots are few, so that people often share them.
import json
import random
import time
import ./fixtures
import ./idn_client
import ./punycode
import ./records { Records }

type Word = ann | amy | lee | li
type PlotNumber = Int where 1 <= it <= 3

// The days that a date could be are from `first` to `last`. `today` is `fixtures.today`.
table When   | written: Str | first: Int | last: Int {
  year_1900  | "1900"       | 1900_01_01 | 1900_12_31
  year_1901  | "1901"       | 1901_01_01 | 1901_12_31
  june_1901  | "1901-06"    | 1901_06_01 | 1901_06_30
  day_1901   | "1901-07-14" | 1901_07_14 | 1901_07_14
  year_1902  | "1902"       | 1902_01_01 | 1902_12_31
  this_year  | "2027"       | 2027_01_01 | 2027_12_31
  today      | "2027-01-06" | 2027_01_06 | 2027_01_06
  tomorrow   | "2027-01-07" | 2027_01_07 | 2027_01_07
  next_month | "2027-02"    | 2027_02_01 | 2027_02_28
  last_day   | "9999-12-31" | 9999_12_31 | 9999_12_31
  none_1900  | "1900-01-01" | 1900_01_01 | 1900_01_01
  none_1970  | "1970-01-01" | 1970_01_01 | 1970_01_01
}

fn is_filler(date: When?) -> Bool { date is some(:none_1900 | :none_1970) }

fn When.year(self) -> Int { @first / 10_000 }

fn When.date(self) -> PartialDate { PartialDate.read(@written) else panic("that's a date") }

type Grave { plot: PlotNumber, date: When? }

type Entry {
  first_name: Word,
  surname: Word,
  born: When?,
  died: When?,
  dead: Bool?,
  grave: Grave?,
  deed: PlotNumber?,
}

type Term = word(Word) | initial(Word) | year(When) | date(When)

fn Entry.name(self) -> Text { "{@first_name.name} {@surname.name}" }

// A file has nobody without a plot, so whoever has no grave is given a deed.
fn Entry.held(self) -> PlotNumber? {
  if @grave is none { some(@deed else 1) } else { @deed }
}

fn Entry.deeds(self) -> List<records.Label> {
  if @held() is some(number) { ["A-{number}"] } else { [] }
}

fn is_future(date: When?) -> Bool { (date?.first else 0) > When.today.first }

fn Entry.is_plainly_dead(self) -> Bool {
  @dead == true
    or [@died, @grave?.date].any(date => not (date is none or is_filler(date) or is_future(date)))
}

fn Entry.is_dead(self) -> Bool {
  if @dead == false or is_future(@died) { return false }
  if is_future(@grave?.date) and not @is_plainly_dead() { return false }
  for event in [@died, @grave?.date] {
    date = event else continue
    if @is_plainly_dead() and (is_filler(date) or is_filler(@born)) { continue }
    if date.last < (@born?.first else 0) and (@held() is not none or is_filler(date)) {
      return false
    }
  }

  if @dead == true or (@died is not none and not is_filler(@died)) { return true }
  @grave is some(grave) and (@held() is none or not is_filler(grave.date))
}

fn Entry.is_living_holder(self) -> Bool { @held() is not none and not @is_dead() }

fn Entry.matches(self, term: Term) -> Bool {
  match term {
    :word(word) => @first_name == word or @surname == word
    :initial(word) => @first_name.name[0] == word.name[0] or @surname.name[0] == word.name[0]
    :year(wanted) => [@born, @died, @grave?.date].any(date => date?.year() == wanted.year())
    :date(wanted) => [@born, @died, @grave?.date].any(date => {
      date is some(known) and known.first <= wanted.last and wanted.first <= known.last
    })
  }
}

fn Entry.is_in(self, plot: PlotNumber?) -> Bool {
  plot is none or @grave?.plot == plot or @held() == plot
}

// Returns none if something can't be forgiven. These names are too short for slips, and have no
// other spellings, so src/directory.tests has a model of those.
fn Entry.differences(self, terms: [Term]) -> Int? {
  words = terms.filter(term => term is :word(_) | :initial(_))
  if not words.any(term => term is :word(_)) { return none }
  if not (@matches(words[0]) and @matches(words[words.size - 1])) { return none }

  var count = words.count(term => not @matches(term))
  years = [@born, @died, @grave?.date].filter_map(date => date?.year())
  for at, term in terms {
    :year(wanted) | :date(wanted) = term else continue
    if @matches(term) or (term.typed().size > 4 and terms[..at].has(term)) { continue }
    if not years.is_empty() and years.all(year => (year - wanted.year()).abs() > 1) { return none }
    count += 1
  }

  count
}

fn Entry.is_named(self, terms: [Term]) -> Bool {
  words = terms.filter(term => term is :word(_) | :initial(_))
  words == [:word(@first_name), :word(@surname)] or words == [:word(@surname), :word(@first_name)]
}

// Those who are recorded as dead, by year and then in the file's order.
fn listed(entries: [Entry]) -> List<Entry> {
  var result = List<Entry>()
  for year in [some(1900), 1901, 1902, 1970, 2027, 9999, none] {
    for entry in entries {
      if entry.is_dead() and (entry.died else entry.grave?.date)?.year() == year {
        result.push(entry)
      }
    }
  }

  result
}

fn Entry.as_person(self) -> Person {
  Person {
    name: @name(),
    born: @born?.date(),
    died: @died?.date(),
    dead: @dead,
    interment: @grave.map(grave => records.Interment {
      plot: "a{grave.plot}",
      date: grave.date?.date(),
    }),
    deeds: @deeds(),
  }
}

fn Term.typed(self) -> Text {
  match self {
    :word(word) => word.name.upper_ascii()
    :initial(word) => "{word.name[..1]}."
    :year(date) => "{date.year()}"
    :date(date) => date.written
  }
}

// The places of each plot. They're few, so that plots are often full.
type FewPlaces = Int where 1 <= it <= 6
type Room = [FewPlaces?; 3]

const no_room_given: Room = [none, none, none]

fn directory_of(entries: [Entry], room: Room = no_room_given) -> Directory {
  file = json.encode(Records {
    cemetery: "Elm Hill",
    plots: List.filled_by(3, at => Plot {
      number: "A-{at + 1}",
      location: none,
      places: room[at].map(places => records.Places(places)),
    }),
    people: entries.map(entry => entry.as_person()),
  })

  fixtures.published(records.parse(file))
}

fn written(date: When?) -> Str { date?.written else "unknown" }

// Runs of spaces become one, so that the model needn't line anything up.
fn unpadded_answer(entries: [Entry], query: Str, room: Room = no_room_given) -> Text {
  answer(directory_of(entries, room), query)
    .lines()
    .map(line => line.words().list().join(" "))
    .join("\n")
}

fn Entry.block(self, title: Str) -> Text {
  "{title}: {@name()}\nBorn: {written(@born)}\nDied: {written(@died)}\n"
}

fn Entry.burial(self) -> Text { "Buried: {written(@grave?.date)}\n" }

fn Entry.row(self) -> Text {
  burial = if @grave is some(grave) { "{written(grave.date)} a{grave.plot}" } else { "- -" }
  "{@name()} {written(@born)} {written(@died)} {burial} {@deeds().first() else "-"}"
}

fn check_search(entries: [Entry], terms: [Term], plot: PlotNumber? = none) {
  var query = terms.map(term => term.typed()).join(" ")
  if plot is some(number) { query.add(" a {number}") }
  text = unpadded_answer(entries, query)
  in_plot = listed(entries).filter(entry => entry.is_in(plot))
  found = in_plot.filter(entry => terms.all(term => entry.matches(term)))
  ranked =
    found.filter(entry => entry.is_named(terms)) + found.filter(entry => not entry.is_named(terms))
  near = [1, 2, 3].flat_map(count => in_plot.filter(entry => entry.differences(terms) == count))

  check_near_list(unpadded_answer(entries, "{query}?"), "Matches and near matches", ranked + near)
  match found {
    [] => check_near_list(text, "No match, but here are the nearest", near)
    [entry] => {
      grave = if entry.grave is some(known) {
        "{entry.burial()}Plot: A-{known.plot}"
      } else {
        "% No interment is listed here."
      }

      deeds = entry.deeds().map(number => "\n\nDeed to: {number}").join("")
      expect text == "% Elm Hill\n\n{entry.block("Name")}{grave}{deeds}"
    }
    else => {
      rows = ranked.first_items(50).map(entry => entry.row() + "\n").join("")
      expect text.contains("% {found.size} people match.")
      expect "{text}\n".ends_with("Plot Deeds\n{rows}{notice(50, found.size, "people")}")
    }
  }
}

fn check_near_list(text: Str, title: Str, people: [Entry]) {
  if people.is_empty() {
    expect text == "% Elm Hill\n\n% No match. Send \"help\" to see how to ask."
    return
  }

  rows = people.first_items(50).map(entry => entry.row() + "\n").join("")
  expect "{text}\n"
    == "% Elm Hill\n\n"
      + "% {title}: {people.size} in all. Ask again with a name as it's shown.\n\n"
      + "Name Born Died Buried Plot Deeds\n{rows}{notice(50, people.size, "people")}"
}

fn check_plot(entries: [Entry], number: PlotNumber, room: Room = no_room_given) {
  buried = listed(entries).filter(entry => entry.grave?.plot == number)
  holders = listed(entries).filter(entry => entry.held() == number)
  var expected = "% Elm Hill\n\nPlot: A-{number}\n"
  if room[number - 1] is some(places) {
    taken = entries.count(entry => entry.grave?.plot == number and not entry.is_living_holder())
    expected.add("Free places: {if taken > places { 0 } else { places - taken }} of {places}\n")
  }

  if buried.is_empty() { expected.add("\n% No interments are listed.\n") }
  for entry in buried.first_items(200) {
    expected.add("\n{entry.block("Interment")}{entry.burial()}")
  }

  expected.add(notice(200, buried.size, "interments"))
  for entry in holders.first_items(200) { expected.add("\n{entry.block("Deed holder")}") }
  expected.add(notice(200, holders.size, "deed holders"))
  expected.add("\n% Deed holders are shown only if they are recorded as dead.")

  expect unpadded_answer(entries, "a {number}", room) == expected
}

fn notice(limit: Int, total: Int, what: Str) -> Text {
  if total <= limit { return "" }
  "\n% This list was cut short: it shows {limit} of {total} {what}.\n"
}

test "a search answers as the model does" (
  entries: List<Entry>,
  first: Term,
  second: Term?,
  third: Term?,
  plot: PlotNumber?,
) {
  check_search(entries, [some(first), second, third].filter_map(term => term), plot)
}

test "a plot lists whom the model does" (entries: List<Entry>, number: PlotNumber, room: Room) {
  check_plot(entries, number)
  check_plot(entries, number, room)
}

// Generated cemeteries are too small to have their lists cut.
test "a cut list leaves out whom the model does" {
  var rng = random.new(1)
  dates: List<When?> = [none, :year_1900, :june_1901, :year_1901, :year_1902, :today, :tomorrow]
  entries = List.filled_by(900, at => Entry {
    first_name: Word.all[rng.below(4)],
    surname: Word.all[rng.below(4)],
    born: if at % 2 == 0 { :year_1900 } else { none },
    died: dates[rng.below(dates.size)],
    dead: none,
    grave: Grave { plot: 1 + rng.below(2), date: dates[rng.below(dates.size)] },
    deed: 1 + rng.below(2),
  })

  expect unpadded_answer(entries, "A-1").count("cut short") == 2
  check_plot(entries, 1)
  check_search(entries, [:word(:lee)])
  check_search(entries, [:word(:ann), :word(:ann)])
  check_search(entries, [:word(:li), :word(:amy), :year(:year_1901)])
  check_search(entries, [:word(:li), :date(:day_1901), :word(:li)])
  check_search(entries, [:word(:ann), :word(:ann)], 2)
  check_search(entries, [:word(:li), :word(:amy), :word(:ann), :word(:li), :year(:year_1902)])
}

// Unlike the proof, this covers the reading of the file.
test "an answer is the same without the living" (entries: List<Entry>, term: Term) {
  everyone = directory_of(entries)
  the_dead = directory_of(entries.filter(entry => entry.is_dead()))
  queries: List<Text> = [term.typed(), "A-1", "A-2", "A-3", "{term.typed()} A-1"]
  for query in queries { expect answer(everyone, query) == answer(the_dead, query) }
}

test "with places, an answer is the same without the living deed holders" (
  entries: List<Entry>,
  room: Room,
  term: Term,
) {
  everyone = directory_of(entries, room)
  the_rest = directory_of(entries.filter(entry => not entry.is_living_holder()), room)
  queries: List<Text> = [term.typed(), "A-1", "A-2", "A-3", "{term.typed()} A-1"]
  for query in queries { expect answer(everyone, query) == answer(the_rest, query) }
}

test "places add one line to their plot's answer, and change nothing else" (
  entries: List<Entry>,
  room: Room,
  term: Term,
  line: Text,
) {
  with_them = directory_of(entries, room)
  without = directory_of(entries)
  for at, places in room {
    var lines = answer(with_them, "A-{at + 1}").split_text("\r\n").map(own => copy own)
    if places is not none { expect lines.remove(3).starts_with("Free places: ") }
    expect lines.join("\r\n") == answer(without, "A-{at + 1}")
  }

  queries: List<Text> = [
    term.typed(),
    "{term.typed()}?",
    "{term.typed()} A-1",
    "Lee {line}",
    "help",
  ]
  for query in queries { expect answer(with_them, query) == answer(without, query) }
}

// The model's names are plain ASCII, and these may be anything that a file can hold.
test "any name and any plot number can be asked for as they're written" (
  name: records.Label,
  section: records.Label,
) {
  number = records.Label.of("{section.first_bytes(190)} 7") else panic("that's a label")
  died = When.day_1901.date()
  person = Person {
    name,
    born: none,
    died,
    dead: none,
    interment: records.Interment { plot: number, date: none },
  }

  file = json.encode(Records {
    cemetery: "Elm Hill",
    plots: [Plot { number, location: none }],
    people: [person],
  })

  all = records.parse(file) catch records.Mistake.name_without_word(_) { return }
  cemetery = fixtures.published(all)

  for query in [name, number] {
    // Once a text is encoded, nothing tells the punycode that it had from the client's.
    if punycode.decode_pieces(query) == query {
      expect answer(cemetery, idn_client.as_sent(query)) == answer(cemetery, query)
    }

    if unicode.trim(query).equals_no_case_ascii("help") { continue }
    text = answer(cemetery, query)

    // Such a search gets a table, whose row has the same dates and plot.
    if text.contains("\r\n% Matches and near matches: 1 in all.") {
      expect unicode.trim(query).ends_with("?") and is_plain_text(text)
      expect text.contains("\r\n{name} ")
        and text.contains(" unknown  1901-07-14  unknown  {number} ")
      continue
    }

    expect text.contains("{name}\r\nBorn:        unknown\r\nDied:        1901-07-14\r\n")
    expect text.contains("Plot:        {number}\r\n") and is_plain_text(text)
  }
}

// Texts that could be taken for another part of a query.
type Tricky = any(Label) | date(When) | number(PlotNumber) | initial(Word)

fn label_of(parts: [Tricky], last: Str) -> Label {
  texts = parts.first_items(3).map(part => match part {
    :any(text) => copy text.first_bytes(60)
    :date(date) => copy date.written
    :number(number) => "0{number}"
    :initial(word) => copy word.name[..1]
  })

  Label.of((texts + [copy last]).join(" ")) else panic("that's a label")
}

test "a candidate is found again by their name and any date or plot in their row" (
  name_parts: List<Tricky>,
  grave_parts: List<Tricky>,
  deed_parts: List<Tricky>,
  born: When,
  died: When,
  buried: When,
) {
  name = label_of(name_parts, "Lee")
  grave = label_of(grave_parts, "7")
  deed = label_of(deed_parts, "1980-03")
  interment = records.Interment { plot: grave, date: buried.date() }
  person = Person {
    name,
    born: born.date(),
    died: died.date(),
    dead: none,
    interment,
    deeds: [deed],
  }

  plots = [Plot { number: grave, location: none }, Plot { number: deed, location: none }]
  all = Records { cemetery: "Elm Hill", plots, people: [person] }
  cemetery = fixtures.published(all, time.Date { year: 9999, month: 12, day: 31 })

  record = answer(cemetery, "Lee")
  for date in [born, died, buried] { expect answer(cemetery, "{name} {date.written}") == record }
  for plot in [grave, deed] {
    expect answer(cemetery, "{name} {plot}") == record
    expect answer(cemetery, "{name} {died.written} {plot}") == record
  }
}

fn is_plain_text(text: Str) -> Bool {
  text.ends_with("\r\n") and not text.replace("\r\n", "").chars.any(c => c.is_unsafe_to_print())
}

test "any line gets plain text" (entries: List<Entry>, bytes: List<u8>, text: Text) {
  cemetery = directory_of(entries)
  expect is_plain_text(answer(cemetery, bytes)) and is_plain_text(answer(cemetery, text))
}

test "near matches are put off just when the answer needs them" (entries: List<Entry>, term: Term) {
  cemetery = directory_of(entries)
  for query in [term.typed(), "{term.typed()}?", "lee {term.typed()}", "A-1?", "?"] {
    whole = answer(cemetery, query)
    needs_near = whole.contains("% No match") or whole.contains("% Matches and near")
    expect answer_without_near(cemetery, query) == if needs_near { none } else { some(whole) }
  }
}
