// What visitors may know, arranged for looking things up.
part near, places

import time
import ./dates { PartialDate }
import ./index { Index }
import ./names { Names }
import ./privacy { PublicRecords }
import ./privacy_rule as rule
import ./search { Reading }
import ./records { Label, Person, Places, Plot, Records, is_buried_at }
import ./spelling
import ./tally { Tally }

const max_candidates = 50

// The most interments that one plot's answer lists, and likewise its deed holders.
const max_in_plot = 200

// An item in an index is a position in `people`.
pub type Directory {
  pub readonly cemetery: Label,
  pub readonly longest_plot_size: Size,  // of any plot's number, by `spelling.unfolded_size`
  plots: Map<Text, Plot>,                // by plot key
  people: List<Person>,
  by_grave: Index,
  by_deed: Index,
  by_term: Index,
  by_whole_name: Index,
  names: Names,
  unlisted_by_grave: Map<Text, Int>,  // the places that are taken by those who aren't in `people`
}
  claim every key, plot in @plots { spelling.plot_key(plot.number) == key }
  claim @people.sorted(comes_before)
  claim is_index_of(@by_grave, @people, is_buried_at)
  claim is_index_of(@by_deed, @people, holds_deed_to)
  claim is_index_of(@by_term, @people, has_term)
  claim is_index_of(@by_whole_name, @people, has_whole_name)
  claim every _, count in @unlisted_by_grave { count >= 0 }

spec fn is_index_of(lookup: Index, people: [Person], has_key: fn(Person, Text) -> Bool) -> Bool {
  lookup.size == people.size and every at, person in people {
    every key: Text { lookup.with_key(key).has(at) == has_key(person, key) }
  }
}

// The first few of the people that were found, and how many were found in all.
pub data Listing { shown: List<Person>, total: Size }

// The listing counts all of these people, and shows the first of them, up to the limit.
pub spec fn Listing.is_of(self, found: [Person], limit: Int) -> Bool {
  @total == found.size and @shown == found[..min(found.size, max(limit, 0))]
}

pub fn Directory.new(public: PublicRecords) -> Directory {
  claim result.cemetery == public.cemetery
  claim is_permutation(result.people, public.people)
  claim every person in public.people { result.lists(person) }

  // People of one year, or of none, stay in the file's order.
  claim keeps_ties(result.people, public.people, comes_before)

  // Every plot can be found by its number.
  claim every plot in public.plots { result.plots.has(spelling.plot_key(plot.number)) }
  claim every _, plot in result.plots { public.plots.has(plot) }

  claim every key: Text {
    result.unlisted_at(key) == public.unlisted_graves.count_of(key)
  }

  people = public.people.sorted_by(person => listing_order(person))
  var by_grave = Index.new()
  var by_deed = Index.new()
  var by_term = Index.new()
  var by_whole_name = Index.new()
  var names = Names.new()
  for next, person in people {
    invariant is_index_of(by_grave, people[..next], is_buried_at)
    invariant is_index_of(by_deed, people[..next], holds_deed_to)
    invariant is_index_of(by_term, people[..next], has_term)
    invariant is_index_of(by_whole_name, people[..next], has_whole_name)

    words = spelling.words(person.name)
    by_grave.add(grave_keys(person))
    by_deed.add(deed_keys(person))
    by_term.add(search_terms(person))
    by_whole_name.add([whole_name_key(words)])
    names.add(words)
  }

  names.learn_words(by_term)
  plots = Map.of(public.plots, plot => (spelling.plot_key(plot.number), plot))
  Directory {
    cemetery: public.cemetery,
    longest_plot_size: public.plots.map(plot => spelling.unfolded_size(plot.number)).max() else 0,
    plots,
    people,
    by_grave,
    by_deed,
    by_term,
    by_whole_name,
    names,
    unlisted_by_grave: count_each(public.unlisted_graves),
  }
}

// People are listed by year of death, or else of burial, and those with neither come last.
fn listing_order(person: Person) -> Int {
  date = person.died else person.interment?.date else return Int.max_value()
  date.year_number()
}

spec fn comes_before(a: Person, b: Person) -> Bool {
  year = listed_year(a) else return false
  other = listed_year(b) else return true
  year < other
}

spec fn listed_year(person: Person) -> Int? {
  if person.died is some(death) { return death.parts().0 }
  if person.interment?.date is some(burial) { burial.parts().0 } else { none }
}

fn grave_keys(person: Person) -> List<Text> {
  if person.interment is some(interment) { [spelling.plot_key(interment.plot)] } else { [] }
}

fn deed_keys(person: Person) -> List<Text> { person.deeds.map(number => spelling.plot_key(number)) }

// A person is found by each word of their name, its initials, and the year of each of their dates.
fn search_terms(person: Person) -> List<Text> {
  claim every term: Text { result.has(term) == has_term(person, term) }

  words = spelling.words(person.name)
  words
    + words.flat_map(word => spelling.initials(word))
    + own_dates(person).filter_map(date => date.map(known => "{known.year_number()}"))
}

fn own_dates(person: Person) -> [PartialDate?; 3] {
  [person.born, person.died, person.interment?.date]
}

fn whole_name_key(words: [Text]) -> Text {
  words.filter(word => not spelling.is_number(word)).sorted().join(" ")
}

expect whole_name_key(["lee", "ann", "1900"]) == whole_name_key(["ann", "lee"])
expect whole_name_key(["ann", "lee"]) != whole_name_key(["annlee"])

pub fn Directory.plot(self, number: Str) -> read Plot? {
  claim result == @plots.get(spelling.plot_key(number))
  claim if result is some(plot) { spelling.plot_key(plot.number) == spelling.plot_key(number) }

  @plot_by_words(spelling.words(number))
}

// Is like `plot`, for a caller that already has the number's words, which are slow to find.
pub fn Directory.plot_by_words(self, words: [Text]) -> read Plot? {
  @plots.get(spelling.plot_key_of(words))
}

pub fn Directory.buried_in(self, plot: Plot) -> Listing {
  claim result.is_of(@all_buried_at(spelling.plot_key(plot.number)), 200)

  key = spelling.plot_key(plot.number)
  proof positions_select(@people, @by_grave.with_key(key), person => is_buried_at(person, key))
  list(@people, @by_grave.with_key(key), max_in_plot)
}

pub fn Directory.holders_of(self, plot: Plot) -> Listing {
  claim result.is_of(@all_holders_of(spelling.plot_key(plot.number)), 200)

  key = spelling.plot_key(plot.number)
  proof positions_select(@people, @by_deed.with_key(key), person => holds_deed_to(person, key))
  list(@people, @by_deed.with_key(key), max_in_plot)
}

pub fn Directory.has_name(self, name: Str) -> Bool {
  not @by_whole_name.with_key(whole_name_key(spelling.words(name))).is_empty()
}

pub fn Directory.readings(self, query: Str) -> List<Reading> {
  claim any reading in result {
    reading.words == spelling.words(query) and reading.dates.size == 0 and reading.plot is none
  }

  search.readings(query, @plots)
}

// Finds the people whom any of these readings finds.
pub fn Directory.search(self, readings: [Reading]) -> Listing {
  claim result.is_of(@all_matching(readings), 50)

  // Nobody is listed more often than the file has them.
  claim every person in result.shown { result.shown.count_of(person) <= @people.count_of(person) }
  claim result.total == @people.count(person => is_match(person, readings))
  claim result.shown.size == min(result.total, 50)
  claim every person in result.shown { @people.has(person) and is_match(person, readings) }
  claim if result.shown.size == result.total {
    every person in @people {
      if is_match(person, readings) { result.shown.has(person) }
    }
  }

  (found, exact) = @matches(readings)

  // Exact names come first. Someone who is plain John Smith has no fuller name to ask for, so he
  // mustn't be crowded out by those who do.
  ranked = move_to_front(found, exact)
  proof exact_names_come_first(self, readings, found, exact)

  list(@people, ranked, max_candidates)
}

// Returns the positions of everyone who matches, and of those who match by their exact name.
fn Directory.matches(self, readings: [Reading]) -> (List<Size>, List<Size>) {
  claim are_positions_of(result.0, @people, person => is_match(person, readings))
  claim are_positions_of(result.1, @people, person => is_exact(person, readings))

  var found = List<Size>(), exact = List<Size>()
  for next, reading in readings {
    invariant are_positions_of(found, @people, person => is_match(person, readings[..next]))
    invariant are_positions_of(exact, @people, person => is_exact(person, readings[..next]))

    fitting = @fitting(reading)
    named = @by_whole_name.with_key(whole_name_key(reading.words))
    found = index.union(found, fitting)
    exact = index.union(exact, index.intersection(fitting, named))
  }

  (found, exact)
}

fn Directory.fitting(self, reading: Reading) -> List<Size> {
  // The index gives the answer that a scan of everyone would.
  claim are_positions_of(result, @people, person => fits(person, reading))

  terms = required_terms(reading)
  var found = match reading.plot {
    none => @by_term.with_all(terms)
    some(key) => index.union(
      @by_term.with_all(terms, among: @by_grave.with_key(key)),
      @by_term.with_all(terms, among: @by_deed.with_key(key)),
    )
  }

  for next, date in reading.dates {
    invariant are_positions_of(found, @people, person => {
      terms.size > 0
        and fits_plot(person, reading.plot)
        and (every term in terms { has_term(person, term) })
        and every done in reading.dates[..next] { fits_date(person, done) }
    })

    found = @fitting_date(found, date)
  }

  found
}

// A date's numbers may also be words of a name, as in "Unknown 1980-03". Trying that here, for each
// date, saves a reading for each combination of them.
fn Directory.fitting_date(self, found: [Size], date: PartialDate) -> List<Size> {
  proved require index.is_ascending(found), every at in found { at < @people.size }
  claim index.is_ascending(result)
  claim every at: Size {
    result.has(at) == (found.has(at) and fits_date(@people[at], date))
  }

  as_words = @by_term.with_all(date.numbers(), among: found)
  found.filter(
    at => index.is_among(at, as_words)
      or own_dates(@people[at]).any(own => { own is some(known) and known.agrees_with(date) })
  )
}

// Whoever fits a date has its year, so the index needn't hold months or days.
fn required_terms(reading: Reading) -> List<Text> {
  reading.words + reading.dates.map(date => "{date.year_number()}")
}

// Returns how many people a search looks at. For each reading, that's those who have its rarest
// term, or its plot's people if they're fewer, once for each of its dates.
pub fn Directory.search_cost(self, readings: [Reading]) -> Int {
  readings.sum(reading => {
    var people = required_terms(reading).map(term => @by_term.with_key(term).size).min() else 0
    if reading.plot is some(key) {
      people = min(people, @by_grave.with_key(key).size + @by_deed.with_key(key).size)
    }

    people * max(reading.dates.size, 1)
  })
}

fn move_to_front(found: [Size], favored: [Size]) -> List<Size> {
  proved require index.is_ascending(found), index.is_ascending(favored)
  claim result == found.filter(at => favored.has(at)) + found.filter(at => not favored.has(at))
  claim result.size == found.size
  claim every at: Size { result.has(at) == found.has(at) }

  var front = List<Size>(), back = List<Size>(), passed = 0
  for next, at in found {
    invariant 0 <= passed <= favored.size
    invariant front == found[..next].filter(done => favored.has(done))
    invariant back == found[..next].filter(done => not favored.has(done))

    while passed < favored.size and favored[passed] < at {
      invariant 0 <= passed <= favored.size and if passed > 0 { favored[passed - 1] < at }

      passed += 1
    }

    if favored.get(passed) == at { front.push(at) } else { back.push(at) }
  }

  front + back
}

fn list(people: [Person], found: [Size], limit: Size) -> Listing {
  claim result.total == found.size and result.shown.size == min(found.size, limit)
  claim every place, person in result.shown { person == people[found[place]] }

  Listing { shown: found.first_items(limit).map(at => people[at]), total: found.size }
}

// What follows says who should be found, by looking at everyone and using no index.

pub spec fn Directory.all_buried_at(self, key: Text) -> [Person] {
  @people.filter(person => is_buried_at(person, key))
}

pub spec fn Directory.all_holders_of(self, key: Text) -> [Person] {
  @people.filter(person => holds_deed_to(person, key))
}

pub spec fn Directory.all_matching(self, readings: [Reading]) -> [Person] {
  // Nobody is missed by a reading that has their name, and no date or plot but their own.
  claim every person in @people {
    if any reading in readings { describes(reading, person) } { result.has(person) }
  }

  prove every person in @people {
    every reading in readings {
      if describes(reading, person) { fits(person, reading) }
    }
  }

  prove every person in @people {
    if any reading in readings { describes(reading, person) } { is_match(person, readings) }
  }

  @people.filter(person => is_match(person, readings) and is_exact(person, readings))
    + @people.filter(person => is_match(person, readings) and not is_exact(person, readings))
}

pub spec fn Directory.lists(self, person: Person) -> Bool { @people.has(person) }

pub spec fn describes(reading: Reading, person: Person) -> Bool {
  reading.words.size > 0
    and reading.words == spelling.words(person.name)
    and (every date in reading.dates {
      person.born == date or person.died == date or person.interment?.date == date
    })
    and fits_plot(person, reading.plot)
}

spec fn is_match(person: Person, readings: [Reading]) -> Bool {
  opaque
  any reading in readings { fits(person, reading) }
}

spec fn is_exact(person: Person, readings: [Reading]) -> Bool {
  opaque
  any reading in readings {
    fits(person, reading) and has_whole_name(person, whole_name_key(reading.words))
  }
}

spec fn fits(person: Person, reading: Reading) -> Bool {
  opaque
  reading.words.size + reading.dates.size > 0
    and (every word in reading.words { has_term(person, word) })
    and (every date in reading.dates { fits_date(person, date) })
    and fits_plot(person, reading.plot)
}

spec fn fits_plot(person: Person, plot: Text?) -> Bool {
  key = plot else return true
  is_buried_at(person, key) or holds_deed_to(person, key)
}

spec fn fits_date(person: Person, date: PartialDate) -> Bool {
  (person.born is some(birth) and dates.agree(birth, date))
    or (person.died is some(death) and dates.agree(death, date))
    or (person.interment?.date is some(burial) and dates.agree(burial, date))
    or every number in date.numbers() { has_term(person, number) }
}

spec fn holds_deed_to(person: Person, key: Text) -> Bool {
  any number in person.deeds { spelling.plot_key(number) == key }
}

spec fn has_term(person: Person, term: Text) -> Bool {
  opaque
  words = spelling.words(person.name)
  words.has(term)
    or (any word in words { spelling.initials(word).has(term) })
    or is_year_of(person.born, term)
    or is_year_of(person.died, term)
    or is_year_of(person.interment?.date, term)
}

spec fn is_year_of(date: PartialDate?, term: Text) -> Bool {
  date is some(known) and term == signed_decimal(known.parts().0)
}

spec fn has_whole_name(person: Person, key: Text) -> Bool {
  whole_name_key(spelling.words(person.name)) == key
}

spec fn are_positions_of(found: [Size], people: [Person], passes: fn(Person) -> Bool) -> Bool {
  index.is_ascending(found)
    and (every at in found { at < people.size })
    and (every at, person in people { found.has(at) == passes(person) })
}

// Looking up the ascending positions of those who pass a test is the same as filtering by it.
proof fn positions_select(people: [Person], found: [Size], passes: fn(Person) -> Bool) {
  require index.is_ascending(found), every at in found { at < people.size }
  require every at, person in people { found.has(at) == passes(person) }
  claim found.map(at => people[at]) == people.filter(passes)

  if people.size > 0 {
    last = people.size - 1
    rest = if found.last() == last { found[..found.size - 1] } else { found }
    positions_select(people[..last], rest, passes)
  }
}

proof fn exact_names_come_first(
  cemetery: Directory,
  readings: [Reading],
  found: [Size],
  exact: [Size],
) {
  require are_positions_of(found, cemetery.people, person => is_match(person, readings))
  require are_positions_of(exact, cemetery.people, person => is_exact(person, readings))

  spec front = found.filter(at => exact.has(at))
  spec back = found.filter(at => not exact.has(at))
  claim (front + back).map(at => cemetery.people[at]) == cemetery.all_matching(readings)

  positions_select(
    cemetery.people,
    front,
    person => is_match(person, readings) and is_exact(person, readings),
  )
  positions_select(
    cemetery.people,
    back,
    person => is_match(person, readings) and not is_exact(person, readings),
  )
}
