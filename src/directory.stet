// What visitors may know, arranged for looking things up. This file builds the indexes and looks up
// plots. Its parts search for people and count free places.
part matching, near, places

import time
import ./dates { PartialDate }
import ./index { Index }
import ./names { Names }
import ./privacy { PublicRecords }
import ./privacy_rule as rule
import ./search { Reading }
import ./records { Label, Person, Places, Plot, Records, is_buried_at }
import ./spelling
import ./tally { Tally }

// The most interments that one plot's answer lists, and likewise its deed holders.
const max_in_plot = 200

// An item in an index is a position in `people`.
pub type Directory {
  pub readonly cemetery: Label,
  pub readonly longest_plot_size: Size,  // of any plot's number, by `spelling.unfolded_size`
  plots: Map<Text, Plot>,                // by plot key
  people: List<Person>,
  by_grave: Index,
  by_deed: Index,
  by_term: Index,
  by_whole_name: Index,
  names: Names,
  unlisted_by_grave: Map<Text, Int>,  // the places that are taken by those who aren't in `people`
}
  claim every key, plot in @plots { spelling.plot_key(plot.number) == key }
  claim @people.sorted(comes_before)
  claim is_index_of(@by_grave, @people, is_buried_at)
  claim is_index_of(@by_deed, @people, holds_deed_to)
  claim is_index_of(@by_term, @people, has_term)
  claim is_index_of(@by_whole_name, @people, has_whole_name)
  claim every _, count in @unlisted_by_grave { count >= 0 }

spec fn is_index_of(lookup: Index, people: [Person], has_key: fn(Person, Text) -> Bool) -> Bool {
  lookup.size == people.size and every at, person in people {
    every key: Text { lookup.with_key(key).has(at) == has_key(person, key) }
  }
}

// The first few of the people that were found, and how many were found in all.
pub data Listing { shown: List<Person>, total: Size }

// The listing counts all of these people, and shows the first of them, up to the limit.
pub spec fn Listing.is_of(self, found: [Person], limit: Int) -> Bool {
  @total == found.size and @shown == found[..min(found.size, max(limit, 0))]
}

pub fn Directory.new(public: PublicRecords) -> Directory {
  claim result.cemetery == public.cemetery
  claim is_permutation(result.people, public.people)
  claim every person in public.people { result.lists(person) }

  // People of one year, or of none, stay in the file's order.
  claim keeps_ties(result.people, public.people, comes_before)

  // Every plot can be found by its number.
  claim every plot in public.plots { result.plots.has(spelling.plot_key(plot.number)) }
  claim every _, plot in result.plots { public.plots.has(plot) }

  claim every key: Text {
    result.unlisted_at(key) == public.unlisted_graves.count_of(key)
  }

  people = public.people.sorted_by(person => listing_order(person))
  var by_grave = Index.new()
  var by_deed = Index.new()
  var by_term = Index.new()
  var by_whole_name = Index.new()
  var names = Names.new()
  for next, person in people {
    invariant is_index_of(by_grave, people[..next], is_buried_at)
    invariant is_index_of(by_deed, people[..next], holds_deed_to)
    invariant is_index_of(by_term, people[..next], has_term)
    invariant is_index_of(by_whole_name, people[..next], has_whole_name)

    words = spelling.words(person.name)
    by_grave.add(grave_keys(person))
    by_deed.add(deed_keys(person))
    by_term.add(search_terms(person))
    by_whole_name.add([whole_name_key(words)])
    names.add(words)
  }

  names.learn_words(by_term)
  plots = Map.of(public.plots, plot => (spelling.plot_key(plot.number), plot))
  Directory {
    cemetery: public.cemetery,
    longest_plot_size: public.plots.map(plot => spelling.unfolded_size(plot.number)).max() else 0,
    plots,
    people,
    by_grave,
    by_deed,
    by_term,
    by_whole_name,
    names,
    unlisted_by_grave: count_each(public.unlisted_graves),
  }
}

// People are listed by year of death, or else of burial, and those with neither come last.
fn listing_order(person: Person) -> Int {
  date = person.died else person.interment?.date else return Int.max_value()
  date.year_number()
}

spec fn comes_before(a: Person, b: Person) -> Bool {
  year = listed_year(a) else return false
  other = listed_year(b) else return true
  year < other
}

spec fn listed_year(person: Person) -> Int? {
  if person.died is some(death) { return death.parts().0 }
  if person.interment?.date is some(burial) { burial.parts().0 } else { none }
}

fn grave_keys(person: Person) -> List<Text> {
  if person.interment is some(interment) { [spelling.plot_key(interment.plot)] } else { [] }
}

fn deed_keys(person: Person) -> List<Text> { person.deeds.map(number => spelling.plot_key(number)) }

// A person is found by each word of their name, its initials, and the year of each of their dates.
fn search_terms(person: Person) -> List<Text> {
  claim every term: Text { result.has(term) == has_term(person, term) }

  words = spelling.words(person.name)
  words
    + words.flat_map(word => spelling.initials(word))
    + own_dates(person).filter_map(date => date.map(known => "{known.year_number()}"))
}

fn own_dates(person: Person) -> [PartialDate?; 3] {
  [person.born, person.died, person.interment?.date]
}

fn whole_name_key(words: [Text]) -> Text {
  words.filter(word => not spelling.is_number(word)).sorted().join(" ")
}

expect whole_name_key(["lee", "ann", "1900"]) == whole_name_key(["ann", "lee"])
expect whole_name_key(["ann", "lee"]) != whole_name_key(["annlee"])

pub fn Directory.plot(self, number: Str) -> read Plot? {
  claim result == @plots.get(spelling.plot_key(number))
  claim if result is some(plot) { spelling.plot_key(plot.number) == spelling.plot_key(number) }

  @plot_by_words(spelling.words(number))
}

// Is like `plot`, for a caller that already has the number's words, which are slow to find.
pub fn Directory.plot_by_words(self, words: [Text]) -> read Plot? {
  @plots.get(spelling.plot_key_of(words))
}

pub fn Directory.buried_in(self, plot: Plot) -> Listing {
  claim result.is_of(@all_buried_at(spelling.plot_key(plot.number)), 200)

  key = spelling.plot_key(plot.number)
  proof positions_select(@people, @by_grave.with_key(key), person => is_buried_at(person, key))
  list(@people, @by_grave.with_key(key), max_in_plot)
}

pub fn Directory.holders_of(self, plot: Plot) -> Listing {
  claim result.is_of(@all_holders_of(spelling.plot_key(plot.number)), 200)

  key = spelling.plot_key(plot.number)
  proof positions_select(@people, @by_deed.with_key(key), person => holds_deed_to(person, key))
  list(@people, @by_deed.with_key(key), max_in_plot)
}

pub fn Directory.has_name(self, name: Str) -> Bool {
  not @by_whole_name.with_key(whole_name_key(spelling.words(name))).is_empty()
}

fn list(people: [Person], found: [Size], limit: Size) -> Listing {
  claim result.total == found.size and result.shown.size == min(found.size, limit)
  claim every place, person in result.shown { person == people[found[place]] }

  Listing { shown: found.first_items(limit).map(at => people[at]), total: found.size }
}

// What follows says whom the indexes should find, by looking at everyone.

pub spec fn Directory.all_buried_at(self, key: Text) -> [Person] {
  @people.filter(person => is_buried_at(person, key))
}

pub spec fn Directory.all_holders_of(self, key: Text) -> [Person] {
  @people.filter(person => holds_deed_to(person, key))
}

pub spec fn Directory.lists(self, person: Person) -> Bool { @people.has(person) }

spec fn holds_deed_to(person: Person, key: Text) -> Bool {
  any number in person.deeds { spelling.plot_key(number) == key }
}

spec fn has_term(person: Person, term: Text) -> Bool {
  opaque
  words = spelling.words(person.name)
  words.has(term)
    or (any word in words { spelling.initials(word).has(term) })
    or is_year_of(person.born, term)
    or is_year_of(person.died, term)
    or is_year_of(person.interment?.date, term)
}

spec fn is_year_of(date: PartialDate?, term: Text) -> Bool {
  date is some(known) and term == signed_decimal(known.parts().0)
}

spec fn has_whole_name(person: Person, key: Text) -> Bool {
  whole_name_key(spelling.words(person.name)) == key
}

spec fn are_positions_of(found: [Size], people: [Person], passes: fn(Person) -> Bool) -> Bool {
  index.is_ascending(found)
    and (every at in found { at < people.size })
    and (every at, person in people { found.has(at) == passes(person) })
}

// Looking up the ascending positions of those who pass a test is the same as filtering by it.
proof fn positions_select(people: [Person], found: [Size], passes: fn(Person) -> Bool) {
  require are_positions_of(found, people, passes)
  claim found.map(at => people[at]) == people.filter(passes)

  if people.size > 0 {
    last = people.size - 1
    rest = if found.last() == last { found[..found.size - 1] } else { found }
    positions_select(people[..last], rest, passes)
  }
}
