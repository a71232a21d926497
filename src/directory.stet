// What visitors may know, arranged for looking things up.
import ./index { Index }
import ./privacy { PublicRecords }
import ./records { Label, Person, Plot }
import ./spelling

const max_candidates = 50

// The most interments that one plot's answer lists, and likewise its deed holders.
const max_in_plot = 200

// An item in an index is a position in `people`.
pub type Directory {
  pub readonly cemetery: Label,
  plots: Map<Text, Plot>,  // by plot key
  people: List<Person>,
  by_grave: Index,
  by_deed: Index,
  by_term: Index,
  by_whole_name: Index,
}
  claim @people.sorted(comes_before)
  claim @by_term.size == @people.size
  claim every at, person in @people {
    every term: Text {
      @by_term.with_key(term).has(at) == search_terms(person).has(term)
    }
  }

// The first few of the people that were found, and how many were found in all.
pub data Listing { shown: List<Person>, total: Size }

pub fn Directory.new(public: PublicRecords) -> Directory {
  claim is_permutation(result.people, public.people)

  // People of one year, or of none, stay in the file's order.
  claim keeps_ties(result.people, public.people, comes_before)

  people = public.people.sorted_by(person => listing_order(person))
  var by_grave = Index.new()
  var by_deed = Index.new()
  var by_term = Index.new()
  var by_whole_name = Index.new()
  for next, person in people {
    invariant by_term.size == next
    invariant every at in 0..next {
      every term: Text {
        by_term.with_key(term).has(at) == search_terms(people[at]).has(term)
      }
    }

    by_grave.add(grave_keys(person))
    by_deed.add(deed_keys(person))
    by_term.add(search_terms(person))
    by_whole_name.add([whole_name_key(spelling.words(person.name))])
  }

  plots = Map.of(public.plots, plot => (spelling.plot_key(plot.number), plot))
  Directory { cemetery: public.cemetery, plots, people, by_grave, by_deed, by_term, by_whole_name }
}

// People are listed by year of death, or else of burial, and those with neither come last.
fn listing_order(person: Person) -> Int {
  date = person.died else person.interment?.date else return Int.max_value()
  date.year_number()
}

spec fn comes_before(a: Person, b: Person) -> Bool {
  year = listed_year(a) else return false
  other = listed_year(b) else return true
  year < other
}

spec fn listed_year(person: Person) -> Int? {
  if person.died is some(death) { return death.parts().0 }
  if person.interment?.date is some(burial) { burial.parts().0 } else { none }
}

fn grave_keys(person: Person) -> List<Text> {
  if person.interment is some(interment) { [spelling.plot_key(interment.plot)] } else { [] }
}

fn deed_keys(person: Person) -> List<Text> { person.deeds.map(number => spelling.plot_key(number)) }

// A person is found by each word of their name, its initial, and the year of each of their dates.
fn search_terms(person: Person) -> List<Text> {
  words = spelling.words(person.name)
  dates = [person.born, person.died, person.interment?.date]
  words
    + words.filter_map(word => spelling.initial(word))
    + dates.filter_map(date => date.map(known => "{known.year_number()}"))
}

fn whole_name_key(words: [Text]) -> Text {
  words.filter(word => not spelling.is_number(word)).sorted().join(" ")
}

pub fn Directory.plot(self, number: Str) -> read Plot? { @plots.get(spelling.plot_key(number)) }

pub fn Directory.buried_in(self, plot: Plot) -> Listing {
  list(@people, @by_grave.with_key(spelling.plot_key(plot.number)), max_in_plot)
}

pub fn Directory.holders_of(self, plot: Plot) -> Listing {
  list(@people, @by_deed.with_key(spelling.plot_key(plot.number)), max_in_plot)
}

// Finds the people who have every one of these terms, which are from `spelling.words`.
pub fn Directory.search(self, terms: [Text]) -> Listing {
  claim result.total == @people.count(person => is_match(person, terms))
  claim result.shown.size == min(result.total, 50)
  claim every person in result.shown { @people.has(person) and is_match(person, terms) }
  claim if result.shown.size == result.total {
    every person in @people {
      if is_match(person, terms) { result.shown.has(person) }
    }
  }

  found = @by_term.with_all(terms)

  // The index gives the answer that a scan of everyone would.
  prove every at, person in @people { found.has(at) == is_match(person, terms) }
  proof positions_are_counted(@people, terms, found)

  // Exact names come first. Someone who is plain John Smith has no fuller name to ask for, so he
  // mustn't be crowded out by those who do.
  exact = @by_whole_name.with_key(whole_name_key(terms))
  ranked = move_to_front(found, exact)

  list(@people, ranked, max_candidates)
}

fn move_to_front(found: [Size], favored: [Size]) -> List<Size> {
  proved require index.is_ascending(favored)
  claim result.size == found.size
  claim every at: Size { result.has(at) == found.has(at) }

  var front = List<Size>(), back = List<Size>()
  for at in found {
    if index.is_among(at, favored) { front.push(at) } else { back.push(at) }
  }

  front + back
}

// A list of just the matching people's positions is as long as the count of those people.
proof fn positions_are_counted(people: [Person], terms: [Text], found: [Size]) {
  require index.is_ascending(found), every at in found { at < people.size }
  require every at, person in people { found.has(at) == is_match(person, terms) }
  claim found.size == people.count(person => is_match(person, terms))

  if people.size > 0 {
    last = people.size - 1
    rest = if found.last() == last { found[..found.size - 1] } else { found }
    positions_are_counted(people[..last], terms, rest)
  }
}

spec fn is_match(person: Person, terms: [Text]) -> Bool {
  terms.size > 0 and every term in terms { search_terms(person).has(term) }
}

fn list(people: [Person], found: [Size], limit: Size) -> Listing {
  claim result.total == found.size and result.shown.size == min(found.size, limit)
  claim every place, person in result.shown { person == people[found[place]] }

  Listing { shown: found.first_items(limit).map(at => people[at]), total: found.size }
}
