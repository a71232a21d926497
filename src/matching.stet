// Finds the people who match a search, and ranks them.
part of directory

const max_candidates = 50

pub fn Directory.readings(self, query: Str) -> List<Reading> {
  claim any reading in result {
    reading.words == spelling.words(query) and reading.dates.size == 0 and reading.plot is none
  }

  search.readings(query, @plots)
}

// Finds the people whom any of these readings finds.
pub fn Directory.search(self, readings: [Reading]) -> Listing {
  claim result.is_of(@all_matching(readings), 50)

  list(@people, @ranked_matches(readings).ranked, max_candidates)
}

// The positions of everyone who matches, in two orders.
type Matches { ascending: List<Size>, ranked: List<Size> }

fn Directory.ranked_matches(self, readings: [Reading]) -> Matches {
  claim are_positions_of(result.ascending, @people, person => is_match(person, readings))
  claim every at in result.ranked { at < @people.size }
  claim result.ranked.map(at => @people[at]) == @all_matching(readings)

  (found, exact) = @matches(readings)

  // Exact names come first. Someone who is plain John Smith has no fuller name to ask for, so he
  // mustn't be crowded out by those who do.
  ranked = move_to_front(found, exact)
  proof exact_names_come_first(self, readings, found, exact)

  Matches { ascending: found, ranked }
}

// Returns the positions of everyone who matches, and of those who match by their exact name.
fn Directory.matches(self, readings: [Reading]) -> (List<Size>, List<Size>) {
  claim are_positions_of(result.0, @people, person => is_match(person, readings))
  claim are_positions_of(result.1, @people, person => is_exact(person, readings))

  var found = List<Size>(), exact = List<Size>()
  for next, reading in readings {
    invariant are_positions_of(found, @people, person => is_match(person, readings[..next]))
    invariant are_positions_of(exact, @people, person => is_exact(person, readings[..next]))

    fitting = @fitting(reading)
    named = @by_whole_name.with_key(whole_name_key(reading.words))
    found = index.union(found, fitting)
    exact = index.union(exact, index.intersection(fitting, named))
  }

  (found, exact)
}

fn Directory.fitting(self, reading: Reading) -> List<Size> {
  // The index gives the answer that a scan of everyone would.
  claim are_positions_of(result, @people, person => fits(person, reading))

  terms = required_terms(reading)
  var found = match reading.plot {
    none => @by_term.with_all(terms)
    some(key) => index.union(
      @by_term.with_all(terms, among: @by_grave.with_key(key)),
      @by_term.with_all(terms, among: @by_deed.with_key(key)),
    )
  }

  for next, date in reading.dates {
    invariant are_positions_of(found, @people, person => {
      terms.size > 0
        and fits_plot(person, reading.plot)
        and (every term in terms { has_term(person, term) })
        and every done in reading.dates[..next] { fits_date(person, done) }
    })

    found = @fitting_date(found, date)
  }

  found
}

// A date's numbers may also be words of a name, as in "Unknown 1980-03". Trying that here, for each
// date, saves a reading for each combination of them.
fn Directory.fitting_date(self, found: [Size], date: PartialDate) -> List<Size> {
  proved require index.is_ascending(found), every at in found { at < @people.size }
  claim index.is_ascending(result)
  claim every at: Size {
    result.has(at) == (found.has(at) and fits_date(@people[at], date))
  }

  as_words = @by_term.with_all(date.numbers(), among: found)
  found.filter(
    at => index.is_among(at, as_words)
      or own_dates(@people[at]).any(own => { own is some(known) and known.agrees_with(date) })
  )
}

// Whoever fits a date has its year, so the index needn't hold months or days.
fn required_terms(reading: Reading) -> List<Text> {
  reading.words + reading.dates.map(date => "{date.year_number()}")
}

// Returns how many people a search looks at. For each reading, that's those who have its rarest
// term, or its plot's people if they're fewer, once for each of its dates.
pub fn Directory.search_cost(self, readings: [Reading]) -> Int {
  readings.sum(reading => {
    var people = required_terms(reading).map(term => @by_term.with_key(term).size).min() else 0
    if reading.plot is some(key) {
      people = min(people, @by_grave.with_key(key).size + @by_deed.with_key(key).size)
    }

    people * max(reading.dates.size, 1)
  })
}

fn move_to_front(found: [Size], favored: [Size]) -> List<Size> {
  proved require index.is_ascending(found), index.is_ascending(favored)
  claim result == found.filter(at => favored.has(at)) + found.filter(at => not favored.has(at))
  claim result.size == found.size
  claim every at: Size { result.has(at) == found.has(at) }

  var front = List<Size>(), back = List<Size>(), passed = 0
  for next, at in found {
    invariant 0 <= passed <= favored.size
    invariant front == found[..next].filter(done => favored.has(done))
    invariant back == found[..next].filter(done => not favored.has(done))

    while passed < favored.size and favored[passed] < at {
      invariant 0 <= passed <= favored.size and if passed > 0 { favored[passed - 1] < at }

      passed += 1
    }

    if favored.get(passed) == at { front.push(at) } else { back.push(at) }
  }

  front + back
}

// What follows says who should match, by looking at everyone and using no index.

pub spec fn Directory.all_matching(self, readings: [Reading]) -> [Person] {
  // It has just those who match, each as often as the file has them.
  claim result.size == @people.count(person => is_match(person, readings))
  claim every person: Person {
    result.count_of(person) == if is_match(person, readings) { @people.count_of(person) } else { 0 }
  }

  // Nobody is missed by a reading that has their name, and no date or plot but their own.
  claim every person in @people {
    if any reading in readings { describes(reading, person) } { result.has(person) }
  }

  prove every person in @people {
    every reading in readings {
      if describes(reading, person) { fits(person, reading) }
    }
  }

  prove every person in @people {
    if any reading in readings { describes(reading, person) } { is_match(person, readings) }
  }

  @people.filter(person => is_match(person, readings) and is_exact(person, readings))
    + @people.filter(person => is_match(person, readings) and not is_exact(person, readings))
}

pub spec fn describes(reading: Reading, person: Person) -> Bool {
  reading.words.size > 0
    and reading.words == spelling.words(person.name)
    and (every date in reading.dates {
      person.born == date or person.died == date or person.interment?.date == date
    })
    and fits_plot(person, reading.plot)
}

spec fn is_match(person: Person, readings: [Reading]) -> Bool {
  opaque
  any reading in readings { fits(person, reading) }
}

spec fn is_exact(person: Person, readings: [Reading]) -> Bool {
  opaque
  any reading in readings {
    fits(person, reading) and has_whole_name(person, whole_name_key(reading.words))
  }
}

spec fn fits(person: Person, reading: Reading) -> Bool {
  opaque
  reading.words.size + reading.dates.size > 0
    and (every word in reading.words { has_term(person, word) })
    and (every date in reading.dates { fits_date(person, date) })
    and fits_plot(person, reading.plot)
}

spec fn fits_plot(person: Person, plot: Text?) -> Bool {
  key = plot else return true
  is_buried_at(person, key) or holds_deed_to(person, key)
}

spec fn fits_date(person: Person, date: PartialDate) -> Bool {
  (person.born is some(birth) and dates.agree(birth, date))
    or (person.died is some(death) and dates.agree(death, date))
    or (person.interment?.date is some(burial) and dates.agree(burial, date))
    or every number in date.numbers() { has_term(person, number) }
}

proof fn exact_names_come_first(
  cemetery: Directory,
  readings: [Reading],
  found: [Size],
  exact: [Size],
) {
  require are_positions_of(found, cemetery.people, person => is_match(person, readings))
  require are_positions_of(exact, cemetery.people, person => is_exact(person, readings))

  spec front = found.filter(at => exact.has(at))
  spec back = found.filter(at => not exact.has(at))
  claim (front + back).map(at => cemetery.people[at]) == cemetery.all_matching(readings)

  positions_select(
    cemetery.people,
    front,
    person => is_match(person, readings) and is_exact(person, readings),
  )
  positions_select(
    cemetery.people,
    back,
    person => is_match(person, readings) and not is_exact(person, readings),
  )
}
