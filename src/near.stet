// Finds the people whom a search would find with a few differences.
part of directory

// Lists those who match, as `search` does, and then those who are near, by fewest differences.
pub fn Directory.search_near(self, readings: [Reading]) -> Listing {
  (found, exact) = @matches(readings)
  fewest = @fewest_differences(readings)
  var ranked = move_to_front(found, exact)
  for count in 1..=tally.max_differences {
    ranked.extend(fewest.people_with(u8(count)).filter(at => not index.is_among(at, found)))
  }

  list(@people, ranked, max_candidates)
}

// Counts by the readings that allow differences, which need a word of two or more letters.
fn Directory.fewest_differences(self, readings: [Reading]) -> Tally {
  var fewest = Tally.new(@people.size, tally.too_many)
  for reading in readings {
    if spelling.of_letters(reading.words).any(word => not spelling.is_one_letter(word)) {
      fewest.keep_fewest(@differences(reading))
    }
  }

  fewest
}

fn Directory.differences(self, reading: Reading) -> Tally {
  var counted = Tally.new(@people.size, 0)
  if reading.plot is some(key) {
    counted = counted.only(index.union(@by_grave.with_key(key), @by_deed.with_key(key)))
  }

  counted = @names.count(spelling.of_letters(reading.words), @by_term, counted)
  for number in reading.words.filter(word => not spelling.is_of_letters(word)) {
    if counted.has_nobody() { break }
    fitting = @by_term.with_key(number)
    counted = match as_year(number) {
      some(year) => counted.only_or_forgiven(fitting, at => may_be_their_year(@people[at], year))
      none => counted.only(fitting)
    }
  }

  for date in reading.dates {
    if counted.has_nobody() { break }
    fitting = @fitting(Reading { dates: [date] })
    year = date.year_number()
    counted = counted.only_or_forgiven(fitting, at => may_be_their_year(@people[at], year))
  }

  counted
}

fn as_year(number: Str) -> Int? {
  if number.size == 4 { number.to_int() } else { none }
}

fn may_be_their_year(person: Person, year: Int) -> Bool {
  own = own_dates(person)
  own.all(date => date is none) or own.any(date => {
    date is some(known) and (known.year_number() - year).abs() <= 1
  })
}
