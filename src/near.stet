// Finds the people whom a search would find with a few differences.
part of directory

// Lists those who match, as `search` does, and then those who are near, by fewest differences.
pub fn Directory.search_near(self, readings: [Reading]) -> Listing {
  claim result.is_of(@all_matching(readings) + @all_near(readings), 50)

  Matches { ascending, ranked } = @ranked_matches(readings)
  near = @near_positions(readings, ascending)
  list(@people, ranked + near, max_candidates)
}

fn Directory.near_positions(self, readings: [Reading], matching: [Size]) -> List<Size> {
  proved require are_positions_of(matching, @people, person => is_match(person, readings))
  claim every at in result { at < @people.size }
  claim result.map(at => @people[at]) == @all_near(readings)

  // Nobody is listed twice, whether as near or as both a match and near.
  claim result.all_distinct(at => at) and every at in result { not matching.has(at) }

  fewest = @fewest_differences(readings)
  fewest.people_with(1, matching)
    + fewest.people_with(2, matching)
    + fewest.people_with(3, matching)
}

// Counts by the readings that allow differences, which need a word of two or more letters.
fn Directory.fewest_differences(self, readings: [Reading]) -> Tally {
  claim result.counts.size == @people.size

  var fewest = Tally.new(@people.size, tally.too_many)
  for reading in readings {
    if spelling.of_letters(reading.words).any(word => not spelling.is_one_letter(word)) {
      fewest.keep_fewest(@differences(reading))
    }
  }

  fewest
}

fn Directory.differences(self, reading: Reading) -> Tally {
  var counted = Tally.new(@people.size, 0)
  if reading.plot is some(key) {
    counted = counted.only(index.union(@by_grave.with_key(key), @by_deed.with_key(key)))
  }

  counted = @names.count(spelling.of_letters(reading.words), @by_term, counted)
  for number in reading.words.filter(word => not spelling.is_of_letters(word)) {
    if counted.has_nobody() { break }
    fitting = @by_term.with_key(number)
    counted = match as_year(number) {
      some(year) => counted.only_or_forgiven(fitting, at => may_be_their_year(@people[at], year))
      none => counted.only(fitting)
    }
  }

  for date in reading.dates {
    if counted.has_nobody() { break }
    fitting = @fitting(Reading { dates: [date] })
    year = date.year_number()
    counted = counted.only_or_forgiven(fitting, at => may_be_their_year(@people[at], year))
  }

  counted
}

fn as_year(number: Str) -> Int? {
  if number.size == 4 { number.to_int() } else { none }
}

fn may_be_their_year(person: Person, year: Int) -> Bool {
  own = own_dates(person)
  own.all(date => date is none) or own.any(date => {
    date is some(known) and (known.year_number() - year).abs() <= 1
  })
}

// Those who don't match, and have one difference, then two, then three. It takes the counting as
// given.
pub spec fn Directory.all_near(self, readings: [Reading]) -> [Person] {
  fewest = @fewest_differences(readings)
  @near_by(readings, fewest, 1) + @near_by(readings, fewest, 2) + @near_by(readings, fewest, 3)
}

spec fn Directory.near_by(self, readings: [Reading], fewest: Tally, count: Int) -> [Person] {
  range_list(0, @people.size)
    .filter(at => fewest.counts.get(at) == count and not is_match(@people[at], readings))
    .map(at => @people[at])
}
