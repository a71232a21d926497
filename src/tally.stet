// Counts each person's differences from a search, one part of the search at a time. It works on
// everyone at once, so that a part costs about a millisecond among a million people.
import ./index

pub const max_differences = 3

// Counting stops here.
pub const too_many = max_differences + 1

pub type Count = u8 where it <= too_many

// A person is a position in `counts`.
pub type Tally { pub readonly counts: List<Count> }

pub fn Tally.new(size: Size, count: Count) -> Tally { Tally { counts: List.filled(size, count) } }

// Returns the tally in which everyone has this many more.
pub fn Tally.plus(self, more: Count) -> Tally {
  Tally { counts: @counts.map(count => min(count + more, too_many)) }
}

// Gives each of these people `more` than they had `before`, unless they already have fewer.
pub fn Tally.allow(edit self, people: [Size], before: Tally, more: Count) {
  for at in people { @counts[at] = min(@counts[at], before.counts[at] + more) }
}

// Returns the tally in which only these people are still in the running.
pub fn Tally.only(self, people: [Size]) -> Tally {
  var next = Tally.new(@counts.size, too_many)
  next.allow(people, self, 0)
  next
}

// Is like `only`, except that others stay in the running, with one more, if they're forgiven.
pub fn Tally.only_or_forgiven(self, people: [Size], is_forgiven: fn(Size) -> Bool) -> Tally {
  var next = @only(people)
  for at, count in @counts {
    if count < max_differences and next.counts[at] == too_many and is_forgiven(at) {
      next.counts[at] = count + 1
    }
  }

  next
}

// Gives each person the lower of their two counts.
pub fn Tally.keep_fewest(edit self, other: Tally) {
  for at, count in other.counts { @counts[at] = min(@counts[at], count) }
}

pub fn Tally.has_nobody(self) -> Bool { @counts.all(count => count == too_many) }

pub fn Tally.people_with(self, wanted: Count, except: [Size]) -> List<Size> {
  proved require index.is_ascending(except)
  claim result
    == range_list(0, @counts.size).filter(at => @counts[at] == wanted and not except.has(at))
  claim index.is_ascending(result)

  var people = List<Size>()
  for at, count in @counts {
    if count == wanted and not index.is_among(at, except) { people.push(at) }
  }

  people
}
