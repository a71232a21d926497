// Counts a plot's free places.
part of directory

// Takes the number of a plot, and how many places it has in all.
pub fn Directory.free_places(self, number: Str, places: Places) -> Size {
  claim result == max(places - @taken_at(spelling.plot_key(number)), 0)
  claim 0 <= result <= places

  // A family is never offered the place of someone who is shown as buried there.
  claim if result > 0 {
    result + @all_buried_at(spelling.plot_key(number)).size <= places
  }

  key = spelling.plot_key(number)
  proof positions_select(@people, @by_grave.with_key(key), person => is_buried_at(person, key))
  taken = @by_grave.with_key(key).size + (@unlisted_by_grave.get(key) else 0)

  // Old graves often hold more than they were meant to.
  max(places - taken, 0)
}

fn count_each(keys: [Text]) -> Map<Text, Int> {
  claim every key: Text { (result.get(key) else 0) == keys.count_of(key) }
  claim every _, count in result { count >= 0 }

  var counts = Map<Text, Int>()
  for key in keys { counts.increment(key) }
  counts
}

// What follows says which places are taken.

pub spec fn Directory.taken_at(self, key: Text) -> Int {
  @all_buried_at(key).size + @unlisted_at(key)
}

spec fn Directory.unlisted_at(self, key: Text) -> Int { @unlisted_by_grave.get(key) else 0 }

spec fn takes_place(person: Person, key: Text, today: time.Date) -> Bool {
  is_buried_at(person, key) and (person.deeds.size == 0 or rule.is_recorded_dead(person, today))
}

// Each interment in the file takes a place, unless it's a deed holder's who is treated as living.
pub proof fn interments_take_places(all: Records, today: time.Date, key: Text) {
  require records.has_places(all.plots, key)

  spec public = privacy.publish(all, today)
  claim if Directory.new(public) returns cemetery {
    cemetery.taken_at(key) == all.people.count(person => takes_place(person, key, today))
  }

  listed_and_unlisted_add_up(all.people, all.plots, today, key)
}

proof fn listed_and_unlisted_add_up(people: [Person], plots: [Plot], today: time.Date, key: Text) {
  require records.has_places(plots, key)

  spec listed = people.filter(person => rule.is_recorded_dead(person, today))
  spec unlisted = people.filter_map(person => rule.unlisted_grave(person, plots, today))
  claim listed.count(person => is_buried_at(person, key)) + unlisted.count_of(key)
    == people.count(person => takes_place(person, key, today))

  if people.size > 0 {
    listed_and_unlisted_add_up(people[..people.size - 1], plots, today, key)
  }
}
