// What holds all the way from the cemetery's file to an answer: the living leave no trace, and the
// dead are found. These are proofs, so none of this runs.
part of reply

import time
import ./privacy
import ./privacy_rule as rule
import ./records { Records }

// Removing someone who is treated as living from the file changes no byte of the answer to any
// query. That includes someone whose record of death is in doubt. The one exception is someone who
// holds no deed, and whose interment takes one of a plot's places.
pub proof fn the_living_leave_no_trace(
  with_them: Records,
  without: Records,
  at: Size,
  today: time.Date,
  line: [u8],
) {
  require at < with_them.people.size, not rule.is_recorded_dead(with_them.people[at], today)
  require with_them.people[at].deeds.size > 0
    or not records.is_in_plot_with_places(with_them.people[at], with_them.plots)
  require without.people == with_them.people[..at] + with_them.people[at + 1..]
  require without.cemetery == with_them.cemetery, without.plots == with_them.plots

  claim if privacy.publish(with_them, today) returns one
      and privacy.publish(without, today) returns other {
    answer(Directory.new(one), line) == answer(Directory.new(other), line)
  }

  // The same people and places are published, and an answer is made from nothing else.
  prove with_them.people.filter_map(person => rule.unlisted_grave(person, without.plots, today))
    == without.people.filter_map(person => rule.unlisted_grave(person, without.plots, today))
  prove with_them.people.filter(person => rule.is_recorded_dead(person, today))
    == without.people.filter(person => rule.is_recorded_dead(person, today))
}

// Of that exception, an answer shows only the place that they take. It's the same if they're
// swapped for anyone else who is treated as living and takes a place in that plot.
pub proof fn only_their_place_shows(
  all: Records,
  swapped: Records,
  at: Size,
  other: Person,
  today: time.Date,
  line: [u8],
) {
  require at < all.people.size, rule.unlisted_grave(other, all.plots, today) is not none
  require rule.unlisted_grave(all.people[at], all.plots, today)
    == rule.unlisted_grave(other, all.plots, today)
  require swapped.people == all.people[..at] + [other] + all.people[at + 1..]
  require swapped.cemetery == all.cemetery, swapped.plots == all.plots

  claim if privacy.publish(all, today) returns before
      and privacy.publish(swapped, today) returns after {
    answer(Directory.new(before), line) == answer(Directory.new(after), line)
  }

  prove all.people == all.people[..at] + [all.people[at]] + all.people[at + 1..]
  prove all.people.filter(person => rule.is_recorded_dead(person, today))
    == swapped.people.filter(person => rule.is_recorded_dead(person, today))
}

// Someone who is recorded as dead is found by their own name, their grave and each of their deeds.
pub proof fn the_dead_are_found(all: Records, person: Person, today: time.Date) {
  require all.people.has(person), rule.is_recorded_dead(person, today)
  require spelling.words(person.name).size > 0  // as records.parse ensures

  spec public = privacy.publish(all, today)
  claim if Directory.new(public) returns cemetery
      and cemetery.readings(person.name) returns readings {
    cemetery.all_matching(readings).has(person)
  }

  claim if Directory.new(public) returns cemetery and person.interment is some(interment) {
    cemetery.all_buried_at(spelling.plot_key(interment.plot)).has(person)
  }

  claim if Directory.new(public) returns cemetery {
    every number in person.deeds {
      cemetery.all_holders_of(spelling.plot_key(number)).has(person)
    }
  }

  prove public.people.has(person)
  prove if Directory.new(public) returns cemetery { cemetery.lists(person) }
  prove if Directory.new(public) returns cemetery
      and cemetery.readings(person.name) returns readings {
    any reading in readings { directory.describes(reading, person) }
  }
}

// They're also found by any reading that has their name, and no date or plot but their own.
pub proof fn asking_again_finds_them(
  all: Records,
  person: Person,
  today: time.Date,
  readings: [search.Reading],
) {
  require all.people.has(person), rule.is_recorded_dead(person, today)
  require any reading in readings { directory.describes(reading, person) }

  spec public = privacy.publish(all, today)
  claim if Directory.new(public) returns cemetery { cemetery.all_matching(readings).has(person) }

  prove public.people.has(person)
  if Directory.new(public) returns cemetery { the_listed_are_found(cemetery, person, readings) }
}

proof fn the_listed_are_found(cemetery: Directory, person: Person, readings: [search.Reading]) {
  require cemetery.lists(person), any reading in readings { directory.describes(reading, person) }
  claim cemetery.all_matching(readings).has(person)
}
