// README.md's rule for who may be shown. None of this runs. src/privacy.stet is proved to follow
// it, and a function there is checked by the one of the same name here. Neither may share the
// other's helpers, or one slip would change both.
part privacy_harms

import time
import ./dates { PartialDate }
import ./records { Person, Plot }
import ./spelling

// Everyone else is treated as living.
pub spec fn is_recorded_dead(person: Person, today: time.Date) -> Bool {
  not may_be_alive(person)
    and not is_in_future(person.died, today)
    and (has_plain_death(person, today) or not is_in_future(person.interment?.date, today))
    and is_believable(person.died, person, today)
    and is_believable(person.interment?.date, person, today)
}

// Nothing in this person's entry says that they're dead, or it says that they aren't.
pub spec fn may_be_alive(person: Person) -> Bool {
  match person.dead {
    some(is_dead) => not is_dead
    none => (person.died is none or is_filler(person.died)) and may_be_unburied(person)
  }
}

spec fn may_be_unburied(person: Person) -> Bool {
  person.interment is none or (person.deeds.size > 0 and is_filler(person.interment?.date))
}

pub spec fn has_plain_death(person: Person, today: time.Date) -> Bool {
  person.dead == true
    or has_happened(person.died, today)
    or has_happened(person.interment?.date, today)
}

spec fn has_happened(event: PartialDate?, today: time.Date) -> Bool {
  event is not none and not is_filler(event) and not is_in_future(event, today)
}

// `event` is the date of this person's death or burial.
pub spec fn is_believable(event: PartialDate?, person: Person, today: time.Date) -> Bool {
  not is_before_birth(event, person)
    or (person.deeds.size == 0 and not is_filler(event))
    or (has_plain_death(person, today) and (is_filler(event) or is_filler(person.born)))
}

pub spec fn is_filler(event: PartialDate?) -> Bool {
  event is some(:day(day))
    and (day.year, day.month, day.day) is (1753, 1, 1)
      | (1899, 12, 30)
      | (1900, 1, 1)
      | (1970, 1, 1)
}

pub spec fn is_in_future(event: PartialDate?, today: time.Date) -> Bool {
  event is some(date) and dates.precedes(:day(today), date)
}

pub spec fn is_before_birth(event: PartialDate?, person: Person) -> Bool {
  event is some(date) and person.born is some(birth) and dates.precedes(date, birth)
}

// Someone who is treated as living still takes a place in their plot, unless they hold a deed.
pub spec fn unlisted_grave(person: Person, plots: [Plot], today: time.Date) -> Text? {
  interment = person.interment else return none
  key = spelling.plot_key(interment.plot)
  is_hidden_without_deed = not is_recorded_dead(person, today) and person.deeds.size == 0
  if is_hidden_without_deed and records.has_places(plots, key) { key } else { none }
}

// README.md gives the rule as a table, in which the first row that fits decides.
pub proof fn the_table_is_the_rule(person: Person, today: time.Date) {
  claim is_shown_by_table(person, today) == is_recorded_dead(person, today)
}

spec fn is_shown_by_table(person: Person, today: time.Date) -> Bool {
  buried = person.interment?.date
  holds_deed = person.deeds.size > 0
  early = [person.died, buried].filter(event => is_before_birth(event, person))

  if person.dead == false or is_in_future(person.died, today) { return false }
  if holds_deed and not is_filler(person.born) and (any event in early { not is_filler(event) }) {
    return false
  }

  if has_plain_death(person, today) { return true }
  if person.interment is none or is_in_future(buried, today) { return false }
  if holds_deed and is_filler(buried) { return false }
  every event in early { not is_filler(event) }
}
