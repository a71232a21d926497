// Decides who may be shown. Everyone else is dropped here, before anything is indexed or counted,
// so the code that answers queries has nothing to give away. All that's kept of one who holds no
// deed is the place that their interment takes, and of a deed holder, nothing.
import time
import ./dates { PartialDate }
import ./privacy_rule as rule
import ./records { Label, Person, Plot, Records }
import ./spelling

// A doubtful person is treated as living, but their entry needs the cemetery's attention.
pub type Standing = living | dead | doubtful

// Only those who come out as dead are shown. src/privacy_harms.stet has more claims about this.
pub fn standing(person: Person, today: time.Date) -> Standing {
  claim (result is :dead) == rule.is_recorded_dead(person, today)

  // Whoever is hidden despite a sign of death, even a filler, is brought to the cemetery's notice.
  claim if person.died is not none or person.interment is not none { result is not :living }

  has_sign_of_death = person.dead == true or person.died is not none or person.interment is not none
  if not has_sign_of_death { return :living }

  buried = person.interment?.date
  is_plain = has_plain_death(person, today)
  may_be_reserved = not person.deeds.is_empty() and is_filler(buried)
  has_burial = person.interment is not none and not may_be_reserved
  is_contradicted = person.dead == false
    or is_in_future(person.died, today)
    or (is_in_future(buried, today) and not is_plain)
    or not is_believable(person.died, person, today)
    or not is_believable(buried, person, today)
  if (is_plain or has_burial) and not is_contradicted { :dead } else { :doubtful }
}

fn has_plain_death(person: Person, today: time.Date) -> Bool {
  claim result == rule.has_plain_death(person, today)

  person.dead == true or [person.died, person.interment?.date].any(event => {
    event is not none and not is_filler(event) and not is_in_future(event, today)
  })
}

fn is_believable(event: PartialDate?, person: Person, today: time.Date) -> Bool {
  claim result == rule.is_believable(event, person, today)

  if not is_before_birth(event, person) { return true }

  // A filler that's out of order says nothing against a plain death.
  if (is_filler(event) or is_filler(person.born)) and has_plain_death(person, today) { return true }

  // Any other date may be only a slip, which is no reason to hide someone who held no deed.
  person.deeds.is_empty() and not is_filler(event)
}

// Office systems write these days for "none".
const fillers: List<time.Date> = [
  time.Date { year: 1753, month: 1, day: 1 },
  time.Date { year: 1899, month: 12, day: 30 },
  time.Date { year: 1900, month: 1, day: 1 },
  time.Date { year: 1970, month: 1, day: 1 },
]

fn is_filler(event: PartialDate?) -> Bool {
  claim result == rule.is_filler(event)

  event is some(:day(day)) and fillers.has(day)
}

fn is_in_future(event: PartialDate?, today: time.Date) -> Bool {
  claim result == rule.is_in_future(event, today)

  event is some(date) and PartialDate.day(today).is_surely_before(date)
}

fn is_before_birth(event: PartialDate?, person: Person) -> Bool {
  claim result == rule.is_before_birth(event, person)

  event is some(date) and person.born is some(birth) and date.is_surely_before(birth)
}

pub fn has_dates_out_of_order(person: Person) -> Bool {
  is_before_birth(person.died, person) or is_before_birth(person.interment?.date, person)
}

// Only `publish` can make one of these, and a Directory can be made from nothing else.
pub type PublicRecords {
  pub readonly cemetery: Label,
  pub readonly plots: List<Plot>,
  pub readonly people: List<Person>,
  pub readonly unlisted_graves: List<Text>,  // a plot key for each place that someone else takes
}
  claim every person in @people { not rule.may_be_alive(person) }

pub fn publish(all: Records, today: time.Date) -> PublicRecords {
  // Those who are recorded as dead are all kept, as they were written, and nobody else is.
  claim result.people == all.people.filter(person => rule.is_recorded_dead(person, today))
  claim result.cemetery == all.cemetery and result.plots == all.plots

  // Of the others, all that's kept is the plot of each who holds no deed, if that plot has places.
  claim result.unlisted_graves
    == all.people.filter_map(person => rule.unlisted_grave(person, all.plots, today))

  people = all.people.filter(person => standing(person, today) is :dead)
  with_places = records.keys_with_places(all.plots)
  unlisted_graves = all.people.filter_map(person => unlisted_grave(person, with_places, today))
  PublicRecords { cemetery: all.cemetery, plots: all.plots, people, unlisted_graves }
}

// Returns the key of the plot in which this person takes a place without being shown. A deed holder
// never does, since the count of free places would give them away.
fn unlisted_grave(person: Person, with_places: Set<Text>, today: time.Date) -> Text? {
  if not person.deeds.is_empty() or standing(person, today) is :dead { return none }
  key = spelling.plot_key(try person.interment?.plot)
  if with_places.has(key) { key } else { none }
}
