// The two harms that judging who is dead must never do. They're stated case by case, and not by
// `is_recorded_dead`, so that they'd catch a mistake in that rule too. None of this runs.
part of privacy_rule

import ./privacy { standing }

pub proof fn the_living_are_not_exposed(person: Person, today: time.Date) {
  // Nobody is shown unless their entry says that they're dead.
  claim if may_be_alive(person) { standing(person, today) is not :dead }

  // A death that's entered in advance, even by a day, exposes nobody.
  claim if person.died is some(date) and begins_after(date, today) {
    standing(person, today) is not :dead
  }

  // Nor does such a funeral without a death.
  claim if person.interment?.date is some(:day(day)) and today < day and has_no_death(person) {
    standing(person, today) is not :dead
  }

  // A grave that's only reserved doesn't expose its holder, whatever fillers the office wrote.
  claim if person.deeds.size > 0 and is_filler(person.interment?.date) and has_no_death(person) {
    standing(person, today) is :doubtful
  }
}

pub proof fn the_dead_are_not_hidden(person: Person, today: time.Date) {
  // Nobody is hidden if their death is recorded, in years between their birth's and this one.
  claim if not may_be_alive(person)
      and is_unknown_or_in_lifetime(person.died, person, today)
      and is_unknown_or_in_lifetime(person.interment?.date, person, today) {
    standing(person, today) is :dead
  }

  // Neither a filler nor a booked funeral hides someone whose death is plain.
  claim if has_plain_death(person, today)
      and person.dead != false
      and not is_in_future(person.died, today)
      and (person.deeds.size == 0 or are_real_dates_in_order(person)) {
    standing(person, today) is :dead
  }

  // No mistake in a birth can hide the grave of someone who held no deed.
  claim if person.interment is some(interment)
      and person.deeds.size == 0
      and person.dead != false
      and is_unknown_or_in_past_year(person.died, today)
      and is_unknown_or_in_past_year(interment.date, today) {
    standing(person, today) is :dead
  }
}

// Even the first day that this date could be is after today.
spec fn begins_after(date: PartialDate, today: time.Date) -> Bool {
  match date {
    :year(year) => today.year < year
    :month(known) => (today.year, today.month) < (known.year, known.month)
    :day(day) => today < day
  }
}

spec fn has_no_death(person: Person) -> Bool {
  person.dead != true and (person.died is none or is_filler(person.died))
}

spec fn is_unknown_or_in_lifetime(event: PartialDate?, person: Person, today: time.Date) -> Bool {
  date = event else return true
  date.year_number() < today.year and (person.born?.year_number() else 0) < date.year_number()
}

spec fn are_real_dates_in_order(person: Person) -> Bool {
  real = Person { ..person, born: unless_filler(person.born) }
  not is_before_birth(unless_filler(person.died), real)
    and not is_before_birth(unless_filler(person.interment?.date), real)
}

spec fn unless_filler(event: PartialDate?) -> PartialDate? {
  if is_filler(event) { none } else { event }
}

// A filler is in no year.
spec fn is_unknown_or_in_past_year(event: PartialDate?, today: time.Date) -> Bool {
  date = event else return true
  date.year_number() < today.year and not is_filler(event)
}
