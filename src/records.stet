// The file that the cemetery supplies, and the checks that it has to pass.
import json { Json }
import ./dates { PartialDate }
import ./spelling

const max_text_size = 200

// Text from the file goes into replies, where it mustn't start a line or control a terminal.
pub type Label = Text
  where is_label(it), "must be 1 to 200 bytes, not blank, and without control characters"

fn is_label(text: Str) -> Bool {
  text.size <= max_text_size
    and not text.is_blank()
    and not text.chars.any(char => char.is_unsafe_to_print())
}

// How many burials a plot takes in all.
pub type Places = Int where 1 <= it <= 100_000

pub data Plot is Json { number: Label, location: Label?, places: Places? = none }

// A burial that has taken place. `plot` is a plot's number.
pub data Interment is Json { plot: Label, date: PartialDate? }

// Someone who is buried here, holds a deed, or both.
pub data Person is Json {
  name: Label,
  born: PartialDate?,
  died: PartialDate?,
  dead: Bool?,  // for a death whose date isn't known
  interment: Interment?,
  deeds: List<Label> = [],  // the numbers of the plots
}

pub data Records is Json { cemetery: Label, plots: List<Plot>, people: List<Person> }

// A position counts from 0, as it does in the path of a JSON error. A mistake holds no text from
// the file, so that a living person's name doesn't reach the log.
pub type Mistake =
  | plot_without_digit(plot: Int)
  | repeated_plot(plot: Int)
  | name_without_word(person: Int)
  | no_plot(person: Int)
  | unknown_plot(person: Int)
  | repeated_deed(person: Int)

pub Mistake is Shown {
  fn text(self) -> LogLine {
    match self {
      :plot_without_digit(at) => "plots[{at}] needs a digit in its number"
      :repeated_plot(at) => "plots[{at}] has the number of an earlier plot"
      :name_without_word(at) => "people[{at}] has a name that nobody could search for"
      :no_plot(at) => "people[{at}] needs an interment or a deed"
      :unknown_plot(at) => "people[{at}] names a plot that isn't in plots"
      :repeated_deed(at) => "people[{at}] has two deeds to one plot"
    }
  }
}

// Unknown fields are refused, so that a misspelled one isn't silently lost.
pub fn parse(file: [u8]) -> Records {
  // A file is accepted exactly if all of it is sound, and then nothing in it is dropped.
  claim if succeeds {
    json.decode_strict<Records>(file) returns all and result == all and is_sound(all)
  }

  claim if json.decode_strict<Records>(file) returns all and is_sound(all) { succeeds }

  all = json.decode_strict<Records>(file)
  plot_keys = check_plots(all.plots)
  for at, person in all.people { check_person(person, at, plot_keys) }
  all
}

// Returns the plots' keys.
fn check_plots(plots: [Plot]) -> Set<Text> {
  claim succeeds == are_sound_plots(plots)
  claim if succeeds {
    every key: Text { result.has(key) == has_plot(plots, key) }
  }

  var keys = Set<Text>()
  for at, plot in plots {
    invariant every key: Text { keys.has(key) == has_plot(plots[..at], key) }

    key = spelling.plot_key(plot.number)

    // Without a digit, a plot's number could be taken for a name.
    if not key.bytes.any(byte => byte.is_digit()) { fail Mistake.plot_without_digit(at) }
    if not keys.add(key) { fail Mistake.repeated_plot(at) }
  }

  keys
}

fn check_person(person: Person, at: Int, plot_keys: Set<Text>) {
  claim succeeds == is_sound_person(person, key => plot_keys.has(key))

  if spelling.words(person.name).is_empty() { fail Mistake.name_without_word(at) }

  var keys = person.deeds.map(number => spelling.plot_key(number))
  if Set.of(keys).size < keys.size { fail Mistake.repeated_deed(at) }
  if person.interment is some(interment) { keys.push(spelling.plot_key(interment.plot)) }
  if keys.is_empty() { fail Mistake.no_plot(at) }
  if not keys.all(key => plot_keys.has(key)) { fail Mistake.unknown_plot(at) }
}

// Returns the keys of the plots that have `places`.
pub fn keys_with_places(plots: [Plot]) -> Set<Text> {
  claim every key: Text { result.has(key) == has_places(plots, key) }

  var keys = Set<Text>()
  for plot in plots {
    if plot.places is not none { keys.add(spelling.plot_key(plot.number)) }
  }

  keys
}

// Returns the positions of the plots that have more interments than places. It's for the office,
// so it counts everyone in the file.
pub fn overfull_plots(all: Records) -> List<Size> {
  claim every at in result { at < all.plots.size }
  claim every at, plot in all.plots { result.has(at) == is_overfull(plot, all.people) }

  if all.plots.all(plot => plot.places is none) { return [] }

  var interments = Map<Text, Int>()
  for at, person in all.people {
    invariant every key: Text {
      (interments.get(key) else 0) == all.people[..at].count(done => is_buried_at(done, key))
    }

    if person.interment is some(interment) {
      interments.increment(spelling.plot_key(interment.plot))
    }
  }

  var overfull = List<Size>()
  for at, plot in all.plots {
    invariant every done in overfull { done < at }
    invariant every done in 0..at {
      overfull.has(done) == is_overfull(all.plots[done], all.people)
    }

    places = plot.places else continue
    if (interments.get(spelling.plot_key(plot.number)) else 0) > places { overfull.push(at) }
  }

  overfull
}

spec fn is_sound(all: Records) -> Bool {
  are_sound_plots(all.plots)
    and every person in all.people { is_sound_person(person, key => has_plot(all.plots, key)) }
}

spec fn are_sound_plots(plots: [Plot]) -> Bool {
  plots.all_distinct(plot => spelling.plot_key(plot.number)) and every plot in plots {
    any byte in spelling.plot_key(plot.number).bytes { byte.is_digit() }
  }
}

spec fn is_sound_person(person: Person, is_plot: fn(Text) -> Bool) -> Bool {
  spelling.words(person.name).size > 0
    and (person.interment is not none or person.deeds.size > 0)
    and (if person.interment is some(interment) { is_plot(spelling.plot_key(interment.plot)) })
    and (every number in person.deeds { is_plot(spelling.plot_key(number)) })
    and person.deeds.all_distinct(number => spelling.plot_key(number))
}

spec fn is_overfull(plot: Plot, people: [Person]) -> Bool {
  plot.places is some(places)
    and people.count(person => is_buried_at(person, spelling.plot_key(plot.number))) > places
}

pub spec fn is_buried_at(person: Person, key: Text) -> Bool {
  person.interment is some(interment) and spelling.plot_key(interment.plot) == key
}

pub spec fn is_in_plot_with_places(person: Person, plots: [Plot]) -> Bool {
  person.interment is some(interment) and has_places(plots, spelling.plot_key(interment.plot))
}

pub spec fn has_places(plots: [Plot], key: Text) -> Bool {
  any plot in plots {
    plot.places is not none and spelling.plot_key(plot.number) == key
  }
}

spec fn has_plot(plots: [Plot], key: Text) -> Bool {
  any plot in plots { spelling.plot_key(plot.number) == key }
}
