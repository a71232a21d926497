// Turns a query into the text that's sent back. A line that begins with % is a remark, as is usual
// in WHOIS.
part guarantees

import unicode
import ./dates { PartialDate }
import ./directory { Directory, Listing }
import ./intent { as_meant }
import ./records { Label, Person, Plot }
import ./search
import ./spelling

const value_column = 13

// The most deeds that a person's record lists, and their row among candidates.
const max_deeds_in_record = 200
const max_deeds_in_row = 5

const help = """
  % Send one line with a plot number, such as A-12, or a name, such as John Smith.
  % Part of a name will do, as in Smith or J Smith. Case and accents don't matter.
  % To narrow a search, add a date of birth, death or burial, as in John Smith 1980,
  % John Smith 1980-03 or John Smith 1980-03-02. Or end it with a plot number, as in
  % John Smith A-12.
  % If nobody matches, you get any near matches, such as other spellings of the name.
  % To get them along with those who match, end the search with ?, as in John Smith?

  """

const headings: List<Text> = ["Name", "Born", "Died", "Buried", "Plot", "Deeds"]

const no_match = "% No match. Send \"help\" to see how to ask.\n"

// Every plot's answer ends with this, so it doesn't reveal which plots have a living holder.
const privacy_notice = "% Deed holders are shown only if they are recorded as dead.\n"

pub fn answer(cemetery: Directory, line: [u8]) -> Text {
  claim if line.utf8() is some(query) { result == expected_answer(cemetery, query) }

  query = line.utf8() else return refusal("the query isn't UTF-8. Try it without accents")
  framed(cemetery, body(cemetery, unicode.trim(query)))
}

// Returns the same answer, or none if that would take looking for near matches.
pub fn answer_without_near(cemetery: Directory, line: [u8]) -> Text? {
  claim if result is some(text) { text == answer(cemetery, line) }

  query = line.utf8() else return answer(cemetery, line)
  framed(cemetery, try body_without_near(cemetery, unicode.trim(query)))
}

fn framed(cemetery: Directory, text: Str) -> Text {
  "% {cemetery.cemetery}\n\n{text}".replace("\n", "\r\n")
}

pub fn refusal(reason: Str) -> Text { "% Error: {reason}.\r\n" }

fn body(cemetery: Directory, query: Str) -> Text {
  claim result == expected_body(cemetery, query)

  if body_without_near(cemetery, query) is some(text) { return text }

  found = cemetery.search_near(cemetery.readings(query))
  if search.asks_for_near(as_meant(cemetery, query)) {
    list_near("Matches and near matches", found)
  } else {
    list_near("No match, but here are the nearest", found)
  }
}

fn body_without_near(cemetery: Directory, query: Str) -> Text? {
  claim (result is none) == needs_near(cemetery, query)
  claim if result is some(text) { text == expected_body(cemetery, query) }

  // Nobody's record is given for a search that they don't match.
  claim before describe_person(_, person) {
    cemetery.all_matching(cemetery.readings(query)).has(person)
  }

  meant = as_meant(cemetery, query)
  match intent.of(cemetery, meant) {
    :help => help
    :plot(plot) => describe_plot(cemetery, plot)
    :search(_) if search.asks_for_near(meant) => none
    :search(_) => {
      found = cemetery.search(cemetery.readings(query))
      match found.shown {
        [] => none
        [person] => describe_person(cemetery, person)
        else => list_candidates(found)
      }
    }
  }
}

fn describe_person(cemetery: Directory, person: Person) -> Text {
  claim result == expected_for_person(cemetery, person)

  deeds = person.deeds.first_items(max_deeds_in_record)
  person_and_grave(cemetery, person)
    + deed_entries(cemetery, deeds)
    + cut_short_notice(deeds.size, person.deeds.size, "deeds")
}

fn person_and_grave(cemetery: Directory, person: Person) -> Text {
  var text = person_fields("Name", person)
  if person.interment is some(interment) {
    text.add(date_field("Buried", interment.date))
    text.add(plot_fields("Plot", plot_named(cemetery, interment.plot)))
  } else {
    text.add("% No interment is listed here.\n")
  }

  text
}

fn deed_entries(cemetery: Directory, numbers: [Label]) -> Text {
  claim result == numbers.flat_map(number => deed_entry(cemetery, number).bytes)

  var text = ""
  for number in numbers { text.add(deed_entry(cemetery, number)) }
  text
}

fn deed_entry(cemetery: Directory, number: Str) -> Text {
  "\n{plot_fields("Deed to", plot_named(cemetery, number))}"
}

fn list_candidates(found: Listing) -> Text {
  "% {found.total} people match. Ask again with a fuller name, or add a date or a plot number.\n\n"
    + candidate_table(found.shown)
    + cut_short_notice(found.shown.size, found.total, "people")
}

// Even one person gets a table, since a record would pass for a match.
fn list_near(title: Str, found: Listing) -> Text {
  if found.total == 0 { return no_match }
  "% {title}: {found.total} in all. Ask again with a name as it's shown.\n\n"
    + candidate_table(found.shown)
    + cut_short_notice(found.shown.size, found.total, "people")
}

fn candidate_table(people: [Person]) -> Text {
  claim result == unicode.format_table([headings] + people.map(person => candidate_row(person)), [])

  var rows: List<List<Text>> = [headings]
  for person in people { rows.push(candidate_row(person)) }
  unicode.format_table(rows, [])
}

fn candidate_row(person: Person) -> List<Text> {
  [
    person.name,
    date_text(person.born),
    date_text(person.died),
    if person.interment is some(interment) { date_text(interment.date) } else { "-" },
    person.interment?.plot else "-",
    deeds_cell(person.deeds),
  ]
}

fn deeds_cell(deeds: [Label]) -> Text {
  if deeds.is_empty() { return "-" }
  shown = deeds.first_items(max_deeds_in_row)
  if shown.size == deeds.size { return shown.join(", ") }
  "{shown.join(", ")} ({shown.size} of {deeds.size})"
}

fn plot_named(cemetery: Directory, number: Str) -> read Plot {
  cemetery.plot(number) else panic("records.parse checks that a person's plots exist")
}

fn describe_plot(cemetery: Directory, plot: Plot) -> Text {
  claim result == expected_for_plot(cemetery, plot)

  var text = plot_fields("Plot", plot) + free_places_field(cemetery, plot)
  buried = cemetery.buried_in(plot)
  if buried.total == 0 { text.add("\n% No interments are listed.\n") }
  text.add(interment_entries(buried.shown))
  text.add(cut_short_notice(buried.shown.size, buried.total, "interments"))

  holders = cemetery.holders_of(plot)
  text.add(holder_entries(holders.shown))
  text.add(cut_short_notice(holders.shown.size, holders.total, "deed holders"))

  "{text}\n{privacy_notice}"
}

// Returns nothing for a plot without `places`.
fn free_places_field(cemetery: Directory, plot: Plot) -> Text {
  claim result == expected_free_places(cemetery, plot)

  places = plot.places else return ""
  field("Free places", "{cemetery.free_places(plot.number, places)} of {places}")
}

fn interment_entries(people: [Person]) -> Text {
  claim result == people.flat_map(person => interment_entry(person).bytes)

  var text = ""
  for person in people { text.add(interment_entry(person)) }
  text
}

fn holder_entries(people: [Person]) -> Text {
  claim result == people.flat_map(person => holder_entry(person).bytes)

  var text = ""
  for person in people { text.add(holder_entry(person)) }
  text
}

fn interment_entry(person: Person) -> Text {
  "\n{person_fields("Interment", person)}{date_field("Buried", person.interment?.date)}"
}

fn holder_entry(person: Person) -> Text { "\n{person_fields("Deed holder", person)}" }

// Returns nothing if the list is whole.
fn cut_short_notice(shown: Size, total: Size, what: Str) -> Text {
  if shown == total { return "" }
  "\n% This list was cut short: it shows {shown} of {total} {what}.\n"
}

fn plot_fields(title: Str, plot: Plot) -> Text {
  var text = field(title, plot.number)
  if plot.location is some(location) { text.add(field("Location", location)) }
  text
}

fn person_fields(title: Str, person: Person) -> Text {
  field(title, person.name) + date_field("Born", person.born) + date_field("Died", person.died)
}

fn date_field(name: Str, date: PartialDate?) -> Text { field(name, date_text(date)) }

fn date_text(date: PartialDate?) -> Text {
  if date is some(known) { "{known}" } else { "unknown" }
}

fn field(name: Str, value: Str) -> Text { "{"{name}:".pad_end(value_column)}{value}\n" }

// What follows says what an answer has to be, in terms of everyone who should be found. It leaves
// the layout of each person and plot to the code.

spec fn expected_answer(cemetery: Directory, query: Str) -> [u8] {
  text = "% {cemetery.cemetery}\n\n".bytes + expected_body(cemetery, unicode.trim(query))
  text.replace("\n", "\r\n")
}

spec fn expected_body(cemetery: Directory, query: Str) -> [u8] {
  meant = as_meant(cemetery, query)
  if meant is "" | "?" or meant.equals_no_case_ascii("help") { return help.bytes }
  if cemetery.plot(meant) is some(plot) { return expected_for_plot(cemetery, plot) }

  readings = cemetery.readings(query)
  matching = cemetery.all_matching(readings)
  if search.asks_for_near(meant) {
    return expected_for_near("Matches and near matches", matching + cemetery.all_near(readings))
  }

  if matching.size > 0 { return expected_for_search(cemetery, matching) }
  expected_for_near("No match, but here are the nearest", cemetery.all_near(readings))
}

spec fn needs_near(cemetery: Directory, query: Str) -> Bool {
  meant = as_meant(cemetery, query)
  if meant is "" | "?" or meant.equals_no_case_ascii("help") { return false }
  cemetery.plot(meant) is none
    and (search.asks_for_near(meant) or cemetery.all_matching(cemetery.readings(query)).size == 0)
}

// A list that may have a near match says so, and is never a record, even if it has one person.
spec fn expected_for_near(title: Str, found: [Person]) -> [u8] {
  if found.size == 0 { return no_match.bytes }
  "% ".bytes
    + title.bytes
    + ": ".bytes
    + signed_decimal(found.size)
    + " in all. Ask again with a name as it's shown.\n\n".bytes
    + candidate_table(found[..min(found.size, 50)]).bytes
    + expected_notice(50, found.size, "people")
}

// One person's record is given only if nobody else matches.
spec fn expected_for_search(cemetery: Directory, found: [Person]) -> [u8] {
  if found.size == 1 { return expected_for_person(cemetery, found[0]) }
  "% ".bytes
    + signed_decimal(found.size)
    + " people match. Ask again with a fuller name, or add a date or a plot number.\n\n".bytes
    + candidate_table(found[..min(found.size, 50)]).bytes
    + expected_notice(50, found.size, "people")
}

spec fn expected_for_person(cemetery: Directory, person: Person) -> [u8] {
  person_and_grave(cemetery, person).bytes
    + deed_entries(cemetery, person.deeds[..min(person.deeds.size, 200)]).bytes
    + expected_notice(200, person.deeds.size, "deeds")
}

spec fn expected_for_plot(cemetery: Directory, plot: Plot) -> [u8] {
  buried = cemetery.all_buried_at(spelling.plot_key(plot.number))
  holders = cemetery.all_holders_of(spelling.plot_key(plot.number))
  plot_fields("Plot", plot).bytes
    + free_places_field(cemetery, plot).bytes
    + (if buried.size == 0 { "\n% No interments are listed.\n" } else { "" }).bytes
    + interment_entries(buried[..min(buried.size, 200)]).bytes
    + expected_notice(200, buried.size, "interments")
    + holder_entries(holders[..min(holders.size, 200)]).bytes
    + expected_notice(200, holders.size, "deed holders")
    + "\n".bytes
    + privacy_notice.bytes
}

spec fn expected_free_places(cemetery: Directory, plot: Plot) -> [u8] {
  places = plot.places else return []
  "Free places: ".bytes
    + signed_decimal(max(places - cemetery.taken_at(spelling.plot_key(plot.number)), 0))
    + " of ".bytes
    + signed_decimal(places)
    + "\n".bytes
}

// A list that leaves anyone out says so, with the true total.
spec fn expected_notice(limit: Int, total: Int, what: Str) -> [u8] {
  if total <= limit { return [] }
  "\n% This list was cut short: it shows ".bytes
    + signed_decimal(limit)
    + " of ".bytes
    + signed_decimal(total)
    + " ".bytes
    + what.bytes
    + ".\n".bytes
}
