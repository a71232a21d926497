import json
import ./fixtures

fn standing_of(fields: Str) -> Standing {
  person = json.decode<Person>(`{"name": "Ann", ` + fields + "}")
  standing(person, fixtures.today)
}

// The standing today of a deed holder who was born in 1950.
fn standing_with(fields: Str) -> Standing {
  standing_of(`"born": "1950", "deeds": ["A-1"], ` + fields)
}

expect standing_of(`"born": "1950", "deeds": ["A-1"]`) == :living
expect standing_with(`"dead": false`) == :living
expect standing_with(`"dead": null, "died": null, "interment": null`) == :living

expect standing_with(`"dead": true`) == :dead
expect standing_with(`"interment": {"plot": "A-1"}`) == :dead
expect standing_with(`"died": "` + each("1950-01-01", "2027", "2027-01-06") + `"`) == :dead

expect standing_with(`"died": "` + each("1900-01-01", "2027-01-07", "9999") + `"`) == :doubtful
expect standing_with(`"dead": true, "died": "9999-12-31"`) == :doubtful
expect standing_with(`"dead": false, "died": "1980"`) == :doubtful
expect standing_with(`"dead": false, "interment": {"plot": "A-1"}`) == :doubtful

expect standing_with(`"interment": {"plot": "A-1", "date": "` + each("1949", "2027-02") + `"}`)
  == :doubtful

test "a filler records a death only beside an interment or a word that they're dead" {
  died = `"deeds": ["A-1"], "died": "`
    + each("1753-01-01", "1899-12-30", "1900-01-01", "1970-01-01")
    + `"`
  expect standing_of(died + each("", `, "born": "1700"`)) == :doubtful
  expect standing_of(died + each(`, "dead": true`, `, "interment": {"plot": "A-1"}`)) == :dead
}

test "an interment that's dated with a filler records a death only without a deed" {
  day = each("1753-01-01", "1899-12-30", "1900-01-01", "1970-01-01")
  buried = `"interment": {"plot": "A-1", "date": "` + day + `"}`
  died = each("", `, "died": "1900-01-01"`)
  expect standing_of(buried + died) == :dead

  holder = buried + `, "deeds": ["A-2"]`
  expect standing_of(holder + died) == :doubtful
  expect standing_of(holder + died + `, "dead": true`) == :dead
  expect standing_of(holder + `, "died": "1900"`) == :dead
}

test "a funeral that's still to come hides anyone whose death isn't plain, and nobody else" {
  booked = `"interment": {"plot": "A-1", "date": "` + each("2027-01-07", "2027-02", "9999") + `"}`
  entry = booked + each("", `, "deeds": ["A-1"]`)
  for death in [`, "dead": true`, `, "died": "2027-01-06"`, `, "died": "2027"`] {
    expect standing_of(entry + death) == :dead
  }

  for doubt in [
    "",
    `, "died": "1970-01-01"`,
    `, "died": "2027-01-07", "dead": true`,
    `, "died": "2027-01-03", "dead": false`,
  ] {
    expect standing_of(entry + doubt) == :doubtful
  }
}

test "a filler that's out of order hides a deed holder, unless their death is plain" {
  entry = `"deeds": ["A-1"], ` + each(
    `"born": "1975", "died": "1970-01-01", "interment": {"plot": "A-1"}`,
    `"born": "1975", "interment": {"plot": "A-1", "date": "1753-01-01"}`,
    `"born": "1970-01-01", "died": "1899-12-30", "interment": {"plot": "A-1"}`,
  )
  expect standing_of(entry) == :doubtful and standing_of(entry + `, "dead": true`) == :dead
}

test "a filler excuses no other date that's out of order" {
  expect standing_with(
    `"dead": true, ` + each(
      `"died": "1906", "interment": {"plot": "A-1", "date": "1900-01-01"}`,
      `"died": "1900-01-01", "interment": {"plot": "A-1", "date": "1906"}`,
    )
  ) == :doubtful
}

test "a burial before a birth in the future hides only a deed holder" {
  entry = `"born": "2950", "interment": {"plot": "A-1", "date": "1990"}`
  expect standing_of(entry) == :dead and standing_of(entry + `, "deeds": ["A-1"]`) == :doubtful
}

test "no other date is a filler" {
  died = each("1753-01-02", "1899-12-31", "1900", "1900-01", "1904-01-01", "1969-12-31", "1970")
  expect standing_of(`"deeds": ["A-1"], "died": "` + died + `"`) == :dead
}

test "without a deed, a date before the birth hides someone only if it's a filler" {
  event = each(
    `"died": "DAY", "interment": {"plot": "A-1"}`,
    `"interment": {"plot": "A-1", "date": "DAY"}`,
  )
  entry = `"born": "1975", ` + event
  slip = entry.replace("DAY", "1957-03-01")
  expect standing_of(slip) == :dead
  expect standing_of(slip + each(`, "deeds": ["A-1"]`, `, "dead": false`)) == :doubtful
  for day in ["1753-01-01", "1899-12-30", "1900-01-01", "1970-01-01", "2027-01-07"] {
    expect standing_of(entry.replace("DAY", day)) == :doubtful
  }
}
