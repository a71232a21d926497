// Who is treated as living, that no answer gives them away, and what the log says of them.
import server/scenarios { checkpoint, move_clock, start, wait }
import ../fixtures
import ../records { Records }
import ../reply
import ./files { died, one_plot_with, sample_with }
import ./server {
  ask, candidates, entries_logged, fields_of, from_elm_hill, no_match, with_records, with_sample,
}

test "a living holder stays hidden beside a dead one of the same name" with scenarios {
  with_sample(() => {
    text = ask("A-13")
    expect text.count("Deed holder: John Smith") == 1
    expect text.contains("1901") and not text.contains("1958")
  })
}

test "a living holder can't be searched for, and isn't counted" with scenarios {
  with_sample(() => {
    for query in ["Priya Raman", "p", "1971", "John Smith 1958"] {
      expect ask(query) == from_elm_hill(no_match)
    }

    expect ask("John Smith").contains("% 2 people match.")
  })
}

test "a name with a plot says nothing of a living holder" with scenarios {
  file = sample_with([
    `{"name": "Ruth Vale", "born": "1958-04-09", "died": "1970-01-01", "deeds": ["B-7"]}`,
    `{"name": "Ida Vale", "died": "1900-01-01", "dead": true, "deeds": ["B-7"]}`,
    `{"name": "Tom Jones", "born": "1960", "died": "1906", "deeds": ["C-1"]}`,
    died("Baby Jones", 1950, "C-1"),
  ])
  with_records(file, () => {
    for query in ["Nobody B-7", "Mary Smith A-13", "Priya B-7", "John Smith 1958-01-09 A-13"] {
      expect ask(query) == from_elm_hill(no_match)
    }

    for query in ["Ruth Vale B-7", "Tom Jones C-1"] { expect ask(query) == from_elm_hill(no_match) }
  })
}

// Rex's grave may only be reserved, since he holds its deed. Una holds none.
const frosts: List<Text> = [
  `{"name": "Rex Frost", "died": "1900-01-01", "deeds": ["B-7"],`
    + `"interment": {"plot": "B-7", "date": "1900-01-01"}}`,
  `{"name": "Una Frost", "interment": {"plot": "B-7", "date": "1900-01-01"}}`,
]

test "near matches say nothing of a living holder" {
  everyone = records.parse(sample_with(frosts + [died("Priya Ramon", 2001, "C-1")]))
  living = ["Priya Raman", "Rex Frost"]
  people = everyone.people.filter(person => {
    not living.has(person.name) and person.born?.year_number() != 1958  // the younger John Smith
  })

  expect people.size == everyone.people.size - 3
  with_them = fixtures.published(everyone)
  without = fixtures.published(Records { ..everyone, people })

  query =
    each("Priya Raman", "Priya Raman B-7", "Prija Raman B-7?", "John Smith 1959", "Rex Frost?")
  answer = reply.answer(with_them, query)
  expect answer == reply.answer(without, query)
  if query == "Priya Raman" {
    expect answer.contains("the nearest: 1 in all") and answer.contains("Priya Ramon")
  } else {
    expect answer == from_elm_hill(no_match)
  }
}

test "a doubtful death is hidden, and logged without the name" with scenarios {
  file = one_plot_with([`{"name": "Ann Lee", "died": "9999-12-31", "deeds": ["A-1"]}`])
  with_records(file, () => {
    since = checkpoint()
    start([])
    expect not ask("A-1").contains("Lee")
    expect since.was_logged("people[0] is treated as living") and not since.was_logged("Lee")
  })
}

test "a filler for a date of death doesn't expose a holder" with scenarios {
  file = sample_with([
    `{"name": "Ruth Vale", "born": "1958-04-09", "died": "1970-01-01", "deeds": ["B-7"]}`,
    `{"name": "Owen Vale", "died": "1900-01-01", "deeds": ["B-7"]}`,
    `{"name": "Ida Vale", "died": "1900-01-01", "dead": true, "deeds": ["B-7"]}`,
  ])
  with_records(file, () => {
    since = checkpoint()
    start([])
    for name in ["Ruth Vale", "Owen Vale"] { expect ask(name) == from_elm_hill(no_match) }
    expect ask("Vale").contains("Name:        Ida Vale\r\n")

    plot = ask("B-7")
    expect plot.count("Deed holder:") == 1 and plot.contains("Deed holder: Ida Vale\r\n")

    expect entries_logged(since, file) == [("Ruth Vale", :as_living), ("Owen Vale", :as_living)]
    for text in ["Ruth", "Owen", "Vale"] { expect not since.was_logged(text) }
  })
}

test "a filler for a date of burial doesn't expose a holder" with scenarios {
  file = sample_with(frosts)
  with_records(file, () => {
    since = checkpoint()
    start([])
    expect ask("Frost").contains("Name:        Una Frost\r\n")
    expect ask("Rex Frost") == from_elm_hill(no_match)

    plot = ask("B-7")
    expect plot.count("Interment:") == 1 and plot.contains("Interment:   Una Frost\r\n")
    expect not plot.contains("Deed holder:")

    expect entries_logged(since, file) == [("Rex Frost", :as_living)]
    for text in ["Rex", "Frost"] { expect not since.was_logged(text) }
  })
}

test "a filler hides only someone whose death isn't plain" with scenarios {
  in_b7_on_filler = `"interment": {"plot": "B-7", "date": "1900-01-01"}}`
  file = sample_with([
    `{"name": "Al Nash", "born": "1920", "died": "1985-03-02",` + in_b7_on_filler,
    `{"name": "Bea Nash", "born": "1920", "died": "1900-01-01",`
      + `"interment": {"plot": "B-7", "date": "1985-03-06"}}`,
    `{"name": "Cy Nash", "born": "1970-01-01", "died": "1955-03-02", "deeds": ["B-7"],`
      + `"interment": {"plot": "B-7", "date": "1955-03-06"}}`,
    `{"name": "Di Nash", "born": "1958", "died": "1900-01-01", "deeds": ["B-7"],` + in_b7_on_filler,
    `{"name": "Ed Nash", "born": "1960", "died": "1906", "deeds": ["B-7"],` + in_b7_on_filler,
    `{"name": "Flo Nash", "born": "1958",` + in_b7_on_filler,
  ])
  with_records(file, () => {
    since = checkpoint()
    start([])
    b7 = ask("B-7")
    expect fields_of(b7, "Interment") == ["Bea Nash", "Cy Nash", "Al Nash"]
    expect fields_of(b7, "Deed holder") == ["Cy Nash"]

    expect candidates("Nash") == [
      "Bea Nash 1920 1900-01-01 1985-03-06 B-7 -",
      "Cy Nash 1970-01-01 1955-03-02 1955-03-06 B-7 B-7",
      "Al Nash 1920 1985-03-02 1900-01-01 B-7 -",
    ]

    expect entries_logged(since, file) == [
      ("Al Nash", :to_correct),
      ("Bea Nash", :to_correct),
      ("Cy Nash", :to_correct),
      ("Di Nash", :as_living),
      ("Ed Nash", :as_living),
      ("Flo Nash", :as_living),
    ]
  })
}

test "a slip in a date hides a deed holder, but not a grave" with scenarios {
  file = sample_with([
    `{"name": "Baby Jones", "born": "1950-03-02", "died": "1950-03-01",`
      + `"interment": {"plot": "C-1", "date": "1950-03-04"}}`,
    `{"name": "Ann Jones", "born": "1958", "interment": {"plot": "C-1", "date": "1900-01-01"}}`,
    `{"name": "Tom Jones", "born": "1960", "died": "1906", "deeds": ["C-1"]}`,
  ])
  with_records(file, () => {
    since = checkpoint()
    start([])
    expect ask("Jones") == from_elm_hill("""
      Name:        Baby Jones
      Born:        1950-03-02
      Died:        1950-03-01
      Buried:      1950-03-04
      Plot:        C-1
      """)
    for name in ["Ann Jones", "Tom Jones"] { expect ask(name) == from_elm_hill(no_match) }

    plot = ask("C-1")
    expect plot.count("Interment:") == 1 and plot.contains("Interment:   Baby Jones\r\n")
    expect plot.count("Deed holder:") == 1 and plot.contains("Deed holder: Zoë Müller\r\n")

    expect entries_logged(since, file)
      == [("Baby Jones", :to_correct), ("Ann Jones", :as_living), ("Tom Jones", :as_living)]
    for text in ["Baby", "Jones"] { expect not since.was_logged(text) }
  })
}

test "a burial before the birth is logged as an entry to correct" with scenarios {
  ann = `{"name": "Ann Lee", "born": "1950", "interment": {"plot": "A-1", "date": "1905"}}`
  with_records(one_plot_with([ann]), () => {
    since = checkpoint()
    start([])
    expect since.was_logged("people[0] needs to be corrected") and not since.was_logged("living")
  })
}

test "a booked funeral hides only someone whose death isn't plain" with scenarios {
  booked_in_d2 = `"interment": {"plot": "D-2", "date": "2999-01-09"}}`
  people: List<Text> = [
    died("Tom Reed", 1990, "D-1"),
    `{"name": "Ada Reed", "born": "1940", "died": "2027-01-03", "deeds": ["D-1"],`
      + `"interment": {"plot": "D-1", "date": "2999-01-09"}}`,
    `{"name": "Bo Lind", "dead": true,` + booked_in_d2,
    `{"name": "Eva Lind", "born": "1960", "deeds": ["D-2"],` + booked_in_d2,
    `{"name": "Ivo Lind", "born": "1960", "died": "1970-01-01", "deeds": ["D-2"],` + booked_in_d2,
    `{"name": "Una Lind",` + booked_in_d2,
  ]
  file = sample_with(people, [`{"number": "D-1", "places": 2}`, `{"number": "D-2", "places": 4}`])
  with_records(file, () => {
    since = checkpoint()
    start([])
    ada = ask("Ada Reed")
    expect fields_of(ada, "Name") == ["Ada Reed"] and fields_of(ada, "Buried") == ["2999-01-09"]

    d1 = ask("D-1")
    expect fields_of(d1, "Free places") == ["0 of 2"]
    expect fields_of(d1, "Interment") == ["Tom Reed", "Ada Reed"]
    expect fields_of(d1, "Deed holder") == ["Ada Reed"]

    expect fields_of(ask("Lind"), "Name") == ["Bo Lind"]
    for name in ["Eva Lind", "Ivo Lind", "Una Lind"] { expect ask(name) == from_elm_hill(no_match) }

    d2 = ask("D-2")
    expect fields_of(d2, "Free places") == ["2 of 4"]
    expect fields_of(d2, "Interment") == ["Bo Lind"] and fields_of(d2, "Deed holder").is_empty()

    expect entries_logged(since, file)
      == [("Eva Lind", :as_living), ("Ivo Lind", :as_living), ("Una Lind", :as_living)]
  })
}

// A scene's clock begins just after 09:00 UTC on 2027-03-01.
test "a death or a burial counts from the first start on its day, in UTC" with scenarios {
  event = each(`"died": "DAY"`, `"interment": {"plot": "A-1", "date": "DAY"}`)
  today = `{"name": "Ann Lee", "deeds": ["A-1"], ` + event.replace("DAY", "2027-03-01") + "}"
  tomorrow = `{"name": "Cy Lee", "deeds": ["A-1"], ` + event.replace("DAY", "2027-03-02") + "}"
  with_records(one_plot_with([today, tomorrow]), () => {
    move_clock(14h + 58m)
    start([])
    before_midnight = ask("A-1")
    expect before_midnight.contains("Deed holder: Ann Lee") and not before_midnight.contains("Cy")
    expect ask("lee").contains("Name:        Ann Lee")

    wait(3m)
    expect ask("A-1") == before_midnight

    start([])
    expect ask("A-1").contains("Deed holder: Cy Lee") and ask("lee").contains("% 2 people match.")
  })
}
