// One cemetery whose plots, names and births could each be taken for something else.
import server/scenarios { checkpoint, start }
import ./files { died, sample_with }
import ./server { ask, entries_logged, fields_of, from_elm_hill, no_match, with_records }

fn lookalikes() -> Text {
  sample_with(
    [
      died("Ben Orr", 1930, "12"),
      died("Help", 1950, "1-12"),
      died("Ljubo Horvat", 1960, "1-012"),
      `{"name": "Ida Roe", "born": "2950", "dead": true, "deeds": ["C-1"]}`,
      `{"name": "Una Roe", "born": "2950", "died": "1990", "deeds": ["C-1"]}`,
    ],
    [`{"number": "12"}`, `{"number": "Orr 12"}`, `{"number": "1-12"}`, `{"number": "1-012"}`],
  )
}

fn gets_record_of(query: Str, name: Str) -> Bool { fields_of(ask(query), "Name") == [copy name] }

test "a query is a plot's number if all of it is one, and otherwise a search" with scenarios {
  with_records(lookalikes(), () => {
    plot = ask("Orr 12")
    expect fields_of(plot, "Plot") == ["Orr 12"] and plot.contains("% No interments are listed.")
    expect gets_record_of("Ben Orr 12", "Ben Orr")
    expect gets_record_of("A-1944", "John Albert Smith")
  })
}

test "someone named Help is found only with their date or plot" with scenarios {
  with_records(lookalikes(), () => {
    expect ask("Help").contains("% Send one line")
    for query in ["Help 1950", "Help 1-12"] { expect gets_record_of(query, "Help") }
  })
}

test "the breaks and leading zeros in a plot's number count" with scenarios {
  with_records(lookalikes(), () => {
    expect fields_of(ask("1-12"), "Interment") == ["Help"]
    expect fields_of(ask("1-012"), "Interment") == ["Ljubo Horvat"]
    expect gets_record_of("Horvat 1-012", "Ljubo Horvat")
    for query in ["Horvat 1-12", "1-0012", "11-2"] { expect ask(query) == from_elm_hill(no_match) }
  })
}

test "Lj isn't an initial, whether it's written as two letters or as one" with scenarios {
  with_records(lookalikes(), () => {
    expect gets_record_of("L. Horvat", "Ljubo Horvat")
    for query in ["Lj. Horvat", "\u{1c7}. Horvat"] { expect ask(query) == from_elm_hill(no_match) }
  })
}

test "a birth in the future hides a deed holder only through a date before it" with scenarios {
  with_records(lookalikes(), () => {
    since = checkpoint()
    start([])
    expect gets_record_of("Roe", "Ida Roe") and fields_of(ask("Roe"), "Born") == ["2950"]
    expect ask("Una Roe") == from_elm_hill(no_match)
    expect fields_of(ask("C-1"), "Deed holder") == ["Zoë Müller", "Ida Roe"]

    expect entries_logged(since, lookalikes()) == [("Una Roe", :as_living)]
    expect not since.was_logged("plots[")
  })
}
