// A plot's free places, and the log of plots that are overfull.
import server/scenarios { checkpoint, start }
import ../fixtures
import ../records
import ../reply
import ./files { add_places, died, one_plot_with, sample_with }
import ./server { ask, with_records }

// D-1 has more interments than an answer lists, and D-2 has two.
fn file_without_places() -> Text {
  sample_with(
    List.filled(250, died("Eva Stone", 1918, "D-1"))
      + [died("Tom Reed", 1890, "D-2"), died("Ada Reed", 1895, "d 2")],
    [`{"number": "D-1"}`, `{"number": "D-2"}`],
  )
}

// A-13 is full, D-2 is overfull, and B-7 still has no `places`.
fn file_with_places() -> Text {
  var file = file_without_places()
  for (number, places) in [("A-12", 3), ("A-13", 1), ("C-1", 2), ("D-1", 300), ("D-2", 1)] {
    file = add_places(file, number, places)
  }

  file
}

test "a plot with places says how many are free" with scenarios {
  with_records(file_with_places(), () => {
    a12 = ask("A-12")
    expect a12.contains(
      "Plot:        A-12\r\nLocation:    North lawn, row 3\r\nFree places: 1 of 3\r\n\r\n"
    )
    expect ask("a12") == a12 and ask("A-12?") == a12
    expect ask("A-13").contains("\r\nFree places: 0 of 1\r\n")
    expect not ask("B-7").contains("Free places")

    c1 = ask("C-1")
    expect c1.contains("Plot:        C-1\r\nFree places: 2 of 2\r\n")
    expect c1.contains("Deed holder: Zoë Müller\r\n")

    d1 = ask("D-1")
    expect d1.contains("\r\nFree places: 50 of 300\r\n")
    expect d1.contains("it shows 200 of 250 interments.")

    d2 = ask("D-2")
    expect d2.contains("\r\nFree places: 0 of 1\r\n")
    for name in ["Tom Reed", "Ada Reed"] { expect d2.contains("Interment:   {name}\r\n") }
  })
}

test "a plot may have 100,000 places" with scenarios {
  with_records(add_places(file_without_places(), "A-13", 100_000), () => {
    expect ask("A-13").contains("\r\nFree places: 99999 of 100000\r\n")
  })
}

test "places change nothing in an answer but their one line" {
  with_them = fixtures.published(records.parse(file_with_places()))
  without = fixtures.published(records.parse(file_without_places()))
  for query in ["John Smith 1980", "Müller", "Smith", "Smyth", "help", "B-7"] {
    expect reply.answer(with_them, query) == reply.answer(without, query)
  }

  expect reply.answer(with_them, "A-12")
    == reply.answer(without, "A-12").replace("row 3\r\n", "row 3\r\nFree places: 1 of 3\r\n")
}

test "a plot with more interments than places is logged, and a full one isn't" with scenarios {
  with_records(file_with_places(), () => {
    since = checkpoint()
    start([])
    for at, plot in records.parse(file_with_places()).plots {
      if plot.number == "D-2" {
        expect since.was_logged(
          "plots[{at}] needs to be corrected, since it has more interments than places"
        )
      } else {
        expect not since.was_logged("plots[{at}]")
      }
    }
  })
}

// Each of these leaves someone with an interment in A-1 treated as living.
const doubtful_burials: List<Text> = [
  `"born": "1958", "interment": {"plot": "A-1", "date": "1900-01-01"}`,
  `"interment": {"plot": "a 1", "date": "2027-03-02"}`,
  `"died": "9999-12-31", "interment": {"plot": "A-1"}`,
  `"dead": false, "interment": {"plot": "A-1"}`,
]

test "a hidden interment takes a place, unless that would give away a deed holder" with scenarios {
  (deeds, free) = each(("", 1), (`, "deeds": ["A-1"]`, 5))
  people = doubtful_burials.map(fields => `{"name": "Ann Lee", ` + fields + deeds + "}")
  with_records(add_places(one_plot_with(people), "A-1", 5), () => {
    expect ask("A-1").lines()[2..] == [
      "Plot:        A-1",
      "Free places: {free} of 5",
      "",
      "% No interments are listed.",
      "",
      "% Deed holders are shown only if they are recorded as dead.",
    ]
  })
}

test "the log counts hidden interments, even a deed holder's" with scenarios {
  (deeds, places) = (each("", `, "deeds": ["A-1"]`), each(3, 4))
  people = doubtful_burials.map(fields => `{"name": "Ann Lee", ` + fields + deeds + "}")
  with_records(add_places(one_plot_with(people), "A-1", places), () => {
    since = checkpoint()
    start([])
    expect since.was_logged("plots[0] needs to be corrected") == (places == 3)
    expect not since.was_logged("Lee")
  })
}
