fn with_plots(plots: Str) -> Records {
  parse(`{"cemetery": "Elm Hill", "people": [], "plots": [` + plots + "]}")
}

expect with_plots(`{"number": "A-1"}, {"number": "A-11", "location": "By the gate"}`).plots.size
  == 2

expect with_plots("").plots.is_empty()

expect with_plots(`{"number": "A-1"}, {"number": "a 1"}`) fails Mistake.repeated_plot(1)
expect with_plots(`{"number": "Smith"}`) fails Mistake.plot_without_digit(0)
expect with_plots(`{"number": "A-1", "locaton": "By the gate"}`) fails json.Error { .. }

test "a plot's places are a whole number from 1 to 100,000" {
  plots = `{"number": "A-1"}, {"number": "A-2", "places": COUNT}`
  for count in [1, 100_000] {
    expect with_plots(plots.replace("COUNT", "{count}")).plots.map(plot => plot.places)
      == [none, Places.of(count)]
  }

  wrong = each("0", "-1", "1.5", "100001", `"2"`, `""`, "true", "[2]", "1e400", "9".repeat(30))
  expect with_plots(plots.replace("COUNT", wrong)) fails json.Error { path: "plots[1].places", .. }
}

test "text that could forge a line of a reply is refused" {
  location = each("", "  ", "a\r\nPlot: B-2", "\u{1b}[2J", "\u{202e}", "x".repeat(201))
  plot = json.object().put("number", "A-1").put("location", location).finish()
  expect with_plots(plot) fails json.Error { path: "plots[0].location", .. }
}

fn with_person(fields: Str) -> Records {
  parse(`{"cemetery": "Elm Hill", "plots": [{"number": "A-1"}], "people": [{` + fields + "}]}")
}

expect with_person(`"name": "Ann", "interment": {"plot": "a1"}, "deeds": ["A-1"]`).people.size == 1

expect with_person(`"name": "?", "deeds": ["A-1"]`) fails Mistake.name_without_word(0)
expect with_person(`"name": "Ann", "died": "1980"`) fails Mistake.no_plot(0)
expect with_person(`"name": "Ann", "deeds": ["A-2"]`) fails Mistake.unknown_plot(0)
expect with_person(`"name": "Ann", "interment": {"plot": "A-2"}`) fails Mistake.unknown_plot(0)
expect with_person(`"name": "Ann", "deeds": ["A-1", "a1"]`) fails Mistake.repeated_deed(0)

test "a death that's stated unclearly is refused" {
  death = each(`"died": ""`, `"died": "no"`, `"dead": "no"`, `"dead": false, "dead": true`)
  expect with_person(`"name": "Ann", "deeds": ["A-1"], ` + death) fails json.Error { .. }
}

const sample: [u8] = embed "../sample/elm-hill.json"

test "a file that's cut off anywhere, or has more after its end, is refused" {
  whole = sample.trim()
  expect parse(whole).people.size == 6
  for size in 0..whole.size { expect parse(whole[..size]) fails json.Error { .. } }
  expect parse(concat([whole, whole])) fails json.Error { .. }
  expect parse(concat([whole[..whole.size - 1], `, "people": []}`])) fails json.Error { .. }
}
