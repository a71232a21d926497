// Makes the files that scenes give the server. A plot or a person is passed as its JSON.
import json
import ../records { Person, Places, Plot }

pub const sample: [u8] = embed "../../sample/elm-hill.json"

// Returns the sample, with these people and plots after its own.
pub fn sample_with(people: [Text], plots: [Text] = []) -> Text {
  var all = records.parse(sample)
  for plot in plots { all.plots.push(json.decode_strict<Plot>(plot)) }
  for person in people { all.people.push(json.decode_strict<Person>(person)) }
  json.encode(all)
}

// Returns a file that has one plot, A-1, and these people.
pub fn one_plot_with(people: [Text]) -> Text {
  `{"cemetery": "Elm Hill", "plots": [{"number": "A-1"}], "people": [` + people.join(",") + "]}"
}

pub fn add_places(file: [u8], number: Str, places: Places) -> Text {
  var all = records.parse(file)
  edit plot = all.plots.first_where(plot => plot.number == number) else panic("it has that plot")
  plot.places = places
  json.encode(all)
}

// Returns someone who died in this year, and is buried in this plot.
pub fn died(name: Str, year: Int, plot: Str) -> Text {
  interment = json.object().put("plot", plot)
  json.object().put("name", name).put("died", "{year}").object("interment", interment).finish()
}

// Returns someone who was buried in A-1 in this year.
pub fn buried(name: Str, year: Int) -> Text {
  interment = json.object().put("plot", "A-1").put("date", "{year}")
  json.object().put("name", name).object("interment", interment).finish()
}
