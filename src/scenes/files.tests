// Makes the files that scenes give the server. A plot or a person is passed as its JSON.
import json

pub const sample: [u8] = embed "../../sample/elm-hill.json"

// Returns a file that has one plot, A-1, and these people.
pub fn one_plot_with(people: [Text]) -> Text {
  `{"cemetery": "Elm Hill", "plots": [{"number": "A-1"}], "people": [` + people.join(",") + "]}"
}

// Returns someone who was buried in A-1 in this year.
pub fn buried(name: Str, year: Int) -> Text {
  interment = json.object().put("plot", "A-1").put("date", "{year}")
  json.object().put("name", name).object("interment", interment).finish()
}
