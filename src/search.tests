// A repeated reading would double the work of a search.
test "a query without a month, a day or a plot has one reading" (text: Text) {
  query = text.replace("-", " ")
  expect readings(query, Map()) == [Reading { words: spelling.words(query) }]
}

test "every kind of space sets off a date, and ends a word" {
  march = PartialDate.read("1980-03") else panic("that's a date")
  for code in 0..0x10000 {
    space = Char.of(u32(code)) else continue
    if not space.is_space() { continue }
    expect readings("Ann{space}Lee{space}1980-03", Map()) == [
      Reading { words: ["ann", "lee", "1980", "03"] },
      Reading { words: ["ann", "lee"], dates: [march] },
    ]
  }
}

fn plots_with(number: Str) -> Map<Text, Plot> {
  Map.of_pairs([(spelling.plot_key(number), Plot { number: "1", location: none })])
}

test "any spelling that finds a plot can end a search" (name: Text, before: Text, after: Text) {
  number = "{before}7{after}"
  found = readings_by_pieces("{name} Lee {number}", plots_with(number))
  expect found.filter_map(reading => reading.plot) == [spelling.plot_key(number)]
}

expect readings("Lee - - A - 1 -", plots_with("A-1"))
  == [Reading { words: ["lee", "a", "1"] }, Reading { words: ["lee"], plot: "a-1" }]

expect readings("xn--zo-ija 7", plots_with("7")).filter(reading => reading.plot == "7")
  == [Reading { words: ["xn", "zo", "ija"], plot: "7" }, Reading { words: ["zoe"], plot: "7" }]
