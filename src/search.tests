// A repeated reading would double the work of a search.
test "a query without a month or a day has one reading" (text: Text) {
  query = text.replace("-", " ")
  expect readings(query) == [Reading { words: spelling.words(query) }]
}

test "every kind of space sets off a date, and ends a word" {
  march = PartialDate.read("1980-03") else panic("that's a date")
  for code in 0..0x10000 {
    space = Char.of(u32(code)) else continue
    if not space.is_space() { continue }
    expect readings("Ann{space}Lee{space}1980-03") == [
      Reading { words: ["ann", "lee", "1980", "03"] },
      Reading { words: ["ann", "lee"], dates: [march] },
    ]
  }
}
