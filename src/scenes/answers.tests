// What the answers about a plot, one person and several candidates have, and where they're cut.
import server/scenarios
import ../talk
import ./files { buried, one_plot_with }
import ./server { ask, from_elm_hill, with_records, with_sample }

test "a plot shows who is buried there and when, and its dead deed holders" with scenarios {
  with_sample(() => {
    expect ask("A-12") == from_elm_hill("""
      Plot:        A-12
      Location:    North lawn, row 3

      Interment:   John Smith
      Born:        1901-07-14
      Died:        1980-03-02
      Buried:      1980-03-06

      Interment:   Mary Smith (née O'Brien)
      Born:        1903-05
      Died:        1991-11-20
      Buried:      1991-11-25

      Deed holder: John Smith
      Born:        1901-07-14
      Died:        1980-03-02

      % Deed holders are shown only if they are recorded as dead.
      """)
  })
}

test "a crowded plot's lists say when they're cut short" with scenarios {
  count = each(200, 201)
  person = `{"name": "Ann Lee", "interment": {"plot": "A-1"}, "deeds": ["A-1"]}`
  with_records(one_plot_with(List.filled(count, person)), () => {
    text = ask("A-1")
    expect text.count("Interment: ") == 200 and text.count("Deed holder: ") == 200
    expect text.count("cut short") == if count == 200 { 0 } else { 2 }
    for what in ["interments", "deed holders"] {
      expect text.contains("it shows 200 of 201 {what}.") == (count == 201)
    }
  })
}

test "one match gets the person's dates, grave and deeds" with scenarios {
  with_sample(() => {
    expect ask("John Smith 1980") == from_elm_hill("""
      Name:        John Smith
      Born:        1901-07-14
      Died:        1980-03-02
      Buried:      1980-03-06
      Plot:        A-12
      Location:    North lawn, row 3

      Deed to:     A-12
      Location:    North lawn, row 3

      Deed to:     A-13
      Location:    North lawn, row 3
      """)
    expect ask("zoe muller") == from_elm_hill("""
      Name:        Zoë Müller
      Born:        unknown
      Died:        unknown
      % No interment is listed here.

      Deed to:     C-1
      """)
  })
}

// Returns a file in which Ann Lee held this many plots, from A-1 on, and Cy Lee is buried in A-1.
fn deeds_of_ann_lee(count: Size) -> Text {
  numbers = List.filled_by(count, at => "\"A-{at + 1}\"")
  plots = numbers.map(number => `{"number": ` + number + "}").join(",")
  ann = `{"name": "Ann Lee", "dead": true, "deeds": [` + numbers.join(",") + "]}"
  people = [ann, buried("Cy Lee", 1900)].join(",")
  `{"cemetery": "Elm Hill", "plots": [` + plots + `], "people": [` + people + "]}"
}

test "a person's deeds say when they're cut short" with scenarios {
  count = each(5, 6, 200, 201)
  with_records(deeds_of_ann_lee(count), () => {
    record = ask("Ann Lee")
    expect record.count("Deed to: ") == min(count, 200)
    expect record.ends_with(
      if count == 201 { "shows 200 of 201 deeds.\r\n" } else { "A-{count}\r\n" }
    )

    remark = if count == 5 { "" } else { " (5 of {count})" }
    expect ask("Lee").ends_with("  A-1, A-2, A-3, A-4, A-5{remark}\r\n")
  })
}

test "a holder of thousands of deeds doesn't make an answer huge" with scenarios {
  with_records(deeds_of_ann_lee(20_000), () => {
    for query in ["Ann Lee", "Lee"] { expect ask(query).size <= talk.options.memory_per_connection }
    expect ask("A-20000").contains("Deed holder: Ann Lee")
  })
}

test "several matches are listed with their dates and plots" with scenarios {
  with_sample(() => {
    expect ask("smith") == from_elm_hill("""
      % 3 people match. Ask again with a fuller name, or add a date or a plot number.

      Name                      Born        Died        Buried      Plot  Deeds
      John Albert Smith         1930        1944        unknown     A-13  -
      John Smith                1901-07-14  1980-03-02  1980-03-06  A-12  A-12, A-13
      Mary Smith (née O'Brien)  1903-05     1991-11-20  1991-11-25  A-12  -
      """)
  })
}

test "a long list of candidates is cut short, and a year reaches the rest" with scenarios {
  count = each(50, 51)
  with_records(one_plot_with(List.filled_by(count, at => buried("Ann Lee", 1900 + at))), () => {
    text = ask("lee")
    expect text.contains("% {count} people match.") and text.count("Ann Lee") == 50
    expect text.contains("cut short") == (count == 51)
    expect text.ends_with("it shows 50 of 51 people.\r\n") == (count == 51)
    expect ask("lee {1899 + count}").contains("Buried:      {1899 + count}")
  })
}

test "an exact name isn't crowded out by longer ones" with scenarios {
  people = List.filled(60, buried("Ann Marie Lee", 1900)) + [buried("Ann Lee", 1900)]
  with_records(one_plot_with(people), () => {
    for query in ["Ann Lee", "Lee, Ann 1900"] {
      text = ask(query)
      expect text.contains("% 61 people match.")
      expect text.lines()[5].starts_with("Ann Lee ") and text.count("Ann Marie Lee") == 49
    }
  })
}
