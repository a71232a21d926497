// How a query is understood: as a call for help, a plot's number, or a name with dates and a plot.
import server/scenarios
import ../idn_client
import ./files { buried, died, one_plot_with, sample_with }
import ./server {
  ask, candidates, exchange, fields_of, from_elm_hill, nearest, no_match, with_records, with_sample,
}

test "an empty query gets help, and one that isn't UTF-8 gets an error" with scenarios {
  with_sample(() => {
    for query in ["", "?", "HELP"] { expect ask(query).contains("% Send one line") }
    for example in ["Smith 1980-03-02", "Smith A-12", "near matches", "Smith?"] {
      expect ask("help").contains(example)
    }

    expect exchange([0x4d, 0xfc, '\r', '\n'])
      == "% Error: the query isn't UTF-8. Try it without accents.\r\n"
  })
}

test "any white space may surround a call for help" with scenarios {
  // If "help" were searched for, Kelp would be near.
  with_records(sample_with([died("Kelp Jones", 1950, "C-1")]), () => {
    help = ask("help")
    for code in 0..0x10000 {
      space = Char.of(u32(code)) else continue
      if not space.is_space() { continue }
      for query in ["{space}help", "help{space}", "{space}?", "?{space}", "{space}"] {
        expect ask(query) == help and ask(idn_client.as_sent(query)) == help
      }
    }
  })
}

test "a plot is found however its number is written" with scenarios {
  with_sample(() => {
    for number in ["B-7", "b7", " B 7 "] {
      expect ask(number) == from_elm_hill("""
        Plot:        B-7
        Location:    Beside the chapel

        % No interments are listed.

        % Deed holders are shown only if they are recorded as dead.
        """)
    }

    expect ask("B-77") == from_elm_hill(no_match)
  })
}

test "a half plot isn't taken for another plot" with scenarios {
  file =
    `{"cemetery": "Elm Hill", "plots": [{"number": "A-12½"}, {"number": "B-121-2"}], "people": []}`
  with_records(file, () => {
    expect ask("B-12½").contains(no_match) and ask("A-121-2").contains(no_match)
    for number in ["A-12½", "a 12 1/2"] { expect ask(number).contains("Plot:        A-12½\r\n") }
  })
}

test "a name matches by whole words and initials, in any order" with scenarios {
  with_sample(() => {
    for query in ["SMITH, Mary", "M. Smith", "mary obrien", "O’Brien 1903", "mary mary 1903-1991"] {
      expect ask(query).contains("Name:        Mary Smith (née O'Brien)\r\n")
    }

    expect nearest("Mar Smith") == ["Mary Smith (née O'Brien) 1991-11-20"]
    for query in ["Ma Smith", "Mary Jones", "Mary Smith 1980", "*", "1"] {
      expect ask(query) == from_elm_hill(no_match)
    }
  })
}

test "an acute accent will do for an apostrophe" with scenarios {
  with_sample(() => {
    expect ask("O\u{b4}Brien").contains("Mary Smith (née O'Brien)")
  })
}

test "a Cherokee name is found in either case" with scenarios {
  with_records(one_plot_with([buried("ᏍᏏᏉᏯ", 1843)]), () => {
    expect ask("ꮝꮟꮙꮿ").contains("Buried:      1843")
  })
}

test "Æ, Œ and Ĳ are initials" with scenarios {
  names = ["Ægir Hansen", "Anna Hansen", "Œdipe Roy", "IJsbrand Bakker", "Æ. Holm"]
  people = names.map(name => `{"name": "` + name + `", "interment": {"plot": "C-1"}}`)
  with_records(sample_with(people, [`{"number": "Æ-12"}`]), () => {
    for query in ["Æ. Hansen", "hansen æ", "AE Hansen"] {
      expect fields_of(ask(query), "Name") == ["Ægir Hansen"]
    }

    expect candidates("A Hansen").map(row => copy row.cut(' ').0) == ["Ægir", "Anna"]
    expect fields_of(ask("Œ. Roy"), "Name") == ["Œdipe Roy"]
    for query in ["Ĳ Bakker", "IJ. Bakker"] {
      expect fields_of(ask(query), "Name") == ["IJsbrand Bakker"]
    }

    for number in ["Æ-12", "A-12"] { expect fields_of(ask(number), "Plot") == [number] }

    expect nearest("Ægir Holm") == ["Æ. Holm unknown"]
    expect ask("Anna Holm") == from_elm_hill(no_match)
  })
}

test "Æ, Œ and Ĳ are initials however they're written, in the search or in the file"
    with scenarios {
  forms: List<Text> = each(["Æ", "ǽ", "AE", "Ae"], ["Œ", "œ", "OE"], ["Ĳ", "ĳ", "IJ"])
  people = forms.flat_map(form => [buried("{form}rn Lee", 1900), buried("{form}. Orr", 1900)])
  with_records(one_plot_with(people), () => {
    for form in forms {
      expect ask("{form}. Lee").contains("% {forms.size} people match.")
      expect nearest("{form}rn Orr").size == forms.size
      expect ask("Orr {form}rn") == "% Elm Hill\r\n\r\n{no_match}\r\n"
    }
  })
}

// In the sample, 1980 is a year. Here it's also the plot of Edna Smith.
fn with_plot_1980(scene: fn()) {
  with_records(sample_with([died("Edna Smith", 1999, "1980")], [`{"number": "1980"}`]), scene)
}

test "a search is narrowed by a month or a day" with scenarios {
  with_plot_1980(() => {
    john = ask("John Smith 1901")
    expect john.contains("Name:        John Smith\r\n") and john.contains("Plot:        A-12\r\n")
    for query in ["John Smith 1980-03-02", "1980-03, Smith", "smith 1901-07-14", "j,1980-03,s"] {
      expect ask(query) == john
    }

    expect ask("Smith 1944-06-01").contains("Name:        John Albert Smith\r\n")
    expect nearest("John Smith 1980-03-03") == ["John Smith 1980-03-02"]
    expect nearest("Müller 1980-03") == ["Zoë Müller unknown"]
    for query in ["Smith 1980-3", "Smith/1980-03"] { expect ask(query) == from_elm_hill(no_match) }
  })
}

const john_row = "John Smith 1901-07-14 1980-03-02 1980-03-06 A-12 A-12, A-13"

test "a search is narrowed by a plot at its end" with scenarios {
  with_plot_1980(() => {
    for query in ["John Smith A-12", "smith j a 12"] { expect ask(query) == ask("John Smith 1901") }
    expect candidates("John Smith A-13") == [john_row, "John Albert Smith 1930 1944 unknown A-13 -"]
    expect ask("Smith 1944 A-13").contains("Name:        John Albert Smith\r\n")

    for query in ["A-12 John Smith", "John Smith,A-12", "John Smith A-12 A-13", "Smith A-14"] {
      expect ask(query) == from_elm_hill(no_match)
    }
  })
}

test "a number that's both a year and a plot is read as each" with scenarios {
  with_plot_1980(() => {
    expect candidates("Smith 1980") == [john_row, "Edna Smith unknown 1999 unknown 1980 -"]
    expect ask("1980").contains("Plot:        1980\r\n\r\nInterment:   Edna Smith\r\n")
  })
}

// The query is Ann Lee in plot A-1, or Ann Lee A in plot 1.
test "a name is exact by the reading that finds it, and nobody is listed twice" with scenarios {
  file = """
    \{"cemetery": "Elm Hill", "plots": [\{"number": "A-1"}, \{"number": "1"}], "people": [
      \{"name": "Ann A Lee", "dead": true, "deeds": ["A-1"]},
      \{"name": "Ann Lee", "dead": true, "deeds": ["1"]},
      \{"name": "Lee, Ann A", "dead": true, "deeds": ["1", "A-1"]},
      \{"name": "Lee, Ann", "dead": true, "deeds": ["A-1"]}
    ]}
    """
  with_records(file, () => {
    expect candidates("Ann Lee A 1").map(row => copy row.cut_text(" unknown").0)
      == ["Lee, Ann A", "Lee, Ann", "Ann A Lee", "Ann Lee"]
  })
}

test "a name that's sent as punycode is found" with scenarios {
  with_sample(() => {
    for query in ["xn--mller-kva", "XN--ZO-IJA Muller", "z.xn--mller-kva C-1"] {
      expect ask(query).contains("Name:        Zoë Müller\r\n")
    }

    expect ask("xn--99999999999") == from_elm_hill(no_match)
  })
}

test "punycode may be a plot's number, or a call for help" with scenarios {
  with_sample(() => {
    expect ask("xn---12-1ha") == ask("A-12") and ask("Smith xn---12-1ha") == ask("Smith A-12")
    expect ask("xn--help-") == ask("help")
  })
}

test "a name or a plot in the file that looks like punycode is found as it's written"
    with scenarios {
  file = one_plot_with([buried("xn--mller-kva", 1900)]).replace("A-1", "XN--1A")
  with_records(file, () => {
    for query in ["xn--mller-kva", "xn--mller-kva 1900-03", "xn--mller-kva XN--1A", "XN--1A"] {
      expect ask(query).contains("xn--mller-kva\r\nBorn:")
    }
  })
}

test "a name isn't lost by decoding to a call for help or a plot's number" with scenarios {
  name = each("xn--", "xn--help-", "xn--a1-")
  with_records(one_plot_with([buried(name, 1900)]), () => {
    expect ask(name).contains("Name:        {name}\r\n")
  })
}
