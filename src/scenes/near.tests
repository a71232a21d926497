// Searches that get near matches, because they find nobody or end in ?.
import server/scenarios
import ../idn_client
import ./files { buried, died, one_plot_with, sample_with }
import ./server {
  ask, candidates, from_elm_hill, matching_and_near, nearest, no_match, with_records,
}

// The sample, with names that families spell in other ways, and more Eva Stones than a list shows.
fn with_variant_names(scene: fn()) {
  var deaths: List<(Text, Int)> = [
    ("Katherine Clarke", 1975),
    ("Catherine Clarke", 1988),
    ("Katharine Clark", 1920),
    ("Angus McDonald", 1950),
    ("Piet van der Berg", 1961),
    ("Wm. Taylor", 1890),
    ("J. R. Hartley", 1999),
    ("James H. Wilson", 1970),
  ]

  for year in 1901..=1960 { deaths.push(("Eva Stone", year)) }
  with_records(sample_with(deaths.map(((name, year)) => died(name, year, "C-1"))), scene)
}

test "a search that finds nobody gets the nearest, by fewest slips and then by year"
    with scenarios {
  with_variant_names(() => {
    expect ask("Catherine Clark") == from_elm_hill("""
      % No match, but here are the nearest: 3 in all. Ask again with a name as it's shown.

      Name              Born     Died  Buried   Plot  Deeds
      Catherine Clarke  unknown  1988  unknown  C-1   -
      Katharine Clark   unknown  1920  unknown  C-1   -
      Katherine Clarke  unknown  1975  unknown  C-1   -
      """)
    expect ask("Katherine Clarke").contains("Name:        Katherine Clarke\r\n")
    expect nearest("MacDonald") == ["Angus McDonald 1950"]
    expect nearest("Mueller") == ["Zoë Müller unknown"]
    for query in ["Zoa Muller", "Tailer"] { expect ask(query) == from_elm_hill(no_match) }
  })
}

test "a long list of the nearest is cut short" with scenarios {
  with_variant_names(() => {
    lines = ask("Eva Stoner").lines().map(line => line.words().list().join(" "))
    expect lines[2].starts_with("% No match, but here are the nearest: 60 in all.")
    expect lines[5..]
      == List.filled_by(50, at => "Eva Stone unknown {1901 + at} unknown C-1 -")
        + ["", "% This list was cut short: it shows 50 of 60 people."]
  })
}

test "a word may be written as two or three, in the search or in the record" with scenarios {
  with_variant_names(() => {
    for query in ["Mc Donald", "Angus M C Donald"] {
      expect nearest(query) == ["Angus McDonald 1950"]
    }

    for query in ["Vanderberg", "Vander Berg"] {
      expect nearest(query) == ["Piet van der Berg 1961"]
    }

    expect nearest("Mary O Brien") == ["Mary Smith (née O'Brien) 1991-11-20"]
    expect nearest("JR Hartley") == ["J. R. Hartley 1999"]

    for query in [
      "Pietvanderberg", "Vanberg", "Bergvander", "Vanderburg", "Mc Donnald", "Donald Mc",
    ] {
      expect ask(query) == from_elm_hill(no_match)
    }
  })
}

test "a short form is near its full name, and the reverse" with scenarios {
  (short, full) = each(
    ("Wm", "William"),
    ("Thos", "Thomas"),
    ("Jas", "James"),
    ("Chas", "Charles"),
    ("Geo", "George"),
    ("Jno", "John"),
    ("Robt", "Robert"),
    ("Eliz", "Elizabeth"),
    ("Margt", "Margaret"),
  )
  with_records(one_plot_with([buried("{short}. Lee", 1900), buried("{full} Orr", 1900)]), () => {
    expect ask("{full} Lee").contains("nearest: 1 in all") and ask("{full} Lee").contains(" Lee ")
    expect ask("{short} Orr").contains("nearest: 1 in all") and ask("{short} Orr").contains(" Orr ")
  })
}

test "a short form has no slip besides" with scenarios {
  with_variant_names(() => {
    expect nearest("William Taylor") == ["Wm. Taylor 1890"]
    for query in ["Wiliam Taylor", "Bill Taylor"] { expect ask(query) == from_elm_hill(no_match) }
  })
}

test "a word may be only an initial in the record, or be lacking from its middle" with scenarios {
  with_variant_names(() => {
    for query in ["James Hartley", "James Robert Hartley"] {
      expect nearest(query) == ["J. R. Hartley 1999"]
    }

    for query in ["Mary Jane Smith", "Mary Jane X Ann Smith"] {
      expect nearest(query) == ["Mary Smith (née O'Brien) 1991-11-20"]
    }

    for query in [
      "Jane Mary Smith",
      "Mary Smith Jane",
      "Mary Jane X Ann Lee Smith",
      "Mabel Smith",
    ] {
      expect ask(query) == from_elm_hill(no_match)
    }
  })
}

test "a near match has the plot and the numbers that were asked for" with scenarios {
  with_variant_names(() => {
    for query in ["Jon Smiht A-12", "Jon Smith 1980", "Jon Smith 1901-07"] {
      expect nearest(query) == ["John Smith 1980-03-02"]
    }

    for query in ["Jon Smith B-7", "Jon Smith A-14", "Jon Smith 7"] {
      expect ask(query) == from_elm_hill(no_match)
    }
  })
}

test "a date may be a year out, or be anything for someone who has no dates" with scenarios {
  with_variant_names(() => {
    expect nearest("Catherine Clark 1976") == ["Katherine Clarke 1975"]
    for query in ["John Smith 1980-03-03", "John Smith 1979", "John Smith 1902-12", "Smith 1900"] {
      expect nearest(query) == ["John Smith 1980-03-02"]
    }

    for query in ["Müller 1980", "Müller 0000"] { expect nearest(query) == ["Zoë Müller unknown"] }
    for query in [
      "Catharine Clark 1976",
      "Smith 1983",
      "Smith 1982-01",
      "Müller 980",
      "Müller 19800",
    ] {
      expect ask(query) == from_elm_hill(no_match)
    }
  })
}

test "a search without a word of two letters allows no differences" with scenarios {
  with_variant_names(() => {
    for query in ["A-1945", "J S 1979", "Z 1980", "1889", "J X R", "M C-1 1"] {
      expect ask(query) == from_elm_hill(no_match)
    }
  })
}

test "a search that ends in ? gets those who match, and then those who are near" with scenarios {
  with_variant_names(() => {
    expect matching_and_near("Katherine Clarke?")
      == ["Katherine Clarke 1975", "Catherine Clarke 1988", "Katharine Clark 1920"]
    expect matching_and_near("Eva Stone 1955?")
      == ["Eva Stone 1955", "Eva Stone 1954", "Eva Stone 1956"]
    expect matching_and_near("John Smith?") == ["John Smith 1980-03-02", "John Albert Smith 1944"]
    expect matching_and_near("Catherine Clark?") == nearest("Catherine Clark")
    for query in ["Hartley?", "Hartley ?? \u{a0}", "J R?", "1999?"] {
      expect matching_and_near(query) == ["J. R. Hartley 1999"]
    }

    expect ask("A-12?") == ask("A-12") and ask("Hart?ley?") == ask("Hart ley?")
    expect ask("?Hartley") == ask("Hartley")
    for query in ["Nobody?", "??", "help?"] { expect ask(query) == from_elm_hill(no_match) }
  })
}

test "a ? may follow a date, a plot or punycode, or be inside the punycode" with scenarios {
  with_variant_names(() => {
    for query in ["John Smith 1980-03-02?", "1980-03?", "John Smith A-12?"] {
      expect matching_and_near(query) == ["John Smith 1980-03-02"]
    }

    for query in ["xn--mller-kva?", idn_client.as_sent("Müller?")] {
      expect matching_and_near(query) == ["Zoë Müller unknown"]
    }
  })
}

test "a name in the file that ends in ? still gets its dates and plot" with scenarios {
  with_records(one_plot_with([buried("Ann Lee?", 1900)]), () => {
    expect candidates("Ann Lee?") == ["Ann Lee? unknown unknown 1900 A-1 -"]
    expect ask("Ann Lee").contains("Name:        Ann Lee?\r\n")
  })
}
