import runtime
import ./dates { PartialDate }
import ./fixtures
import ./idn_client
import ./records { Label, Person, Plot, Records }
import ./reply { answer_without_near }

// Returns a cemetery whose plots are A-1 and A-2.
fn cemetery_of(people: [Person]) -> Directory {
  plots = [Plot { number: "A-1", location: none }, Plot { number: "A-2", location: none }]
  fixtures.published(Records { cemetery: "Elm Hill", plots, people })
}

test "a query is slow by its length, or by the work of all of its readings" {
  died = PartialDate.year(1901)
  lee = Person { name: "Ann Lee", born: none, died, dead: none, interment: none, deeds: ["A-1"] }
  cemetery =
    cemetery_of(List.filled(5001, lee) + [Person { ..lee, name: "Ann Li", deeds: ["A-2"] }])
  for query in [
    "lee",
    "1901-06",
    "lee A-1",
    "xn--lee-",
    "xn--976c{"a".repeat(66)}",
    "x".repeat(201),
    "\u{fdfa}".repeat(7),
    "x ".repeat(33),
  ] {
    expect is_slow(cemetery, query)
  }

  for query in [
    "A-1",
    "xn--A-1-",
    "lee A-2",
    "li A-1",
    "lee 1902-06",
    "lee?",
    "x".repeat(200).pad_end(512),
    "\u{fdfa}".repeat(6),
    "x ".repeat(32),
  ] {
    expect not is_slow(cemetery, query)
  }

  smaller = cemetery_of(List.filled(3000, lee))
  expect not is_slow(smaller, "lee 1901-06")
  expect is_slow(smaller, "lee 1901-06 1901-07")
}

// Returns a cemetery with these plots, and this many people of one name in the first.
fn crowd_of(count: Size, name: Label, numbers: [Text]) -> Directory {
  plots = numbers.map(number => Plot {
    number: Label.of(number) else panic("that's a label"),
    location: none,
  })

  interment = records.Interment { plot: plots[0].number, date: none }
  people = List.filled(count, Person { name, born: none, died: none, dead: none, interment })
  all = Records { cemetery: "Elm Hill", plots, people }
  fixtures.published(all)
}

fn steps_so_far() -> Int {
  runtime.read(:test_steps) else panic("a test counts its steps")
}

// Returns the work that's done for a query outside the queues, while other visitors wait.
fn steps_outside_queues(cemetery: Directory, query: Str) -> Int {
  before = steps_so_far()
  if not is_slow(cemetery, query) { expect answer_without_near(cemetery, query) != "" }

  steps_so_far() - before
}

fn check_repeats(pieces: [Text]) {
  cemetery = crowd_of(1700, "John Smith", List.filled_by(59, at => "1{" 1".repeat(at)}"))
  usual = steps_outside_queues(cemetery, "John Smith")
  for piece in pieces {
    for size in [20, 40, 60, 100, 194] {
      text = "Lee {piece.repeat(size).first_bytes(size)}"
      for query in [text, "{text}?", idn_client.as_sent(text), "{text} xn--1-"] {
        if query.size <= 512 { expect steps_outside_queues(cemetery, query) <= usual * 2 }
      }
    }
  }
}

test "making sense of a query holds others up for about as long as a narrow search, at most" {
  check_repeats([
    "\u{fdfa}",
    "\u{fdfa} ",
    "\u{3316}",
    "½",
    " 1",
    " 2",
    "a1",
    " é",
    " -",
    "a,",
    "한",
    "a aaaaa",
    "3\u{fffd} \u{12}\u{12}",
    "xn--.",
    "xn--1- ",
  ])
}

test "no text that a query repeats holds others up for much longer than a narrow search" (
  piece: Text,
) {
  check_repeats([copy piece.first_bytes(8)])
}

test "neither a plot nor the instructions wait in a queue, even if they'd be broad as a search" {
  numbers: List<Text> = [
    "Help 1",
    "1{" 1".repeat(99)}",
    "{"\u{fdfa}".repeat(66)}1",
    "½".repeat(100),
  ]
  cemetery = crowd_of(5001, "Help 1", numbers)
  for query in numbers + ["help", "xn--help-", "{"\u{3000}".repeat(160)}help"] {
    expect not is_slow(cemetery, query) and answer_without_near(cemetery, query) is not none
  }
}
