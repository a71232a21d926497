import time
import ./dates { PartialDate }
import ./fixtures
import ./records { Interment, Label, Person, Plot, Records }

// Padding with zero-width spaces makes a text long in bytes, and leaves its column to be filled.
fn longest(start: Str, padding: Str) -> Label {
  Label.of(start + padding.repeat((200 - start.size) / padding.size)) else panic("that's a label")
}

fn plot_number(at: Int) -> Label {
  longest("A-{at}", if at % 2 == 0 { "." } else { "\u{200b}" })
}

// The listener relies on this to decide how many connections fit.
test "no answer outgrows a connection's memory, however long the file's lists and texts are" {
  (people_count, deeds_each) = each((1, 1000), (3, 1000), (60, 60), (1000, 2))
  date = PartialDate.day(time.Date { year: 1900, month: 12, day: 31 })
  all = Records {
    cemetery: longest("Elm Hill", "."),
    plots: List.filled_by(deeds_each, at => Plot {
      number: plot_number(at),
      location: longest("Lawn", "."),
      places: 100_000,
    }),
    people: List.filled_by(people_count, at => Person {
      name: longest("Lee {at}", if at % 2 == 0 { "." } else { "\u{200b}" }),
      born: date,
      died: date,
      dead: none,
      interment: Interment { plot: plot_number(if at == 1 { 1 } else { 0 }), date },
      deeds: List.filled_by(deeds_each, plot_number),
    }),
  }

  cemetery = fixtures.published(all)
  for query in ["A-0", "Lee", "Lee 0"] {
    answer = reply.answer(cemetery, query)
    expect answer.contains("Lee 0") and answer.size <= options.memory_per_connection
  }
}
