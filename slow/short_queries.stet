// Times a plot behind floods of queries that are short, but slow to make sense of. It needs a quiet
// machine. README.md says how to run it.
import net
import settings
import /test/harness

// It has plots numbered 1, 1 1 and so on, so that a search that ends in ones has many readings.
fn cemetery() -> Text {
  numbers = List.filled_by(150_000, at => "A-{at}") + List.filled_by(59, at => "1{" 1".repeat(at)}")
  plots = numbers.map(number => "\{\"number\": \"{number}\"}")
  people = List.filled_by(300_000, at => {
    interment = "\{\"plot\": \"A-{at / 2}\"}"
    "\{\"name\": \"John Smith\", \"died\": \"{1850 + at % 170}\", \"interment\": {interment}}"
  })

  "\{\"cemetery\": \"Large\", \"plots\": [{plots.join(",")}], \"people\": [{people.join(",")}]}"
}

fn wait_behind(port: net.Port, query: Str) -> Duration {
  flood = harness.send_together(port, query, 400)
  wait = harness.ask(port, "A-7", "Plot:        A-7")
  for client in flood { _ = harness.read_reply(client) }
  wait
}

fn median(waits: [Duration]) -> Duration { waits.sorted()[waits.size / 2] }

// Returns the wait behind this query, and behind an ordinary one. Either can double from one try to
// the next, so they take many turns.
fn compare_waits(port: net.Port, query: Str) -> (Duration, Duration) {
  var waits = List<Duration>(), usual = List<Duration>()
  for _ in 0..15 {
    waits.push(wait_behind(port, query))
    usual.push(wait_behind(port, "smith 1900"))
  }

  (median(waits), median(usual))
}

fn main() {
  port = settings.port("PORT") else panic("PORT isn't set")
  harness.with_server(cemetery(), port, () => {
    for query in ["\u{fdfa}".repeat(66), "xn--976c{"a".repeat(65)}", "smith{" 1".repeat(95)}"] {
      (wait, usual) = compare_waits(port, query)
      Console.print("behind {query.first_bytes(9)}, a plot took {wait}, against {usual}")
      if wait > usual * 5 / 4 { panic("that held up the plot") }
    }
  })
}
