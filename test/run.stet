// Tries the built server on real sockets, with a large cemetery and clients that misbehave.
import net
import settings
import tasks
import ./floods { check_floods_that_take_every_slot, check_near_floods }
import ./harness {
  ask, cemetery_of, connect_from_other_address, connect_many, expect_prompt_answer, expect_reply,
  keep_sending, read_reply, send_together, with_server,
}

const people_count = 300_000

fn check_largest_queries(port: net.Port) {
  _ = ask(port, "A-0", "it shows 200 of {people_count} deed holders")
  _ = ask(port, "A-{people_count - 1}", "Buried:      1999")
  _ = ask(port, "A-{people_count - 1}", "Free places: 1 of 2")
  _ = ask(port, "smith 1950", "it shows 50 of {people_count / 100} people")
  _ = ask(port, "x".repeat(100_000), "longer than 512 bytes")

  // Repeating a word once made a search over a hundred times slower.
  everyone = "it shows 50 of {people_count} people"
  plain = ask(port, "j s", everyone)
  repeated = ask(port, "j s ".repeat(128), everyone)
  if repeated > plain * 10 + 200ms { panic("a repeated word took {repeated}, against {plain}") }
}

// A flood of any kind of query holds up neither a plot nor a narrow search, and is itself answered.
fn check_floods(port: net.Port) {
  everyone = "it shows 50 of {people_count} people"
  many_days = List.filled_by(46, at => "1950-{(at % 12 + 1).zero_pad(2)}-1{at / 12}").join(" ")
  kinds: List<(Text, Text)> = [
    ("j", everyone),
    ("john smith", everyone),
    ("john smith j s", everyone),
    ("j s ".repeat(128), everyone),
    ("john smith j s 1950", "it shows 50 of {people_count / 100} people"),
    ("john smith j s x", "No match"),
    ("A-0", "it shows 200 of {people_count} deed holders"),
    ("john smith A-0", everyone),
    ("j s {"- ".repeat(250)}A-0", everyone),
    ("{"j s ".repeat(126)}A-0", everyone),
    ("1 ".repeat(256), "No match"),
    ("{"\u{fdfa}".repeat(168)} xn--a-", "No match"),  // Each of these ligatures is four words.
    ("xn--john- xn--smith- xn--A-0-", everyone),
    ("xn--976c{"a".repeat(500)}", "No match"),  // That's 501 of them.
    ("smith 1950-03-02 A-0", "it shows 50 of {people_count / 100} people"),
    (many_days, "it shows 50 of {people_count / 100} people"),
  ]

  for (query, expected) in kinds {
    flood = send_together(port, query, 100)
    expect_prompt_answer(port)
    expect_prompt_answer(port, "smith 1950", "{people_count / 100} people match")
    expect_prompt_answer(port, "smith 1907-03 A-7")
    expect_prompt_answer(port, "smith 1950 A-0", "{people_count / 100} people match")
    for client in flood { expect_reply(client, expected) }
  }
}

// One address's flood of broad searches doesn't put another address at the back of the queue.
fn check_turns(port: net.Port) {
  flood = send_together(port, "john smith", 400)
  expect_prompt_answer(port)  // By now, the server has read the flood's queries.

  other = connect_from_other_address(port)
  other.add("john smith\r\n")
  answer = read_reply(other)
  waiting = flood.count(client => net.read_would_block(client))
  if waiting <= flood.size / 2 { panic("it was answered with only {waiting} still waiting") }

  if not answer.contains("it shows 50 of {people_count} people") { panic("it got {answer}") }
  if not flood.all(client => read_reply(client) == answer) { panic("the flood got other answers") }
}

fn check_slow_clients(port: net.Port) {
  slow_clients = connect_many(port, 200)
  for _ in 0..5 {
    for client in slow_clients { client.add("x") }
    expect_prompt_answer(port)
    _ = tasks.sleep(1s)
  }

  for client in slow_clients { expect_reply(client, "took too long") }
}

// A burst of slow clients once cost the next visitor a millisecond for each of them. It depended
// on how the burst met the server, so this tries several new servers.
fn check_bursts(port: net.Port) {
  for first_bytes in ["x", "", "x", "", "x", ""] {
    with_server(cemetery_of(10), port, () => {
      slow_clients = connect_many(port, 3000)
      for client in slow_clients { client.add(first_bytes) }
      expect_prompt_answer(port)
    })
  }
}

// With so few descriptors, the slow clients take every slot that the server has.
fn check_full_server(port: net.Port) {
  with_server(cemetery_of(10), port, max_files: 256, () => {
    slow_clients = connect_many(port, 300)
    for client in slow_clients { _ = Net.write(client, "x") }  // Some have been turned away.
    expect_prompt_answer(port)
  })
}

// However a client begins, it can't keep a slot from a visitor by never ceasing to send.
fn check_endless_senders(port: net.Port) {
  beginnings: List<List<u8>> = [
    concat(["x"]),
    concat(["x".repeat(600)]),
    concat(["A-1\r\n"]),
    concat(["\r\n"]),
    [0xff, '\r', '\n'],
    concat(["GET / HTTP/1.1\r\n"]),
  ]

  for first_bytes in beginnings {
    with_server(cemetery_of(10), port, max_files: 256, () => {
      senders = connect_many(port, 200)
      for sender in senders { _ = Net.write(sender, first_bytes) }
      tasks.cancel_when(
        () => {
          _ = tasks.sleep(200ms)
          expect_prompt_answer(port)
        },
        () => keep_sending(senders),
      )
    })
  }
}

fn main() {
  port = settings.port("PORT") else panic("PORT isn't set")
  with_server(cemetery_of(people_count), port, () => {
    clients = connect_many(port, 100)
    for at, client in clients { client.add("A-{at}\r\n") }
    for at, client in clients { expect_reply(client, "Plot:        A-{at}\r\n") }

    check_largest_queries(port)
    check_floods(port)
    check_near_floods(port, people_count, 50)
    check_turns(port)
    check_slow_clients(port)
  })

  check_floods_that_take_every_slot(port, 20_000)
  check_bursts(port)
  check_full_server(port)
  check_endless_senders(port)
}
