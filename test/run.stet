// Tries the built server on real sockets, with a large cemetery and clients that misbehave. It runs
// in an empty folder, with the program's path in PROGRAM and a free port in PORT.
import exec
import io
import net
import settings
import tasks

const people_count = 300_000

// Everyone is a John Smith, which is the worst case for a search. Each has a plot of their own,
// with two places, and a deed to A-0.
pub fn cemetery_of(count: Size) -> Text {
  var plots = List<Text>(), people = List<Text>()
  for at in 0..count {
    plots.push("\{\"number\": \"A-{at}\", \"places\": 2}")
    interment = "\{\"plot\": \"A-{at}\", \"date\": \"{1900 + at % 100}\"}"
    people.push("\{\"name\": \"John Smith\", \"interment\": {interment}, \"deeds\": [\"A-0\"]}")
  }

  "\{\"cemetery\": \"Large\", \"plots\": [{plots.join(",")}], \"people\": [{people.join(",")}]}"
}

// Reads all that the server sends before it closes the connection.
pub fn read_reply(client: net.Conn) -> Text {
  var bytes = List<u8>()
  while client.next() is some(piece) { bytes.extend(piece) }
  bytes.utf8_lossy()
}

fn expect_reply(client: net.Conn, expected: Str) {
  reply = read_reply(client)
  if not reply.contains(expected) { panic("expected {expected}, but got {reply}") }
}

// Returns how long the answer took.
pub fn ask(port: net.Port, query: Str, expected: Str) -> Duration {
  started = Clock.monotonic()
  client = net.connect("127.0.0.1", port)
  client.add("{query}\r\n")
  expect_reply(client, expected)
  Clock.monotonic() - started
}

fn expect_prompt_answer(port: net.Port, query: Str = "A-7", expected: Str = "Buried:      1907") {
  elapsed = ask(port, query, expected)
  if elapsed > 500ms { panic("other clients held up an answer for {elapsed}") }
}

pub fn connect_many(port: net.Port, count: Size) -> List<net.Conn> {
  var clients = List<net.Conn>()
  for _ in 0..count { clients.push(net.connect("127.0.0.1", port)) }
  clients
}

// Each client sends its query as soon as it has connected.
fn send_many(port: net.Port, query: Str, count: Size) -> List<net.Conn> {
  var clients = List<net.Conn>()
  for _ in 0..count {
    client = net.connect("127.0.0.1", port)
    client.add("{query}\r\n")
    clients.push(client)
  }

  clients
}

fn check_largest_queries(port: net.Port) {
  _ = ask(port, "A-0", "it shows 200 of {people_count} deed holders")
  _ = ask(port, "A-{people_count - 1}", "Buried:      1999")
  _ = ask(port, "A-{people_count - 1}", "Free places: 1 of 2")
  _ = ask(port, "smith 1950", "it shows 50 of {people_count / 100} people")
  _ = ask(port, "x".repeat(100_000), "longer than 512 bytes")

  // Repeating a word once made a search over a hundred times slower.
  everyone = "it shows 50 of {people_count} people"
  plain = ask(port, "j s", everyone)
  repeated = ask(port, "j s ".repeat(128), everyone)
  if repeated > plain * 10 + 200ms { panic("a repeated word took {repeated}, against {plain}") }
}

// A flood of any kind of query holds up neither a plot nor a narrow search, and is itself answered.
fn check_floods(port: net.Port) {
  everyone = "it shows 50 of {people_count} people"
  many_days = List.filled_by(46, at => "1950-{(at % 12 + 1).zero_pad(2)}-1{at / 12}").join(" ")
  floods: List<(Text, Text)> = [
    ("j", everyone),
    ("john smith", everyone),
    ("john smith j s", everyone),
    ("j s ".repeat(128), everyone),
    ("john smith j s 1950", "it shows 50 of {people_count / 100} people"),
    ("john smith j s x", "No match"),
    ("A-0", "it shows 200 of {people_count} deed holders"),
    ("john smith A-0", everyone),
    ("j s {"- ".repeat(250)}A-0", everyone),
    ("{"j s ".repeat(126)}A-0", everyone),
    ("1 ".repeat(256), "No match"),
    ("{"\u{fdfa}".repeat(168)} xn--a-", "No match"),  // Each of these ligatures is four words.
    ("xn--john- xn--smith- xn--A-0-", everyone),
    ("xn--976c{"a".repeat(500)}", "No match"),  // That's 501 of them.
    ("smith 1950-03-02 A-0", "it shows 50 of {people_count / 100} people"),
    (many_days, "it shows 50 of {people_count / 100} people"),
  ]

  for (query, expected) in floods {
    flood = connect_many(port, 100)
    for client in flood { client.add("{query}\r\n") }
    expect_prompt_answer(port)
    expect_prompt_answer(port, "smith 1950", "{people_count / 100} people match")
    expect_prompt_answer(port, "smith 1907-03 A-7")
    expect_prompt_answer(port, "smith 1950 A-0", "{people_count / 100} people match")
    for client in flood { expect_reply(client, expected) }
  }
}

// A flood of searches for near matches holds up no match, even a broad one, and is itself answered.
pub fn check_near_floods(port: net.Port, count: Size, flood_size: Size) {
  everyone = "it shows 50 of {count} people"
  floods: List<(Text, Text)> = [
    ("Jon Smiht", everyone),
    ("john smith?", everyone),
    ("johnsmith A-0", everyone),
    ("Jon Smith 1951", "the nearest: {count / 100 * 3} in all"),
    ("john {"j s ".repeat(125)}A-0?", everyone),
    ("x".repeat(512), "No match."),
  ]

  alone = ask(port, "john smith", everyone)
  for (query, expected) in floods {
    flood = connect_many(port, flood_size)
    for client in flood { client.add("{query}\r\n") }
    expect_prompt_answer(port)
    expect_prompt_answer(port, "smith 1907-03 A-7")
    broad = ask(port, "john smith", everyone)
    if broad > alone * 3 + 300ms { panic("a broad match took {broad}, against {alone}") }
    for client in flood { expect_reply(client, expected) }
  }
}

// What a client does once it has sent its query.
type Manner = hangs_up | resets | keeps_sending | half_closes | waits

const busy = "% Error: the server is busy. Try again later.\r\n"

fn expect_prompt_answers(port: net.Port) {
  expect_prompt_answer(port)
  expect_prompt_answer(port, "help", "Send one line")
  expect_prompt_answer(port, "smith 1907-03 A-7")
}

// Searches that wait in line keep no slot from a visitor, and lose theirs only when none is free.
pub fn check_floods_that_take_every_slot(port: net.Port, count: Size) {
  slot_count = 160  // That's what 256 files allow.
  everyone = "it shows 50 of {count} people"
  floods: List<(Text, Text)> = [
    ("john smith", everyone),
    ("Jon Smiht", everyone),
    ("john{" 1950".repeat(100)} ?", "it shows 50 of {count / 100} people"),
  ]

  with_server(cemetery_of(count), port, max_files: 256, () => {
    for (query, expected) in floods {
      for client in send_many(port, query, slot_count) { expect_reply(client, expected) }

      for manner in Manner.all {
        flood = send_many(port, query, slot_count * 3)
        replies = visit_behind(port, flood, manner)
        answered = replies.count(reply => reply.contains(expected))
        refused = replies.count(reply => reply == busy)

        // At most one is refused for each client beyond the slots, including the visitor's three.
        if answered + refused != replies.size or refused > slot_count * 2 + 3 {
          panic("of {replies.size} clients, {answered} were answered and {refused} refused")
        }

        // This has its turn after what's left of the flood, and then every slot comes free.
        _ = ask(port, query, expected)
        _ = tasks.sleep(200ms)
      }
    }
  })
}

// Returns the replies to the flood, if its clients read them.
fn visit_behind(port: net.Port, take flood: List<net.Conn>, manner: Manner) -> List<Text> {
  for client in flood {
    match manner {
      :waits | :keeps_sending => {}
      :half_closes => Net.shutdown(client)
      :hangs_up => Net.close(client)
      :resets => net.reset(client)
    }
  }

  if manner is :keeps_sending {
    tasks.cancel_when(() => expect_prompt_answers(port), () => keep_sending(flood))
  } else {
    expect_prompt_answers(port)
  }

  if manner is :waits | :half_closes { flood.map(client => read_reply(client)) } else { [] }
}

fn check_slow_clients(port: net.Port) {
  slow_clients = connect_many(port, 200)
  for _ in 0..5 {
    for client in slow_clients { client.add("x") }
    expect_prompt_answer(port)
    _ = tasks.sleep(1s)
  }

  for client in slow_clients { expect_reply(client, "took too long") }
}

// A burst of slow clients once cost the next visitor a millisecond for each of them. It depended
// on how the burst met the server, so this tries several new servers.
fn check_bursts(port: net.Port) {
  for first_bytes in ["x", "", "x", "", "x", ""] {
    with_server(cemetery_of(10), port, () => {
      slow_clients = connect_many(port, 3000)
      for client in slow_clients { client.add(first_bytes) }
      expect_prompt_answer(port)
    })
  }
}

// With so few descriptors, the slow clients take every slot that the server has.
fn check_full_server(port: net.Port) {
  with_server(cemetery_of(10), port, max_files: 256, () => {
    slow_clients = connect_many(port, 300)
    for client in slow_clients { _ = Net.write(client, "x") }  // Some have been turned away.
    expect_prompt_answer(port)
  })
}

// However a client begins, it can't keep a slot from a visitor by never ceasing to send.
fn check_endless_senders(port: net.Port) {
  beginnings: List<List<u8>> = [
    concat(["x"]),
    concat(["x".repeat(600)]),
    concat(["A-1\r\n"]),
    concat(["\r\n"]),
    [0xff, '\r', '\n'],
    concat(["GET / HTTP/1.1\r\n"]),
  ]

  for first_bytes in beginnings {
    with_server(cemetery_of(10), port, max_files: 256, () => {
      senders = connect_many(port, 200)
      for sender in senders { _ = Net.write(sender, first_bytes) }
      tasks.cancel_when(
        () => {
          _ = tasks.sleep(200ms)
          expect_prompt_answer(port)
        },
        () => keep_sending(senders),
      )
    })
  }
}

fn keep_sending(clients: [net.Conn]) {
  while tasks.sleep(5ms) is :woke {
    for client in clients { _ = Net.write(client, "x") }
  }
}

pub fn with_server<E>(records: Str, port: net.Port, max_files: Int = 8192, check: fn() fails E) {
  program = Env.get("PROGRAM") else panic("PROGRAM isn't set")
  io.save("records.json", records)
  script = "ulimit -n {max_files}; exec \"$0\" --listen 127.0.0.1:{port} --records records.json"
  command = exec.any_program("/bin/sh", ["-c", script, copy Str(program)])
  :started(server) = exec.start(command, exec.Start { output: :pipe, error: :inherit })
    else panic("the server didn't start")
  if Exec.stream(server, :output)?.next() is none { panic("the server didn't start") }

  check()
  if exec.stop(server, :term, 10s) is not :exited(0) { panic("the server didn't stop cleanly") }
}

fn main() {
  port = settings.port("PORT") else panic("PORT isn't set")
  with_server(cemetery_of(people_count), port, () => {
    clients = connect_many(port, 100)
    for at, client in clients { client.add("A-{at}\r\n") }
    for at, client in clients { expect_reply(client, "Plot:        A-{at}\r\n") }

    check_largest_queries(port)
    check_floods(port)
    check_near_floods(port, people_count, 50)
    check_slow_clients(port)
  })

  check_floods_that_take_every_slot(port, 20_000)
  check_bursts(port)
  check_full_server(port)
  check_endless_senders(port)
}
