// Tries the built server on real sockets, with a large cemetery and clients that misbehave. It runs
// in an empty folder, with the program's path in PROGRAM and a free port in PORT.
import exec
import io
import net
import settings
import tasks

const people_count = 300_000

// Everyone is a John Smith, which is the worst case for a search. Each has a plot of their own,
// and a deed to A-0.
fn large_cemetery() -> Text {
  var plots = List<Text>(), people = List<Text>()
  for at in 0..people_count {
    plots.push("\{\"number\": \"A-{at}\"}")
    interment = "\{\"plot\": \"A-{at}\", \"date\": \"{1900 + at % 100}\"}"
    people.push("\{\"name\": \"John Smith\", \"interment\": {interment}, \"deeds\": [\"A-0\"]}")
  }

  "\{\"cemetery\": \"Large\", \"plots\": [{plots.join(",")}], \"people\": [{people.join(",")}]}"
}

// Reads all that the server sends before it closes the connection.
fn expect_reply(client: net.Conn, expected: Str) {
  var bytes = List<u8>()
  while client.next() is some(piece) { bytes.extend(piece) }
  if not bytes.contains(expected) { panic("expected {expected}, but got {bytes.utf8_lossy()}") }
}

// Returns how long the answer took.
fn ask(port: net.Port, query: Str, expected: Str) -> Duration {
  started = Clock.monotonic()
  client = net.connect("127.0.0.1", port)
  client.add("{query}\r\n")
  expect_reply(client, expected)
  Clock.monotonic() - started
}

fn check_largest_queries(port: net.Port) {
  _ = ask(port, "A-0", "it shows 200 of {people_count} deed holders")
  _ = ask(port, "A-{people_count - 1}", "Buried:      1999")
  _ = ask(port, "smith 1950", "it shows 50 of {people_count / 100} people")
  _ = ask(port, "x".repeat(100_000), "longer than 512 bytes")

  // Repeating a word once made a search over a hundred times slower.
  everyone = "it shows 50 of {people_count} people"
  plain = ask(port, "j s", everyone)
  repeated = ask(port, "j s ".repeat(128), everyone)
  if repeated > plain * 10 + 200ms { panic("a repeated word took {repeated}, against {plain}") }
}

fn check_slow_clients(port: net.Port) {
  var slow_clients = List<net.Conn>()
  for _ in 0..200 { slow_clients.push(net.connect("127.0.0.1", port)) }

  for _ in 0..5 {
    for client in slow_clients { client.add("x") }
    elapsed = ask(port, "A-7", "Buried:      1907")
    if elapsed > 2s { panic("slow clients held up an answer for {elapsed}") }
    _ = tasks.sleep(1s)
  }

  for client in slow_clients { expect_reply(client, "took too long") }
}

fn main() {
  program = Env.get("PROGRAM") else panic("PROGRAM isn't set")
  port = settings.port("PORT") else panic("PORT isn't set")
  io.save("records.json", large_cemetery())
  command = exec.any_program(program, ["--listen", "127.0.0.1:{port}", "--records", "records.json"])
  :started(server) = exec.start(command, exec.Start { output: :pipe, error: :inherit })
    else panic("the server didn't start")
  if Exec.stream(server, :output)?.next() is none { panic("the server didn't start") }

  var clients = List<net.Conn>()
  for _ in 0..100 { clients.push(net.connect("127.0.0.1", port)) }
  for at, client in clients { client.add("A-{at}\r\n") }
  for at, client in clients { expect_reply(client, "Plot:        A-{at}\r\n") }

  check_largest_queries(port)
  check_slow_clients(port)
  if exec.stop(server, :term, 10s) is not :exited(0) { panic("the server didn't stop cleanly") }
}
