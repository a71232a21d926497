// Starts the built server and plays its clients, for the scripts here and in slow/. A script runs
// in an empty folder, with the program's path in PROGRAM and a free port in PORT.
import exec
import io
import net
import sockets { Sockets }
import tasks

pub fn with_server<E>(records: Str, port: net.Port, max_files: Int = 8192, check: fn() fails E) {
  program = Env.get("PROGRAM") else panic("PROGRAM isn't set")
  io.save("records.json", records)
  script = "ulimit -n {max_files}; exec \"$0\" --listen 127.0.0.1:{port} --records records.json"
  command = exec.any_program("/bin/sh", ["-c", script, copy Str(program)])
  :started(server) = exec.start(command, exec.Start { output: :pipe, error: :inherit })
    else panic("the server didn't start")
  if Exec.stream(server, :output)?.next() is none { panic("the server didn't start") }

  check()
  if exec.stop(server, :term, 10s) is not :exited(0) { panic("the server didn't stop cleanly") }
}

// Everyone is a John Smith, which is the worst case for a search. Each has a plot of their own,
// with two places, and a deed to A-0.
pub fn cemetery_of(count: Size) -> Text {
  var plots = List<Text>(), people = List<Text>()
  for at in 0..count {
    plots.push("\{\"number\": \"A-{at}\", \"places\": 2}")
    interment = "\{\"plot\": \"A-{at}\", \"date\": \"{1900 + at % 100}\"}"
    people.push("\{\"name\": \"John Smith\", \"interment\": {interment}, \"deeds\": [\"A-0\"]}")
  }

  "\{\"cemetery\": \"Large\", \"plots\": [{plots.join(",")}], \"people\": [{people.join(",")}]}"
}

// Reads all that the server sends before it closes the connection.
pub fn read_reply(client: net.Conn) -> Text {
  var bytes = List<u8>()
  while client.next() is some(piece) { bytes.extend(piece) }
  bytes.utf8_lossy()
}

pub fn expect_reply(client: net.Conn, expected: Str) {
  reply = read_reply(client)
  if not reply.contains(expected) { panic("expected {expected}, but got {reply}") }
}

// Returns how long the answer took.
pub fn ask(port: net.Port, query: Str, expected: Str) -> Duration {
  started = Clock.monotonic()
  client = net.connect("127.0.0.1", port)
  client.add("{query}\r\n")
  expect_reply(client, expected)
  Clock.monotonic() - started
}

// The default is a plot of `cemetery_of`.
pub fn expect_prompt_answer(
  port: net.Port,
  query: Str = "A-7",
  expected: Str = "Buried:      1907",
) {
  elapsed = ask(port, query, expected)
  if elapsed > 500ms { panic("other clients held up an answer for {elapsed}") }
}

// Other clients are at 127.0.0.1.
pub fn connect_from_other_address(port: net.Port) -> net.Conn {
  :ok(client) = Sockets.open(:ipv4) else panic("a socket didn't open")
  if Sockets.bind(client, "127.0.0.2", 0) is not :done { panic("127.0.0.2 can't be used") }
  if Sockets.connect(client, "127.0.0.1", port) is not :connected { panic("it didn't connect") }
  client
}

pub fn connect_many(port: net.Port, count: Size) -> List<net.Conn> {
  var clients = List<net.Conn>()
  for _ in 0..count { clients.push(net.connect("127.0.0.1", port)) }
  clients
}

// The clients all connect before any sends, so that the server meets their queries in one burst,
// and has answered few by the time that a visitor asks. They must fit in its slots.
pub fn send_together(port: net.Port, query: Str, count: Size) -> List<net.Conn> {
  clients = connect_many(port, count)
  for client in clients { client.add("{query}\r\n") }
  clients
}

// Each client sends as soon as it has connected. That's for a flood that takes every slot, where
// one that hadn't yet sent its query would be evicted.
pub fn send_one_by_one(port: net.Port, query: Str, count: Size) -> List<net.Conn> {
  var clients = List<net.Conn>()
  for _ in 0..count {
    client = net.connect("127.0.0.1", port)
    client.add("{query}\r\n")
    clients.push(client)
  }

  clients
}

pub fn keep_sending(clients: [net.Conn]) {
  while tasks.sleep(5ms) is :woke {
    for client in clients { _ = Net.write(client, "x") }
  }
}
