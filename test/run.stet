// Tries the built server on real sockets. It runs in an empty folder, with the program's path in
// PROGRAM and a free port in PORT.
import exec
import io
import net
import settings

const sample: [u8] = embed "../sample/elm-hill.json"

// Returns all that the server sends before it closes the connection.
fn read_reply(client: net.Conn) -> Text {
  var bytes = List<u8>()
  while client.next() is some(piece) { bytes.extend(piece) }
  bytes.utf8_lossy()
}

fn main() {
  program = Env.get("PROGRAM") else panic("PROGRAM isn't set")
  port = settings.port("PORT") else panic("PORT isn't set")
  io.save("records.json", sample)
  command = exec.any_program(program, ["--listen", "127.0.0.1:{port}", "--records", "records.json"])
  :started(server) = exec.start(command, exec.Start { output: :pipe, error: :inherit })
    else panic("the server didn't start")
  if Exec.stream(server, :output)?.next() is none { panic("the server didn't start") }

  var clients = List<net.Conn>()
  for _ in 0..100 { clients.push(net.connect("127.0.0.1", port)) }
  for client in clients { client.add("B-7\r\n") }
  for client in clients {
    if not read_reply(client).contains("Beside the chapel") { panic("wrong answer") }
  }

  if exec.stop(server, :term, 10s) is not :exited(0) { panic("the server didn't stop cleanly") }
}
