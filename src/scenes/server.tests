// The tests in this folder are scenes, which run the real main on a simulated network and clock.
// These helpers start it, ask it and read its answers.
import server/scenarios { close, write_bytes }
import ../main
import ./files

pub fn with_sample(scene: fn()) { with_records(files.sample, scene) }

pub fn with_records(file: [u8], scene: fn()) {
  scenarios.run(
    main.main,
    settings: ["--listen", "127.0.0.1:8090", "--records", "records.json"],
    files: [("records.json", file)],
    scene,
  )
}

// Sends bytes on a new connection, and returns the reply, after which the server has to close it.
pub fn exchange(request: [u8], client: Str = "visitor") -> Text {
  response = write_bytes(client, request, 1s)
  expect response.is_closed()
  close(client)
  response.bytes().utf8_lossy()
}

pub fn ask(query: Str) -> Text { exchange("{query}\r\n") }

// Returns the whole reply that has these lines as its body.
pub fn from_elm_hill(body: Str) -> Text { "% Elm Hill Cemetery\n\n{body}\n".replace("\n", "\r\n") }

pub const no_match = `% No match. Send "help" to see how to ask.`
