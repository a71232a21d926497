// The tests in this folder are scenes, which run the real main on a simulated network and clock.
// These helpers start it, ask it and read its answers.
import server/scenarios { Checkpoint, close, write_bytes }
import ../main
import ../records
import ./files

pub fn with_sample(scene: fn()) { with_records(files.sample, scene) }

pub fn with_records(file: [u8], scene: fn()) {
  scenarios.run(
    main.main,
    settings: ["--listen", "127.0.0.1:8090", "--records", "records.json"],
    files: [("records.json", file)],
    scene,
  )
}

// Sends bytes on a new connection, and returns the reply, after which the server has to close it.
pub fn exchange(request: [u8], client: Str = "visitor") -> Text {
  response = write_bytes(client, request, 1s)
  expect response.is_closed()
  close(client)
  response.bytes().utf8_lossy()
}

pub fn ask(query: Str) -> Text { exchange("{query}\r\n") }

// Returns the whole reply that has these lines as its body.
pub fn from_elm_hill(body: Str) -> Text { "% Elm Hill Cemetery\n\n{body}\n".replace("\n", "\r\n") }

pub const no_match = `% No match. Send "help" to see how to ask.`

// Returns the values of an answer's fields that have this title.
pub fn fields_of(answer: Str, title: Str) -> List<Text> {
  answer.lines().filter_map(line => line.strip_prefix("{title}:").map(value => copy value.trim()))
}

// Returns the rows of a list of candidates, with one space between words.
pub fn candidates(query: Str) -> List<Text> {
  ask(query).lines()[5..].map(row => row.words().list().join(" "))
}

// How the log speaks of an entry.
pub type Logged = as_living | to_correct

// The log gives people by their positions in the file. This returns their names, in its order.
pub fn entries_logged(since: Checkpoint, file: [u8]) -> List<(Text, Logged)> {
  var entries = List<(Text, Logged)>()
  for at, person in records.parse(file).people {
    is_living = since.was_logged("people[{at}] is treated as living")
    needs_correction = since.was_logged("people[{at}] needs to be corrected")
    expect since.was_logged("people[{at}]") == (is_living or needs_correction)
    if is_living { entries.push((person.name, :as_living)) }
    if needs_correction { entries.push((person.name, :to_correct)) }
  }

  entries
}

// Expects a whole list with this title, and returns each row's name and date of death.
fn listed_below(title: Str, query: Str) -> List<Text> {
  lines = ask(query).lines().map(line => copy line)
  rows = lines[5..].map(row => row.split_text("  ").filter(cell => not cell.is_blank()))
  expect lines[2] == "% {title}: {rows.size} in all. Ask again with a name as it's shown."
  rows.map(cells => "{cells[0]} {cells[2].trim()}")
}

pub fn nearest(query: Str) -> List<Text> {
  listed_below("No match, but here are the nearest", query)
}

pub fn matching_and_near(query: Str) -> List<Text> {
  listed_below("Matches and near matches", query)
}
