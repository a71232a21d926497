// These tests run the real main on a simulated network and clock.
import server/scenarios { checkpoint, close, run_command, send_sigterm, write_bytes }

const sample: [u8] = embed "../sample/elm-hill.json"

fn with_server(scenario: fn()) {
  scenarios.run(
    main,
    settings: ["--listen", "127.0.0.1:8090", "--records", "records.json"],
    files: [("records.json", sample)],
    scenario,
  )
}

// Sends bytes on a new connection, and returns the reply, after which the server has to close it.
fn exchange(request: [u8], client: Str = "visitor") -> Text {
  response = write_bytes(client, request, 1s)
  expect response.is_closed()
  close(client)
  response.bytes().utf8_lossy()
}

fn ask(query: Str) -> Text { exchange("{query}\r\n") }

// Returns the whole reply that has these lines as its body.
fn from_elm_hill(body: Str) -> Text { "% Elm Hill Cemetery\n\n{body}\n".replace("\n", "\r\n") }

const no_match = `% No match. Send "help" to see how to ask.`

test "a plot is found however its number is written" with scenarios {
  with_server(() => {
    for number in ["B-7", "b7", " B 7 "] {
      expect ask(number) == from_elm_hill("""
        Plot:        B-7
        Location:    Beside the chapel
        """)
    }

    expect ask("B-77") == from_elm_hill(no_match)
  })
}

test "only the first line is answered, and it may end in a bare LF" with scenarios {
  with_server(() => { expect exchange("B-7\nA-12\r\n") == ask("B-7") })
}

test "an empty query gets help, and one that isn't UTF-8 gets an error" with scenarios {
  with_server(() => {
    for query in ["", "?", "HELP"] { expect ask(query).contains("% Send one line") }
    expect exchange([0x4d, 0xfc, '\r', '\n'])
      == "% Error: the query isn't UTF-8. Try it without accents.\r\n"
  })
}

test "the server doesn't start on a missing or damaged file" with scenarios {
  scenarios.run(main, autostart: false, files: [("cut.json", sample[..sample.size - 9])], () => {
    for file in ["missing.json", "cut.json"] {
      ended = run_command("--listen 127.0.0.1:8090 --records {file}")
      expect ended.exit_code == 2 and ended.stdout == ""
      expect ended.stderr.contains(file)
    }
  })
}

test "a shutdown doesn't wait for a silent client" with scenarios {
  with_server(() => {
    _ = write_bytes("silent", "", 1s)
    since = checkpoint()
    send_sigterm()
    expect since.exit_codes() == [0]
    expect checkpoint().at - since.at < 1000
  })
}
