// One line gets one answer, and clients that misbehave hold up nobody.
import tasks
import server/scenarios { checkpoint, close, send_sigterm, wait, write_bytes }
import ./files { buried, one_plot_with }
import ./server { ask, exchange, no_match, with_records, with_sample }

test "only the first line is answered, and it may end in a bare LF" with scenarios {
  with_sample(() => { expect exchange("B-7\nA-12\r\n") == ask("B-7") })
}

test "a line may arrive in pieces, and one that's abandoned does no harm" with scenarios {
  with_sample(() => {
    for client in ["patient", "gone"] { expect write_bytes(client, "B-", 2s).bytes().is_empty() }
    close("gone")
    expect write_bytes("patient", "7\r", 2s).bytes().is_empty()
    expect exchange("\n", "patient") == ask("B-7")
  })
}

test "a client that goes on sending after its line gets one answer" with scenarios {
  with_sample(() => {
    rest = each("A-12\r\n".repeat(1000), "x".repeat(5000), "A-")
    expect exchange("B-7\r\n{rest}") == ask("B-7")
  })
}

test "a name that looks like an HTTP method is still a name" with scenarios {
  with_records(one_plot_with([buried("Emily Post", 1960), buried("Edith Head", 1981)]), () => {
    expect ask("POST EMILY").contains("Emily Post") and ask("HEAD E").contains("Edith Head")
    expect ask("GET / HTTP/1.1").contains(no_match)
  })
}

test "an overlong line is cut off, even if it never ends" with scenarios {
  with_sample(() => {
    expect ask("B-7".pad_end(512)) == ask("B-7")

    too_long = "% Error: the query is longer than 512 bytes.\r\n"
    expect ask("B-7".pad_end(513)) == too_long
    expect exchange("x".repeat(5000)) == too_long
  })
}

const too_slow = "% Error: the query took too long to arrive.\r\n"

test "a silent client is cut off after ten seconds" with scenarios {
  with_sample(() => {
    expect not write_bytes("silent", "", 9s).is_closed()
    response = write_bytes("silent", "", 2s)
    expect response.bytes() == too_slow and response.is_closed()
  })
}

test "a trickling client is cut off after ten seconds, while others get answers" with scenarios {
  with_sample(() => {
    expected = ask("smith")
    for _ in 0..3 {
      expect not write_bytes("slow", "x", 3s).is_closed()
      expect ask("smith") == expected
    }

    response = write_bytes("slow", "x", 2s)
    expect response.bytes() == too_slow and response.is_closed()
  })
}

test "a client that doesn't read the largest answer holds up nobody" with scenarios {
  name = "x".repeat(200)
  person = "\{\"name\": \"{name}\", \"interment\": \{\"plot\": \"A-1\"}, \"deeds\": [\"A-1\"]}"
  with_records(one_plot_with(List.filled(200, person)), () => {
    expect not write_bytes("deaf", "A-1\r\n", 0s).is_closed()
    expect ask("A-1").count(name) == 400
    expect ask(name).contains("% 200 people match.")

    // It's dropped before it has had the whole answer.
    wait(25s)
    rest = write_bytes("deaf", "", 1s)
    expect rest.is_closed() and not rest.bytes().contains("recorded as dead")
  })
}

test "clients that ask at once each get their own answer" with scenarios {
  with_sample(() => {
    queries: List<Text> = ["A-12", "smith", "Priya", "x".repeat(600), "smith ".repeat(50) + "A-13"]
      + ["Smyth", "Mary?", "smith ".repeat(50) + "1979"]
    alone = queries.map(query => ask(query))
    together = simulate(only: [], () => {
      tasks.map_index(queries.size, at => exchange("{queries[at]}\r\n", "client-{at}"))
    })

    expect together == alone
  })
}

test "a query isn't logged, whether or not it's answered" with scenarios {
  with_sample(() => {
    since = checkpoint()
    for query in ["Priya", "Smith", "Priya ".repeat(100)] { _ = ask(query) }
    _ = write_bytes("slow", "Priya", 11s)
    for word in ["Priya", "priya", "Smith", "smith"] { expect not since.was_logged(word) }
  })
}

test "a shutdown doesn't wait for a silent client" with scenarios {
  with_sample(() => {
    _ = write_bytes("silent", "", 1s)
    since = checkpoint()
    send_sigterm()
    expect since.exit_codes() == [0]
    expect checkpoint().at - since.at < 1000
  })
}
