// Computing takes no time in a scene, so the real server's queues never fill there. This one sleeps
// for a second in each of two queues, and takes the first byte that a client sends for its address.
import server/listener
import server/scenarios { write_bytes }

const slot_count = 4

fn sleepy_server() -> u8 {
  socket = net.listen("127.0.0.1", scenarios.port) catch _ { return 1 }
  listener.serve_on(
    socket,
    // The real listener, whose limit isn't exact, also has a spare slot for a new address.
    listener.Options { max_connections: slot_count + 1, close_wait: 20ms },
    () => {
      outcome = Net.accept(socket)
      if outcome is :ok(newcomer) { make_room_for(newcomer, slot_count, "dismissed") }
      outcome
    },
    connection => {
      if connection.read_line(9).first() is some(address) {
        client = Client { socket: connection.socket, address }
        for queue in ["first", "second"] {
          _ = run_in_turn(client, queue, 1, () => tasks.sleep(1s)) else fail listener.EndReason.full
        }
      }

      connection.send("answered")
    },
    (client, _) => { _ = Net.write(client, "refused") },
  )

  0
}

fn join(name: Str) {
  expect write_bytes(name, "{name}\n", 10ms).bytes().is_empty()
}

fn outcome_for(name: Str) -> Text { write_bytes(name, "", 20s).bytes().utf8_lossy() }

// An empty line needs no turn.
fn visit() {
  expect write_bytes("visitor", "\n", 50ms).bytes() == "answered"
}

test "nobody is dismissed while a slot is free" with scenarios {
  scenarios.run(sleepy_server, () => {
    names = ["a1", "a2", "a3"]
    for name in names { join(name) }
    visit()
    for name in names { expect outcome_for(name) == "answered" }
  })
}

test "the address with the most queued loses its newest" with scenarios {
  (names, loser) = each(
    (["a1", "a2", "a3", "b1"], "a3"),
    (["b1", "b2", "b3", "a1"], "b3"),
    (["b1", "a1", "a2", "b2"], "a2"),
  )
  scenarios.run(sleepy_server, () => {
    for name in names { join(name) }
    visit()
    for name in names {
      expect outcome_for(name) == if name == loser { "dismissed" } else { "answered" }
    }
  })
}

test "a visitor gets a slot even just as a turn passes to the one who is dismissed" with scenarios {
  delay = Duration.from_ms(each(957..=963))
  scenarios.run(sleepy_server, () => {
    names = ["a1", "b1", "c1", "d1"]
    simulate(only: [], () => {
      for name in names { join(name) }
      _ = tasks.sleep(delay)
      visit()
    })

    outcomes = names.map(name => outcome_for(name))
    expect outcomes.sorted() == ["answered", "answered", "answered", "dismissed"]
  })
}
