// The floods that test/run.stet tries, and slow/million.stet tries again on larger cemeteries.
import net
import tasks
import ./harness {
  ask, cemetery_of, expect_prompt_answer, expect_reply, keep_sending, read_reply, send_one_by_one,
  send_together, with_server,
}

// A flood of searches for near matches holds up no match, even a broad one, and is itself answered.
pub fn check_near_floods(port: net.Port, count: Size, flood_size: Size) {
  everyone = "it shows 50 of {count} people"
  floods: List<(Text, Text)> = [
    ("Jon Smiht", everyone),
    ("john smith?", everyone),
    ("johnsmith A-0", everyone),
    ("Jon Smith 1951", "the nearest: {count / 100 * 3} in all"),
    ("john {"j s ".repeat(125)}A-0?", everyone),
    ("x".repeat(512), "No match."),
  ]

  alone = ask(port, "john smith", everyone)
  for (query, expected) in floods {
    flood = send_together(port, query, flood_size)
    expect_prompt_answer(port)
    expect_prompt_answer(port, "smith 1907-03 A-7")
    broad = ask(port, "john smith", everyone)
    if broad > alone * 3 + 300ms { panic("a broad match took {broad}, against {alone}") }
    for client in flood { expect_reply(client, expected) }
  }
}

// What a client does once it has sent its query.
type Manner = hangs_up | resets | keeps_sending | half_closes | waits

const busy = "% Error: the server is busy. Try again later.\r\n"

fn expect_prompt_answers(port: net.Port) {
  expect_prompt_answer(port)
  expect_prompt_answer(port, "help", "Send one line")
  expect_prompt_answer(port, "smith 1907-03 A-7")
}

// Searches that wait in a queue keep no slot from a visitor, and lose theirs only when none is
// free.
pub fn check_floods_that_take_every_slot(port: net.Port, count: Size) {
  slot_count = 160  // That's what 256 files allow.
  everyone = "it shows 50 of {count} people"
  floods: List<(Text, Text)> = [
    ("john smith", everyone),
    ("Jon Smiht", everyone),
    ("john{" 1950".repeat(100)} ?", "it shows 50 of {count / 100} people"),
  ]

  with_server(cemetery_of(count), port, max_files: 256, () => {
    for (query, expected) in floods {
      for client in send_one_by_one(port, query, slot_count) { expect_reply(client, expected) }

      for manner in Manner.all {
        flood = send_one_by_one(port, query, slot_count * 3)
        replies = visit_behind(port, flood, manner)
        answered = replies.count(reply => reply.contains(expected))
        refused = replies.count(reply => reply == busy)

        // At most one is refused for each client beyond the slots, including the visitor's three.
        if answered + refused != replies.size or refused > slot_count * 2 + 3 {
          panic("of {replies.size} clients, {answered} were answered and {refused} refused")
        }

        // This has its turn after what's left of the flood, and then every slot comes free.
        _ = ask(port, query, expected)
        _ = tasks.sleep(200ms)
      }
    }
  })
}

// Returns the replies to the flood, if its clients read them.
fn visit_behind(port: net.Port, take flood: List<net.Conn>, manner: Manner) -> List<Text> {
  for client in flood {
    match manner {
      :waits | :keeps_sending => {}
      :half_closes => Net.shutdown(client)
      :hangs_up => Net.close(client)
      :resets => net.reset(client)
    }
  }

  if manner is :keeps_sending {
    tasks.cancel_when(() => expect_prompt_answers(port), () => keep_sending(flood))
  } else {
    expect_prompt_answers(port)
  }

  if manner is :waits | :half_closes { flood.map(client => read_reply(client)) } else { [] }
}
