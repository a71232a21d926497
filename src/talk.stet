// Handles one connection, which carries one query and its answer.
import cores
import net
import server/listener
import ./directory { Directory }
import ./lobby { Client }
import ./reply
import ./triage

const max_line_size = 512  // in bytes, which is ample for the longest name that a file may have
const busy = "the server is busy. Try again later"

pub const options: listener.Options = listener.Options {
  idle_timeout: 10s,          // to begin the line
  request_read_timeout: 10s,  // to finish it, however steadily its bytes arrive
  write_timeout: 10s,
  shutdown_timeout: 4s,
  files_per_connection: 0,
  memory_per_connection: 128 << 10,  // for the answer about a crowded plot with long names

  // A client that goes on sending after its answer keeps its slot for four times this, and can't be
  // evicted. That has to be less than the 100 ms for which a visitor waits for a slot.
  close_wait: 20ms,

  // A browser's request is answered as any other line is, since a query changes nothing. The
  // listener would refuse it, but then let it keep its slot for half a second.
  http: true,

  // The listener's queue for new clients moves by one a millisecond while those ahead send nothing
  // useful, so a burst of slow ones would hold up everyone.
  queues_new_callers: false,

  // When a flood backs up new clients, the listener would refuse them whatever they came to ask.
  accept_queue_timeout: forever,
}

// Gives the listener its next client, once no search that's waiting in a queue is in that one's
// way.
pub fn accept(socket: net.Conn, slot_count: Int) -> Net.accept {
  outcome = Net.accept(socket)
  if outcome is :ok(newcomer) {
    lobby.make_room_for(newcomer, slot_count, reply.refusal(busy))
  }

  outcome
}

pub fn handle_connection(
  edit connection: listener.Connection,
  cemetery: Directory,
  client: Client,
) {
  // One line is read, and its answer is sent once.
  claim listener.Connection.read_line.calls.size <= 1
  claim listener.Connection.send.calls.size <= 1
  claim if succeeds { listener.Connection.send returned _ }
  claim before listener.Connection.send(_, bytes) {
    any listener.Connection.read_line(_, _) returned request {
      bytes == reply.answer(cemetery, request).bytes
    }
  }

  claim never uses network except [listener.Connection.read_line, listener.Connection.send]

  connection.mark_idle()  // A shutdown doesn't wait for a client that hasn't asked anything.
  line = connection.read_line(max_line_size)
  answer = answer_or_give_up(cemetery, line, client) else fail listener.EndReason.full
  connection.send(answer)
}

// Slow queries and searches for near matches queue for a core of their own, so that they hold up no
// other query, and only a few hold memory at once. Returns none if a wait is too long or is
// canceled, or if the client has to give up its slot.
fn answer_or_give_up(cemetery: Directory, line: [u8], client: Client) -> Text? {
  claim if result is some(answer) { answer == reply.answer(cemetery, line) }
  claim if result is none {
    triage.is_slow(cemetery, line) or reply.answer_without_near(cemetery, line) is none
  }

  without_near = if triage.is_slow(cemetery, line) {
    try compute_in_turn(
      client,
      "broad searches",
      cores.count(),
      () => reply.answer_without_near(cemetery, line),
    )
  } else {
    reply.answer_without_near(cemetery, line)
  }

  // Near matches have their own queue, and leave a core free, so that a match doesn't wait for
  // them.
  without_near else compute_in_turn(
    client,
    "near matches",
    max(cores.count() - 1, 1),
    () => reply.answer(cemetery, line),
  )
}

// Does the work on another core, once the client has its turn in this queue.
fn compute_in_turn<R: Copy + Owned>(
  client: Client,
  queue: Str,
  at_once: Int,
  work: pure fn() -> R,
) -> R? {
  claim if result is some(done) { identical(done, work()) }

  try lobby.run_in_turn(client, queue, at_once, () => cores.compute(work))
}

// The listener calls this whenever a connection ends, unless handle_connection returned normally.
pub fn send_goodbye(socket: net.Conn, reason: listener.EndReason) {
  explanation = match reason {
    :full => busy
    :idle => "the query took too long to arrive"
    :too_long => "the query is longer than {max_line_size} bytes"
    :draining | :stopped(_) | :closed | :aborted => return
  }

  _ = Net.write(socket, reply.refusal(explanation))
}
