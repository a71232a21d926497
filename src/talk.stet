// Handles one connection, which carries one query and its answer.
import net
import server/listener
import ./directory { Directory }
import ./reply

const max_line_size = 512

pub const options: listener.Options = listener.Options {
  shutdown_timeout: 4s,
  files_per_connection: 0,
}

pub fn handle_connection(edit connection: listener.Connection, cemetery: Directory) {
  connection.mark_idle()  // A shutdown doesn't wait for a client that hasn't asked anything.
  line = connection.read_line(max_line_size)
  connection.send(reply.answer(cemetery, line))
}

// The listener calls this whenever a connection ends, unless handle_connection returned normally.
pub fn send_goodbye(socket: net.Conn, reason: listener.EndReason) {
  match reason {
    :full => _ = Net.write(socket, reply.refusal("the server is busy. Try again later"))
    :draining | :idle | :too_long | :stopped(_) | :closed | :aborted => {}
  }
}
