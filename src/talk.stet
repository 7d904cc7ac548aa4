// Handles one connection. Each preview works through the history in its own task, so a slow one
// holds up nobody else.
import net
import tasks
import server/listener
import ./protocol { Message, Problem, max_line_size }
import ./session { Session, batch_published }

pub const options: listener.Options = listener.Options {
  idle_timeout: forever,  // Hours may pass between two saves.
  read_timeout: 60s,
  shutdown_timeout: 4s,
  files_per_connection: 0,
  memory_per_connection: 8 << 20,  // about the graph of a page with 5,000 modules

  // A line's graph takes up to 15 times its size, and a preview holds two as it subscribes again.
  limits: tasks.Limits { cpu: :per_slice(10s), memory: 64 * max_line_size },
}

pub fn handle_connection(edit connection: listener.Connection) {
  converse(edit connection) catch Problem(problem) {
    connection.send(Message.error(problem).line())
  }
}

fn converse(edit connection: listener.Connection) {
  var client = Session()
  loop {
    client.catch_up(edit connection)
    connection.mark_idle()  // A shutdown doesn't wait for a connection that is between requests.
    line = connection.read_line_or(max_line_size, batch_published, () => client.is_behind())
      else continue
    connection.send(client.answer(protocol.parse(line)).line())
  }
}

// The listener calls this whenever a connection ends, unless handle_connection returned normally.
pub fn send_goodbye(socket: net.Conn, end: listener.EndReason) {
  reason: Text = match end {
    :full => "the broker is full"
    :idle => "the rest of the line didn't arrive"
    :too_long => "a line can have at most {max_line_size} bytes"
    :draining => "the broker is shutting down"
    :stopped(_) | :closed | :aborted => return
  }

  _ = Net.write(socket, Message.error(Problem { reason }).line())
}
