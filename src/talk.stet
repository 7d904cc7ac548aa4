// Handles one connection: it reads each request, and sends the reply.
import net
import shared_state
import server/listener
import ./history { Batches }
import ./imports { ImportGraph }
import ./protocol { Message, Problem, Receipt, Request, Subscribe, max_line_size }

pub const options: listener.Options = listener.Options {
  idle_timeout: forever,  // Hours may pass between two saves.
  read_timeout: 60s,
  shutdown_timeout: 4s,
  files_per_connection: 0,
}

pub fn handle_connection(edit connection: listener.Connection) {
  converse(edit connection) catch Problem(problem) {
    connection.send(Message.error(problem).line())
  }
}

fn converse(edit connection: listener.Connection) {
  loop {
    connection.mark_idle()  // A shutdown doesn't wait for a connection that is between requests.
    line = connection.read_line(max_line_size)
    connection.send(answer(protocol.parse(line)).line())
  }
}

fn answer(take request: Request) -> Message {
  match take request {
    :subscribe(subscription) => :subscribed(Receipt { batch: subscribe(subscription) })
    :publish(batch) => :published(Receipt { batch: publish(batch.changed) })
  }
}

fn latest_batch() -> Int { shared_state.read(Batches, history => history.latest) }

fn subscribe(take subscription: Subscribe) -> Int {
  Subscribe { entry, modules } = take subscription
  _ = ImportGraph(entry, modules) catch invalid { fail protocol.explain(invalid) }
  latest_batch()
}

fn publish(take changed: List<Text>) -> Int {
  batch = Frozen.of(changed)
  shared_state.change(Batches, (history, _) => history.publish(batch))
}

// The listener calls this whenever a connection ends, unless handle_connection returned normally.
pub fn send_goodbye(socket: net.Conn, end: listener.EndReason) {
  reason: Text = match end {
    :full => "the broker is full"
    :idle => "the rest of the line didn't arrive"
    :too_long => "a line can have at most {max_line_size} bytes"
    :draining => "the broker is shutting down"
    :stopped(_) | :closed | :aborted => return
  }

  _ = Net.write(socket, Message.error(Problem { reason }).line())
}
