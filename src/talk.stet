// Handles one connection: it answers each request, and tells a preview of the batches that concern
// it. Each preview works through the history in its own task, so a slow one holds up nobody else.
import net
import shared_state
import tasks
import server/listener
import ./history { Batches, Place, place_after_subscribing }
import ./imports { ImportGraph }
import ./plan
import ./protocol { Message, Patch, Problem, Receipt, Reload, Subscribe, max_line_size }

const batch_published = tasks.Notify.new()

pub const options: listener.Options = listener.Options {
  idle_timeout: forever,  // Hours may pass between two saves.
  read_timeout: 60s,
  shutdown_timeout: 4s,
  files_per_connection: 0,
  memory_per_connection: 8 << 20,  // about the graph of a page with 5,000 modules

  // A line's graph takes up to 15 times its size, and a preview holds two as it subscribes again.
  limits: tasks.Limits { cpu: :per_slice(10s), memory: 64 * max_line_size },
}

data Preview { page: ImportGraph, place: Place }

pub fn handle_connection(edit connection: listener.Connection) {
  converse(edit connection) catch Problem(problem) {
    connection.send(Message.error(problem).line())
  }
}

fn converse(edit connection: listener.Connection) {
  var subscribed: Preview? = none
  loop {
    if edit subscribed is some(preview) { catch_up(edit connection, edit preview) }

    connection.mark_idle()  // A shutdown doesn't wait for a connection that is between requests.
    place = subscribed?.place
    line = connection.read_line_or(
      max_line_size,
      batch_published,
      () => place is some(current) and current.heard < latest_batch(),
    ) else continue

    reply: Message = match take protocol.parse(line) {
      :publish(batch) => :published(Receipt { batch: publish(batch.changed) })
      :subscribe(subscription) => {
        preview = subscribe(subscription, place)
        receipt = Receipt { batch: preview.place.heard }
        subscribed = preview
        :subscribed(receipt)
      }
    }

    connection.send(reply.line())
  }
}

fn latest_batch() -> Int { shared_state.read(Batches, history => history.latest) }

fn publish(take changed: List<Text>) -> Int {
  batch = Frozen.of(changed)
  shared_state.change(Batches, (history, tx) => {
    tx.wake_all(batch_published)
    history.publish(batch)
  })
}

fn subscribe(take subscription: Subscribe, place: Place?) -> Preview {
  Subscribe { entry, modules, since } = take subscription
  page = ImportGraph(entry, modules) catch invalid { fail protocol.explain(invalid) }
  next = place_after_subscribing(place, since, latest_batch())
    else fail Problem { reason: "since has to be a batch that this connection has been told of" }
  Preview { page, place: next }
}

fn catch_up(edit connection: listener.Connection, edit preview: Preview) {
  for number in preview.place.heard + 1..=latest_batch() {
    batch = shared_state.read(Batches, history => history.batch(number))
      else fail Problem { reason: "batch {number} is too old to be remembered" }
    if notice(preview.page, number, batch.value) is some(message) {
      connection.send(message.line())
      connection.mark_idle()
    }

    preview.place.heard = number
    if not tasks.yield_now() { fail listener.EndReason.draining }
  }
}

fn notice(page: ImportGraph, batch: Int, changed: [Text]) -> Message? {
  match take plan.decide(page, changed) {
    :unaffected => none
    :patch(rerun) => Message.patch(Patch { batch, rerun })
    :reload(path) => Message.reload(Reload { batch, path })
  }
}

// The listener calls this whenever a connection ends, unless handle_connection returned normally.
pub fn send_goodbye(socket: net.Conn, end: listener.EndReason) {
  reason: Text = match end {
    :full => "the broker is full"
    :idle => "the rest of the line didn't arrive"
    :too_long => "a line can have at most {max_line_size} bytes"
    :draining => "the broker is shutting down"
    :stopped(_) | :closed | :aborted => return
  }

  _ = Net.write(socket, Message.error(Problem { reason }).line())
}
