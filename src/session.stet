// What the broker knows of one client. It answers each request, and tells a preview of the batches
// that concern it. Only this module can move a preview's place in the history.
import shared_state
import tasks
import server/listener { Connection }
import ./history { Batch, Batches, History, Place, place_after_subscribing }
import ./imports { ImportGraph }
import ./plan
import ./protocol { Message, Patch, Problem, Receipt, Reload, Request, Subscribe }

pub const batch_published = tasks.Notify.new()

pub type Session { preview: Preview? = none }

data Preview { page: ImportGraph, place: Place }

pub fn Session.new() -> Session { Session {} }

pub fn Session.answer(edit self, take request: Request) -> Message {
  match take request {
    :publish(batch) => :published(Receipt { batch: publish(batch.changed) })
    :subscribe(subscription) => {
      preview = subscribe(subscription, @preview?.place)
      receipt = Receipt { batch: preview.place.heard }
      @preview = preview
      :subscribed(receipt)
    }
  }
}

pub fn Session.is_behind(self) -> Bool {
  @preview is some(preview) and preview.place.heard < latest_batch()
}

pub fn Session.catch_up(edit self, edit connection: Connection) {
  edit preview = @preview else return
  for number in preview.place.heard + 1..=latest_batch() {
    tell(edit connection, preview.page, number)
    preview.place.heard = number
    if not tasks.yield_now() { fail listener.EndReason.draining }
  }
}

fn latest_batch() -> Int { shared_state.read(Batches, history => history.latest) }

fn publish(take changed: List<Text>) -> Int {
  batch = Frozen.of(changed)
  shared_state.change(Batches, (history, tx) => {
    tx.wake_all(batch_published)
    history.publish(batch)
  })
}

fn subscribe(take subscription: Subscribe, place: Place?) -> Preview {
  Subscribe { entry, modules, since } = take subscription
  page = ImportGraph(entry, modules) catch invalid { fail protocol.explain(invalid) }
  next = place_after_subscribing(place, since, latest_batch())
    else fail Problem { reason: "since has to be a batch that this connection has been told of" }
  Preview { page, place: next }
}

fn tell(edit connection: Connection, page: ImportGraph, number: Int) {
  batch = shared_state.read(Batches, history => history.batch(number))
    else fail Problem { reason: "batch {number} is too old to be remembered" }
  if notice(page, number, batch.value) is some(message) {
    connection.send(message.line())
    connection.mark_idle()
  }
}

fn notice(page: ImportGraph, batch: Int, changed: [Text]) -> Message? {
  match take plan.decide(page, changed) {
    :unaffected => none
    :patch(rerun) => Message.patch(Patch { batch, rerun })
    :reload(path) => Message.reload(Reload { batch, path })
  }
}
