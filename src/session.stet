// What the broker knows of one client. It answers each request, and tells a preview of the batches
// that concern it. Only this module changes the history, or moves a preview's place in it.
import shared_state
import tasks
import server/listener { Connection }
import ./edits { Edits }
import ./history { Batch, Batches, History }
import ./imports { ImportGraph, has_distinct_names, is_listed }
import ./memory
import ./place { Place, place_after_subscribing }
import ./plan { Plan }
import ./protocol { Message, Patch, Problem, Receipt, Reload, Request, Subscribe }
import ./rules

pub const batch_published = tasks.Notify.new()

pub type Session { preview: Preview? = none }

type Preview { page: ImportGraph, place: Place, edits: Edits }
  claim @edits.is_for(@page)

// Since it was `before`, the preview has taken in one batch for each new one that its place has
// moved past. It had taken in the backlog already.
spec fn Preview.has_taken_in_new_batches(self, before: Preview) -> Bool {
  passed = range_list(before.place.heard + 1, @place.heard + 1)
  @edits.seen.size == before.edits.seen.size + passed.count(number => @edits.is_new(number))
}

pub fn Session.new() -> Session { Session {} }

pub fn Session.answer(edit self, take request: Request) -> Message {
  // A batch goes into the history as it came, and the receipt has its number.
  claim before History.publish(_, batch) {
    old request is :publish(asked)
      and batch.changed == asked.changed
      and every name in asked.changed { batch.hashes.get(name) == asked.hashes.get(name) }
  }

  claim if old request is :publish(_) {
    succeeds
      and identical(self, old self)
      and result is :published(receipt)
      and last History.publish returned number
      and receipt.batch == number
  }

  // A subscription puts nothing in the history, so its hashes reach no other preview.
  claim if old request is :subscribe(_) { shared_state.change never called }

  // A subscription is refused for its graph or its `since`, and for nothing else.
  claim if old request is :subscribe(asked) {
    succeeds
      == (has_distinct_names(asked.modules)
        and is_listed(asked.modules, asked.entry)
        and (every name in asked.other_entries { is_listed(asked.modules, name) })
        and if asked.since is some(since) {
          old @preview is some(before) and before.place.joined <= since <= before.place.heard
        })
  }

  // A subscription replaces the graph, and forgets the edits but for those after the preview's
  // place. Its receipt has that place.
  claim if succeeds and old request is :subscribe(asked) {
    @preview is some(preview)
      and preview.page.modules == asked.modules
      and (every name: Text {
        rules.is_entry(preview.page, name) == (name == asked.entry or asked.other_entries.has(name))
      })
      and (last History.after(_, number) returned backlog
        and number == preview.place.heard
        and preview.edits.seen.size == backlog.size
        and every at, batch in backlog { identical(preview.edits.seen[at], batch.value) })
      and (result is :subscribed(receipt) and receipt.batch == preview.place.heard)
      and any latest_batch returned latest {
        place_after_subscribing(old @preview?.place, asked.since, latest) == preview.place
          and preview.edits.subscribed_after == latest
      }
  }

  match take request {
    :publish(files) => :published(Receipt { batch: publish(Batch(files.changed, files.hashes)) })
    :subscribe(subscription) => {
      preview = subscribe(subscription, @preview?.place)
      receipt = Receipt { batch: preview.place.heard }
      @preview = preview
      :subscribed(receipt)
    }
  }
}

pub fn Session.is_behind(self) -> Bool {
  claim match @preview {
    none => not result
    some(preview) => last latest_batch returned latest and result == (preview.place.heard < latest)
  }

  @preview is some(preview) and preview.place.heard < latest_batch()
}

pub fn Session.catch_up(edit self, edit connection: Connection) {
  // It takes the batches after the preview's place one by one, and goes on from none that failed.
  claim before tell(_, page, _, number) {
    old @preview is some(before)
      and identical(page, before.page)
      and number == before.place.heard + 1 + tell.calls.size
      and tell never failed
  }

  // The place moves past just those, and gets to the batch that was the latest.
  claim if succeeds {
    match old @preview {
      none => @preview is none
      some(before) => @preview is some(after)
        and identical(after.page, before.page)
        and after.edits.subscribed_after == before.edits.subscribed_after
        and after.has_taken_in_new_batches(before)
        and after.place.joined == before.place.joined
        and after.place.heard == before.place.heard + tell.calls.size
        and tell never failed
        and any latest_batch returned latest { after.place.heard >= latest }
    }
  }

  claim never uses Connection.send except [tell]

  edit preview = @preview else return
  for number in preview.place.heard + 1..=latest_batch() {
    invariant old @preview is some(before) and preview.has_taken_in_new_batches(before)
    invariant preview.place.heard == number - 1

    tell(edit connection, preview.page, edit preview.edits, number)
    preview.place.heard = number
    if not tasks.yield_now() { fail listener.EndReason.draining }
  }
}

// If the line is a save and memory is too short for it, forgets batches. Call it before parsing.
pub fn make_room_for(line: [u8]) {
  history_size = shared_state.read(Batches, history => history.size)
  if memory.size_leaving_room_for(line, history_size) is some(size) {
    shared_state.change(Batches, (history, _) => history.shrink_to(size))
  }
}

fn latest_batch() -> Int { shared_state.read(Batches, history => history.latest) }

fn batches_after(number: Int) -> List<Frozen<Batch>> {
  shared_state.read(Batches, history => history.after(number))
}

fn publish(take files: Batch) -> Int {
  batch = Frozen.of(files)
  shared_state.change(Batches, (history, tx) => {
    tx.wake_all(batch_published)
    history.publish(batch)
  })
}

fn subscribe(take subscription: Subscribe, place: Place?) -> Preview {
  Subscribe { entry, other_entries, modules, since } = take subscription
  page = ImportGraph([entry] + other_entries, modules) catch invalid {
    fail protocol.explain(invalid)
  }

  latest = latest_batch()
  next = place_after_subscribing(place, since, latest)
    else fail Problem { reason: "since has to be a batch that this connection has been told of" }
  edits = Edits(page, latest, batches_after(next.heard))
  Preview { page, place: next, edits }
}

fn tell(edit connection: Connection, page: ImportGraph, edit edits: Edits, number: Int) {
  proved require edits.is_for(page)

  // A batch that's new is taken in, whether or not the preview hears of it.
  claim edits.is_for(page) and edits.subscribed_after == old edits.subscribed_after
  claim if succeeds {
    last History.batch returned some(batch)
      and identical(
        edits.seen,
        if edits.is_new(number) { old edits.seen + [batch.value] } else { old edits.seen },
      )
  }

  // The decision is about this page, and the files that the history has under this number, apart
  // from those that haven't changed for it.
  claim before plan.decide(decided_for, changed) {
    identical(decided_for, page)
      and last History.batch(_, asked) returned some(batch)
      and asked == number
      and changed == (old edits).changes(page, number, batch.value)
  }

  // What's sent is that decision, with that number.
  claim before Connection.send(_, line) {
    last plan.decide returned decided and is_notice(line, number, decided)
  }

  // It's sent once, unless the preview isn't affected.
  claim if succeeds {
    last plan.decide returned decided
      and Connection.send.calls.size == (if decided is :unaffected { 0 } else { 1 })
      and Connection.send never failed
  }

  batch = shared_state.read(Batches, history => history.batch(number))
    else fail Problem { reason: "batch {number} is too old to be remembered" }
  changed = if edits.is_in_backlog(number) {
    edits.changed_in_backlog(page, batch.value)
  } else {
    edits.take_in_new(page, batch.value)
  }

  if notice(page, number, changed.files()) is some(message) {
    connection.send(message.line())
    connection.mark_idle()
  }
}

fn notice(page: ImportGraph, batch: Int, changed: [Text]) -> Message? {
  match take plan.decide(page, changed) {
    :unaffected => none
    :patch(rerun, handovers) => Message.patch(Patch { batch, rerun, handovers })
    :reload(path) => Message.reload(Reload { batch, path })
  }
}

spec fn is_notice(line: [u8], batch: Int, decided: Plan) -> Bool {
  any message: Message {
    protocol.is_line_of(line, message) and match decided {
      :unaffected => false
      :patch(rerun, handovers) => message is :patch(sent)
        and sent.batch == batch
        and sent.rerun == rerun
        and sent.handovers == handovers
      :reload(path) => message is :reload(sent) and sent.batch == batch and sent.path == path
    }
  }
}
