// Tells the files that have changed for one preview from those that were only rewritten.
import ./history { Batch }
import ./imports { ImportGraph }
import ./rules

// What has been saved under one subscription. A preview may be running an edit that it heard of, so
// the save that undoes the edit is a change, though it has the subscription's hash.
//
// The backlog is the batches from before the subscription that the preview is still to be told of.
// They're all taken in at the start, since a file's last save among them can excuse the others.
pub type Edits {
  pub readonly subscribed_after: Int,  // the latest batch when the preview subscribed
  pub readonly seen: ProofOnly<List<Batch>> = proof_only([]),  // the backlog, and each batch since
  unedited: Set<Text>,  // the modules with a hash, unless their last save had another or none
}

// The set is what the batches so far make it, for this page.
pub spec fn Edits.is_for(self, page: ImportGraph) -> Bool {
  every name: Text { @unedited.has(name) == is_unedited(page, @seen, name) }
}

// The batch gives the file the hash that the subscription did.
pub spec fn has_same_hash(page: ImportGraph, batch: Batch, name: Str) -> Bool {
  batch.hashes.get(name) is some(hash) and rules.hash_of(page, name) == hash
}

// The module has a hash, and its last save among these batches, if there is one, had the same.
pub spec fn is_unedited(page: ImportGraph, batches: [Batch], name: Str) -> Bool {
  last = batches.last() else return rules.hash_of(page, name) is not none
  if last.changed.has(name) {
    has_same_hash(page, last, name)
  } else {
    is_unedited(page, batches[..batches.size - 1], name)
  }
}

spec fn has_only_same_hash(page: ImportGraph, batches: [Batch], name: Str) -> Bool {
  every batch in batches {
    if batch.changed.has(name) { has_same_hash(page, batch, name) }
  }
}

// The batch with this number came after the subscription, so it isn't in the backlog.
pub spec fn Edits.is_new(self, number: Int) -> Bool { number > @subscribed_after }

// A save in the backlog has changed its file, unless the preview has that save or the file's last.
spec fn Edits.is_change_in_backlog(self, page: ImportGraph, batch: Batch, name: Str) -> Bool {
  not has_same_hash(page, batch, name) and not is_unedited(page, @seen, name)
}

// A new save has changed its file if it has another hash or none, or if it undoes an edit.
spec fn Edits.is_new_change(self, page: ImportGraph, batch: Batch, name: Str) -> Bool {
  not has_same_hash(page, batch, name) or not is_unedited(page, @seen, name)
}

// The files of the batch with this number that have changed for the preview, in the batch's order.
pub spec fn Edits.changes(self, page: ImportGraph, number: Int, batch: Batch) -> [Text] {
  if @is_new(number) {
    batch.changed.filter(name => @is_new_change(page, batch, name))
  } else {
    batch.changed.filter(name => @is_change_in_backlog(page, batch, name))
  }
}

// The files of a batch that have changed. If they all have, that saves copying every name.
pub type Changed = all([Text]) | only(List<Text>)

pub fn Changed.files(self) -> [Text] {
  match self {
    :all(files) => files
    :only(files) => files
  }
}

pub fn Edits.new(page: ImportGraph, subscribed_after: Int, backlog: [Frozen<Batch>]) -> Edits {
  claim result.is_for(page) and result.seen.size == backlog.size
  claim every at, batch in backlog { identical(result.seen[at], batch.value) }
  claim result.subscribed_after == subscribed_after

  var unedited = Set<Text>()
  for at, module in page.modules {
    invariant every name: Text {
      unedited.has(name)
        == (page.numbers.get(name) is some(number)
          and number < at
          and page.modules[number].hash is not none)
    }

    if module.hash is not none { unedited.add(module.name) }
  }

  var edits = Edits { subscribed_after, unedited }
  for at, batch in backlog {
    invariant edits.seen.size == at
      and every done in 0..at { identical(edits.seen[done], backlog[done].value) }

    edits.take_in(page, batch.value, with_same_hash(page, batch.value))
  }

  edits
}

pub fn Edits.is_in_backlog(self, number: Int) -> Bool {
  claim result == not @is_new(number)

  number <= @subscribed_after
}

// Finds the files that have changed in a batch of the backlog, which has been taken in already.
pub fn Edits.changed_in_backlog(self, page: ImportGraph, batch: Batch) -> Changed {
  from batch
  proved require @is_for(page)
  claim result.files() == batch.changed.filter(name => @is_change_in_backlog(page, batch, name))

  // A file that was never edited disturbs nobody, so long as its hash is always given.
  claim every name in result.files() { not has_same_hash(page, batch, name) }

  // A save is passed over just if the preview has it, or has the file's last save.
  claim every at, last in @seen {
    every name in last.changed {
      if batch.changed.has(name)
          and every later in @seen[at + 1..] { not later.changed.has(name) } {
        result.files().has(name)
          != (has_same_hash(page, batch, name) or has_same_hash(page, last, name))
      }
    }
  } by {
    last_save_decides(page, @seen, at, name)
  }

  // A save from before the subscription is there for any rerun to load, so even an undo is no news.
  var unchanged = with_same_hash(page, batch)
  for at, name in batch.changed {
    invariant every other: Text {
      unchanged.has(other)
        == (has_same_hash(page, batch, other)
          or batch.changed[..at].has(other) and @unedited.has(other))
    }

    if @unedited.has(name) { unchanged.add(name) }
  }

  prove every name in batch.changed {
    unchanged.has(name) != @is_change_in_backlog(page, batch, name)
  }

  all_but(batch.changed, unchanged)
}

// Takes in the next batch after the subscription, and returns its files that have changed.
pub fn Edits.take_in_new(edit self, page: ImportGraph, batch: Batch) -> Changed {
  from batch
  proved require @is_for(page)
  claim @is_for(page) and @subscribed_after == old @subscribed_after
  claim identical(@seen, old @seen + [batch])
  claim result.files() == batch.changed.filter(name => (old self).is_new_change(page, batch, name))

  // A file that was never edited disturbs nobody, so long as its hash is always given.
  claim every name in batch.changed {
    if has_only_same_hash(page, old @seen, name) and has_same_hash(page, batch, name) {
      not result.files().has(name)
    }
  } by {
    never_edited(page, old @seen, name)
  }

  // No save is passed over if its hash differs from that of the file's save before it.
  claim every at, earlier in old @seen {
    every name in earlier.changed {
      if batch.changed.has(name)
          and not result.files().has(name)
          and every between in (old @seen)[at + 1..] { not between.changed.has(name) } {
        earlier.hashes.get(name) == batch.hashes.get(name)
      }
    }
  } by {
    last_save_decides(page, old @seen, at, name)
  }

  same = with_same_hash(page, batch)
  unchanged = same.filter(name => @unedited.has(name))
  prove every name in batch.changed { unchanged.has(name) != @is_new_change(page, batch, name) }
  @take_in(page, batch, same)
  all_but(batch.changed, unchanged)
}

fn all_but(files: [Text], unchanged: Set<Text>) -> Changed {
  from files
  claim result.files() == files.filter(name => not unchanged.has(name))

  if unchanged.is_empty() {
    :all(files)
  } else {
    :only(files.filter(name => not unchanged.has(name)))
  }
}

fn Edits.take_in(edit self, page: ImportGraph, batch: Batch, take same: Set<Text>) {
  proved require @is_for(page)
  proved require every name: Text { same.has(name) == has_same_hash(page, batch, name) }
  claim @is_for(page) and identical(@seen, old @seen + [batch])
  claim @subscribed_after == old @subscribed_after

  for at, name in batch.changed {
    invariant every other: Text {
      @unedited.has(other)
        == if batch.changed[..at].has(other) { same.has(other) } else { (old @unedited).has(other) }
    }

    if same.has(name) { @unedited.add(name) } else { @unedited.swap_remove(name) }
  }

  @seen = proof_only(@seen + [batch])
}

// A name may be in `changed` many times, but its hash is compared only once.
fn with_same_hash(page: ImportGraph, batch: Batch) -> Set<Text> {
  claim every name: Text { result.has(name) == has_same_hash(page, batch, name) }

  var same = Set<Text>()
  for name, hash in batch.hashes {
    if page.numbers.get(name) is some(number) and page.modules[number].hash == hash {
      same.add(name)
    }
  }

  same
}

proof fn never_edited(page: ImportGraph, batches: [Batch], name: Text) {
  claim if rules.hash_of(page, name) is not none and has_only_same_hash(page, batches, name) {
    is_unedited(page, batches, name)
  }

  if batches.size > 0 { never_edited(page, batches[..batches.size - 1], name) }
}

proof fn last_save_decides(page: ImportGraph, batches: [Batch], at: Int, name: Text) {
  require 0 <= at < batches.size, batches[at].changed.has(name)
  claim if every between in batches[at + 1..] { not between.changed.has(name) } {
    is_unedited(page, batches, name) == has_same_hash(page, batches[at], name)
  }

  if at < batches.size - 1 {
    last_save_decides(page, batches[..batches.size - 1], at, name)
  }
}
