// Tells the files that have changed for one preview from those that were only rewritten.
import ./history { Batch }
import ./imports { ImportGraph }

// What has been saved under one subscription. A preview may be running an edit that it heard of, so
// the save that undoes the edit is a change, though it has the subscription's hash.
pub type Edits {
  subscribed_after: Int,      // the latest batch when the preview subscribed
  edited: Set<Text> = Set(),  // the modules with a hash, whose last save had another or none
}

pub fn Edits.new(subscribed_after: Int) -> Edits { Edits { subscribed_after } }

// Takes in the next batch, and returns those of its files that haven't changed for the preview.
pub fn Edits.sift(edit self, page: ImportGraph, number: Int, batch: Batch) -> Set<Text> {
  same = with_same_hash(page, batch)

  // A save from before the subscription is there for any rerun to load, so even an undo is no news.
  unchanged = same.filter(name => number <= @subscribed_after or not @edited.has(name))
  for name in batch.changed {
    if same.has(name) {
      @edited.swap_remove(name)
    } else if hash_of(page, name) is not none {
      @edited.add(name)
    }
  }

  unchanged
}

// A name may be in `changed` many times, but its hash is compared only once.
fn with_same_hash(page: ImportGraph, batch: Batch) -> Set<Text> {
  var same = Set<Text>()
  for name, hash in batch.hashes {
    if hash_of(page, name) == hash { same.add(name) }
  }

  same
}

fn hash_of(page: ImportGraph, name: Str) -> Str? {
  try page.modules[try page.numbers.get(name)].hash
}
