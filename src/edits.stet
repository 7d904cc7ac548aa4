// Tells the files that have changed for one preview from those that were only rewritten.
import ./history { Batch }
import ./imports { ImportGraph }

// What has been saved under one subscription. A preview may be running an edit that it heard of, so
// the save that undoes the edit is a change, though it has the subscription's hash.
pub type Edits {
  subscribed_after: Int,  // the latest batch when the preview subscribed
  unedited: Set<Text>,    // the modules with a hash, unless their last save had another or none
}

pub fn Edits.new(page: ImportGraph, subscribed_after: Int) -> Edits {
  var unedited = Set<Text>()
  for module in page.modules {
    if module.hash is not none { unedited.add(module.name) }
  }

  Edits { subscribed_after, unedited }
}

// Takes in the next batch, and returns those of its files that haven't changed for the preview.
pub fn Edits.sift(edit self, page: ImportGraph, number: Int, batch: Batch) -> Set<Text> {
  same = with_same_hash(page, batch)

  // A save from before the subscription is there for any rerun to load, so even an undo is no news.
  unchanged = same.filter(name => number <= @subscribed_after or @unedited.has(name))
  for name in batch.changed {
    if same.has(name) { @unedited.add(name) } else { @unedited.swap_remove(name) }
  }

  unchanged
}

// A name may be in `changed` many times, but its hash is compared only once.
fn with_same_hash(page: ImportGraph, batch: Batch) -> Set<Text> {
  var same = Set<Text>()
  for name, hash in batch.hashes {
    if page.numbers.get(name) is some(number) and page.modules[number].hash == hash {
      same.add(name)
    }
  }

  same
}
