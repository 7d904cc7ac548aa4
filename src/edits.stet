// Tells the files that have changed for one preview from those that were only rewritten.
import ./history { Batch }
import ./imports { ImportGraph }

// Returns those of the batch's files that haven't changed for the preview.
pub fn unchanged_in(page: ImportGraph, batch: Batch) -> Set<Text> {
  // A name may be in `changed` many times, but its hash is compared only once.
  var unchanged = Set<Text>()
  for name, hash in batch.hashes {
    if page.numbers.get(name) is some(number) and page.modules[number].hash == hash {
      unchanged.add(name)
    }
  }

  unchanged
}
