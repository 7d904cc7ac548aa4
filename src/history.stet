// The latest batches of changed files, numbered from 1. This is all that connections share.
import shared_state { SharedState, Table, Visitor }

// Roughly what it takes to keep a batch, a name or a hash, apart from the text.
pub const overhead = 64

pub shared port Batches = SharedState<History>

// The files that a watcher reported, and the hashes that it gave for any of them.
pub data Batch { changed: List<Text>, hashes: Map<Text, Text> }

// Drops the hashes of other files, so that they take no room in the history.
pub fn Batch.new(take changed: List<Text>, take hashes: Map<Text, Text>) -> Batch {
  claim result.changed == old changed
  claim every name: Text {
    result.hashes.get(name) == if result.changed.has(name) { (old hashes).get(name) } else { none }
  }

  var kept = Map<Text, Text>()
  for at, name in changed {
    invariant every other: Text {
      if changed[..at].has(other) {
        kept.get(other) == (old hashes).get(other) and not hashes.has(other)
      } else {
        not kept.has(other) and hashes.get(other) == (old hashes).get(other)
      }
    }

    if hashes.swap_remove(name) is some(hash) { kept[name] = hash }
  }

  Batch { changed, hashes: kept }
}

pub type History {
  max_size: Int,
  batches: Table<Int, Frozen<Batch>> = Table(),  // Previews read a batch without copying it.
  pub readonly size: Int = 0,
  oldest: Int = 1,
  pub readonly latest: Int = 0,
}
  // No batch is missing between the oldest and the latest.
  claim @oldest <= @latest + 1
  claim every number: Int { @batches.has(number) == (@oldest <= number <= @latest) }

fn History.visit_tables(edit self, edit visitor: Visitor) { @batches.visit(edit visitor) }

// Older batches are forgotten once the history takes about `max_size` bytes.
pub fn new(max_size: Int) -> SharedState<History> {
  shared_state.new(History { max_size }, History.visit_tables)
}

fn size_of(batch: Frozen<Batch>) -> Int {
  var size = overhead + batch.changed.sum(file => overhead + file.size)
  for file, hash in batch.hashes { size += 2 * overhead + file.size + hash.size }
  size
}

// Adds a batch, and returns its number.
pub fn History.publish(edit self, take batch: Frozen<Batch>) -> Int {
  claim result == @latest and @latest == old @latest + 1
  claim @batches.get(result) == old batch

  // An earlier batch may be forgotten, but it never turns into another.
  claim every number: Int {
    number == result
      or @batches.get(number) is none
      or identical(@batches.get(number), (old self).batches.get(number))
  }

  size = size_of(batch)
  @shrink_to(@max_size - size)
  @size += size
  @latest += 1
  @batches.put(@latest, batch)
  @latest
}

// Forgets the oldest batches, until the rest fit or there are none.
pub fn History.shrink_to(edit self, max_size: Int) {
  claim @latest == old @latest
  claim every number: Int {
    @batches.get(number) is none or identical(@batches.get(number), (old self).batches.get(number))
  }

  first = @oldest
  while @size > max_size and @oldest <= @latest {
    @size -= size_of(@batches.at(@oldest))
    @batches.remove(@oldest)
    @oldest += 1
  }

  // A table keeps the room that its rows once took, so if most have gone, the rest get a new one.
  if @oldest - first > @latest + 1 - @oldest {
    var kept = Table<Int, Frozen<Batch>>()
    for number in @oldest..@latest + 1 {
      invariant every other: Int {
        identical(kept.get(other), if other < number { @batches.get(other) } else { none })
      }

      kept.put(number, @batches.at(number))
    }

    @batches = kept
  }
}

// Returns none if the batch has been forgotten, or hasn't been published yet.
pub fn History.batch(self, number: Int) -> Frozen<Batch>? {
  claim identical(result, @batches.get(number))

  @batches.get(number)
}

// Returns the batches after this one, apart from any that have been forgotten.
pub fn History.after(self, number: Int) -> List<Frozen<Batch>> {
  claim every at, batch in result { identical(@batch(@latest - result.size + 1 + at), batch) }
  claim every other: Int {
    (other > @latest - result.size and other <= @latest)
      == (other > number and @batch(other) is not none)
  }

  before = max(number, @oldest - 1)
  if before >= @latest { return [] }
  List.filled_by(@latest - before, at => @batches.at(before + 1 + at))
}
