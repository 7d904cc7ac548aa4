fn batch_of(file: Str) -> Frozen<Batch> { Frozen.of(Batch([file], Map())) }

fn History.kept(self) -> List<Int> {
  List.filled_by(@latest + 2, number => number).filter(number => @batch(number) is not none)
}

test "the oldest batches are forgotten, and only to make room" {
  var history = History { max_size: 2 * size_of(batch_of("a")) }
  expect history.publish(batch_of("a")) == 1
  expect history.publish(batch_of("b")) == 2
  expect history.kept() == [1, 2]

  expect history.publish(batch_of("c")) == 3
  expect history.kept() == [2, 3]
  expect history.batch(2) == batch_of("b")
}

test "a batch that's larger than the history is kept until the next one" {
  var history = History { max_size: 2 * size_of(batch_of("a")) }
  _ = history.publish(batch_of("a"))
  _ = history.publish(batch_of("x".repeat(1000)))
  expect history.kept() == [2]

  _ = history.publish(batch_of("b"))
  _ = history.publish(batch_of("c"))
  expect history.kept() == [3, 4]
}

test "a hash takes room in the history, unless its file isn't in the batch" {
  hashes = Map.of_pairs<Text, Text>([("b", "x".repeat(1000))])
  var history = History { max_size: 2 * size_of(batch_of("a")) }
  _ = history.publish(batch_of("a"))
  _ = history.publish(Frozen.of(Batch(["c"], hashes)))
  expect history.kept() == [1, 2]

  expect size_of(Frozen.of(Batch(["b"], hashes))) > size_of(batch_of("b")) + 1000
  _ = history.publish(Frozen.of(Batch(["b", "b"], hashes)))
  expect history.kept() == [3]
  expect history.batch(3)?.hashes == hashes
}

test "making room may forget even the latest batch, and the numbers go on" {
  size = size_of(batch_of("a"))
  var history = History { max_size: 3 * size }
  for file in ["a", "b", "c"] { _ = history.publish(batch_of(file)) }
  history.shrink_to(2 * size)
  expect history.kept() == [2, 3]
  history.shrink_to(size - 1)
  expect history.kept().is_empty()

  for file in ["d", "e", "f"] { _ = history.publish(batch_of(file)) }
  expect history.kept() == [4, 5, 6]
}
