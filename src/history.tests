fn batch_of(file: Str) -> Batch { Frozen.of<List<Text>>([file]) }

fn History.kept(self) -> List<Int> {
  List.filled_by(@latest + 2, number => number).filter(number => @batch(number) is not none)
}

test "the oldest batches are forgotten, and only to make room" {
  var history = History { max_size: 2 * size_of(batch_of("a")) }
  expect history.publish(batch_of("a")) == 1
  expect history.publish(batch_of("b")) == 2
  expect history.kept() == [1, 2]

  expect history.publish(batch_of("c")) == 3
  expect history.kept() == [2, 3]
  expect history.batch(2) == batch_of("b")
}

test "a batch that's larger than the history is kept until the next one" {
  var history = History { max_size: 2 * size_of(batch_of("a")) }
  _ = history.publish(batch_of("a"))
  _ = history.publish(batch_of("x".repeat(1000)))
  expect history.kept() == [2]

  _ = history.publish(batch_of("b"))
  _ = history.publish(batch_of("c"))
  expect history.kept() == [3, 4]
}
