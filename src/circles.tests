import graph { Graph }
import random

test rank {
  []                           => []
  [[], [], [0]]                => [0, 1, 2]
  [[1], [2], []]               => [2, 1, 0]
  [[0, 0]]                     => [0]
  [[1], [2, 3], [1], [4], [3]] => [2, 1, 1, 0, 0]
}

test "the circles are those that the graph library finds" (seed: u64) {
  var rng = random.new(seed)
  for size in 1..=30 {
    edges = List.filled_by(size, _ => List.filled_by(rng.below(4), _ => rng.below(size)))
    expect rank(edges)
      == Graph.of_lists(edges).strongly_connected_components().labels.map(label => Int(label))
  }
}
