// Finds the circles in a graph, and ranks them. The graph library has this too, as strongly
// connected components, but it doesn't claim that they're right, so no proof could rest on it.
part circles_proof

// Nodes are numbered from 0, and `edges` has the targets of each.
pub spec fn is_graph(edges: [List<Int>]) -> Bool {
  every targets in edges {
    every target in targets { 0 <= target < edges.size }
  }
}

pub spec data Route { nodes: List<Int> }

pub spec fn is_route(edges: [List<Int>], nodes: [Int], from: Int, to: Int) -> Bool {
  nodes.size > 0
    and nodes[0] == from
    and nodes[nodes.size - 1] == to
    and (every node in nodes { 0 <= node < edges.size })
    and every at in 1..nodes.size { edges[nodes[at - 1]].has(nodes[at]) }
}

pub spec fn leads_to(edges: [List<Int>], from: Int, to: Int) -> Bool {
  opaque
  any route: Route { is_route(edges, route.nodes, from, to) }
}

// No edge leads to a higher rank, and nodes share a rank only if they're on a circle together.
pub spec fn is_ranking(edges: [List<Int>], ranks: [Int]) -> Bool {
  ranks.size == edges.size
    and (every node, targets in edges {
      every target in targets { 0 <= target < ranks.size and ranks[target] <= ranks[node] }
    })
    and every from in 0..ranks.size {
      every to in 0..ranks.size {
        if ranks[from] == ranks[to] { leads_to(edges, from, to) }
      }
    }
}

// This is Gabow's path-based search, which takes linear time and doesn't recurse. It starts from
// each node in turn, so nodes that are in a good order already stay in it.
pub fn rank(edges: [List<Int>]) -> List<Int> {
  proved require is_graph(edges)
  claim is_ranking(edges, result)
  claim never panics

  var search = Search {
    marks: List.filled(edges.size, Mark.unseen),
    edges_left: edges.map(targets => targets.size),
    ranks: List.filled(edges.size, 0),
  }

  for root in 0..edges.size {
    invariant search.is_sound(edges) and search.open.is_empty()
    invariant every node in 0..root { search.marks[node] is not :unseen }

    if search.marks[root] is :unseen { search.enter(edges, root) }
    while not search.open.is_empty() {
      decreases (search.edges_left.sum(), search.open.size + search.path.size)
      invariant search.is_sound(edges)

      search.advance(edges)
    }
  }

  search.ranks
}

// An open node has been reached, but has no rank yet. Its mark has its position in `Search.open`.
type Mark = unseen | open(Int) | ranked

// The open nodes are split into groups, each of which is known to be a circle, or is one node.
type Search {
  marks: List<Mark>,
  edges_left: List<Int>,
  ranks: List<Int>,
  next_rank: Int = 0,
  open: List<Int> = [],    // in the order in which they were reached
  starts: List<Int> = [],  // the position in `open` at which each group starts
  path: List<Int> = [],    // the positions of the open nodes that may have edges left
}

fn Search.last_start(self) -> Int { @starts[@starts.size - 1] }

fn Search.advance(edit self, edges: [List<Int>]) {
  proved require is_graph(edges) and @is_sound(edges) and @open.size > 0
  claim @is_sound(edges) and forgets_none(old @marks, @marks)
  claim (@edges_left.sum(), @open.size + @path.size)
    < (old @edges_left.sum(), old @open.size + old @path.size)

  if @path.last() is some(at) and at >= @last_start() {
    if @edges_left[@open[at]] == 0 { _ = @path.pop() } else { @follow_edge(edges, at) }
  } else {
    @close_group(edges)
  }
}

fn Search.follow_edge(edit self, edges: [List<Int>], at: Int) {
  proved require is_graph(edges) and @is_sound(edges)
  proved require 0 <= at < @open.size and at >= @last_start() and @edges_left[@open[at]] > 0
  claim @is_sound(edges) and forgets_none(old @marks, @marks)

  node = @open[at]
  target = edges[node][edges[node].size - @edges_left[node]]
  prove every other in @open { leads_to(edges, other, target) } by {
    leads_along_edge(edges, node, target)
    leads_on(edges, other, node, target)
  }

  match @marks[target] {
    :unseen => @enter(edges, target)
    :open(position) => @join_groups(edges, position)
    :ranked => {}
  }

  prove @is_settled(at, target)
  @edges_left[node] -= 1
}

fn Search.enter(edit self, edges: [List<Int>], node: Int) {
  proved require @is_sound(edges) and 0 <= node < edges.size and @marks[node] is :unseen
  proved require every other in @open { leads_to(edges, other, node) }
  claim @is_sound(edges)

  proof leads_to_itself(edges, node)
  @marks[node] = :open(@open.size)
  @starts.push(@open.size)
  @path.push(@open.size)
  @open.push(node)
}

// An edge back to this position closes a circle through all the groups from there on.
fn Search.join_groups(edit self, edges: [List<Int>], position: Int) {
  proved require @is_sound(edges) and 0 <= position < @open.size
  proved require every other in @open { leads_to(edges, other, @open[position]) }
  claim @is_sound(edges) and @last_start() <= position

  while @last_start() > position {
    invariant @is_sound(edges)

    spec before = @starts
    _ = @starts.pop()
    prove every from in 0..@open.size {
      every to in 0..@open.size {
        if has_no_start_between(@starts, to, from) { leads_to(edges, @open[from], @open[to]) }
      }
    } by {
      if not has_no_start_between(before, to, from) {
        prove has_no_start_between(before, to, position)
        leads_on(edges, @open[from], @open[position], @open[to])
      }
    }
  }
}

// The last group has no edges left, so it can't grow, and all else that it leads to has a rank.
fn Search.close_group(edit self, edges: [List<Int>]) {
  proved require @is_sound(edges) and @open.size > 0
  proved require every at in @path { at < @last_start() }
  claim @is_sound(edges) and forgets_none(old @marks, @marks)

  start = @last_start()
  spec before = self
  for at in start..@open.size {
    invariant @has_ranked(before, start, at)
    invariant @ranked_count() == before.ranked_count() + at - start

    @marks[@open[at]] = :ranked
    @ranks[@open[at]] = @next_rank
  }

  @next_rank += 1
  @open.truncate(start)
  _ = @starts.pop()
}
