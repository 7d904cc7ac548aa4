// What the search for circles keeps true.
part of circles

spec fn Search.is_sound(self, edges: [List<Int>]) -> Bool {
  @has_shape(edges)
    and @has_true_groups(edges)
    and @has_settled_edges(edges)
    and @has_true_ranks(edges)
}

spec fn is_rising(positions: [Int], limit: Int) -> Bool {
  every at, position in positions {
    0 <= position < limit and every earlier in 0..at { positions[earlier] < position }
  }
}

spec fn Search.ranked_count(self) -> Int { @marks.count(mark => mark is :ranked) }

// The lists agree with each other.
spec fn Search.has_shape(self, edges: [List<Int>]) -> Bool {
  @marks.size == edges.size
    and @edges_left.size == edges.size
    and @ranks.size == edges.size
    and @next_rank <= @ranked_count()
    and is_rising(@starts, @open.size)
    and is_rising(@path, @open.size)
    and (if @open.size > 0 { @starts.size > 0 and @starts[0] == 0 })
    and (every at, node in @open {
      0 <= node < edges.size
        and @marks[node] == :open(at)
        and (@edges_left[node] == 0 or @path.has(at))
    })
    and every node, mark in @marks {
      0 <= @edges_left[node] <= edges[node].size and match mark {
        :unseen => @edges_left[node] == edges[node].size
        :open(at) => 0 <= at < @open.size and @open[at] == node
        :ranked => @ranks[node] < @next_rank
      }
    }
}

// True if `to` is in the same group as `from`, or in a later one.
spec fn has_no_start_between(starts: [Int], to: Int, from: Int) -> Bool {
  every start in starts { start <= to or start > from }
}

// An open node leads to the others in its group, and to all that come later.
spec fn Search.has_true_groups(self, edges: [List<Int>]) -> Bool {
  every from in 0..@open.size {
    every to in 0..@open.size {
      if has_no_start_between(@starts, to, from) { leads_to(edges, @open[from], @open[to]) }
    }
  }
}

// An edge from this position to the target can't give rise to any new circle.
spec fn Search.is_settled(self, from: Int, target: Int) -> Bool {
  0 <= target < @marks.size and match @marks[target] {
    :unseen => false
    :open(to) => has_no_start_between(@starts, to, from)
    :ranked => true
  }
}

spec fn Search.has_settled_edges(self, edges: [List<Int>]) -> Bool {
  every from, node in @open {
    every at in 0..edges[node].size - @edges_left[node] { @is_settled(from, edges[node][at]) }
  }
}

// This is `is_ranking`, for the nodes that have a rank so far.
spec fn Search.has_true_ranks(self, edges: [List<Int>]) -> Bool {
  (every node, mark in @marks {
    if mark is :ranked {
      every target in edges[node] {
        0 <= target < edges.size and @marks[target] is :ranked and @ranks[target] <= @ranks[node]
      }
    }
  })
    and every from in 0..edges.size {
      every to in 0..edges.size {
        if @marks[from] is :ranked and @marks[to] is :ranked and @ranks[from] == @ranks[to] {
          leads_to(edges, from, to)
        }
      }
    }
}

spec fn forgets_none(before: [Mark], after: [Mark]) -> Bool {
  after.size == before.size and every node, mark in after {
    if mark is :unseen { before[node] is :unseen }
  }
}

// The open nodes from `start` up to `end` have been given the next rank, and no others.
spec fn Search.has_ranked(self, before: Search, start: Int, end: Int) -> Bool {
  @marks.size == before.marks.size
    and @ranks.size == before.ranks.size
    and every node in 0..@marks.size {
      if before.marks[node] is :open(at) and start <= at < end {
        @marks[node] is :ranked and @ranks[node] == before.next_rank
      } else {
        @marks[node] == before.marks[node] and @ranks[node] == before.ranks[node]
      }
    }
}

proof fn route_leads(edges: [List<Int>], route: Route, from: Int, to: Int) {
  require is_route(edges, route.nodes, from, to)
  claim leads_to(edges, from, to)
}

proof fn leads_to_itself(edges: [List<Int>], node: Int) {
  require 0 <= node < edges.size
  claim leads_to(edges, node, node)

  route_leads(edges, Route { nodes: [node] }, node, node)
}

proof fn leads_along_edge(edges: [List<Int>], from: Int, to: Int) {
  require 0 <= from < edges.size, 0 <= to < edges.size, edges[from].has(to)
  claim leads_to(edges, from, to)

  route_leads(edges, Route { nodes: [from, to] }, from, to)
}

proof fn leads_on(edges: [List<Int>], from: Int, via: Int, to: Int) {
  require leads_to(edges, from, via), leads_to(edges, via, to)
  claim leads_to(edges, from, to)

  prove every first: Route {
    every second: Route {
      if is_route(edges, first.nodes, from, via) and is_route(edges, second.nodes, via, to) {
        leads_to(edges, from, to)
      }
    }
  } by {
    route_leads(edges, Route { nodes: first.nodes + second.nodes[1..] }, from, to)
  }
}
