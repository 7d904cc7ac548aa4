// Why sorting by the three rankings gives a right order.
part of order

// Which imports are a level's edges. `rerun_order` says why.
spec type Level = outer | middle | inner

spec fn Level.via(self) -> Via {
  if self is :outer { :any_import } else { :ordinary_import }
}

// A target is a module that the level's edges may lead to.
spec fn Level.is_target(self, page: ImportGraph, name: Str) -> Bool {
  not (self is :inner and rules.accepts(page, name))
}

// The edges are the level's imports among these modules.
spec fn has_edges(page: ImportGraph, modules: [Int], edges: [List<Int>], level: Level) -> Bool {
  edges.size == modules.size
    and circles.is_graph(edges)
    and (every module in modules { 0 <= module < page.modules.size })
    and every from in 0..modules.size {
      every to in 0..modules.size {
        edges[from].has(to)
          == (does_import(page.modules, modules[from], modules[to], level.via())
            and level.is_target(page, page.modules[modules[to]].name))
      }
    }
}

spec fn is_sorted_by_ranks(order: [Int], outer: [Int], middle: [Int], inner: [Int]) -> Bool {
  outer.size == middle.size == inner.size
    and (every node in order { 0 <= node < outer.size })
    and (every node in 0..outer.size { order.has(node) })
    and every at, later in order {
      every before in 0..at {
        (outer[order[before]], middle[order[before]], inner[order[before]], order[before])
          < (outer[later], middle[later], inner[later], later)
      }
    }
}

// A patch's modules, each of which is a node, and their ranking at each level.
spec data Nodes {
  page: ImportGraph,
  modules: List<Int>,
  outer: Ranking,
  middle: Ranking,
  inner: Ranking,
}

spec fn Nodes.at(self, level: Level) -> Ranking {
  match level {
    :outer => @outer
    :middle => @middle
    :inner => @inner
  }
}

spec fn Nodes.is_ranked_at(self, level: Level) -> Bool {
  rules.has_no_repeats(@modules)
    and has_edges(@page, @modules, @at(level).edges, level)
    and circles.is_ranking(@at(level).edges, @at(level).ranks)
}

spec fn Nodes.name(self, node: Int) -> Str {
  if @modules.get(node) is some(module) and @page.modules.get(module) is some(found) {
    found.name
  } else {
    ""
  }
}

// The list has the name of each node that's a target, and may have others.
spec fn Nodes.has_every_target(self, level: Level, names: [Text]) -> Bool {
  every node in 0..@modules.size {
    if level.is_target(@page, @name(node)) { names.has(@name(node)) }
  }
}

// Each name in the list is that of a node that's a target, though some may be missing.
spec fn Nodes.has_only_targets(self, level: Level, names: [Text]) -> Bool {
  every name in names {
    level.is_target(@page, name) and any node in 0..@modules.size { name == @name(node) }
  }
}

// How the lists in `rerun_order` relate to each other.
spec fn Nodes.is_sorted_into(self, order: [Int], rerun: [Text]) -> Bool {
  @is_ranked_at(:outer)
    and @is_ranked_at(:middle)
    and @is_ranked_at(:inner)
    and is_sorted_by_ranks(order, @outer.ranks, @middle.ranks, @inner.ranks)
    and rerun.size == order.size
    and every at, node in order { rerun[at] == @name(node) }
}

proof fn chain_leads(
  page: ImportGraph,
  among: [Text],
  chain: rules.Chain,
  from: Str,
  to: Str,
  via: Via,
) {
  require rules.is_chain(page, chain.names, from, to, via),
    every name in chain.names { among.has(name) }
  claim rules.leads_to(page, among, from, to, via)
}

proof fn ordinary_chain_leads(page: ImportGraph, among: [Text], from: Str, to: Str) {
  require rules.leads_to(page, among, from, to, :ordinary_import)
  claim rules.leads_to(page, among, from, to, :any_import)
}

// A route through nodes is a chain of their modules.
proof fn route_is_chain(nodes: Nodes, level: Level, among: [Text], from: Int, to: Int) {
  require nodes.is_ranked_at(level), nodes.has_every_target(level, among)
  require circles.leads_to(nodes.at(level).edges, from, to), among.has(nodes.name(from))
  claim rules.leads_to(nodes.page, among, nodes.name(from), nodes.name(to), level.via())

  prove every route: circles.Route {
    if circles.is_route(nodes.at(level).edges, route.nodes, from, to) {
      rules.leads_to(nodes.page, among, nodes.name(from), nodes.name(to), level.via())
    }
  } by {
    chain = rules.Chain {
      names: route.nodes.map(node => nodes.page.modules[nodes.modules[node]].name),
    }

    chain_leads(nodes.page, among, chain, nodes.name(from), nodes.name(to), level.via())
  }
}

// No chain along a level's edges leads to a higher rank.
proof fn chain_descends(nodes: Nodes, level: Level, among: [Text], from: Int, to: Int) {
  require nodes.is_ranked_at(level), nodes.has_only_targets(level, among)
  require 0 <= from < nodes.modules.size, 0 <= to < nodes.modules.size
  require rules.leads_to(nodes.page, among, nodes.name(from), nodes.name(to), level.via())
  claim nodes.at(level).ranks[to] <= nodes.at(level).ranks[from]

  ranks = nodes.at(level).ranks
  prove every chain: rules.Chain {
    if rules.is_chain(nodes.page, chain.names, nodes.name(from), nodes.name(to), level.via())
        and every name in chain.names { among.has(name) } {
      ranks[to] <= ranks[from]
    }
  } by {
    prefix_descends(nodes, level, chain.names, from, to, chain.names.size - 1)
  }
}

proof fn prefix_descends(nodes: Nodes, level: Level, names: [Text], from: Int, to: Int, end: Int) {
  require nodes.is_ranked_at(level), nodes.has_only_targets(level, names)
  require every at in 1..names.size {
    rules.is_importer(nodes.page, names[at - 1], names[at], level.via())
  }

  require 0 <= from < nodes.modules.size, 0 <= to < nodes.modules.size, 0 <= end < names.size
  require names[0] == nodes.name(from), names[end] == nodes.name(to)
  claim nodes.at(level).ranks[to] <= nodes.at(level).ranks[from]
  decreases end

  ranking = nodes.at(level)
  if end > 0 {
    prove every node in 0..nodes.modules.size {
      if names[end - 1] == nodes.name(node) { ranking.ranks[to] <= ranking.ranks[from] }
    } by {
      prefix_descends(nodes, level, names, from, node, end - 1)
      prove ranking.edges[node].has(to)
    }
  }
}

proof fn dependencies_come_first(nodes: Nodes, order: [Int], rerun: [Text], level: Level) {
  require nodes.is_sorted_into(order, rerun), level is :outer | :middle
  claim rules.has_dependencies_first(nodes.page, rerun, level.via())

  prove nodes.has_every_target(level, rerun) and nodes.has_only_targets(level, rerun)
  prove every at, later in rerun {
    every before in 0..at {
      if rules.leads_to(nodes.page, rerun, rerun[before], later, level.via()) {
        rules.leads_to(nodes.page, rerun, later, rerun[before], level.via())
      }
    }
  } by {
    if level is :middle {
      ordinary_chain_leads(nodes.page, rerun, rerun[before], later)
    }

    chain_descends(nodes, :outer, rerun, order[before], order[at])
    chain_descends(nodes, level, rerun, order[before], order[at])

    // So their ranks tie, and they're on a circle.
    prove nodes.at(level).ranks[order[before]] == nodes.at(level).ranks[order[at]]
    route_is_chain(nodes, level, rerun, order[at], order[before])
  }
}

proof fn imports_come_first(nodes: Nodes, order: [Int], rerun: [Text]) {
  require nodes.is_sorted_into(order, rerun)
  claim rules.has_imports_first(nodes.page, rerun)

  page = nodes.page
  plain = rules.not_accepting(page, rerun)
  prove nodes.has_every_target(:middle, rerun)
  prove nodes.has_every_target(:inner, plain)
  prove every at, later in rerun {
    every before in 0..at {
      if rules.is_importer(page, rerun[before], later, :ordinary_import) {
        rules.leads_to(page, rerun, later, rerun[before], :ordinary_import)
          and (rules.accepts(page, later)
            or rules.leads_to(page, plain, later, rerun[before], :ordinary_import))
      }
    }
  } by {
    prove nodes.outer.edges[order[before]].has(order[at])
    prove nodes.middle.edges[order[before]].has(order[at])
    route_is_chain(nodes, :middle, rerun, order[at], order[before])
    if not rules.accepts(page, later) {
      prove nodes.inner.edges[order[before]].has(order[at])

      // So their inner ranks tie too, and they're on a circle where nothing accepts.
      route_is_chain(nodes, :inner, plain, order[at], order[before])
    }
  }
}

proof fn circles_stay_as_loaded(nodes: Nodes, order: [Int], rerun: [Text]) {
  require nodes.is_sorted_into(order, rerun)
  require every at, module in nodes.modules {
    every before in 0..at {
      nodes.page.load_positions[nodes.modules[before]] <= nodes.page.load_positions[module]
    }
  }

  claim rules.has_circles_as_loaded(nodes.page, rerun)

  page = nodes.page
  plain = rules.not_accepting(page, rerun)
  prove every at, later in rerun {
    every before in 0..at {
      if rules.leads_to(page, plain, rerun[before], later, :ordinary_import)
          and rules.leads_to(page, plain, later, rerun[before], :ordinary_import) {
        not rules.loaded_before(page, later, rerun[before])
      }
    }
  } by {
    from = order[before]
    to = order[at]
    ordinary_chain_leads(page, plain, rerun[before], later)
    chain_descends(nodes, :outer, plain, from, to)
    chain_descends(nodes, :middle, plain, from, to)
    chain_descends(nodes, :inner, plain, from, to)

    // So all three ranks tie, and the nodes' numbers decide.
    prove from < to
  }
}
