// Why sorting by the three rankings gives a right order.
part of order

// The edges are the imports among these modules. With `skips_self_accepting`, none leads to one
// that accepts.
spec fn has_edges(
  page: ImportGraph,
  modules: [Int],
  edges: [List<Int>],
  via: Via,
  skips_self_accepting: Bool,
) -> Bool {
  edges.size == modules.size
    and circles.is_graph(edges)
    and (every module in modules { 0 <= module < page.modules.size })
    and every from in 0..modules.size {
      every to in 0..modules.size {
        edges[from].has(to)
          == (does_import(page.modules, modules[from], modules[to], via)
            and not (skips_self_accepting and page.modules[modules[to]].accepts))
      }
    }
}

// One of the rankings, and the edges that it's of.
spec data Level { edges: List<List<Int>>, ranks: List<Int> }

spec fn is_level(
  page: ImportGraph,
  modules: [Int],
  level: Level,
  via: Via,
  skips_self_accepting: Bool,
) -> Bool {
  has_edges(page, modules, level.edges, via, skips_self_accepting)
    and circles.is_ranking(level.edges, level.ranks)
}

spec fn is_sorted_by_ranks(order: [Int], outer: [Int], middle: [Int], inner: [Int]) -> Bool {
  outer.size == middle.size == inner.size
    and (every node in order { 0 <= node < outer.size })
    and (every node in 0..outer.size { order.has(node) })
    and every at, later in order {
      every before in 0..at {
        (outer[order[before]], middle[order[before]], inner[order[before]], order[before])
          < (outer[later], middle[later], inner[later], later)
      }
    }
}

spec fn name_of(page: ImportGraph, modules: [Int], node: Int) -> Str {
  if modules.get(node) is some(module) and page.modules.get(module) is some(found) {
    found.name
  } else {
    ""
  }
}

// Of the nodes' names, the list has just those that an edge may lead to.
spec fn has_targets(
  page: ImportGraph,
  modules: [Int],
  among: [Text],
  skips_self_accepting: Bool,
) -> Bool {
  every node in 0..modules.size {
    among.has(name_of(page, modules, node))
      == not (skips_self_accepting and rules.accepts(page, name_of(page, modules, node)))
  }
}

// An edge may lead to each name in the list.
spec fn are_targets(
  page: ImportGraph,
  modules: [Int],
  names: [Text],
  skips_self_accepting: Bool,
) -> Bool {
  every name in names {
    not (skips_self_accepting and rules.accepts(page, name))
      and any node in 0..modules.size { name == name_of(page, modules, node) }
  }
}

proof fn chain_leads(
  page: ImportGraph,
  among: [Text],
  chain: rules.Chain,
  from: Str,
  to: Str,
  via: Via,
) {
  require rules.is_chain(page, chain.names, from, to, via),
    every name in chain.names { among.has(name) }
  claim rules.leads_to(page, among, from, to, via)
}

proof fn ordinary_chain_leads(page: ImportGraph, among: [Text], from: Str, to: Str) {
  require rules.leads_to(page, among, from, to, :ordinary_import)
  claim rules.leads_to(page, among, from, to, :any_import)
}

// A route through nodes is a chain of their modules.
proof fn route_is_chain(
  page: ImportGraph,
  modules: [Int],
  edges: [List<Int>],
  via: Via,
  skips_self_accepting: Bool,
  among: [Text],
  from: Int,
  to: Int,
) {
  require has_edges(page, modules, edges, via, skips_self_accepting),
    has_targets(page, modules, among, skips_self_accepting)
  require circles.leads_to(edges, from, to), among.has(name_of(page, modules, from))
  claim rules.leads_to(page, among, name_of(page, modules, from), name_of(page, modules, to), via)

  prove every route: circles.Route {
    if circles.is_route(edges, route.nodes, from, to) {
      rules.leads_to(page, among, name_of(page, modules, from), name_of(page, modules, to), via)
    }
  } by {
    chain = rules.Chain { names: route.nodes.map(node => page.modules[modules[node]].name) }
    chain_leads(page, among, chain, name_of(page, modules, from), name_of(page, modules, to), via)
  }
}

// No chain along a level's edges leads to a higher rank.
proof fn chain_descends(
  page: ImportGraph,
  modules: [Int],
  level: Level,
  via: Via,
  skips_self_accepting: Bool,
  among: [Text],
  from: Int,
  to: Int,
) {
  require is_level(page, modules, level, via, skips_self_accepting), rules.has_no_repeats(modules)
  require are_targets(page, modules, among, skips_self_accepting)
  require 0 <= from < modules.size, 0 <= to < modules.size
  require rules.leads_to(page, among, name_of(page, modules, from), name_of(page, modules, to), via)
  claim level.ranks[to] <= level.ranks[from]

  prove every chain: rules.Chain {
    if rules.is_chain(
      page,
      chain.names,
      name_of(page, modules, from),
      name_of(page, modules, to),
      via,
    ) and every name in chain.names { among.has(name) } {
      level.ranks[to] <= level.ranks[from]
    }
  } by {
    names = chain.names
    prefix_descends(
      page,
      modules,
      level,
      via,
      skips_self_accepting,
      names,
      from,
      to,
      names.size - 1,
    )
  }
}

proof fn prefix_descends(
  page: ImportGraph,
  modules: [Int],
  level: Level,
  via: Via,
  skips_self_accepting: Bool,
  names: [Text],
  from: Int,
  to: Int,
  end: Int,
) {
  require is_level(page, modules, level, via, skips_self_accepting), rules.has_no_repeats(modules)
  require are_targets(page, modules, names, skips_self_accepting)
  require every at in 1..names.size { rules.is_importer(page, names[at - 1], names[at], via) }
  require 0 <= from < modules.size, 0 <= to < modules.size, 0 <= end < names.size
  require names[0] == name_of(page, modules, from), names[end] == name_of(page, modules, to)
  claim level.ranks[to] <= level.ranks[from]
  decreases end

  if end > 0 {
    prove every node in 0..modules.size {
      if names[end - 1] == name_of(page, modules, node) { level.ranks[to] <= level.ranks[from] }
    } by {
      prefix_descends(page, modules, level, via, skips_self_accepting, names, from, node, end - 1)
      prove level.edges[node].has(to)
    }
  }
}

spec data Levels { outer: Level, middle: Level, inner: Level }

// How the lists in `rerun_order` relate to each other.
spec fn is_worked_out(
  page: ImportGraph,
  modules: [Int],
  levels: Levels,
  order: [Int],
  rerun: [Text],
) -> Bool {
  rules.has_no_repeats(modules)
    and is_level(page, modules, levels.outer, :any_import, false)
    and is_level(page, modules, levels.middle, :ordinary_import, false)
    and is_level(page, modules, levels.inner, :ordinary_import, true)
    and is_sorted_by_ranks(order, levels.outer.ranks, levels.middle.ranks, levels.inner.ranks)
    and rerun.size == order.size
    and every at, node in order { rerun[at] == name_of(page, modules, node) }
}

proof fn dependencies_come_first(
  page: ImportGraph,
  modules: [Int],
  levels: Levels,
  order: [Int],
  rerun: [Text],
  via: Via,
) {
  require is_worked_out(page, modules, levels, order, rerun)
  claim rules.has_dependencies_first(page, rerun, via)

  level = if via is :any_import { levels.outer } else { levels.middle }
  prove has_targets(page, modules, rerun, false) and are_targets(page, modules, rerun, false)
  prove every at, later in rerun {
    every before in 0..at {
      if rules.leads_to(page, rerun, rerun[before], later, via) {
        rules.leads_to(page, rerun, later, rerun[before], via)
      }
    }
  } by {
    if via is :ordinary_import { ordinary_chain_leads(page, rerun, rerun[before], later) }
    chain_descends(page, modules, levels.outer, :any_import, false, rerun, order[before], order[at])
    chain_descends(page, modules, level, via, false, rerun, order[before], order[at])

    // So their ranks tie, and they're on a circle.
    prove level.ranks[order[before]] == level.ranks[order[at]]
    route_is_chain(page, modules, level.edges, via, false, rerun, order[at], order[before])
  }
}

proof fn imports_come_first(
  page: ImportGraph,
  modules: [Int],
  levels: Levels,
  order: [Int],
  rerun: [Text],
) {
  require is_worked_out(page, modules, levels, order, rerun)
  claim rules.has_imports_first(page, rerun)

  plain = rules.not_accepting(page, rerun)
  ordinary = levels.middle.edges
  needed = levels.inner.edges
  prove has_targets(page, modules, rerun, false)
  prove has_targets(page, modules, plain, true)
  prove every at, later in rerun {
    every before in 0..at {
      if rules.is_importer(page, rerun[before], later, :ordinary_import) {
        rules.leads_to(page, rerun, later, rerun[before], :ordinary_import)
          and (rules.accepts(page, later)
            or rules.leads_to(page, plain, later, rerun[before], :ordinary_import))
      }
    }
  } by {
    prove levels.outer.edges[order[before]].has(order[at])
    prove ordinary[order[before]].has(order[at])
    route_is_chain(
      page,
      modules,
      ordinary,
      :ordinary_import,
      false,
      rerun,
      order[at],
      order[before],
    )
    if not rules.accepts(page, later) {
      prove needed[order[before]].has(order[at])
      route_is_chain(page, modules, needed, :ordinary_import, true, plain, order[at], order[before])
    }
  }
}

proof fn circles_stay_as_loaded(
  page: ImportGraph,
  modules: [Int],
  levels: Levels,
  order: [Int],
  rerun: [Text],
) {
  require is_worked_out(page, modules, levels, order, rerun)
  require every at, module in modules {
    every before in 0..at {
      page.load_positions[modules[before]] <= page.load_positions[module]
    }
  }

  claim rules.has_circles_as_loaded(page, rerun)

  plain = rules.not_accepting(page, rerun)
  prove every at, later in rerun {
    every before in 0..at {
      if rules.leads_to(page, plain, rerun[before], later, :ordinary_import)
          and rules.leads_to(page, plain, later, rerun[before], :ordinary_import) {
        not rules.loaded_before(page, later, rerun[before])
      }
    }
  } by {
    from = order[before]
    to = order[at]
    ordinary_chain_leads(page, plain, rerun[before], later)
    chain_descends(page, modules, levels.outer, :any_import, false, plain, from, to)
    chain_descends(page, modules, levels.middle, :ordinary_import, false, plain, from, to)
    chain_descends(page, modules, levels.inner, :ordinary_import, true, plain, from, to)

    // So all three ranks tie, and the nodes' numbers decide.
    prove from < to
  }
}
