// Why sorting by the two rankings gives a right order.
part of order

// The edges are the imports among these modules. With `skips_acceptors`, none leads to one that
// accepts.
spec fn has_edges(
  page: ImportGraph,
  modules: [Int],
  edges: [List<Int>],
  skips_acceptors: Bool,
) -> Bool {
  edges.size == modules.size
    and circles.is_graph(edges)
    and (every module in modules { 0 <= module < page.modules.size })
    and every from in 0..modules.size {
      every to in 0..modules.size {
        edges[from].has(to)
          == (does_import(page.modules, modules[from], modules[to], :any_import)
            and not (skips_acceptors and page.modules[modules[to]].accepts))
      }
    }
}

spec fn is_sorted_by_ranks(order: [Int], outer: [Int], inner: [Int]) -> Bool {
  outer.size == inner.size
    and (every node in order { 0 <= node < outer.size })
    and (every node in 0..outer.size { order.has(node) })
    and every at, later in order {
      every before in 0..at {
        (outer[order[before]], inner[order[before]], order[before])
          < (outer[later], inner[later], later)
      }
    }
}

spec fn name_of(page: ImportGraph, modules: [Int], node: Int) -> Str {
  if modules.get(node) is some(module) and page.modules.get(module) is some(found) {
    found.name
  } else {
    ""
  }
}

// Of the nodes' names, the list has just those that an edge may lead to.
spec fn has_targets(
  page: ImportGraph,
  modules: [Int],
  among: [Text],
  skips_acceptors: Bool,
) -> Bool {
  every node in 0..modules.size {
    among.has(name_of(page, modules, node))
      == not (skips_acceptors and rules.accepts(page, name_of(page, modules, node)))
  }
}

proof fn chain_leads(page: ImportGraph, among: [Text], chain: rules.Chain, from: Str, to: Str) {
  require rules.is_chain(page, chain.names, from, to, :any_import),
    every name in chain.names { among.has(name) }
  claim rules.leads_to(page, among, from, to, :any_import)
}

// A route through nodes is a chain of their modules.
proof fn route_is_chain(
  page: ImportGraph,
  modules: [Int],
  edges: [List<Int>],
  skips_acceptors: Bool,
  among: [Text],
  from: Int,
  to: Int,
) {
  require has_edges(page, modules, edges, skips_acceptors),
    has_targets(page, modules, among, skips_acceptors)
  require circles.leads_to(edges, from, to), among.has(name_of(page, modules, from))
  claim rules.leads_to(
    page,
    among,
    name_of(page, modules, from),
    name_of(page, modules, to),
    :any_import,
  )

  prove every route: circles.Route {
    if circles.is_route(edges, route.nodes, from, to) {
      rules.leads_to(
        page,
        among,
        name_of(page, modules, from),
        name_of(page, modules, to),
        :any_import,
      )
    }
  } by {
    chain = rules.Chain { names: route.nodes.map(node => page.modules[modules[node]].name) }
    chain_leads(page, among, chain, name_of(page, modules, from), name_of(page, modules, to))
  }
}

// No chain of modules that don't accept leads to a higher rank.
proof fn chain_descends(
  page: ImportGraph,
  modules: [Int],
  edges: [List<Int>],
  skips_acceptors: Bool,
  ranks: [Int],
  among: [Text],
  from: Int,
  to: Int,
) {
  require has_edges(page, modules, edges, skips_acceptors),
    circles.is_ranking(edges, ranks),
    rules.has_no_repeats(modules)
  require every name in among {
    not rules.accepts(page, name)
      and any node in 0..modules.size { name == name_of(page, modules, node) }
  }

  require 0 <= from < modules.size, 0 <= to < modules.size
  require rules.leads_to(
    page,
    among,
    name_of(page, modules, from),
    name_of(page, modules, to),
    :any_import,
  )
  claim ranks[to] <= ranks[from]

  prove every chain: rules.Chain {
    if rules.is_chain(
      page,
      chain.names,
      name_of(page, modules, from),
      name_of(page, modules, to),
      :any_import,
    ) and every name in chain.names { among.has(name) } {
      ranks[to] <= ranks[from]
    }
  } by {
    prefix_descends(
      page,
      modules,
      edges,
      skips_acceptors,
      ranks,
      chain.names,
      from,
      to,
      chain.names.size - 1,
    )
  }
}

proof fn prefix_descends(
  page: ImportGraph,
  modules: [Int],
  edges: [List<Int>],
  skips_acceptors: Bool,
  ranks: [Int],
  names: [Text],
  from: Int,
  to: Int,
  end: Int,
) {
  require has_edges(page, modules, edges, skips_acceptors),
    circles.is_ranking(edges, ranks),
    rules.has_no_repeats(modules)
  require every name in names {
    not rules.accepts(page, name)
      and any node in 0..modules.size { name == name_of(page, modules, node) }
  }

  require every at in 1..names.size {
    rules.is_importer(page, names[at - 1], names[at], :any_import)
  }

  require 0 <= from < modules.size, 0 <= to < modules.size, 0 <= end < names.size
  require names[0] == name_of(page, modules, from), names[end] == name_of(page, modules, to)
  claim ranks[to] <= ranks[from]
  decreases end

  if end > 0 {
    prove every node in 0..modules.size {
      if names[end - 1] == name_of(page, modules, node) { ranks[to] <= ranks[from] }
    } by {
      prefix_descends(page, modules, edges, skips_acceptors, ranks, names, from, node, end - 1)
      prove edges[node].has(to)
    }
  }
}

// How the lists in `rerun_order` relate to each other.
spec fn is_worked_out(
  page: ImportGraph,
  modules: [Int],
  edges: [List<Int>],
  needed: [List<Int>],
  outer: [Int],
  inner: [Int],
  order: [Int],
  rerun: [Text],
) -> Bool {
  has_edges(page, modules, edges, false)
    and has_edges(page, modules, needed, true)
    and circles.is_ranking(edges, outer)
    and circles.is_ranking(needed, inner)
    and is_sorted_by_ranks(order, outer, inner)
    and rerun.size == order.size
    and every at, node in order { rerun[at] == name_of(page, modules, node) }
}

proof fn imports_come_first(
  page: ImportGraph,
  modules: [Int],
  edges: [List<Int>],
  needed: [List<Int>],
  outer: [Int],
  inner: [Int],
  order: [Int],
  rerun: [Text],
) {
  require is_worked_out(page, modules, edges, needed, outer, inner, order, rerun)
  claim rules.has_imports_first(page, rerun)

  plain = rules.not_accepting(page, rerun)
  prove has_targets(page, modules, rerun, false)
  prove has_targets(page, modules, plain, true)
  prove every at, later in rerun {
    every before in 0..at {
      if rules.is_importer(page, rerun[before], later, :any_import) {
        rules.leads_to(page, rerun, later, rerun[before], :any_import)
          and (rules.accepts(page, later)
            or rules.leads_to(page, plain, later, rerun[before], :any_import))
      }
    }
  } by {
    prove edges[order[before]].has(order[at])
    route_is_chain(page, modules, edges, false, rerun, order[at], order[before])
    if not rules.accepts(page, later) {
      prove needed[order[before]].has(order[at])
      route_is_chain(page, modules, needed, true, plain, order[at], order[before])
    }
  }
}

proof fn circles_stay_as_loaded(
  page: ImportGraph,
  modules: [Int],
  edges: [List<Int>],
  needed: [List<Int>],
  outer: [Int],
  inner: [Int],
  order: [Int],
  rerun: [Text],
) {
  require is_worked_out(page, modules, edges, needed, outer, inner, order, rerun),
    rules.has_no_repeats(modules)
  require every at, module in modules {
    every before in 0..at {
      page.load_positions[modules[before]] <= page.load_positions[module]
    }
  }

  claim rules.has_circles_as_loaded(page, rerun)

  plain = rules.not_accepting(page, rerun)
  prove every at, later in rerun {
    every before in 0..at {
      if rules.leads_to(page, plain, rerun[before], later, :any_import)
          and rules.leads_to(page, plain, later, rerun[before], :any_import) {
        not rules.loaded_before(page, later, rerun[before])
      }
    }
  } by {
    chain_descends(page, modules, edges, false, outer, plain, order[before], order[at])
    chain_descends(page, modules, needed, true, inner, plain, order[before], order[at])

    // So both ranks tie, and the nodes' numbers decide.
    prove order[before] < order[at]
  }
}
