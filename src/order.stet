// Puts a patch's modules in the order in which to rerun them.
part order_proof

import ./circles
import ./imports { ImportGraph, Via, does_import }
import ./rules

// A module comes after those that it imports. A circle is broken first at its lazy imports, which
// aren't followed while their importer runs, and then at its accepting modules, since their
// importers don't need the new version. A circle that has neither runs as it did at page load.
pub fn rerun_order(page: ImportGraph, stale: [Int]) -> List<Text> {
  proved require rules.has_no_repeats(stale)
  proved require every module in stale { 0 <= module < page.modules.size }
  claim rules.has_no_repeats(result) and rules.has_names_of(page, result, stale)
  claim rules.has_dependencies_first(page, result, :any_import)
  claim rules.has_dependencies_first(page, result, :ordinary_import)
  claim rules.has_imports_first(page, result) and rules.has_circles_as_loaded(page, result)

  // A node's number is its position in `modules`. The nodes are ranked at three levels. The outer
  // one has all the imports, the middle one leaves out the lazy imports, and the inner one also
  // leaves out the imports that lead to a self-accepting module.
  modules = stale.sorted_by(module => page.load_positions[module])
  ordinary = imports_among(page, modules, :ordinary_import)
  inner = Ranking(without_self_accepting(page, modules, ordinary))
  middle = Ranking(ordinary)

  // Many patches have no lazy imports, and are spared a third search.
  has_lazy = modules.any(module => not page.lazy_imports[module].is_empty())
  outer = if has_lazy { Ranking(imports_among(page, modules, :any_import)) } else { copy middle }
  order = sort_nodes(outer.ranks, middle.ranks, inner.ranks)
  rerun = order.map(node => page.modules[modules[node]].name)
  prove rules.has_names_of(page, rerun, modules)
  spec nodes = Nodes { page, modules, outer, middle, inner }
  proof dependencies_come_first(nodes, order, rerun, :outer)
  proof dependencies_come_first(nodes, order, rerun, :middle)
  proof imports_come_first(nodes, order, rerun)
  proof circles_stay_as_loaded(nodes, order, rerun)
  rerun
}

// The rank of each node by one level's edges. The members of a circle share a rank. Only the proof
// keeps the edges, so a large patch doesn't hold those of all three levels at once.
data Ranking { edges: ProofOnly<List<List<Int>>>, ranks: List<Int> }

fn Ranking.new(take edges: List<List<Int>>) -> Ranking {
  proved require circles.is_graph(edges)

  Ranking { edges: proof_only(edges), ranks: circles.rank(edges) }
}

fn imports_among(page: ImportGraph, modules: [Int], via: Via) -> List<List<Int>> {
  proved require rules.has_no_repeats(modules)
  proved require every module in modules { 0 <= module < page.modules.size }
  claim has_edges(page, modules, result, if via is :any_import { :outer } else { :middle })

  var nodes = Map<Int, Int>()
  for node, module in modules {
    invariant every done in 0..node { nodes.get(modules[done]) == done }
    invariant every other, done in nodes { 0 <= done < node and modules[done] == other }

    nodes[module] = node
  }

  modules.map(module => {
    ordinary = page.ordinary_imports[module].filter_map(imported => nodes.get(imported))
    if via is :ordinary_import { return ordinary }
    ordinary + page.lazy_imports[module].filter_map(imported => nodes.get(imported))
  })
}

// Leaves out the edges that lead to a module that accepts its own replacement.
fn without_self_accepting(
  page: ImportGraph,
  modules: [Int],
  edges: [List<Int>],
) -> List<List<Int>> {
  proved require has_edges(page, modules, edges, :middle)
  claim has_edges(page, modules, result, :inner)

  edges.map(targets => targets.filter(node => not page.modules[modules[node]].accepts))
}

// Nodes are numbered as they loaded, so that's how the members of an inner circle come out.
fn sort_nodes(outer: [Int], middle: [Int], inner: [Int]) -> List<Int> {
  proved require outer.size == middle.size == inner.size
  claim is_sorted_by_ranks(result, outer, middle, inner)

  nodes = List.filled_by(outer.size, node => node)
  nodes.sorted_by(node => (outer[node], middle[node], inner[node], node))
}
