// Puts a patch's modules in the order in which to rerun them.
import graph { Graph }
import ./imports { ImportGraph }

// A module comes after those that it imports. A circle is broken at its accepting modules, since
// their importers don't need the new version. A circle that has none runs as it did at page load.
pub fn rerun_order(page: ImportGraph, stale: [Int]) -> List<Int> {
  claim is_permutation(result, stale)

  // A node's number is its position in `modules`.
  modules = stale.sorted_by(module => page.load_positions[module])
  nodes = positions(modules)
  edges = imports_among(page, modules)
  needed = edges.filter_edges((_, edge) => not page.modules[modules[edge.target]].accepts)
  outer = edges.strongly_connected_components().labels
  inner = needed.strongly_connected_components().labels

  // The sort is stable, so the members of an inner circle stay in the order in which they loaded.
  modules.sorted_by(module => (outer[nodes[module]], inner[nodes[module]]))
}

fn imports_among(page: ImportGraph, modules: [Int]) -> Graph {
  nodes = positions(modules)
  Graph.of(modules, (edges, module) => {
    edges.add_all(page.imports[module].filter_map(imported => nodes.get(imported)))
  })
}

fn positions(modules: [Int]) -> Map<Int, Int> {
  var found = Map<Int, Int>()
  for at, module in modules { found[module] = at }
  found
}
