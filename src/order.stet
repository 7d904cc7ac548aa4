// Puts a patch's modules in the order in which to rerun them.
import graph { Graph }
import ./imports { ImportGraph }

// A module comes after those that it imports. A circle is broken at its accepting modules, since
// their importers don't need the new version. A circle that has none runs as it did at page load.
pub fn rerun_order(page: ImportGraph, stale: [Int]) -> List<Int> {
  claim is_permutation(result, stale)

  turns = find_turns(page, stale)
  stale.sorted_by(module => turns[module])  // A sort can't drop or repeat one, whatever the turns.
}

fn find_turns(page: ImportGraph, stale: [Int]) -> Map<Int, Int> {
  modules = stale.sorted_by(module => page.load_positions[module])
  edges = imports_among(page, modules)
  needed = edges.filter_edges((_, edge) => not page.modules[modules[edge.target]].accepts)

  // allow(slow-guard): the starts are checked once, and the search visits them all anyway.
  positions(needed.postorder(search_order(edges)).map(node => modules[node]))
}

// A node's number is its position in `modules`.
fn imports_among(page: ImportGraph, modules: [Int]) -> Graph {
  nodes = positions(modules)
  Graph.of(modules, (edges, module) => {
    edges.add_all(page.imports[module].filter_map(imported => nodes.get(imported)))
  })
}

// Lists each circle's members together, after all else that they import. Nodes are numbered in the
// order in which they ran, so a circle's highest is the one through which the page entered it.
fn search_order(edges: Graph) -> List<Int> {
  edges.strongly_connected_components().to_lists().flat_map(circle => circle.sorted().reversed())
}

fn positions(modules: [Int]) -> Map<Int, Int> {
  var found = Map<Int, Int>()
  for at, module in modules { found[module] = at }
  found
}
