// Puts a patch's modules in the order in which to rerun them.
import graph { Graph }
import ./imports { ImportGraph, import_edges, positions }

// A module comes after those that it imports. A circle is broken at its accepting modules, since
// their importers don't need the new version. A circle that has none runs as it did at page load.
pub fn rerun_order(page: ImportGraph, stale: [Text]) -> List<Text> {
  names = stale.sorted_by(name => page.load_position(name))
  edges = import_edges(page.modules, names)
  needed = edges.filter_edges((_, edge) => not page.accepts(names[edge.target]))
  turns = positions(needed.postorder(search_order(edges)).map(node => names[node]))

  // Sorting can't drop or repeat a module, whatever the searches above return.
  stale.sorted_by(name => turns[name])
}

// Lists each circle's members together, after all else that they import. Nodes are numbered in the
// order in which they ran, so a circle's highest is the one through which the page entered it.
fn search_order(edges: Graph) -> List<Int> {
  edges.strongly_connected_components().to_lists().flat_map(circle => circle.sorted().reversed())
}
