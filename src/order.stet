// Puts a patch's modules in the order in which to rerun them.
import ./circles
import ./imports { ImportGraph }

// A module comes after those that it imports. A circle is broken at its accepting modules, since
// their importers don't need the new version. A circle that has none runs as it did at page load.
pub fn rerun_order(page: ImportGraph, stale: [Int]) -> List<Int> {
  claim is_permutation(result, stale)

  // A node's number is its position in `modules`.
  modules = stale.sorted_by(module => page.load_positions[module])
  nodes = positions(modules)
  edges = modules.map(module => page.imports[module].filter_map(imported => nodes.get(imported)))
  needed = edges.map(targets => targets.filter(node => not page.modules[modules[node]].accepts))
  outer = circles.rank(edges)
  inner = circles.rank(needed)

  // The sort is stable, so the members of an inner circle stay in the order in which they loaded.
  modules.sorted_by(module => (outer[nodes[module]], inner[nodes[module]]))
}

fn positions(modules: [Int]) -> Map<Int, Int> {
  claim every module, at in result { 0 <= at < modules.size and modules[at] == module }

  var found = Map<Int, Int>()
  for at, module in modules { found[module] = at }
  found
}
