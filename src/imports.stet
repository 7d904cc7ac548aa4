// What a preview has loaded, and which of those modules import which.
import graph { Graph }

// A module as a preview describes it. Its name is that of its file.
pub data Module {
  name: Text,
  imports: List<Text> = [],  // in the order of the source
  accepts: Bool = false,     // whether it can be replaced without rerunning its importers
}

pub type InvalidGraph = listed_twice(Text) | entry_not_loaded(Text)

// A module's number is its position in `modules`, and in each of the other lists.
pub type ImportGraph {
  pub readonly modules: List<Module>,
  pub readonly numbers: Map<Text, Int>,
  pub readonly entry: Int,
  pub readonly imports: List<List<Int>>,
  pub readonly importers: List<List<Int>>,
  pub readonly under_acceptors: Set<Int>,  // the accepting modules, and all that they lead to
  pub readonly load_positions: List<Int>,  // how many modules ran before each, at page load
}

pub fn ImportGraph.new(entry_name: Str, take modules: List<Module>) -> ImportGraph {
  numbers = number_by_name(modules)
  entry = numbers.get(entry_name) else fail InvalidGraph.entry_not_loaded(entry_name)
  imports = modules.map(module => loaded_among(module.imports, numbers))
  importers = find_importers(imports)
  under_acceptors = find_under_acceptors(modules, imports)
  load_positions = find_load_positions(entry, imports)
  ImportGraph { modules, numbers, entry, imports, importers, under_acceptors, load_positions }
}

fn number_by_name(modules: [Module]) -> Map<Text, Int> {
  var numbers = Map<Text, Int>()
  for number, module in modules {
    if numbers.has(module.name) { fail InvalidGraph.listed_twice(module.name) }
    numbers[module.name] = number
  }

  numbers
}

// A name may be of a file that isn't loaded, as with a lazy import that hasn't happened yet.
pub fn loaded_among(names: [Text], numbers: Map<Text, Int>) -> List<Int> {
  var loaded = List<Int>()
  for name in names {
    if numbers.get(name) is some(number) { loaded.push(number) }
  }

  loaded
}

fn find_importers(imports: [List<Int>]) -> List<List<Int>> {
  var importers = List.filled(imports.size, List<Int>())
  for importer, targets in imports {
    for target in targets { importers[target].push(importer) }
  }

  importers
}

fn find_under_acceptors(modules: [Module], imports: [List<Int>]) -> Set<Int> {
  var acceptors = List<Int>()
  for number, module in modules {
    if module.accepts { acceptors.push(number) }
  }

  graph.reachable(acceptors, number => imports[number])
}

// A browser follows a module's imports from top to bottom, and then runs it. Modules that the entry
// point doesn't lead to come last.
fn find_load_positions(entry: Int, imports: [List<Int>]) -> List<Int> {
  starts = [entry] + List.filled_by(imports.size, number => number)
  var positions = List.filled(imports.size, 0)
  for position, number in Graph.of_lists(imports).postorder(starts) { positions[number] = position }
  positions
}
