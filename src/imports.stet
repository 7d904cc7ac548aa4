// What a preview has loaded, and which of those modules import which.
import graph { Graph }

// A module as a preview describes it. Its name is that of its file.
pub data Module {
  name: Text,
  imports: List<Text> = [],  // in the order of the source
  accepts: Bool = false,     // whether it can be replaced without rerunning its importers
}

pub type InvalidGraph = listed_twice(Text) | entry_not_loaded(Text)

// `modules` and `importers` are keyed by name. A module may import one that isn't loaded, as with a
// lazy import that hasn't happened yet.
pub type ImportGraph {
  pub readonly entry: Text,
  pub readonly modules: Map<Text, Module>,
  importers: Map<Text, List<Text>>,
  under_acceptors: Set<Text>,  // the accepting modules, and all that they lead to
  load_positions: Map<Text, Int>,
}

pub fn ImportGraph.new(take entry: Text, take loaded: List<Module>) -> ImportGraph {
  modules = by_name(loaded)
  if not modules.has(entry) { fail InvalidGraph.entry_not_loaded(entry) }
  importers = find_importers(modules)
  under_acceptors = find_under_acceptors(modules)
  load_positions = positions(load_order(entry, modules))
  ImportGraph { entry, modules, importers, under_acceptors, load_positions }
}

fn by_name(take loaded: List<Module>) -> Map<Text, Module> {
  var modules = Map<Text, Module>()
  for module in take loaded {
    name = copy module.name
    if modules.has(name) { fail InvalidGraph.listed_twice(name) }
    modules[name] = module
  }

  modules
}

fn find_importers(modules: Map<Text, Module>) -> Map<Text, List<Text>> {
  var importers = Map<Text, List<Text>>()
  for name, module in modules {
    for imported in module.imports {
      if not modules.has(imported) { continue }

      // Each importer is listed once, however often its source repeats the import.
      edit known = importers.get_or_insert(imported, [])
      if known.last() != name { known.push(name) }
    }
  }

  importers
}

fn find_under_acceptors(modules: Map<Text, Module>) -> Set<Text> {
  acceptors = modules.keys().filter(name => modules[name].accepts)
  graph.reachable(acceptors, name => modules.get(name)?.imports else [])
}

// A browser follows a module's imports from top to bottom, and then runs it. Modules that the entry
// point doesn't lead to come last.
fn load_order(entry: Str, modules: Map<Text, Module>) -> List<Text> {
  names = modules.keys()
  start = names.find(entry) else panic("the entry point is loaded")
  starts = [start] + List.filled_by(names.size, node => node)
  import_edges(modules, names).postorder(starts).map(node => names[node])
}

// Returns the imports among the named modules. A node's number is its position in `names`.
pub fn import_edges(modules: Map<Text, Module>, names: [Text]) -> Graph {
  nodes = positions(names)
  Graph.of(names, (edges, name) => {
    for imported in modules[name].imports {
      if nodes.get(imported) is some(node) { edges.add(node) }
    }
  })
}

pub fn positions(names: [Text]) -> Map<Text, Int> {
  var found = Map<Text, Int>()
  for at, name in names { found[name] = at }
  found
}

// Returns how many modules ran before this one, when the page loaded.
pub fn ImportGraph.load_position(self, name: Str) -> Int { @load_positions[name] }

pub fn ImportGraph.accepts(self, name: Str) -> Bool {
  @modules.get(name) is some(module) and module.accepts
}

// Returns whether a module accepts, or has an accepting one anywhere above it.
pub fn ImportGraph.has_acceptor(self, name: Str) -> Bool { @under_acceptors.has(name) }

pub fn ImportGraph.importers_of(self, name: Str) -> [Text] { @importers.get(name) else [] }
