// What a preview has loaded, and which of those modules import which.
import graph

// A module as a preview describes it. Its name is that of its file.
pub data Module {
  name: Text,
  imports: List<Text> = [],  // in the order of the source
  accepts: Bool = false,     // whether it can be replaced without rerunning its importers
}

pub type InvalidGraph = listed_twice(Text) | entry_not_loaded(Text)

// `modules` and `importers` are keyed by name. A module may import one that isn't loaded, as with a
// lazy import that hasn't happened yet.
pub type ImportGraph {
  pub readonly entry: Text,
  pub readonly modules: Map<Text, Module>,
  importers: Map<Text, List<Text>>,
  under_acceptors: Set<Text>,  // the accepting modules, and all that they lead to
}

pub fn ImportGraph.new(take entry: Text, take loaded: List<Module>) -> ImportGraph {
  modules = by_name(loaded)
  if not modules.has(entry) { fail InvalidGraph.entry_not_loaded(entry) }
  importers = find_importers(modules)
  under_acceptors = find_under_acceptors(modules)
  ImportGraph { entry, modules, importers, under_acceptors }
}

fn by_name(take loaded: List<Module>) -> Map<Text, Module> {
  var modules = Map<Text, Module>()
  for module in take loaded {
    name = copy module.name
    if modules.has(name) { fail InvalidGraph.listed_twice(name) }
    modules[name] = module
  }

  modules
}

fn find_importers(modules: Map<Text, Module>) -> Map<Text, List<Text>> {
  var importers = Map<Text, List<Text>>()
  for name, module in modules {
    for imported in module.imports {
      if not modules.has(imported) { continue }

      // Each importer is listed once, however often its source repeats the import.
      edit known = importers.get_or_insert(imported, [])
      if known.last() != name { known.push(name) }
    }
  }

  importers
}

fn find_under_acceptors(modules: Map<Text, Module>) -> Set<Text> {
  acceptors = modules.keys().filter(name => modules[name].accepts)
  graph.reachable(acceptors, name => modules.get(name)?.imports else [])
}

pub fn ImportGraph.accepts(self, name: Str) -> Bool {
  @modules.get(name) is some(module) and module.accepts
}

// Returns whether a module accepts, or has an accepting one anywhere above it.
pub fn ImportGraph.has_acceptor(self, name: Str) -> Bool { @under_acceptors.has(name) }

pub fn ImportGraph.importers_of(self, name: Str) -> [Text] { @importers.get(name) else [] }
