// What a preview has loaded, and which of those modules import which.
import graph { Graph }
import json { Json }

// A module as a preview describes it. Its name is that of its file.
pub data Module {
  name: Text,
  imports: List<Text> = [],           // in the order of the source
  lazy_imports: List<Text> = [],      // those that it loads on demand
  accepts: Bool = false,              // whether it can be replaced without rerunning its importers
  accepted_imports: List<Text> = [],  // those whose new versions it can take while it keeps running
  hash: Text? = none,                 // of its file, as the preview loaded it
}

pub Module is Json { null_is_none = false }

// Which imports count. A name that's in both of a module's lists is an ordinary import.
pub type Via = any_import | ordinary_import

pub spec fn Module.has_import(self, name: Str, via: Via) -> Bool {
  @imports.has(name) or via is :any_import and @lazy_imports.has(name)
}

// Naming a module in `accepted_imports` doesn't make it an import.
pub spec fn Module.accepts_import(self, name: Str) -> Bool {
  @has_import(name, :any_import) and @accepted_imports.has(name)
}

pub type InvalidGraph = listed_twice(Text) | entry_not_loaded(Text)

// A module's number is its position in `modules`, and in each of the other lists.
pub type ImportGraph {
  pub readonly modules: List<Module>,
  pub readonly numbers: Map<Text, Int>,
  pub readonly entries: Set<Int>,
  pub readonly ordinary_imports: List<List<Int>>,
  pub readonly lazy_imports: List<List<Int>>,
  pub readonly importers: List<List<Int>>,  // lazy or not
  pub readonly accepted_imports: Set<(Int, Int)>,  // as (importer, imported)
  pub readonly under_accepted: Set<Int>,  // the modules that `is_accepted` holds of, and all below
  pub readonly load_positions: List<Int>,  // how many modules ran before each, at page load
}
  claim is_numbering(@numbers, @modules) and every entry in @entries { 0 <= entry < @modules.size }
  claim are_imports(@ordinary_imports, @modules, :ordinary_import)
    and are_importers(@importers, @modules)
  claim are_lazy_imports(@lazy_imports, @modules)
    and are_accepted_imports(@accepted_imports, @modules)
  claim @load_positions.size == @modules.size
  claim covers_accepted(@under_accepted, @modules)
  claim descends_from_accepted(@under_accepted.keys(), @modules)

// Each module's name leads to its position, and no other name leads anywhere.
pub spec fn is_numbering(numbers: Map<Text, Int>, modules: [Module]) -> Bool {
  (every number, module in modules { numbers.get(module.name) == number })
    and every name, number in numbers {
      0 <= number < modules.size and modules[number].name == name
    }
}

pub spec fn does_import(modules: [Module], importer: Int, imported: Int, via: Via) -> Bool {
  0 <= importer < modules.size
    and 0 <= imported < modules.size
    and modules[importer].has_import(modules[imported].name, via)
}

pub spec fn does_accept(modules: [Module], importer: Int, imported: Int) -> Bool {
  0 <= importer < modules.size
    and 0 <= imported < modules.size
    and modules[importer].accepts_import(modules[imported].name)
}

pub spec fn are_imports(imports: [List<Int>], modules: [Module], via: Via) -> Bool {
  imports.size == modules.size and every importer, list in imports {
    every imported: Int {
      list.has(imported) == does_import(modules, importer, imported, via)
    }
  }
}

pub spec fn are_lazy_imports(lazy_imports: [List<Int>], modules: [Module]) -> Bool {
  lazy_imports.size == modules.size and every importer, list in lazy_imports {
    every imported: Int {
      list.has(imported)
        == (does_import(modules, importer, imported, :any_import)
          and not does_import(modules, importer, imported, :ordinary_import))
    }
  }
}

pub spec fn are_importers(importers: [List<Int>], modules: [Module]) -> Bool {
  importers.size == modules.size and every imported, list in importers {
    every importer: Int {
      list.has(importer) == does_import(modules, importer, imported, :any_import)
    }
  }
}

pub spec fn are_accepted_imports(pairs: Set<(Int, Int)>, modules: [Module]) -> Bool {
  every importer: Int {
    every imported: Int {
      pairs.has((importer, imported)) == does_accept(modules, importer, imported)
    }
  }
}

// The module accepts its own replacement, or one of its importers accepts it.
pub spec fn is_accepted(modules: [Module], number: Int) -> Bool {
  0 <= number < modules.size
    and (modules[number].accepts
      or any importer in 0..modules.size { does_accept(modules, importer, number) })
}

// The set has every accepted module, and every import of a module that it has.
pub spec fn covers_accepted(set: Set<Int>, modules: [Module]) -> Bool {
  (every number in 0..modules.size {
    if is_accepted(modules, number) { set.has(number) }
  })
    and every importer in set {
      every imported in 0..modules.size {
        if does_import(modules, importer, imported, :any_import) { set.has(imported) }
      }
    }
}

// Each module in the list is accepted, or is imported by an earlier one.
pub spec fn descends_from_accepted(list: [Int], modules: [Module]) -> Bool {
  every at, number in list {
    0 <= number < modules.size
      and (is_accepted(modules, number)
        or any earlier in 0..at { does_import(modules, list[earlier], number, :any_import) })
  }
}

pub fn ImportGraph.new(entry_names: [Text], take modules: List<Module>) -> ImportGraph {
  claim succeeds
    == (has_distinct_names(old modules)
      and every name in entry_names { is_listed(old modules, name) })
  claim if succeeds {
    result.modules == old modules and every number, module in result.modules {
      result.entries.has(number) == entry_names.has(module.name)
    }
  }

  numbers = number_by_name(modules)
  entries = find_entries(entry_names, numbers)
  ordinary_imports = modules.map(module => loaded_among(module.imports, numbers))
  lazy_imports = modules.map(module => lazily_loaded(module, numbers))
  all_imports =
    List.filled_by(modules.size, number => ordinary_imports[number] + lazy_imports[number])
  importers = find_importers(all_imports)
  accepted_imports = find_accepted_imports(modules, numbers, all_imports)
  under_accepted = find_under_accepted(modules, all_imports, accepted_imports)
  load_positions = find_load_positions(entries.keys(), ordinary_imports, lazy_imports)
  ImportGraph {
    modules,
    numbers,
    entries,
    ordinary_imports,
    lazy_imports,
    importers,
    accepted_imports,
    under_accepted,
    load_positions,
  }
}

pub spec fn is_listed(modules: [Module], name: Str) -> Bool {
  any module in modules { module.name == name }
}

pub spec fn has_distinct_names(modules: [Module]) -> Bool {
  every at, module in modules {
    every earlier in 0..at { modules[earlier].name != module.name }
  }
}

fn number_by_name(modules: [Module]) -> Map<Text, Int> {
  claim succeeds == has_distinct_names(modules)
  claim if succeeds { is_numbering(result, modules) }

  var numbers = Map<Text, Int>()
  for number, module in modules {
    invariant is_numbering(numbers, modules[..number]) and has_distinct_names(modules[..number])

    if numbers.has(module.name) { fail InvalidGraph.listed_twice(module.name) }
    numbers[module.name] = number
  }

  numbers
}

// The set keeps them in the order in which they're first named.
fn find_entries(names: [Text], numbers: Map<Text, Int>) -> Set<Int> {
  if names.first_where(name => not numbers.has(name)) is some(missing) {
    fail InvalidGraph.entry_not_loaded(missing)
  }

  Set.of(loaded_among(names, numbers))
}

// A name may be of a file that isn't loaded, as with a lazy import that hasn't happened yet.
pub fn loaded_among(names: [Text], numbers: Map<Text, Int>) -> List<Int> {
  claim every name in names {
    if numbers.get(name) is some(number) { result.has(number) }
  }

  claim every number in result {
    any name in names { numbers.get(name) == number }
  }

  var loaded = List<Int>()
  for name in names {
    if numbers.get(name) is some(number) { loaded.push(number) }
  }

  loaded
}

// Leaves out those that the module has as ordinary imports too.
fn lazily_loaded(module: Module, numbers: Map<Text, Int>) -> List<Int> {
  if module.lazy_imports.is_empty() { return [] }
  ordinary = Set.of(loaded_among(module.imports, numbers))
  loaded_among(module.lazy_imports, numbers).filter(number => not ordinary.has(number))
}

fn find_importers(all_imports: [List<Int>]) -> List<List<Int>> {
  claim result.size == all_imports.size
  claim every imported, list in result {
    every other: Int {
      list.has(other) == (0 <= other < all_imports.size and all_imports[other].has(imported))
    }
  }

  var importers = List.filled(all_imports.size, List<Int>())
  for importer, targets in all_imports {
    for at, target in targets {
      invariant every imported, list in importers {
        every other: Int {
          list.has(other)
            == (0 <= other < importer and all_imports[other].has(imported)
              or other == importer and targets[..at].has(imported))
        }
      }

      importers[target].push(importer)
    }
  }

  importers
}

fn find_accepted_imports(
  modules: [Module],
  numbers: Map<Text, Int>,
  all_imports: [List<Int>],
) -> Set<(Int, Int)> {
  proved require is_numbering(numbers, modules) and are_imports(all_imports, modules, :any_import)
  claim are_accepted_imports(result, modules)

  var accepted_imports = Set<(Int, Int)>()
  for importer, module in modules {
    invariant every from: Int {
      every to: Int {
        accepted_imports.has((from, to)) == (from < importer and does_accept(modules, from, to))
      }
    }

    if module.accepted_imports.is_empty() { continue }
    named = Set.of(loaded_among(module.accepted_imports, numbers))
    for at, imported in all_imports[importer] {
      invariant every from: Int {
        every to: Int {
          accepted_imports.has((from, to))
            == (does_accept(modules, from, to)
              and (from < importer or from == importer and all_imports[importer][..at].has(to)))
        }
      }

      if named.has(imported) { accepted_imports.add((importer, imported)) }
    }
  }

  accepted_imports
}

fn find_under_accepted(
  modules: [Module],
  all_imports: [List<Int>],
  accepted_imports: Set<(Int, Int)>,
) -> Set<Int> {
  proved require are_imports(all_imports, modules, :any_import)
    and are_accepted_imports(accepted_imports, modules)
  claim covers_accepted(result, modules) and descends_from_accepted(result.keys(), modules)

  var self_accepting = List<Int>()
  for number, module in modules {
    invariant every done in 0..number {
      if modules[done].accepts { self_accepting.has(done) }
    }

    invariant every done in self_accepting { 0 <= done < number and modules[done].accepts }

    if module.accepts { self_accepting.push(number) }
  }

  starts = self_accepting + accepted_imports.keys().map(((_, imported)) => imported)
  prove every pair in accepted_imports.keys() { does_accept(modules, pair.0, pair.1) }
  prove every number in starts { is_accepted(modules, number) }
  graph.reachable(starts, number => all_imports[number])
}

// A browser follows a module's ordinary imports from top to bottom, and then runs it. It starts
// from each entry point in turn. What it loads next isn't known, so that's taken to be the lazily
// imported modules as they're listed, and then the rest.
fn find_load_positions(
  entries: [Int],
  ordinary_imports: [List<Int>],
  lazy_imports: [List<Int>],
) -> List<Int> {
  lazily_imported = lazy_imports.flat_map(targets => targets).sorted()
  starts = entries + lazily_imported + List.filled_by(ordinary_imports.size, number => number)
  var positions = List.filled(ordinary_imports.size, 0)

  // allow(slow-guard): the starts are checked once, and the search visits them all anyway.
  for position, number in Graph.of_lists(ordinary_imports).postorder(starts) {
    positions[number] = position
  }

  positions
}
