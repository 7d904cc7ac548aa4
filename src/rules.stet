// The terms in which the rules for a plan are stated. They go by names, as a preview does.
import ./handover { Handover }
import ./imports { ImportGraph, Via }

pub spec fn is_loaded(page: ImportGraph, name: Str) -> Bool { page.numbers.has(name) }

pub spec fn is_entry(page: ImportGraph, name: Str) -> Bool {
  page.numbers.get(name) is some(number) and page.entries.has(number)
}

pub spec fn accepts(page: ImportGraph, name: Str) -> Bool {
  page.numbers.get(name) is some(number) and page.modules[number].accepts
}

pub spec fn hash_of(page: ImportGraph, name: Str) -> Text? {
  if page.numbers.get(name) is some(number) { page.modules[number].hash } else { none }
}

pub spec fn is_importer(page: ImportGraph, importer: Str, imported: Str, via: Via) -> Bool {
  page.numbers.get(importer) is some(number) and page.modules[number].has_import(imported, via)
}

pub spec fn accepts_import(page: ImportGraph, importer: Str, imported: Str) -> Bool {
  page.numbers.get(importer) is some(number) and page.modules[number].accepts_import(imported)
}

// The module accepts its own replacement, or one of its importers accepts it.
pub spec fn is_accepted(page: ImportGraph, name: Str) -> Bool {
  accepts(page, name) or any module in page.modules { module.accepts_import(name) }
}

// The path leads from a changed module up through its importers. It has no accepting module, and no
// accepted import.
pub spec fn is_unaccepted_path(page: ImportGraph, changed: [Text], path: [Text]) -> Bool {
  path.size > 0
    and changed.has(path[0])
    and (every name in path { is_loaded(page, name) and not accepts(page, name) })
    and every at in 1..path.size {
      is_importer(page, path[at], path[at - 1], :any_import)
        and not accepts_import(page, path[at], path[at - 1])
    }
}

// If an unaccepted path reaches an entry point, this one does too, and none is shorter.
pub spec fn is_shortest_to_entry(page: ImportGraph, changed: [Text], path: [Text]) -> Bool {
  every other: List<Text> {
    if is_unaccepted_path(page, changed, other) and is_entry(page, other[other.size - 1]) {
      0 < path.size <= other.size and is_entry(page, path[path.size - 1])
    }
  }
}

// After rerunning these modules, only an importer that can take a new version holds on to old code.
pub spec fn is_enough(page: ImportGraph, changed: [Text], rerun: [Text]) -> Bool {
  (every name in changed {
    if is_loaded(page, name) { rerun.has(name) }
  })
    and every name in rerun {
      accepts(page, name) or every module in page.modules {
        if module.has_import(name, :any_import) {
          rerun.has(module.name) or module.accepts_import(name)
        }
      }
    }
}

// Each module's own file changed, or a change came up to it by an import that it doesn't accept.
pub spec fn has_reason_to_rerun(page: ImportGraph, changed: [Text], rerun: [Text]) -> Bool {
  every name in rerun {
    changed.has(name) or any below in rerun {
      below != name
        and not accepts(page, below)
        and is_importer(page, name, below, :any_import)
        and not accepts_import(page, name, below)
    }
  }
}

// Unless a rerun module accepts, each of its importers is rerun or is handed it, and never both.
pub spec fn leaves_no_old_code(page: ImportGraph, rerun: [Text], handovers: [Handover]) -> Bool {
  every name in rerun {
    accepts(page, name) or every module in page.modules {
      if module.has_import(name, :any_import) {
        rerun.has(module.name)
          != any handover in handovers { handover.to == module.name and handover.modules.has(name) }
      }
    }
  }
}

// What's due to a module that keeps running: its accepted imports, in the order in which they're
// rerun, apart from those that accept their own replacement.
pub spec fn due_to(page: ImportGraph, receiver: Str, rerun: [Text]) -> [Text] {
  rerun.filter(name => accepts_import(page, receiver, name) and not accepts(page, name))
}

// Each module that isn't rerun is handed what's due to it, if anything is. There's no other
// handover.
pub spec fn hands_over_what_is_due(
  page: ImportGraph,
  rerun: [Text],
  handovers: [Handover],
) -> Bool {
  (every handover in handovers {
    not rerun.has(handover.to)
      and handover.modules.size > 0
      and handover.modules == due_to(page, handover.to, rerun)
  })
    and every module in page.modules {
      if not rerun.has(module.name) and due_to(page, module.name, rerun).size > 0 {
        any handover in handovers { handover.to == module.name }
      }
    }
}

// No module gets two handovers, and they come in the order in which their receivers loaded.
pub spec fn has_receivers_as_loaded(page: ImportGraph, handovers: [Handover]) -> Bool {
  every at, later in handovers {
    every earlier in handovers[..at] {
      later.to != earlier.to and not loaded_before(page, later.to, earlier.to)
    }
  }
}

// In a chain, each module imports the next.
pub spec data Chain { names: List<Text> }

pub spec fn is_chain(page: ImportGraph, names: [Text], from: Str, to: Str, via: Via) -> Bool {
  names.size > 0
    and names[0] == from
    and names[names.size - 1] == to
    and every at in 1..names.size { is_importer(page, names[at - 1], names[at], via) }
}

// No module accepts or is accepted, here or anywhere above.
pub spec fn is_stranded(page: ImportGraph, name: Str) -> Bool {
  opaque
  every chain: Chain {
    if chain.names.size > 0 and is_chain(page, chain.names, chain.names[0], name, :any_import) {
      not is_accepted(page, chain.names[0])
    }
  }
}

// A change that gets this far has nothing to accept it.
pub spec fn is_dead_end(page: ImportGraph, name: Str) -> Bool {
  not accepts(page, name) and (is_entry(page, name) or is_stranded(page, name))
}

// A chain leads from one module to the other, and has only these modules.
pub spec fn leads_to(page: ImportGraph, among: [Text], from: Str, to: Str, via: Via) -> Bool {
  opaque
  any chain: Chain {
    is_chain(page, chain.names, from, to, via) and every name in chain.names { among.has(name) }
  }
}

pub spec fn not_accepting(page: ImportGraph, names: [Text]) -> [Text] {
  names.filter(name => not accepts(page, name))
}

// A module reruns after each one that it leads to within the patch, unless that leads back to it.
pub spec fn has_dependencies_first(page: ImportGraph, rerun: [Text], via: Via) -> Bool {
  every at, later in rerun {
    every before in 0..at {
      if leads_to(page, rerun, rerun[before], later, via) {
        leads_to(page, rerun, later, rerun[before], via)
      }
    }
  }
}

// A module reruns before an ordinary import only if they're on a circle of ordinary imports within
// the patch. Even then, the import has to be one that accepts, unless nothing on that circle does.
pub spec fn has_imports_first(page: ImportGraph, rerun: [Text]) -> Bool {
  every at, later in rerun {
    every before in 0..at {
      if is_importer(page, rerun[before], later, :ordinary_import) {
        leads_to(page, rerun, later, rerun[before], :ordinary_import)
          and (accepts(page, later)
            or leads_to(page, not_accepting(page, rerun), later, rerun[before], :ordinary_import))
      }
    }
  }
}

// A circle of ordinary imports where nothing accepts reruns in the order in which it loaded.
pub spec fn has_circles_as_loaded(page: ImportGraph, rerun: [Text]) -> Bool {
  every at, later in rerun {
    every before in 0..at {
      if leads_to(page, not_accepting(page, rerun), rerun[before], later, :ordinary_import)
          and leads_to(page, not_accepting(page, rerun), later, rerun[before], :ordinary_import) {
        not loaded_before(page, later, rerun[before])
      }
    }
  }
}

pub spec fn loaded_before(page: ImportGraph, first: Str, second: Str) -> Bool {
  page.numbers.get(first) is some(one)
    and page.numbers.get(second) is some(other)
    and page.load_positions[one] < page.load_positions[other]
}

pub spec fn has_no_repeats<T: Exact + Equal>(items: [T]) -> Bool {
  every at, item in items {
    every earlier in 0..at { items[earlier] != item }
  }
}

// The list has the names of these modules, and no others.
pub spec fn has_names_of(page: ImportGraph, names: [Text], modules: [Int]) -> Bool {
  (every module in modules {
    0 <= module < page.modules.size and names.has(page.modules[module].name)
  })
    and every name in names {
      page.numbers.get(name) is some(number) and modules.has(number)
    }
}
