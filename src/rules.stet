// The terms in which the rules for a plan are stated. They go by names, as a preview does.
import ./imports { ImportGraph }

pub spec fn is_loaded(page: ImportGraph, name: Str) -> Bool { page.numbers.has(name) }

pub spec fn is_entry(page: ImportGraph, name: Str) -> Bool { page.numbers.get(name) == page.entry }

pub spec fn accepts(page: ImportGraph, name: Str) -> Bool {
  page.numbers.get(name) is some(number) and page.modules[number].accepts
}

pub spec fn is_importer(page: ImportGraph, importer: Str, imported: Str) -> Bool {
  page.numbers.get(importer) is some(number) and page.modules[number].imports.has(imported)
}

// The path leads from a changed module up through its importers, and nothing on it accepts.
pub spec fn is_unaccepted_path(page: ImportGraph, changed: [Text], path: [Text]) -> Bool {
  path.size > 0
    and changed.has(path[0])
    and (every name in path { is_loaded(page, name) and not accepts(page, name) })
    and every at in 1..path.size { is_importer(page, path[at], path[at - 1]) }
}

// By ImportGraph's claim, no module accepts here or anywhere above. It's only tested that every
// such module counts as stranded.
pub spec fn is_stranded(page: ImportGraph, name: Str) -> Bool {
  page.numbers.get(name) is some(number) and not page.under_acceptors.has(number)
}

// After rerunning these modules, nothing is left that holds on to old code.
pub spec fn is_enough(page: ImportGraph, changed: [Text], rerun: [Text]) -> Bool {
  (every name in changed {
    if is_loaded(page, name) { rerun.has(name) }
  })
    and every name in rerun {
      accepts(page, name) or every module in page.modules {
        if module.imports.has(name) { rerun.has(module.name) }
      }
    }
}

pub spec fn has_no_repeats<T: Exact + Equal>(items: [T]) -> Bool {
  every at, item in items {
    every earlier in 0..at { items[earlier] != item }
  }
}
