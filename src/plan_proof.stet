// What the climb keeps true, and why the rules for a plan follow from that.
part of plan

// A change to the one module goes on up to the other.
spec fn climbs(page: ImportGraph, imported: Int, importer: Int) -> Bool {
  does_import(page.modules, importer, imported, :any_import)
    and not does_accept(page.modules, importer, imported)
    and not page.modules[imported].accepts
}

// Each step is a changed module, or one that a change climbs to from an earlier step.
spec fn is_justified(page: ImportGraph, changed: [Int], steps: [Step]) -> Bool {
  every at, step in steps {
    0 <= step.module < page.modules.size and match step.from {
      none => changed.has(step.module)
      some(from) => 0 <= from < at and climbs(page, steps[from].module, step.module)
    }
  }
}

spec fn modules_in(steps: [Step]) -> [Int] { steps.map(step => step.module) }

// Each of the first `count` modules accepts, or has in the list all importers that don't accept it.
spec fn has_importers(page: ImportGraph, modules: [Int], count: Int) -> Bool {
  every at, module in modules {
    if at < count and 0 <= module < page.modules.size and not page.modules[module].accepts {
      every importer in page.importers[module] {
        modules.has(importer) or page.accepted_imports.has((importer, module))
      }
    }
  }
}

spec fn origin(step: Step) -> Int { step.from else -1 }

// The steps are in the order of their origins, and each has the earliest origin that it could.
spec fn is_nearest_first(page: ImportGraph, changed: [Int], steps: [Step]) -> Bool {
  every at, step in steps {
    (if changed.has(step.module) { step.from is none }) and every earlier in 0..at {
      origin(steps[earlier]) <= origin(step)
        and if climbs(page, steps[earlier].module, step.module) { origin(step) <= earlier }
    }
  }
}

// How many steps come before this one, on its way up from a changed module.
spec fn depth(steps: [Step], at: Int) -> Int {
  claim result >= 0
  decreases max(at, 0)

  if 0 <= at < steps.size and 0 <= origin(steps[at]) < at {
    depth(steps, origin(steps[at])) + 1
  } else {
    0
  }
}

spec fn is_step(steps: [Step], below: Int, above: Int) -> Bool {
  any step in steps {
    step.module == above and step.from is some(from) and steps.get(from)?.module == below
  }
}

proof fn climb_is_enough(page: ImportGraph, changed: [Text], steps: [Step], rerun: [Text]) {
  require rules.has_names_of(page, rerun, modules_in(steps))
  require has_importers(page, modules_in(steps), steps.size)
  require every name in changed {
    if page.numbers.get(name) is some(number) { modules_in(steps).has(number) }
  }

  claim rules.is_enough(page, changed, rerun)
}

proof fn climb_is_needed(
  page: ImportGraph,
  changed: [Text],
  loaded: [Int],
  steps: [Step],
  other: [Text],
  count: Int,
) {
  require 0 <= count <= steps.size, is_justified(page, loaded, steps)
  require every number in loaded {
    any name in changed { page.numbers.get(name) == number }
  }

  require rules.is_enough(page, changed, other)
  claim every at in 0..count { other.has(page.modules[steps[at].module].name) }

  if count > 0 {
    climb_is_needed(page, changed, loaded, steps, other, count - 1)
  }
}

proof fn climb_has_reasons(
  page: ImportGraph,
  changed: [Text],
  loaded: [Int],
  steps: [Step],
  rerun: [Text],
) {
  require is_justified(page, loaded, steps), rules.has_no_repeats(modules_in(steps))
  require rules.has_names_of(page, rerun, modules_in(steps))
  require every number in loaded {
    any name in changed { page.numbers.get(name) == number }
  }

  claim rules.has_reason_to_rerun(page, changed, rerun)
}

proof fn handovers_are_enough(
  page: ImportGraph,
  changed: [Text],
  rerun: [Text],
  handovers: [Handover],
) {
  require rules.is_enough(page, changed, rerun),
    rules.hands_over_what_is_due(page, rerun, handovers)
  claim rules.leaves_no_old_code(page, rerun, handovers)
}

proof fn enough_has_path(page: ImportGraph, changed: [Text], rerun: [Text], path: [Text], at: Int) {
  require rules.is_enough(page, changed, rerun), rules.is_unaccepted_path(page, changed, path)
  require 0 <= at < path.size
  claim rerun.has(path[at])

  if at > 0 { enough_has_path(page, changed, rerun, path, at - 1) }
}

proof fn paths_end_well(page: ImportGraph, changed: [Text], rerun: [Text]) {
  require rules.is_enough(page, changed, rerun)
  require every name in rerun { not rules.is_dead_end(page, name) }
  claim every path: List<Text> {
    if rules.is_unaccepted_path(page, changed, path) {
      not rules.is_entry(page, path[path.size - 1])
        and not rules.is_stranded(page, path[path.size - 1])
    }
  } by {
    enough_has_path(page, changed, rerun, path, path.size - 1)
  }
}

// The modules that aren't in `under_accepted` are exactly the stranded ones.
proof fn stranded_is_known(page: ImportGraph, module: Int) {
  require 0 <= module < page.modules.size
  claim rules.is_stranded(page, page.modules[module].name) == not page.under_accepted.has(module)

  name = page.modules[module].name
  if page.under_accepted.keys().find(module) is some(at) {
    has_accepted_above(page, at)
  } else {
    prove every chain: rules.Chain {
      if chain.names.size > 0
          and rules.is_chain(page, chain.names, chain.names[0], name, :any_import) {
        not rules.is_accepted(page, chain.names[0])
      }
    } by {
      if rules.is_accepted(page, chain.names[0]) {
        chain_is_covered(page, chain.names, chain.names.size - 1)
      }
    }
  }
}

proof fn chain_is_covered(page: ImportGraph, names: [Text], end: Int) {
  require 0 <= end < names.size,
    rules.is_accepted(page, names[0]),
    rules.is_loaded(page, names[end])
  require every at in 1..names.size {
    rules.is_importer(page, names[at - 1], names[at], :any_import)
  }

  claim page.numbers.get(names[end]) is some(number) and page.under_accepted.has(number)

  if end > 0 { chain_is_covered(page, names, end - 1) }
}

proof fn has_accepted_above(page: ImportGraph, at: Int) {
  require 0 <= at < page.under_accepted.size
  claim not rules.is_stranded(page, page.modules[page.under_accepted.keys()[at]].name)
  decreases at

  list = page.under_accepted.keys()
  name = page.modules[list[at]].name
  if is_accepted(page.modules, list[at]) {
    chain_rescues(page, rules.Chain { names: [name] }, name)
  } else {
    prove every earlier in 0..at {
      if does_import(page.modules, list[earlier], list[at], :any_import) {
        not rules.is_stranded(page, name)
      }
    } by {
      has_accepted_above(page, earlier)
      import_is_not_stranded(page, page.modules[list[earlier]].name, name)
    }
  }
}

proof fn import_is_not_stranded(page: ImportGraph, importer: Text, imported: Text) {
  require not rules.is_stranded(page, importer),
    rules.is_importer(page, importer, imported, :any_import)
  claim not rules.is_stranded(page, imported)

  prove every chain: rules.Chain {
    if chain.names.size > 0
        and rules.is_chain(page, chain.names, chain.names[0], importer, :any_import)
        and rules.is_accepted(page, chain.names[0]) {
      not rules.is_stranded(page, imported)
    }
  } by {
    chain_rescues(page, rules.Chain { names: chain.names + [imported] }, imported)
  }
}

proof fn chain_rescues(page: ImportGraph, chain: rules.Chain, name: Str) {
  require chain.names.size > 0, rules.is_accepted(page, chain.names[0])
  require rules.is_chain(page, chain.names, chain.names[0], name, :any_import)
  claim not rules.is_stranded(page, name)
}

// What `climb` has shown of its steps, in terms of the names that changed.
spec fn is_whole_climb(page: ImportGraph, changed: [Text], loaded: [Int], steps: [Step]) -> Bool {
  is_justified(page, loaded, steps)
    and is_nearest_first(page, loaded, steps)
    and has_importers(page, modules_in(steps), steps.size)
    and every name in changed {
      if page.numbers.get(name) is some(number) {
        loaded.has(number) and modules_in(steps).has(number)
      }
    }
}

proof fn climb_is_shortest(
  page: ImportGraph,
  changed: [Text],
  loaded: [Int],
  steps: [Step],
  end: Int,
  path: [Text],
) {
  require is_whole_climb(page, changed, loaded, steps), 0 <= end < steps.size
  require path.size == depth(steps, end) + 1,
    path[path.size - 1] == page.modules[steps[end].module].name
  require every at, step in steps {
    if page.entries.has(step.module) and not page.modules[step.module].accepts {
      end <= at and page.entries.has(steps[end].module)
    }
  }

  claim rules.is_shortest_to_entry(page, changed, path)

  prove every other: List<Text> {
    if rules.is_unaccepted_path(page, changed, other)
        and rules.is_entry(page, other[other.size - 1]) {
      path.size <= other.size and rules.is_entry(page, path[path.size - 1])
    }
  } by {
    climb_keeps_up(page, changed, loaded, steps, other, other.size - 1)

    // The other path may end at another entry point, but the climb reached that one no sooner.
    if steps.find_where(step => page.numbers.get(other[other.size - 1]) == step.module)
        is some(at) {
      depth_rises(page, loaded, steps, end, at)
    }
  }
}

// The climb reaches each module of an unaccepted path, in no more steps than that path takes.
proof fn climb_keeps_up(
  page: ImportGraph,
  changed: [Text],
  loaded: [Int],
  steps: [Step],
  path: [Text],
  end: Int,
) {
  require is_whole_climb(page, changed, loaded, steps)
  require rules.is_unaccepted_path(page, changed, path), 0 <= end < path.size
  claim any step in steps { page.numbers.get(path[end]) == step.module }
  claim every at, step in steps {
    if page.numbers.get(path[end]) == step.module { depth(steps, at) <= end }
  }

  if end > 0 {
    climb_keeps_up(page, changed, loaded, steps, path, end - 1)
    if steps.find_where(step => page.numbers.get(path[end - 1]) == step.module) is some(below) {
      prove page.numbers.get(path[end]) is some(number)
        and climbs(page, steps[below].module, number)
      prove page.numbers.get(path[end]) is some(number) and modules_in(steps).has(number)
      prove every at, step in steps {
        if page.numbers.get(path[end]) == step.module { depth(steps, at) <= end }
      } by {
        if step.from is some(from) { depth_rises(page, loaded, steps, from, below) }
      }
    }
  }
}

proof fn depth_rises(page: ImportGraph, loaded: [Int], steps: [Step], earlier: Int, later: Int) {
  require is_justified(page, loaded, steps), is_nearest_first(page, loaded, steps)
  require 0 <= earlier <= later < steps.size
  claim depth(steps, earlier) <= depth(steps, later)
  decreases later

  if steps[earlier].from is some(from) {
    depth_rises(page, loaded, steps, from, origin(steps[later]))
  }
}
