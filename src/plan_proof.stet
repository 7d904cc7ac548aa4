// What the climb keeps true, and why the rules for a plan follow from that.
part of plan

// Each step is a changed module, or imports an earlier step's module, which doesn't accept.
spec fn is_justified(page: ImportGraph, changed: [Int], steps: [Step]) -> Bool {
  every at, step in steps {
    0 <= step.module < page.modules.size and match step.from {
      none => changed.has(step.module)
      some(from) => 0 <= from < at
        and does_import(page.modules, step.module, steps[from].module)
        and not page.modules[steps[from].module].accepts
    }
  }
}

spec fn modules_in(steps: [Step]) -> [Int] { steps.map(step => step.module) }

// Each of the first `count` modules accepts, or has all of its importers in the list.
spec fn has_importers(page: ImportGraph, modules: [Int], count: Int) -> Bool {
  every at, module in modules {
    if at < count and 0 <= module < page.modules.size and not page.modules[module].accepts {
      every importer in page.importers[module] { modules.has(importer) }
    }
  }
}

spec fn is_step(steps: [Step], below: Int, above: Int) -> Bool {
  any step in steps {
    step.module == above and step.from is some(from) and steps.get(from)?.module == below
  }
}

proof fn climb_is_enough(page: ImportGraph, changed: [Text], steps: [Step], rerun: [Text]) {
  require rules.has_names_of(page, rerun, modules_in(steps))
  require has_importers(page, modules_in(steps), steps.size)
  require every name in changed {
    if page.numbers.get(name) is some(number) { modules_in(steps).has(number) }
  }

  claim rules.is_enough(page, changed, rerun)
}

proof fn climb_is_needed(
  page: ImportGraph,
  changed: [Text],
  loaded: [Int],
  steps: [Step],
  other: [Text],
  count: Int,
) {
  require 0 <= count <= steps.size, is_justified(page, loaded, steps)
  require every number in loaded {
    any name in changed { page.numbers.get(name) == number }
  }

  require rules.is_enough(page, changed, other)
  claim every at in 0..count { other.has(page.modules[steps[at].module].name) }

  if count > 0 {
    climb_is_needed(page, changed, loaded, steps, other, count - 1)
  }
}

proof fn enough_has_path(page: ImportGraph, changed: [Text], rerun: [Text], path: [Text], at: Int) {
  require rules.is_enough(page, changed, rerun), rules.is_unaccepted_path(page, changed, path)
  require 0 <= at < path.size
  claim rerun.has(path[at])

  if at > 0 { enough_has_path(page, changed, rerun, path, at - 1) }
}
