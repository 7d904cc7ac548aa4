// Decides what a batch of changed files means for one preview.
import ./imports { ImportGraph, loaded_among }
import ./order { rerun_order }

// A patch lists the modules to rerun, in order. A reload has the path that forced it, which leads
// from a changed file up through its importers.
pub type Plan = unaffected | patch(List<Text>) | reload(List<Text>)

pub fn decide(page: ImportGraph, changed: [Text]) -> Plan {
  steps = climb(page, loaded_among(changed, page.numbers))
  if steps.is_empty() { return :unaffected }
  if dead_end(page, steps) is some(at) { return :reload(names_of(page, path_to(steps, at))) }
  :patch(names_of(page, rerun_order(page, steps.map(step => step.module))))
}

// A module that the climb reached, and the position of the step that led to it. A changed module
// has no such step.
data Step { module: Int, from: Int? }

// Finds the changed modules and their importers, nearest first, and goes no higher than a module
// that accepts.
fn climb(page: ImportGraph, changed: [Int]) -> List<Step> {
  var steps = List<Step>(), seen = Set<Int>()
  for module in changed {
    if seen.add(module) { steps.push(Step { module, from: none }) }
  }

  var at = 0
  while at < steps.size {
    module = steps[at].module
    if not page.modules[module].accepts {
      for importer in page.importers[module] {
        if seen.add(importer) { steps.push(Step { module: importer, from: at }) }
      }
    }

    at += 1
  }

  steps
}

// Finds a step whose change nothing can accept. The entry point comes first, since the path to it
// tells the developer most.
fn dead_end(page: ImportGraph, steps: [Step]) -> Int? {
  steps.find_where(step => step.module == page.entry and not page.modules[step.module].accepts)
    else steps.find_where(step => not page.under_acceptors.has(step.module))
}

fn path_to(steps: [Step], end: Int) -> List<Int> {
  var path: List<Int> = [steps[end].module], at = end
  while steps[at].from is some(from) {
    path.push(steps[from].module)
    at = from
  }

  path.reversed()
}

fn names_of(page: ImportGraph, modules: [Int]) -> List<Text> {
  modules.map(module => page.modules[module].name)
}
