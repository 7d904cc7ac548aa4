// Decides what a batch of changed files means for one preview.
import ./imports { ImportGraph }
import ./order { rerun_order }

// A patch lists the modules to rerun, in order. A reload has the path that forced it, which
// leads from a changed file up through its importers.
pub type Plan = unaffected | patch(List<Text>) | reload(List<Text>)

pub fn decide(page: ImportGraph, changed: [Text]) -> Plan {
  steps = climb(page, changed)
  if steps.is_empty() { return :unaffected }
  if dead_end(page, steps) is some(at) { return :reload(path_to(steps, at)) }
  :patch(rerun_order(page, steps.map(step => step.name)))
}

// A module that the climb reached, and the position of the step that led to it. A changed module
// has no such step.
data Step { name: Text, from: Int? }

// Finds the changed modules and their importers, nearest first, and goes no higher than a module
// that accepts.
fn climb(page: ImportGraph, changed: [Text]) -> List<Step> {
  var steps = List<Step>(), seen = Set<Text>()
  for name in changed {
    if page.modules.has(name) and seen.add(name) { steps.push(Step { name, from: none }) }
  }

  var at = 0
  while at < steps.size {
    name = copy steps[at].name
    if not page.accepts(name) {
      for importer in page.importers_of(name) {
        if seen.add(importer) { steps.push(Step { name: importer, from: at }) }
      }
    }

    at += 1
  }

  steps
}

// Finds a step whose change nothing can accept. The entry point comes first, since the path to it
// tells the developer most.
fn dead_end(page: ImportGraph, steps: [Step]) -> Int? {
  steps.find_where(step => step.name == page.entry and not page.accepts(step.name))
    else steps.find_where(step => not page.has_acceptor(step.name))
}

fn path_to(steps: [Step], end: Int) -> List<Text> {
  var path: List<Text> = [steps[end].name], at = end
  while steps[at].from is some(from) {
    path.push(steps[from].name)
    at = from
  }

  path.reversed()
}
