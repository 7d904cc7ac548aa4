// Decides what a batch of changed files means for one preview.
part plan_proof

import ./handover { Handover, handovers_after }
import ./imports { ImportGraph, does_accept, does_import, is_accepted, loaded_among }
import ./order { rerun_order }
import ./rules

// A patch lists the modules to rerun, and then the handovers, each in order. A reload has the path
// that forced it, which leads from a changed file up through its importers.
pub type Plan = unaffected | patch(List<Text>, List<Handover>) | reload(List<Text>)

pub fn decide(page: ImportGraph, changed: [Text]) -> Plan {
  // There's always a decision, whatever circles the imports form.
  claim never panics
  claim terminates

  // A preview hears nothing if it never loaded a changed file, and only then.
  claim (result is :unaffected) == not any name in changed { rules.is_loaded(page, name) }

  // If a path with no accepting module and no accepted import reaches an entry point, it reloads.
  claim every path: List<Text> {
    if rules.is_unaccepted_path(page, changed, path) and rules.is_entry(page, path[path.size - 1]) {
      result is :reload(_)
    }
  }

  // So it does if a path reaches a module that has nothing to accept it anywhere above.
  claim every path: List<Text> {
    if rules.is_unaccepted_path(page, changed, path)
        and rules.is_stranded(page, path[path.size - 1]) {
      result is :reload(_)
    }
  }

  // A patch reruns every importer that can't take a new version, and each module once.
  claim if result is :patch(rerun, _) { rules.is_enough(page, changed, rerun) }
  claim if result is :patch(rerun, _) { rules.has_no_repeats(rerun) }

  // It goes no further than the nearest that accept: any list that's enough has all of it.
  claim if result is :patch(rerun, _) {
    every other: List<Text> {
      if rules.is_enough(page, changed, other) {
        every name in rerun { other.has(name) }
      }
    }
  }

  // So a module that a change reaches only by its accepted imports keeps running.
  claim if result is :patch(rerun, _) { rules.has_reason_to_rerun(page, changed, rerun) }

  // It's handed the new versions, so a patch leaves no old code running.
  claim if result is :patch(rerun, handovers) { rules.leaves_no_old_code(page, rerun, handovers) }
  claim if result is :patch(rerun, handovers) {
    rules.hands_over_what_is_due(page, rerun, handovers)
      and rules.has_receivers_as_loaded(page, handovers)
  }

  // A module reruns after what it leads to, lazily or not, unless they form a circle.
  claim if result is :patch(rerun, _) { rules.has_dependencies_first(page, rerun, :any_import) }

  // A circle is broken first at its lazy imports, so only one of ordinary imports can have a module
  // pick up the old version of something that it imports as it runs.
  claim if result is :patch(rerun, _) {
    rules.has_dependencies_first(page, rerun, :ordinary_import)
  }

  claim if result is :patch(rerun, _) {
    rules.has_imports_first(page, rerun) and rules.has_circles_as_loaded(page, rerun)
  }

  // It has only loaded modules, and no dead end.
  claim if result is :patch(rerun, _) {
    every name in rerun {
      rules.is_loaded(page, name) and not rules.is_dead_end(page, name)
    }
  }

  // A preview never loses its state without a reason.
  claim if result is :reload(path) {
    rules.is_unaccepted_path(page, changed, path) and rules.is_dead_end(page, path[path.size - 1])
  }

  // If the change reaches any entry point unaccepted, that reason is a shortest path to one.
  claim if result is :reload(path) { rules.is_shortest_to_entry(page, changed, path) }

  loaded = loaded_among(changed, page.numbers)
  steps = climb(page, loaded)
  if steps.is_empty() { return :unaffected }
  prove steps[0].from is none and loaded.has(steps[0].module)
  if dead_end(page, steps) is some(at) {
    modules = path_to(steps, at)
    path = names_of(page, modules)
    prove every next in 1..modules.size { climbs(page, modules[next - 1], modules[next]) }
    prove rules.is_unaccepted_path(page, changed, path)
    proof climb_is_shortest(page, changed, loaded, steps, at, path)
    return :reload(path)
  }

  rerun = rerun_order(page, steps.map(step => step.module))
  proof climb_is_enough(page, changed, steps, rerun)
  prove every other: List<Text> {
    if rules.is_enough(page, changed, other) {
      every name in rerun { other.has(name) }
    }
  } by {
    climb_is_needed(page, changed, loaded, steps, other, steps.size)
  }

  proof paths_end_well(page, changed, rerun)
  proof climb_has_reasons(page, changed, loaded, steps, rerun)
  handovers = handovers_after(page, rerun)
  proof handovers_are_enough(page, changed, rerun, handovers)
  :patch(rerun, handovers)
}

// A module that the climb reached, and the position of the step that led to it. A changed module
// has no such step.
data Step { module: Int, from: Int? }

// Finds the changed modules and their importers, nearest first. It goes no higher than a module
// that accepts, and through no accepted import.
fn climb(page: ImportGraph, changed: [Int]) -> List<Step> {
  proved require every module in changed { 0 <= module < page.modules.size }
  claim is_justified(page, changed, result) and rules.has_no_repeats(modules_in(result))
  claim every module in changed { modules_in(result).has(module) }
  claim has_importers(page, modules_in(result), result.size)
  claim is_nearest_first(page, changed, result)

  var steps = List<Step>(), seen = Set<Int>()
  for done, module in changed {
    invariant is_justified(page, changed, steps) and rules.has_no_repeats(modules_in(steps))
    invariant every other: Int { seen.has(other) == modules_in(steps).has(other) }
    invariant every other in changed[..done] { seen.has(other) }
    invariant every step in steps { step.from is none }

    if seen.add(module) { steps.push(Step { module, from: none }) }
  }

  var at = 0
  while at < steps.size {
    decreases page.modules.size - at
    invariant is_justified(page, changed, steps) and rules.has_no_repeats(modules_in(steps))
    invariant every other: Int { seen.has(other) == modules_in(steps).has(other) }
    invariant every other in changed { seen.has(other) }
    invariant 0 <= at and has_importers(page, modules_in(steps), at)
    invariant is_nearest_first(page, changed, steps) and every step in steps { origin(step) <= at }

    proof pigeonhole_in_range(modules_in(steps), module => module, 0, page.modules.size)
    module = steps[at].module
    if not page.modules[module].accepts {
      for done, importer in page.importers[module] {
        invariant is_justified(page, changed, steps) and rules.has_no_repeats(modules_in(steps))
        invariant every other: Int { seen.has(other) == modules_in(steps).has(other) }
        invariant every other in changed { seen.has(other) }
        invariant at < steps.size and steps[at].module == module
        invariant has_importers(page, modules_in(steps), at)
        invariant is_nearest_first(page, changed, steps)
          and every step in steps { origin(step) <= at }
        invariant every other in page.importers[module][..done] {
          seen.has(other) or page.accepted_imports.has((other, module))
        }

        if page.accepted_imports.has((importer, module)) { continue }
        if seen.add(importer) { steps.push(Step { module: importer, from: at }) }
      }
    }

    at += 1
  }

  steps
}

// Finds a step whose change nothing can accept. The nearest entry point comes first, since the path
// to it tells the developer most.
fn dead_end(page: ImportGraph, steps: [Step]) -> Int? {
  proved require every step in steps { 0 <= step.module < page.modules.size }
  claim match result {
    some(at) =>
      0 <= at < steps.size and rules.is_dead_end(page, page.modules[steps[at].module].name)
    none => every step in steps { not rules.is_dead_end(page, page.modules[step.module].name) }
  }

  claim every other, step in steps {
    if page.entries.has(step.module) and not page.modules[step.module].accepts {
      result is some(at) and at <= other and page.entries.has(steps[at].module)
    }
  }

  prove every step in steps {
    rules.is_stranded(page, page.modules[step.module].name)
      == not page.under_accepted.has(step.module)
  } by {
    stranded_is_known(page, step.module)
  }

  steps.find_where(step => page.entries.has(step.module) and not page.modules[step.module].accepts)
    else steps.find_where(step => not page.under_accepted.has(step.module))
}

fn path_to(steps: [Step], end: Int) -> List<Int> {
  proved require 0 <= end < steps.size
  proved require every at, step in steps {
    if step.from is some(from) { 0 <= from < at }
  }

  claim result.size == depth(steps, end) + 1
  claim result.size > 0 and result[result.size - 1] == steps[end].module
  claim any step in steps { step.module == result[0] and step.from is none }
  claim every next in 1..result.size { is_step(steps, result[next - 1], result[next]) }

  var path: List<Int> = [steps[end].module], at = end
  while steps[at].from is some(from) {
    decreases at
    invariant path.size + depth(steps, at) == depth(steps, end) + 1
    invariant path[0] == steps[end].module and path[path.size - 1] == steps[at].module
    invariant every next in 1..path.size { is_step(steps, path[next], path[next - 1]) }

    path.push(steps[from].module)
    at = from
  }

  path.reversed()
}

fn names_of(page: ImportGraph, modules: [Int]) -> List<Text> {
  proved require every module in modules { 0 <= module < page.modules.size }

  modules.map(module => page.modules[module].name)
}
