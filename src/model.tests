// Checks plans against a slow model, which tries every import path and calls nothing of the code's.
import random
import ./handover { Handover }
import ./imports { ImportGraph, Module }
import ./plan

const entry = "m0"

data World { modules: List<Module>, changed: List<Text>, entries: List<Text> = [entry] }

fn World.module(self, name: Str) -> read Module? { @modules.first_where(each => each.name == name) }

fn World.accepts(self, name: Str) -> Bool { @module(name)?.accepts == true }

fn has_import(module: Module, name: Str) -> Bool {
  module.imports.has(name) or module.lazy_imports.has(name)
}

fn takes(module: Module, name: Str) -> Bool {
  has_import(module, name) and module.accepted_imports.has(name)
}

// Returns every way to go on up from a path, without repeating a module. If `stops` is set, no path
// goes past an accepting module, or through an accepted import.
fn World.paths_up(self, path: List<Text>, stops: Bool) -> List<List<Text>> {
  top = path[path.size - 1]
  var paths: List<List<Text>> = [path]
  if stops and @accepts(top) { return paths }
  for module in @modules {
    if stops and takes(module, top) { continue }
    if has_import(module, top) and not path.has(module.name) {
      paths.append(@paths_up(path + [module.name], stops))
    }
  }

  paths
}

fn World.above(self, name: Str, stops: Bool) -> List<Text> {
  @paths_up([name], stops).map(path => path[path.size - 1])
}

fn World.is_dead_end(self, name: Str) -> Bool {
  if @accepts(name) { return false }
  @entries.has(name) or not @above(name, stops: false).any(other => {
    @accepts(other) or @modules.any(importer => takes(importer, other))
  })
}

// Loads a module as a browser does: its ordinary imports from top to bottom, and then itself.
fn World.load(self, name: Str, edit begun: Set<Text>, edit ran: List<Text>) {
  module = @module(name) else return
  if not begun.add(name) { return }
  for imported in module.imports { @load(imported, edit begun, edit ran) }
  ran.push(name)
}

fn World.load_order(self) -> List<Text> {
  var begun = Set<Text>(), ran = List<Text>()
  for name in @entries { @load(name, edit begun, edit ran) }
  for module in @modules {
    name = module.name
    if @modules.any(other => other.lazy_imports.has(name) and not other.imports.has(name)) {
      @load(name, edit begun, edit ran)
    }
  }

  for module in @modules { @load(module.name, edit begun, edit ran) }
  ran
}

fn World.without_lazy_imports(self) -> World {
  World { ..self, modules: @modules.map(module => Module { ..module, lazy_imports: [] }) }
}

fn World.check_order(self, rerun: [Text]) {
  // Here an accepted import is an import like any other.
  stale = @modules.filter(module => rerun.has(module.name))
  patched = World {
    ..self,
    modules: stale.map(module => Module { ..module, accepted_imports: [] }),
  }

  ordinary = patched.without_lazy_imports()
  loaded = @load_order()
  for at, name in rerun {
    // The modules that share a circle of ordinary imports with this one, where nothing accepts.
    circle = ordinary.above(name, stops: true)
      .filter(other => ordinary.above(other, stops: true).has(name))
    expect rerun.filter(other => circle.has(other)) == loaded.filter(other => circle.has(other))

    // A module that leads to this one reruns earlier only if this one leads back to it.
    for world in [patched, ordinary] {
      above = world.above(name, stops: false)
      for earlier in rerun[..at] {
        if above.has(earlier) { expect world.above(earlier, stops: false).has(name) }
      }
    }

    for later in rerun[at + 1..] {
      if not (@module(name) else panic("it's loaded")).imports.has(later) { continue }

      // A module reruns before an ordinary import only to break a circle of those, at an accepting
      // module if that circle has one.
      expect ordinary.above(name, stops: false).has(later)
      expect @accepts(later) or ordinary.above(name, stops: true).has(later)
    }
  }
}

fn World.check_handovers(self, rerun: [Text], handovers: [Handover]) {
  replaced = rerun.filter(name => not @accepts(name))
  var expected = List<Handover>()
  for to in @load_order() {
    receiver = @module(to) else panic("it's loaded")
    modules = replaced.filter(name => takes(receiver, name))
    if not rerun.has(to) and not modules.is_empty() { expected.push(Handover { to, modules }) }

    // No old code is left running.
    for name in replaced {
      is_handed = handovers.any(handover => handover.to == to and handover.modules.has(name))
      if has_import(receiver, name) { expect rerun.has(to) != is_handed }
    }
  }

  expect handovers == expected
}

fn World.check(self) {
  loaded = @changed.filter(name => @module(name) is not none)
  paths = loaded.flat_map(name => @paths_up([name], stops: true))
  forcing = paths.filter(path => @is_dead_end(path[path.size - 1]))
  page = ImportGraph(@entries, @modules)
  expect @load_order().map(name => page.load_positions[page.numbers[name]])
    == List.filled_by(@modules.size, at => at)
  match plan.decide(page, @changed) {
    :unaffected => expect loaded.is_empty()
    :reload(path) => {
      expect forcing.has(path)
      to_entry = forcing.filter(other => @entries.has(other[other.size - 1]))
      expect to_entry.is_empty() or to_entry.has(path)
      expect to_entry.all(other => path.size <= other.size)
    }
    :patch(rerun, handovers) => {
      expect not loaded.is_empty() and forcing.is_empty()
      expect rerun.sorted() == Set.of(paths.flat_map(path => path)).keys().sorted()
      @check_order(rerun)
      @check_handovers(rerun, handovers)
    }
  }
}

fn names_in(bits: Int) -> List<Text> {
  [0, 1, 2].filter(index => ((bits >> index) & 1) == 1).map(index => "m{index}")
}

test "every page of three modules gets the right plan for every batch" {
  for edges in 0..512 {
    for self_accepting in 0..8 {
      modules = List.filled_by(3, index => Module {
        name: "m{index}",
        imports: names_in(edges >> (3 * index)),
        accepts: names_in(self_accepting).has("m{index}"),
      })

      for changed in 0..8 { World { modules, changed: names_in(changed) }.check() }
    }
  }
}

type Link = absent | ordinary | lazy | accepted

// Checks every page of three modules in which each has one of these links to each of the others.
fn check_small_pages(links: [Link; 3], entries: List<Text>) {
  for choices in 0..729 {
    var modules = List.filled_by(3, index => Module { name: "m{index}" }), digits = choices
    for (from, to) in [(0, 1), (0, 2), (1, 0), (1, 2), (2, 0), (2, 1)] {
      match links[digits % 3] {
        :absent => {}
        :ordinary => modules[from].imports.push("m{to}")
        :lazy => modules[from].lazy_imports.push("m{to}")
        :accepted => {
          modules[from].imports.push("m{to}")
          modules[from].accepted_imports.push("m{to}")
        }
      }

      digits /= 3
    }

    for self_accepting in 0..8 {
      for edit module in modules { module.accepts = names_in(self_accepting).has(module.name) }
      for changed in 0..8 {
        World { modules, changed: names_in(changed), entries }.check()
      }
    }
  }
}

test "every page of three modules with lazy imports or several entry points gets the right plan" {
  check_small_pages([:absent, :ordinary, :lazy], each(["m0"], ["m0", "m1"], ["m0", "m2", "m1"]))
}

test "every page of three modules with accepted imports gets the right plan" {
  check_small_pages([:absent, :ordinary, :accepted], each(["m0"], ["m0", "m1"]))
}

// Checks the page as it is, and then with some of its imports accepted. Each list of those also has
// a name that may be a repeat, the module's own, or of one that isn't imported or isn't loaded.
fn World.check_with_accepted_imports(self, edit rng: random.Rng) {
  @check()

  var variant = copy self
  for edit module in variant.modules {
    module.accepted_imports = (module.imports + module.lazy_imports).filter(_ => rng.below(3) == 0)
    module.accepted_imports.push("m{rng.below(@modules.size + 1)}")
    rng.shuffle(edit module.accepted_imports)
  }

  variant.check()
}

// Checks the page as it is, then with some of its imports made lazy or put in both lists, and then
// with more entry points too, which may repeat.
fn World.check_with_variants(self, edit rng: random.Rng) {
  @check_with_accepted_imports(edit rng)

  var variant = copy self
  for edit module in variant.modules {
    module.lazy_imports = module.imports.filter(_ => rng.below(3) == 0)
    module.imports =
      module.imports.filter(name => not module.lazy_imports.has(name) or rng.below(4) == 0)
  }

  variant.check_with_accepted_imports(edit rng)
  for _ in 0..2 {
    variant.entries.push(@modules[rng.below(@modules.size)].name)
    variant.check_with_accepted_imports(edit rng)
  }
}

// These pages also repeat imports, list modules in any order, and import one that isn't loaded.
test "larger pages get the right plan" (seed: u64) {
  var rng = random.new(seed)
  for size in 4..=9 {
    var modules = List.filled_by(size, index => Module {
      name: "m{index}",
      imports: List.filled_by(rng.below(5), _ => "m{rng.below(size + 1)}"),
      accepts: rng.below(3) == 0,
    })

    rng.shuffle(edit modules)
    for count in 1..=3 {
      changed = List.filled_by(count, _ => "m{rng.below(size + 1)}")
      World { modules, changed }.check_with_variants(edit rng)
    }
  }
}

// Most random pages reload. These are always patched, so they try many more orders.
test "circles within circles rerun in the right order" (seed: u64) {
  var rng = random.new(seed)
  for _ in 0..20 {
    modules = List.filled_by(8, index => Module {
      name: "m{index}",
      imports: List.filled_by(1 + rng.below(2), _ => "m{1 + rng.below(7)}"),
      accepts: index == 0 or rng.below(5) == 0,
    })

    loaded = World { modules, changed: [] }
    reached = modules.filter(module => loaded.above(module.name, stops: false).has(entry))
    for module in reached {
      World { modules: reached, changed: [module.name] }.check_with_variants(edit rng)
    }
  }
}
