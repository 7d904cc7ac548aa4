// Sends the built broker the largest lines that it allows, in each shape that could be slow or take
// much memory.
import net
import settings
import ./broker {
  Client, Handover, Module, hashed_alike, max_line_size, numbers, patch, reload, ring, short_names,
  with_broker,
}

fn main() {
  port = settings.port("PORT") else panic("PORT isn't set")
  with_broker(port, memory: none, () => {
    check_deepest_graph(port)
    check_deepest_lazy_graph(port)
    check_both_lists(port)
    check_most_entries(port)
    check_longest_lists(port)
    check_most_modules(port)
    check_most_hashes(port)
    check_largest_backlog(port)
    check_longest_hash(port)
    check_long_name(port)
    check_longest_handover(port)
    check_most_handovers(port)
    check_deepest_accepted_graph(port)
    check_longest_accepted_lists(port)
    check_line_limit(port)
  })
}

fn check_deepest_graph(port: net.Port) {
  size = 220_000  // This nearly fills a line.
  var watcher = Client(port), preview = Client(port)
  modules = numbers(size).reversed()
  preview.subscribe(ring(size, entry_accepts: true))
  preview.expect_line(patch(watcher.publish([modules[0]]), modules))
  preview.subscribe(ring(size, entry_accepts: false))
  preview.expect_line(reload(watcher.publish([modules[0]]), modules))
}

// Each module lazily imports the next, which imports it back, so they rerun from the top down.
fn check_deepest_lazy_graph(port: net.Port) {
  size = 130_000  // This nearly fills a line.
  var watcher = Client(port), preview = Client(port)
  preview.subscribe(List.filled_by(size, i => Module {
    name: "{i}",
    imports: ["{i - 1}"],
    lazy_imports: ["{i + 1}"],
    accepts: i == 0,
  }))

  preview.expect_line(patch(watcher.publish(["1"]), numbers(size)))
}

// Looking for the names that are in both lists mustn't compare each with each.
fn check_both_lists(port: net.Port) {
  var watcher = Client(port), preview = Client(port)
  names = numbers(240_000)
  main_module = Module { name: "main", imports: names, lazy_imports: names, accepts: true }
  preview.subscribe([main_module] + names.map(name => Module { name }))
  preview.expect_line(patch(watcher.publish(names), names + ["main"]))
}

// Every module is an entry point, and only the last doesn't accept.
fn check_most_entries(port: net.Port) {
  var watcher = Client(port), preview = Client(port)
  names = numbers(200_000)  // This nearly fills a line.
  last = names[names.size - 1]
  preview.subscribe(names.map(name => Module { name, accepts: name != last }), other_entries: names)
  preview.expect_line(reload(watcher.publish(names), [last]))
}

// The most imports and the most changed files that fit in a line.
fn check_longest_lists(port: net.Port) {
  var watcher = Client(port), preview = Client(port)
  names: List<Text> = List.filled(max_line_size / 3 - 100, "")
  main_module = Module { name: "main", imports: names, accepts: true }
  modules: List<Module> = [main_module, Module { name: "" }]
  for _ in 0..3 {
    preview.subscribe(modules)
    preview.expect_line(patch(watcher.publish(names), ["", "main"]))
  }
}

// Two graphs of the most modules come nearest to a connection's limit on memory. Each of these
// pages nearly fills a line.
fn check_most_modules(port: net.Port) {
  reload_twice(port, count: 555_000, imports: 0)
  reload_twice(port, count: 1 << 19, imports: 174_000)
}

// The page has this many modules beside its entry point, which imports itself `imports` times.
fn reload_twice(port: net.Port, count: Size, imports: Size) {
  var watcher = Client(port), preview = Client(port)
  main_module = Module { name: "", imports: List.filled(imports, "") }
  modules = [main_module] + short_names(count).map(name => Module { name })
  for _ in 0..2 {
    preview.subscribe(modules)
    preview.expect_line(reload(watcher.publish([""]), [""]))
  }
}

// The most hashes that fit in a batch, and a page with as many of those files as fit in a
// subscription. `edited` has a new hash for the page's `last` module, and is otherwise `hashes`.
data HashedProject {
  files: List<Text>,
  page: List<Module>,
  last: Text,
  hashes: Map<Text, Text>,
  edited: Map<Text, Text>,
}

fn HashedProject.new() -> HashedProject {
  files = short_names(555_000)
  page = files[..335_000].map(name => Module { name, hash: "" })
  last = page[page.size - 1].name
  hashes = hashed_alike(files, "")
  var edited = copy hashes
  edited[last] = "edited"
  HashedProject { files, page, last, hashes, edited }
}

// The preview is its own watcher, so one connection holds both the subscription and the batch.
fn check_most_hashes(port: net.Port) {
  var preview = Client(port)
  HashedProject { files, page, last, hashes, edited } = HashedProject()
  for _ in 0..2 {
    preview.subscribe(page)
    _ = preview.publish(files, hashes)
    preview.expect_line(reload(preview.publish(files, edited), [last]))
    preview.expect_line(reload(preview.publish(files, hashes), [last]))
    _ = preview.publish(files, hashes)
    preview.expect_line(reload(preview.publish([last], hashed_alike(numbers(700_000), "")), [last]))
  }
}

// The largest subscription looks again at the largest batch, which edits just one of its files.
fn check_largest_backlog(port: net.Port) {
  var preview = Client(port)
  project = HashedProject()
  preview.subscribe([Module { name: "main" }])
  since = preview.publish([])
  batch = preview.publish(project.files, project.edited)

  preview.subscribe(project.page, since: since)
  preview.expect_line(reload(batch, [project.last]))
}

// A long hash mustn't be copied or compared each time that its file is named.
fn check_longest_hash(port: net.Port) {
  var watcher = Client(port), preview = Client(port)
  hash = "x".repeat(max_line_size / 2)
  preview.subscribe([Module { name: "", hash }, Module { name: "app", accepts: true }])
  names: List<Text> = List.filled(max_line_size / 6 - 100, "")
  preview.expect_line(patch(watcher.publish(names + ["app"], hashed_alike([""], hash)), ["app"]))
}

// A graph mustn't take memory for a name's size times the number of its imports.
fn check_long_name(port: net.Port) {
  var watcher = Client(port), preview = Client(port)
  name = "x".repeat(1 << 20)
  imports = numbers(100_000)
  preview.subscribe(
    [Module { name, imports, accepts: true }] + imports.map(each => Module { name: each })
  )
  preview.expect_line(patch(watcher.publish(imports), imports + [name]))
}

fn accepting_all(name: Str, imports: [Text]) -> Module {
  Module { name, imports, accepted_imports: imports }
}

// One module, with a long name, is handed all the others.
fn check_longest_handover(port: net.Port) {
  var watcher = Client(port), preview = Client(port)
  to = "x".repeat(1 << 20)
  names = numbers(180_000)  // This nearly fills a line.
  preview.subscribe([accepting_all(to, names)] + names.map(name => Module { name }))
  preview.expect_line(patch(watcher.publish(names), names, [Handover { to, modules: names }]))
}

// Each of these pages nearly fills a line.
fn check_most_handovers(port: net.Port) {
  hand_over_twice(port, receivers: 140_000, letters: "a")
  hand_over_twice(
    port,
    receivers: 17_900,
    letters: "abcdefghijklmnopqrstuvwxyzABCDEFGHIJKLMNOPQRSTUVWXYZ",
  )
}

// Each receiver accepts the same imports, whose names are single letters.
fn hand_over_twice(port: net.Port, receivers: Size, letters: Str) {
  var watcher = Client(port), preview = Client(port)
  imports = letters.char_list().map(letter => "{letter}")
  names = numbers(receivers)
  modules = names.map(name => accepting_all(name, imports)) + imports.map(name => Module { name })
  handovers = names.map(to => Handover { to, modules: imports })
  for _ in 0..2 {
    preview.subscribe(modules)
    preview.expect_line(patch(watcher.publish(imports), imports, handovers))
  }
}

// Each module of a circle accepts the next, so a save reruns only what was saved.
fn check_deepest_accepted_graph(port: net.Port) {
  size = 125_000  // This nearly fills a line.
  var watcher = Client(port), preview = Client(port)
  preview.subscribe(
    ring(size, entry_accepts: false).map(each => accepting_all(each.name, each.imports))
  )
  saved = numbers(size)[1..].reversed()
  preview.expect_line(patch(watcher.publish(saved), saved, [Handover { to: "0", modules: ["1"] }]))
}

// The most repeats of an accepted import that fit in a line.
fn check_longest_accepted_lists(port: net.Port) {
  var watcher = Client(port), preview = Client(port)
  names: List<Text> = List.filled(max_line_size / 6 - 100, "")
  preview.subscribe([accepting_all("main", names), Module { name: "" }])
  preview.expect_line(patch(watcher.publish(names), [""], [Handover { to: "main", modules: [""] }]))
}

fn check_line_limit(port: net.Port) {
  var watcher = Client(port)
  longest = `{"type":"publish","changed":[]}`.pad_end(max_line_size)
  watcher.send(longest)
  if not watcher.receive().starts_with(`{"type":"published"`) { panic("a full line was refused") }
  watcher.send("{longest} ")
  watcher.expect_line(`{"type":"error","reason":"a line can have at most 8388608 bytes"}`)
}
