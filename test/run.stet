// Runs the built broker, for what a simulation can't show: real sockets, and the largest messages.
// It's given the program's path in PROGRAM, and a free port in PORT.
import exec
import json { Json }
import net
import settings
import tasks
import unix

const max_line_size = 8 << 20

data Module {
  name: Text,
  imports: List<Text> = [],
  lazy_imports: List<Text> = [],
  accepts: Bool = false,
  accepted_imports: List<Text> = [],
  hash: Text? = none,
}

Module is Json { omits_defaults = true }

data Handover is Json { to: Text, modules: List<Text> }

type Client { socket: net.Conn, unread: List<u8> = [] }

fn Client.new(port: net.Port) -> Client { Client { socket: net.connect("127.0.0.1", port) } }

fn Client.send(self, line: Str) { @socket.add("{line}\n".bytes) }

fn Client.receive(edit self) -> Text {
  var end = @unread.find_or_end('\n')
  while end == @unread.size {
    received = tasks.limit_waits(60s, () => @socket.next())
    @unread.extend(received else panic("the broker hung up"))
    end += @unread[end..].find_or_end('\n')
  }

  line = @unread[..end].utf8_lossy()
  @unread.remove_range(0, end + 1)
  line
}

fn Client.expect_line(edit self, expected: Str) {
  line = @receive()
  if line != expected {
    panic("expected {expected.first_bytes(99)}, got {line.first_bytes(99)}")
  }
}

fn Client.subscribe(
  edit self,
  modules: List<Module>,
  other_entries: List<Text> = [],
  since: Int? = none,
) {
  line = json.object()
    .put("type", "subscribe")
    .put("entry", modules[0].name)
    .put("other_entries", other_entries)
    .put("modules", modules)
  @send(if since is some(batch) { line.put("since", batch).finish() } else { line.finish() })
  reply = @receive()
  if not reply.starts_with(`{"type":"subscribed"`) { panic("a subscription got {reply}") }
}

// Returns the batch's number.
fn Client.publish(edit self, changed: List<Text>, hashes: Map<Text, Text> = Map()) -> Int {
  @send(publication(changed, hashes))
  json.parse(@receive()).at("batch").int()
}

fn publication(changed: List<Text>, hashes: Map<Text, Text> = Map()) -> Text {
  line = json.object().put("type", "publish").put("changed", changed)
  if hashes.is_empty() { line.finish() } else { line.put("hashes", hashes).finish() }
}

fn patch(batch: Int, rerun: List<Text>, handovers: List<Handover> = []) -> Text {
  line = json.object().put("type", "patch").put("batch", batch).put("rerun", rerun)
  if handovers.is_empty() { line.finish() } else { line.put("handovers", handovers).finish() }
}

fn reload(batch: Int, path: List<Text>) -> Text {
  json.object().put("type", "reload").put("batch", batch).put("path", path).finish()
}

fn numbers(count: Size) -> List<Text> { List.filled_by(count, i => "{i}") }

// Each module imports the next, and the last imports the entry point.
fn ring(size: Size, entry_accepts: Bool) -> List<Module> {
  List.filled_by(size, i => Module {
    name: "{i}",
    imports: ["{(i + 1) % size}"],
    accepts: i == 0 and entry_accepts,
  })
}

fn check_many_previews(port: net.Port) {
  var watcher = Client(port), previews = List<Client>()
  for i in 0..48 {
    var preview = Client(port)
    preview.subscribe(ring(1000, entry_accepts: i % 2 == 0))
    previews.push(preview)
  }

  modules = numbers(1000).reversed()
  for _ in 0..20 {
    _ = watcher.publish(["not loaded"])
    batch = watcher.publish(["999"])
    for i, edit preview in previews {
      preview.expect_line(if i % 2 == 0 { patch(batch, modules) } else { reload(batch, modules) })
    }
  }
}

fn check_deepest_graph(port: net.Port) {
  size = 220_000  // This nearly fills a line.
  var watcher = Client(port), preview = Client(port)
  modules = numbers(size).reversed()
  preview.subscribe(ring(size, entry_accepts: true))
  preview.expect_line(patch(watcher.publish([modules[0]]), modules))
  preview.subscribe(ring(size, entry_accepts: false))
  preview.expect_line(reload(watcher.publish([modules[0]]), modules))
}

// Each module lazily imports the next, which imports it back, so they rerun from the top down.
fn check_deepest_lazy_graph(port: net.Port) {
  size = 130_000  // This nearly fills a line.
  var watcher = Client(port), preview = Client(port)
  preview.subscribe(List.filled_by(size, i => Module {
    name: "{i}",
    imports: ["{i - 1}"],
    lazy_imports: ["{i + 1}"],
    accepts: i == 0,
  }))

  preview.expect_line(patch(watcher.publish(["1"]), numbers(size)))
}

// Looking for the names that are in both lists mustn't compare each with each.
fn check_both_lists(port: net.Port) {
  var watcher = Client(port), preview = Client(port)
  names = numbers(240_000)
  main_module = Module { name: "main", imports: names, lazy_imports: names, accepts: true }
  preview.subscribe([main_module] + names.map(name => Module { name }))
  preview.expect_line(patch(watcher.publish(names), names + ["main"]))
}

// Every module is an entry point, and only the last doesn't accept.
fn check_most_entries(port: net.Port) {
  var watcher = Client(port), preview = Client(port)
  names = numbers(200_000)  // This nearly fills a line.
  last = names[names.size - 1]
  preview.subscribe(names.map(name => Module { name, accepts: name != last }), other_entries: names)
  preview.expect_line(reload(watcher.publish(names), [last]))
}

// The most imports and the most changed files that fit in a line.
fn check_longest_lists(port: net.Port) {
  var watcher = Client(port), preview = Client(port)
  names: List<Text> = List.filled(max_line_size / 3 - 100, "")
  main_module = Module { name: "main", imports: names, accepts: true }
  modules: List<Module> = [main_module, Module { name: "" }]
  for _ in 0..3 {
    preview.subscribe(modules)
    preview.expect_line(patch(watcher.publish(names), ["", "main"]))
  }
}

// Each has three symbols.
fn short_names(count: Size) -> List<Text> {
  // '#' to '~'
  symbols = List.filled_by(92, i => Char(u8(35 + i))).filter(symbol => symbol != '\\')
  base = symbols.size
  List.filled_by(
    count,
    i => "{symbols[i / base / base]}{symbols[i / base % base]}{symbols[i % base]}",
  )
}

// Two graphs of the most modules come nearest to a connection's limit on memory. Each of these
// pages nearly fills a line.
fn check_most_modules(port: net.Port) {
  reload_twice(port, count: 555_000, imports: 0)
  reload_twice(port, count: 1 << 19, imports: 174_000)
}

// The page has this many modules beside its entry point, which imports itself `imports` times.
fn reload_twice(port: net.Port, count: Size, imports: Size) {
  var watcher = Client(port), preview = Client(port)
  main_module = Module { name: "", imports: List.filled(imports, "") }
  modules = [main_module] + short_names(count).map(name => Module { name })
  for _ in 0..2 {
    preview.subscribe(modules)
    preview.expect_line(reload(watcher.publish([""]), [""]))
  }
}

fn hashed_alike(names: [Text], hash: Str) -> Map<Text, Text> { Map.of(names, name => (name, hash)) }

// The most hashes that fit in a batch, and a page with as many of those files as fit in a
// subscription. `edited` has a new hash for the page's `last` module, and is otherwise `hashes`.
data HashedProject {
  files: List<Text>,
  page: List<Module>,
  last: Text,
  hashes: Map<Text, Text>,
  edited: Map<Text, Text>,
}

fn HashedProject.new() -> HashedProject {
  files = short_names(555_000)
  page = files[..335_000].map(name => Module { name, hash: "" })
  last = page[page.size - 1].name
  hashes = hashed_alike(files, "")
  var edited = copy hashes
  edited[last] = "edited"
  HashedProject { files, page, last, hashes, edited }
}

// The preview is its own watcher, so one connection holds both the subscription and the batch.
fn check_most_hashes(port: net.Port) {
  var preview = Client(port)
  HashedProject { files, page, last, hashes, edited } = HashedProject()
  for _ in 0..2 {
    preview.subscribe(page)
    _ = preview.publish(files, hashes)
    preview.expect_line(reload(preview.publish(files, edited), [last]))
    preview.expect_line(reload(preview.publish(files, hashes), [last]))
    _ = preview.publish(files, hashes)
    preview.expect_line(reload(preview.publish([last], hashed_alike(numbers(700_000), "")), [last]))
  }
}

// The largest subscription looks again at the largest batch, which edits just one of its files.
fn check_largest_backlog(port: net.Port) {
  var preview = Client(port)
  project = HashedProject()
  preview.subscribe([Module { name: "main" }])
  since = preview.publish([])
  batch = preview.publish(project.files, project.edited)

  preview.subscribe(project.page, since: since)
  preview.expect_line(reload(batch, [project.last]))
}

// A long hash mustn't be copied or compared each time that its file is named.
fn check_longest_hash(port: net.Port) {
  var watcher = Client(port), preview = Client(port)
  hash = "x".repeat(max_line_size / 2)
  preview.subscribe([Module { name: "", hash }, Module { name: "app", accepts: true }])
  names: List<Text> = List.filled(max_line_size / 6 - 100, "")
  preview.expect_line(patch(watcher.publish(names + ["app"], hashed_alike([""], hash)), ["app"]))
}

// A graph mustn't take memory for a name's size times the number of its imports.
fn check_long_name(port: net.Port) {
  var watcher = Client(port), preview = Client(port)
  name = "x".repeat(1 << 20)
  imports = numbers(100_000)
  preview.subscribe(
    [Module { name, imports, accepts: true }] + imports.map(each => Module { name: each })
  )
  preview.expect_line(patch(watcher.publish(imports), imports + [name]))
}

fn accepting_all(name: Str, imports: [Text]) -> Module {
  Module { name, imports, accepted_imports: imports }
}

// One module, with a long name, is handed all the others.
fn check_longest_handover(port: net.Port) {
  var watcher = Client(port), preview = Client(port)
  to = "x".repeat(1 << 20)
  names = numbers(180_000)  // This nearly fills a line.
  preview.subscribe([accepting_all(to, names)] + names.map(name => Module { name }))
  preview.expect_line(patch(watcher.publish(names), names, [Handover { to, modules: names }]))
}

// Each of these pages nearly fills a line.
fn check_most_handovers(port: net.Port) {
  hand_over_twice(port, receivers: 140_000, letters: "a")
  hand_over_twice(
    port,
    receivers: 17_900,
    letters: "abcdefghijklmnopqrstuvwxyzABCDEFGHIJKLMNOPQRSTUVWXYZ",
  )
}

// Each receiver accepts the same imports, whose names are single letters.
fn hand_over_twice(port: net.Port, receivers: Size, letters: Str) {
  var watcher = Client(port), preview = Client(port)
  imports = letters.char_list().map(letter => "{letter}")
  names = numbers(receivers)
  modules = names.map(name => accepting_all(name, imports)) + imports.map(name => Module { name })
  handovers = names.map(to => Handover { to, modules: imports })
  for _ in 0..2 {
    preview.subscribe(modules)
    preview.expect_line(patch(watcher.publish(imports), imports, handovers))
  }
}

// Each module of a circle accepts the next, so a save reruns only what was saved.
fn check_deepest_accepted_graph(port: net.Port) {
  size = 125_000  // This nearly fills a line.
  var watcher = Client(port), preview = Client(port)
  preview.subscribe(
    ring(size, entry_accepts: false).map(each => accepting_all(each.name, each.imports))
  )
  saved = numbers(size)[1..].reversed()
  preview.expect_line(patch(watcher.publish(saved), saved, [Handover { to: "0", modules: ["1"] }]))
}

// The most repeats of an accepted import that fit in a line.
fn check_longest_accepted_lists(port: net.Port) {
  var watcher = Client(port), preview = Client(port)
  names: List<Text> = List.filled(max_line_size / 6 - 100, "")
  preview.subscribe([accepting_all("main", names), Module { name: "" }])
  preview.expect_line(patch(watcher.publish(names), [""], [Handover { to: "main", modules: [""] }]))
}

fn check_line_limit(port: net.Port) {
  var watcher = Client(port)
  longest = `{"type":"publish","changed":[]}`.pad_end(max_line_size)
  watcher.send(longest)
  if not watcher.receive().starts_with(`{"type":"published"`) { panic("a full line was refused") }
  watcher.send("{longest} ")
  watcher.expect_line(`{"type":"error","reason":"a line can have at most 8388608 bytes"}`)
}

// A script may send its saves and exit. The broker's receipts then can't be delivered.
fn check_hasty_watcher(port: net.Port) {
  var preview = Client(port)
  preview.subscribe([Module { name: "main", accepts: true }])
  latest = preview.publish([])
  save = publication(["main"] + numbers(500))
  Client(port).send(List.filled(10, save).join("\n"))
  for batch in latest + 1..=latest + 10 { preview.expect_line(patch(batch, ["main"])) }
}

// A watcher says nothing until the first save, and mustn't lose its place to a newcomer for that.
// This much memory has room for four connections.
fn check_full_broker(port: net.Port) {
  with_broker(port, memory: "64M", () => {
    var watcher = Client(port), previews = List<Client>()
    _ = tasks.sleep(6s)  // By default, a full listener evicts a client that's been silent for 5 s.
    for _ in 0..3 {
      var preview = Client(port)
      preview.subscribe([Module { name: "main", accepts: true }])
      previews.push(preview)
    }

    var newcomer = Client(port)
    newcomer.send(`{"type":"publish","changed":[]}`)
    newcomer.expect_line(`{"type":"error","reason":"the broker is full"}`)
    batch = watcher.publish(["main"])
    for edit preview in previews { preview.expect_line(patch(batch, ["main"])) }
  })
}

// Each has the size of a usual path.
fn paths(count: Size) -> List<Text> { numbers(count).map(name => name.pad_start(58)) }

// These saves are far more than the memory holds.
fn check_steady_saves(port: net.Port) {
  save_all_repeatedly(port, previews: 1, files: 500, saves: 1500)
}

// These previews leave little room for anything else.
fn check_large_previews(port: net.Port) {
  save_all_repeatedly(port, previews: 3, files: 10_000, saves: 20)
}

// A compiler writes every file each time, though only the first has been edited.
fn save_all_repeatedly(port: net.Port, previews: Size, files: Size, saves: Size) {
  with_broker(port, memory: "64M", () => {
    names = paths(files)
    hash = "0".repeat(64)
    page = [Module { name: "main", imports: names }]
      + names.map(name => Module { name, accepts: true, hash })
    var watcher = Client(port), clients = List<Client>(), hashes = hashed_alike(names, hash)
    for _ in 0..previews {
      var preview = Client(port)
      preview.subscribe(page)
      clients.push(preview)
    }

    for batch in 1..=saves {
      hashes[names[0]] = batch.zero_pad(64)
      if watcher.publish(names, hashes) != batch { panic("save {batch} got another number") }
      for edit preview in clients { preview.expect_line(patch(batch, [names[0]])) }
    }
  })
}

fn hashed_publication(names: List<Text>, hash: Str) -> Text {
  publication(names, hashed_alike(names, hash))
}

// Sends a save this many times, in bursts, and expects a receipt for each.
fn Client.publish_repeatedly(edit self, save: Str, count: Size) {
  for sent in 0..count by 500 {
    burst = min(500, count - sent)
    @send(List.filled(burst, save).join("\n"))
    for _ in 0..burst {
      reply = @receive()
      if not reply.starts_with(`{"type":"published"`) { panic("a save got {reply}") }
    }
  }
}

// A save that fits in memory is taken whatever batches came before it.
fn check_any_history(port: net.Port) {
  with_broker(port, memory: "32M", () => save_after_each_history(port, mebibytes: 32))
  with_broker(port, memory: "64M", () => save_after_each_history(port, mebibytes: 64))
}

// Each large save needs about half of the memory, and the small ones are repeated until they're
// more than the history holds.
fn save_after_each_history(port: net.Port, mebibytes: Size) {
  large: List<Text> = [
    publication(List.filled(8_000 * mebibytes, "")),
    hashed_publication(short_names(2_000 * mebibytes), ""),
    hashed_publication(paths(500 * mebibytes), "0".repeat(64)),
    publication(List.filled(10 * mebibytes, "x".repeat(10_000))),
  ]

  small: List<(Text, Size)> = [
    (publication([]), 2_200 * mebibytes),
    (hashed_publication(["a"], "1"), 600 * mebibytes),
    (hashed_publication(paths(500), "0".repeat(64)), mebibytes),
  ]

  var watcher = Client(port)
  for (earlier, count) in large.map(save => (save, Size(1))) + small {
    for save in large {
      watcher.publish_repeatedly(earlier, count)
      watcher.publish_repeatedly(save, 1)
    }
  }

  var preview = Client(port)
  preview.subscribe([Module { name: "main", accepts: true }])
  preview.expect_line(patch(watcher.publish(["main"]), ["main"]))
}

// Batches are forgotten to make room for a save, but not for another preview's hashes.
fn check_neighbor_with_long_hash(port: net.Port) {
  with_broker(port, memory: "64M", () => {
    var preview = Client(port), neighbor = Client(port)
    preview.subscribe([Module { name: "main" }])
    batch = preview.publish(["app"])

    // This nearly fills the history.
    preview.publish_repeatedly(hashed_publication(paths(500), "0".repeat(64)), 40)
    neighbor.subscribe([Module { name: "main", hash: "x".repeat(max_line_size - 200) }])
    preview.subscribe([Module { name: "app", accepts: true }], since: batch - 1)
    preview.expect_line(patch(batch, ["app"]))
  })
}

fn main() {
  port = settings.port("PORT") else panic("PORT isn't set")
  with_broker(port, memory: none, () => {
    check_many_previews(port)
    check_deepest_graph(port)
    check_deepest_lazy_graph(port)
    check_both_lists(port)
    check_most_entries(port)
    check_longest_lists(port)
    check_most_modules(port)
    check_most_hashes(port)
    check_largest_backlog(port)
    check_longest_hash(port)
    check_long_name(port)
    check_longest_handover(port)
    check_most_handovers(port)
    check_deepest_accepted_graph(port)
    check_longest_accepted_lists(port)
    check_line_limit(port)
    check_hasty_watcher(port)
  })

  check_full_broker(port)
  check_steady_saves(port)
  check_any_history(port)
  check_neighbor_with_long_hash(port)
  check_large_previews(port)
}

// Runs the checks against a new broker, with this memory limit or else the machine's.
fn with_broker<E>(port: net.Port, memory: Setting?, checks: fn() fails E) {
  var variables = List<exec.EnvVar>()
  if memory is some(value) { variables.push(exec.EnvVar { name: "STET_MEMORY", value }) }

  program = Env.get("PROGRAM") else panic("PROGRAM isn't set")
  command = exec.any_program(program, ["--port", "{port}"])
  start = exec.Start { output: :pipe, error: :inherit, settings: variables }
  :started(broker) = exec.start(command, start) else panic("the broker didn't start")
  if Exec.stream(broker, :output)?.next() is none { panic("the broker didn't start") }

  checks()

  // On Windows, :term is a kill.
  stopped = exec.stop(broker, :term, 10s)
  if stopped is not :exited(0) and Process.system() is not :windows {
    panic("the broker didn't stop cleanly")
  }
}
