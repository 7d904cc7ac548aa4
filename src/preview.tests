// A preview that follows the list in README.md, the files that it runs, and then its tests. It
// moves a little at a time, so a test can save at any point.
import graph
import json
import random
import server/scenarios { close }
import ./client { publish, published, receive, send, with_broker }
import ./handover { Handover }
import ./imports { Module }
import ./protocol { Message, Request, Subscribe }
import ./sketch { modules_of }

with scenarios

// A file's hash stands for the rest of its code. It's only sent if `has_hashes` is set.
type Disk {
  has_hashes: Bool,
  files: Map<Text, Module>,
  unreported: Set<Text> = Set(),
  batches: Int = 0,
}

fn Disk.new(files: [Module], has_hashes: Bool) -> Disk {
  Disk { has_hashes, files: Map.of(files, file => (file.name, file)) }
}

fn Disk.write(edit self, file: Module) {
  @files[file.name] = file
  @unreported.add(file.name)
}

// The watcher publishes what has been written since it last looked.
fn Disk.report(edit self) {
  files = replace(edit @unreported, Set()).map(name => {
    if @has_hashes and @files[name].hash is some(hash) { "{name}={hash}" } else { copy name }
  })

  @batches += 1
  expect publish(files) == [published(@batches)]
}

fn Disk.save(edit self, sketch: Str) {
  for file in modules_of(sketch) { @write(file) }
  @report()
}

fn messages_in(lines: [Text]) -> List<Message> {
  lines.map(line => json.decode<Message>(line) catch _ { panic("the broker sent {line}") })
}

// An importer holds one version of each import. A module that accepts its own replacement swaps its
// code in place, so then the version stays the same.
data Running { file: Module, version: Int, holds: Map<Text, Int> }

// A load or a patch.
data Job {
  mark: Int,
  wanted: List<Text>,
  is_patch: Bool = false,
  handovers: List<Handover> = [],
  fetched: Map<Text, Module> = Map(),
  has_run: Bool = false,
  lazy_import: (Text, Text)? = none,  // the importer, and what it asked for
  may_end: Bool = true,
}

// Finds the modules of this job that one leads to by ordinary imports, including itself.
fn Job.below(self, name: Str) -> Set<Text> {
  graph.reachable([copy name], next => @fetched[next].imports.filter(other => @fetched.has(other)))
}

fn Job.is_ready(self, name: Str, waiting: [Text]) -> Bool {
  @below(name).all(other => not waiting.has(other) or @below(other).has(name))
}

type Preview {
  has_hashes: Bool,
  running: Map<Text, Running> = Map(),
  listed: List<Module> = [],  // in the latest subscription
  unread: List<Message> = [],
  job: Job? = none,
  patched: List<Int> = [],  // the batch of each patch that it has carried out
  reloads: Int = 0,
}

// Opens the page, and waits for it to load.
fn Preview.new(disk: Disk) -> Preview {
  var preview = Preview { has_hashes: disk.has_hashes }
  preview.open()
  preview.settle(disk)
  preview
}

fn Preview.open(edit self) {
  @job = Job { mark: @subscribe(since: none), wanted: ["main"] }
}

fn Preview.modules(self) -> List<Module> {
  if @running.is_empty() { return [Module { name: "main" }] }
  @running.map((_, module) => if @has_hashes {
    module.file
  } else {
    Module { ..module.file, hash: none }
  })
}

// Ignores the notices before the receipt, and returns the last batch before any of them.
fn Preview.subscribe(edit self, since: Int?) -> Int {
  @listed = @modules()
  request = Request.subscribe(Subscribe { entry: "main", modules: @listed, since })
  @unread.append(messages_in(send("preview", json.encode(request))))
  mark = match @unread[0] {
    :subscribed(receipt) => receipt.batch
    :patch(notice) => notice.batch - 1
    :reload(notice) => notice.batch - 1
    :published(_) | :error(_) => panic("that's neither a receipt nor a notice")
  }

  receipt =
    @unread.find_where(message => message is :subscribed(_)) else panic("there's no receipt")
  @unread.remove_range(0, receipt + 1)
  mark
}

// Begins a lazy load, unless another job is in hand. It lasts until `end_load`.
fn Preview.begin_load(edit self, importer: Str, name: Str) {
  if @job is not none { return }
  wanted: List<Text> = if @running.has(name) { [] } else { [name] }
  @job = Job {
    mark: @subscribe(since: none),
    wanted,
    lazy_import: (importer, name),
    may_end: false,
  }
}

fn Preview.end_load(edit self) {
  if edit @job is some(job) { job.may_end = true }
}

// Returns false if there's nothing that it can do.
fn Preview.step(edit self, disk: Disk) -> Bool {
  if @job is some(held) and held.has_run and not held.may_end { return false }
  var job = @job.take() else return @take_notice()
  if job.wanted.get(job.fetched.size) is some(name) {
    file = disk.files[name]
    job.fetched[name] = file
    for imported in file.imports {
      if not @running.has(imported) { job.wanted.push_unique(imported) }
    }
  } else if not job.has_run {
    @run(job)
    job.has_run = true
  } else {
    @discard_unused()
    if not job.is_patch or @modules() != @listed { _ = @subscribe(job.mark) }
    return true
  }

  @job = job
  true
}

fn Preview.settle(edit self, disk: Disk) {
  while @step(disk) {}
}

fn Preview.take_notice(edit self) -> Bool {
  if @unread.is_empty() { @unread = messages_in(receive("preview")) }
  if @unread.is_empty() { return false }
  match @unread.remove(0) {
    :patch(patch) => {
      @patched.push(patch.batch)
      @job = Job {
        mark: patch.batch,
        wanted: patch.rerun,
        handovers: patch.handovers,
        is_patch: true,
      }
    }
    :reload(_) => {
      close("preview")
      self = Preview { has_hashes: @has_hashes, patched: @patched, reloads: @reloads + 1 }
      @open()
    }
    :subscribed(_) | :published(_) | :error(_) => panic("that isn't a notice")
  }

  true
}

// A module picks up each import as it then is. On a circle, it's linked to the version to come.
fn Preview.run(edit self, job: Job) {
  var waiting = copy job.wanted
  while waiting.find_where(name => job.is_ready(name, waiting)) is some(at) {
    file = job.fetched[waiting[at]]
    holds = Map.of(file.imports, name => {
      is_to_come = waiting.has(name) and job.below(name).has(file.name)
      (name, if is_to_come { @next_version(name) } else { @running[name].version })
    })

    @running[file.name] = Running { file, version: @next_version(file.name), holds }
    waiting.remove(at)
  }

  for handover in job.handovers {
    for name in handover.modules { @hand_over(name, handover.to) }
  }

  if job.lazy_import is some((importer, name)) { @hand_over(name, importer) }
}

fn Preview.next_version(self, name: Str) -> Int {
  module = @running.get(name) else return 0
  if module.file.accepts { module.version } else { module.version + 1 }
}

fn Preview.hand_over(edit self, name: Str, to: Str) {
  version = @running[name].version
  @running[to].holds[name] = version
}

fn Preview.discard_unused(edit self) {
  used = graph.reachable<Text>(["main"], name => {
    file = @running[name].file
    (file.imports + file.lazy_imports).filter(other => @running.has(other))
  })

  @running.retain((name, _) => used.has(name))
}

// Lists each module that isn't what's on disk, and each import that's held in an old version.
fn Preview.old_code(self, disk: Disk) -> List<Text> {
  var found = List<Text>()
  for name, module in @running {
    if module.file != disk.files[name] { found.push(name) }
    for imported, version in module.holds {
      if version != @running[imported].version { found.push("{imported} in {name}") }
    }
  }

  found
}

fn Preview.holds(self, importer: Str, imported: Str) -> Bool {
  @running.get(importer) is some(module) and module.holds.has(imported)
}

// Lists what the page could load now, each with its importer.
fn Preview.lazy_imports(self) -> List<(Text, Text)> {
  @running.values()
    .flat_map(module => module.file.lazy_imports.map(name => (module.file.name, name)))
}

// A test that uses this runs both with hashes and without.
fn disk_with(sketch: Str) -> Disk { Disk(modules_of(sketch), has_hashes: each(true, false)) }

test "a new import that's saved along with its importer isn't picked up in its old version" {
  var disk = disk_with("main=m1 > view side; view=v1*; side=s1* > util; util=u1")
  with_broker(() => {
    var preview = Preview(disk)
    disk.save("view=v2* > util; util=u2")
    preview.settle(disk)
    expect preview.old_code(disk) == []
    expect preview.holds("view", "util") and preview.holds("side", "util")
    expect preview.reloads == 0
  })
}

// Each file has a few versions, with imports of every kind, so an edit may also be an undo. If the
// page is safe, main is never edited and accepts each of its imports, so nothing calls for a
// reload.
data Project { versions: List<Module>, is_safe: Bool }

fn Project.new(edit rng: random.Rng) -> Project {
  names: List<Text> = ["a", "b", "c", "d", "e"]
  is_safe = rng.below(3) > 0
  var versions = List<Module>()
  for name in ["main"] + names {
    is_fixed = is_safe and name == "main"
    for version in 0..(if is_fixed { 1 } else { 3 }) {
      var file = Module { name, hash: "{name}{version}", accepts: rng.below(3) == 0 }
      file.imports = names.filter(_ => rng.below(4) == 0)
      file.lazy_imports = names.filter(_ => rng.below(3) == 0)
      file.accepted_imports = names.filter(_ => is_fixed or rng.below(5) == 0)
      if is_fixed { file.accepts = false }
      rng.shuffle(edit file.imports)
      versions.push(file)
    }
  }

  Project { versions, is_safe }
}

// With hashes, even a safe page's main may be rewritten, as by "save all".
fn Project.write_some(self, edit rng: random.Rng, edit disk: Disk) {
  for _ in 0..=rng.below(3) {
    file = @versions[rng.below(@versions.size)]
    if file.name != "main" or not @is_safe or disk.has_hashes { disk.write(file) }
  }
}

// At any step of the preview's, a file may be written or reported, and a lazy load may be asked
// for. This goes by what's on disk and what's running, and by none of the broker's rules.
test "once the saves stop, a preview runs what's on disk, after one patch at most for each" (
  seed: u64,
) {
  var rng = random.new(seed)
  project = Project(edit rng)
  var disk = Disk(project.versions, has_hashes: rng.below(2) == 0)
  with_broker(() => {
    var preview = Preview(disk)
    for _ in 0..10 {
      for _ in 0..rng.below(30) {
        match rng.below(12) {
          0 => project.write_some(edit rng, edit disk)
          1 | 2 => disk.report()
          3 | 4 => if rng.choice(preview.lazy_imports()) is some((importer, name)) {
            preview.begin_load(importer, name)
          }
          5 => preview.end_load()
          else => _ = preview.step(disk)
        }
      }

      disk.report()
      preview.end_load()
      while preview.step(disk) { expect Set.of(preview.patched).size == preview.patched.size }
      expect preview.old_code(disk) == []
      expect preview.reloads == 0 or not project.is_safe
    }
  })
}

// Saves each file in a batch of its own while the preview is paused, and then lets it go on.
fn expect_no_flood(page: Str, saves: [Text]) {
  var disk = disk_with(page)
  with_broker(() => {
    var preview = Preview(disk)
    for file in saves { disk.save(file) }
    while preview.step(disk) { expect preview.patched.size <= saves.size }
    expect preview.old_code(disk) == []
    expect preview.reloads == 0
  })
}

test "a checkout of 100 files brings at most 100 patches" {
  names = List.filled_by(100, i => "f{i}")
  page = "main=m1 > {names.join(" ")}; {names.map(name => "{name}=old*").join("; ")}"
  expect_no_flood(page, names.map(name => "{name}=new*"))
}

test "twenty saves of one file bring at most twenty patches" {
  expect_no_flood("main=m1 > view; view=v0*", List.filled_by(20, i => "view=v{i + 1}*"))
}

const lazy_page = "main=m1 > view ~page; view=v1* > util; util=u1; page=p1* > util"

// Loads page, which picks up u1 though u2 is saved during the load or just before it.
fn load_beside_a_save(edit disk: Disk, is_saved_first: Bool) -> Preview {
  var preview = Preview(disk)
  if is_saved_first { disk.save("util=u2") }
  preview.begin_load("main", "page")
  if not is_saved_first {
    preview.settle(disk)
    disk.save("util=u2")
    preview.settle(disk)
  }

  preview.end_load()
  preview.settle(disk)
  preview
}

test "a module that's loading doesn't miss a save during the load" {
  var disk = disk_with(lazy_page)
  with_broker(() => {
    preview = load_beside_a_save(edit disk, is_saved_first: false)
    expect preview.old_code(disk) == []
    expect preview.holds("view", "util") and preview.holds("page", "util")
    expect preview.reloads == 0
  })
}

test "a module that's loading doesn't miss a save whose patch is still unread" {
  var disk = disk_with(lazy_page)
  with_broker(() => {
    preview = load_beside_a_save(edit disk, is_saved_first: true)
    expect preview.old_code(disk) == []
    expect preview.holds("view", "util") and preview.holds("page", "util")
    expect preview.reloads == 0
  })
}

test "if the module that's loading doesn't accept, such a save reloads the page" {
  var disk = disk_with(lazy_page.replace("p1*", "p1"))
  with_broker(() => {
    preview = load_beside_a_save(edit disk, is_saved_first: each(false, true))
    expect preview.old_code(disk) == []
    expect preview.reloads == 1
  })
}

test "a load before an edit's patch doesn't hide the undo" {
  var disk = disk_with("main=m1 > view ~page; view=v1*; page=p1")
  with_broker(() => {
    var preview = Preview(disk)
    disk.save("view=v2*")
    preview.begin_load("main", "page")
    preview.end_load()
    preview.settle(disk)
    expect preview.old_code(disk) == []

    disk.save("view=v1*")
    preview.settle(disk)
    expect preview.old_code(disk) == []
    expect preview.holds("main", "page") and preview.reloads == 0
  })
}
