// A preview that follows the list in README.md, and the files that it runs. It moves a little at a
// time, so a test can save at any point. It's for use in a scene.
import graph
import json
import server/scenarios { close }
import ./client { publish, published, receive, send }
import ./handover { Handover }
import ./imports { Module }
import ./protocol { Message, Request, Subscribe }
import ./sketch { modules_of }

// A file's hash stands for the rest of its code. It's only sent if `has_hashes` is set.
pub type Disk {
  pub readonly has_hashes: Bool,
  files: Map<Text, Module>,
  unreported: Set<Text> = Set(),
  batches: Int = 0,
}

pub fn Disk.new(files: [Module], has_hashes: Bool) -> Disk {
  Disk { has_hashes, files: Map.of(files, file => (file.name, file)) }
}

pub fn Disk.write(edit self, file: Module) {
  @files[file.name] = file
  @unreported.add(file.name)
}

// The watcher publishes what has been written since it last looked.
pub fn Disk.report(edit self) {
  files = replace(edit @unreported, Set()).map(name => {
    if @has_hashes and @files[name].hash is some(hash) { "{name}={hash}" } else { copy name }
  })

  @batches += 1
  expect publish(files) == [published(@batches)]
}

pub fn Disk.save(edit self, sketch: Str) {
  for file in modules_of(sketch) { @write(file) }
  @report()
}

fn messages_in(lines: [Text]) -> List<Message> {
  lines.map(line => json.decode<Message>(line) catch _ { panic("the broker sent {line}") })
}

// An importer holds one version of each import. A module that accepts its own replacement swaps its
// code in place, so then the version stays the same.
data Running { file: Module, version: Int, holds: Map<Text, Int> }

// A load or a patch.
data Job {
  mark: Int,
  wanted: List<Text>,
  is_patch: Bool = false,
  handovers: List<Handover> = [],
  fetched: Map<Text, Module> = Map(),
  has_run: Bool = false,
  lazy_import: (Text, Text)? = none,  // the importer, and what it asked for
  may_end: Bool = true,
}

// Finds the modules of this job that one leads to by ordinary imports, including itself.
fn Job.below(self, name: Str) -> Set<Text> {
  graph.reachable([copy name], next => @fetched[next].imports.filter(other => @fetched.has(other)))
}

fn Job.is_ready(self, name: Str, waiting: [Text]) -> Bool {
  @below(name).all(other => not waiting.has(other) or @below(other).has(name))
}

pub type Preview {
  has_hashes: Bool,
  running: Map<Text, Running> = Map(),
  listed: List<Module> = [],  // in the latest subscription
  unread: List<Message> = [],
  job: Job? = none,
  pub readonly patched: List<Int> = [],  // the batch of each patch that it has carried out
  pub readonly reloads: Int = 0,
}

// Opens the page, and waits for it to load.
pub fn Preview.new(disk: Disk) -> Preview {
  var preview = Preview { has_hashes: disk.has_hashes }
  preview.open()
  preview.settle(disk)
  preview
}

fn Preview.open(edit self) {
  @job = Job { mark: @subscribe(since: none), wanted: ["main"] }
}

fn Preview.modules(self) -> List<Module> {
  if @running.is_empty() { return [Module { name: "main" }] }
  @running.map((_, module) => if @has_hashes {
    module.file
  } else {
    Module { ..module.file, hash: none }
  })
}

// Ignores the notices before the receipt, and returns the last batch before any of them.
fn Preview.subscribe(edit self, since: Int?) -> Int {
  @listed = @modules()
  request = Request.subscribe(Subscribe { entry: "main", modules: @listed, since })
  @unread.append(messages_in(send("preview", json.encode(request))))
  mark = match @unread[0] {
    :subscribed(receipt) => receipt.batch
    :patch(notice) => notice.batch - 1
    :reload(notice) => notice.batch - 1
    :published(_) | :error(_) => panic("that's neither a receipt nor a notice")
  }

  receipt =
    @unread.find_where(message => message is :subscribed(_)) else panic("there's no receipt")
  @unread.remove_range(0, receipt + 1)
  mark
}

// Begins a lazy load, unless another job is in hand. It lasts until `end_load`.
pub fn Preview.begin_load(edit self, importer: Str, name: Str) {
  if @job is not none { return }
  wanted: List<Text> = if @running.has(name) { [] } else { [name] }
  @job = Job {
    mark: @subscribe(since: none),
    wanted,
    lazy_import: (importer, name),
    may_end: false,
  }
}

pub fn Preview.end_load(edit self) {
  if edit @job is some(job) { job.may_end = true }
}

// Returns false if there's nothing that it can do.
pub fn Preview.step(edit self, disk: Disk) -> Bool {
  if @job is some(held) and held.has_run and not held.may_end { return false }
  var job = @job.take() else return @take_notice()
  if job.wanted.get(job.fetched.size) is some(name) {
    file = disk.files[name]
    job.fetched[name] = file
    for imported in file.imports {
      if not @running.has(imported) { job.wanted.push_unique(imported) }
    }
  } else if not job.has_run {
    @run(job)
    job.has_run = true
  } else {
    @discard_unused()
    if not job.is_patch or @modules() != @listed { _ = @subscribe(job.mark) }
    return true
  }

  @job = job
  true
}

pub fn Preview.settle(edit self, disk: Disk) {
  while @step(disk) {}
}

fn Preview.take_notice(edit self) -> Bool {
  if @unread.is_empty() { @unread = messages_in(receive("preview")) }
  if @unread.is_empty() { return false }
  match @unread.remove(0) {
    :patch(patch) => {
      @patched.push(patch.batch)
      @job = Job {
        mark: patch.batch,
        wanted: patch.rerun,
        handovers: patch.handovers,
        is_patch: true,
      }
    }
    :reload(_) => {
      close("preview")
      self = Preview { has_hashes: @has_hashes, patched: @patched, reloads: @reloads + 1 }
      @open()
    }
    :subscribed(_) | :published(_) | :error(_) => panic("that isn't a notice")
  }

  true
}

// A module picks up each import as it then is. On a circle, it's linked to the version to come.
fn Preview.run(edit self, job: Job) {
  var waiting = copy job.wanted
  while waiting.find_where(name => job.is_ready(name, waiting)) is some(at) {
    file = job.fetched[waiting[at]]
    holds = Map.of(file.imports, name => {
      is_to_come = waiting.has(name) and job.below(name).has(file.name)
      (name, if is_to_come { @next_version(name) } else { @running[name].version })
    })

    @running[file.name] = Running { file, version: @next_version(file.name), holds }
    waiting.remove(at)
  }

  for handover in job.handovers {
    for name in handover.modules { @hand_over(name, handover.to) }
  }

  if job.lazy_import is some((importer, name)) { @hand_over(name, importer) }
}

fn Preview.next_version(self, name: Str) -> Int {
  module = @running.get(name) else return 0
  if module.file.accepts { module.version } else { module.version + 1 }
}

fn Preview.hand_over(edit self, name: Str, to: Str) {
  version = @running[name].version
  @running[to].holds[name] = version
}

fn Preview.discard_unused(edit self) {
  used = graph.reachable<Text>(["main"], name => {
    file = @running[name].file
    (file.imports + file.lazy_imports).filter(other => @running.has(other))
  })

  @running.retain((name, _) => used.has(name))
}

// Lists each module that isn't what's on disk, and each import that's held in an old version.
pub fn Preview.old_code(self, disk: Disk) -> List<Text> {
  var found = List<Text>()
  for name, module in @running {
    if module.file != disk.files[name] { found.push(name) }
    for imported, version in module.holds {
      if version != @running[imported].version { found.push("{imported} in {name}") }
    }
  }

  found
}

pub fn Preview.holds(self, importer: Str, imported: Str) -> Bool {
  @running.get(importer) is some(module) and module.holds.has(imported)
}

// Lists what the page could load now, each with its importer.
pub fn Preview.lazy_imports(self) -> List<(Text, Text)> {
  @running.values()
    .flat_map(module => module.file.lazy_imports.map(name => (module.file.name, name)))
}
