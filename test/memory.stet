// Runs the built broker with little memory, which a simulation can't limit. Each check starts a
// broker of its own.
import net
import settings
import tasks
import ./broker {
  Client, Module, hashed_alike, max_line_size, numbers, patch, publication, short_names,
  with_broker,
}

fn main() {
  port = settings.port("PORT") else panic("PORT isn't set")
  check_full_broker(port)
  check_steady_saves(port)
  check_large_previews(port)
  check_any_history(port)
  check_neighbor_with_long_hash(port)
  check_history_size(port)
}

// Each has the size of a usual path.
fn paths(count: Size) -> List<Text> { numbers(count).map(name => name.pad_start(58)) }

fn hashed_publication(names: List<Text>, hash: Str) -> Text {
  publication(names, hashed_alike(names, hash))
}

// A compiler has written 500 files, and each has a hash as long as SHA-256's.
fn usual_save() -> Text { hashed_publication(paths(500), "0".repeat(64)) }

// A watcher says nothing until the first save, and mustn't lose its place to a newcomer for that.
// This much memory has room for four connections.
fn check_full_broker(port: net.Port) {
  with_broker(port, memory: "64M", () => {
    var watcher = Client(port), previews = List<Client>()
    _ = tasks.sleep(6s)  // By default, a full listener evicts a client that's been silent for 5 s.
    for _ in 0..3 {
      var preview = Client(port)
      preview.subscribe([Module { name: "main", accepts: true }])
      previews.push(preview)
    }

    var newcomer = Client(port)
    newcomer.send(`{"type":"publish","changed":[]}`)
    newcomer.expect_line(`{"type":"error","reason":"the broker is full"}`)
    batch = watcher.publish(["main"])
    for edit preview in previews { preview.expect_line(patch(batch, ["main"])) }
  })
}

// These saves are far more than the memory holds.
fn check_steady_saves(port: net.Port) {
  save_all_repeatedly(port, previews: 1, files: 500, saves: 1500)
}

// These previews leave little room for anything else.
fn check_large_previews(port: net.Port) {
  save_all_repeatedly(port, previews: 3, files: 10_000, saves: 20)
}

// A compiler writes every file each time, though only the first has been edited.
fn save_all_repeatedly(port: net.Port, previews: Size, files: Size, saves: Size) {
  with_broker(port, memory: "64M", () => {
    names = paths(files)
    hash = "0".repeat(64)
    page = [Module { name: "main", imports: names }]
      + names.map(name => Module { name, accepts: true, hash })
    var watcher = Client(port), clients = List<Client>(), hashes = hashed_alike(names, hash)
    for _ in 0..previews {
      var preview = Client(port)
      preview.subscribe(page)
      clients.push(preview)
    }

    for batch in 1..=saves {
      hashes[names[0]] = batch.zero_pad(64)
      if watcher.publish(names, hashes) != batch { panic("save {batch} got another number") }
      for edit preview in clients { preview.expect_line(patch(batch, [names[0]])) }
    }
  })
}

// A save that fits in memory is taken whatever batches came before it.
fn check_any_history(port: net.Port) {
  with_broker(port, memory: "32M", () => save_after_each_history(port, mebibytes: 32))
  with_broker(port, memory: "64M", () => save_after_each_history(port, mebibytes: 64))
}

// Each large save needs about half of the memory, and the small ones are repeated until they're
// more than the history holds.
fn save_after_each_history(port: net.Port, mebibytes: Size) {
  large: List<Text> = [
    publication(List.filled(8_000 * mebibytes, "")),
    hashed_publication(short_names(2_000 * mebibytes), ""),
    hashed_publication(paths(500 * mebibytes), "0".repeat(64)),
    publication(List.filled(10 * mebibytes, "x".repeat(10_000))),
  ]

  small: List<(Text, Size)> = [
    (publication([]), 2_200 * mebibytes),
    (hashed_publication(["a"], "1"), 600 * mebibytes),
    (usual_save(), mebibytes),
  ]

  var watcher = Client(port)
  for (earlier, count) in large.map(save => (save, Size(1))) + small {
    for save in large {
      watcher.publish_repeatedly(earlier, count)
      watcher.publish_repeatedly(save, 1)
    }
  }

  var preview = Client(port)
  preview.subscribe([Module { name: "main", accepts: true }])
  preview.expect_line(patch(watcher.publish(["main"]), ["main"]))
}

// Batches are forgotten to make room for a save, but not for another preview's hashes.
fn check_neighbor_with_long_hash(port: net.Port) {
  with_broker(port, memory: "64M", () => {
    var preview = Client(port), neighbor = Client(port)
    preview.subscribe([Module { name: "main" }])
    batch = preview.publish(["app"])

    // This nearly fills the history.
    preview.publish_repeatedly(usual_save(), 40)
    neighbor.subscribe([Module { name: "main", hash: "x".repeat(max_line_size - 200) }])
    preview.subscribe([Module { name: "app", accepts: true }], since: batch - 1)
    preview.expect_line(patch(batch, ["app"]))
  })
}

// The history gets an eighth of the memory, which at 512M is the most that it ever gets.
fn check_history_size(port: net.Port) {
  remembered = patch(1, ["app"])
  forgotten = `{"type":"error","reason":"batch 1 is too old to be remembered"}`
  with_broker(port, memory: "64M", () => look_back(port, saves: 40, remembered))
  with_broker(port, memory: "64M", () => look_back(port, saves: 50, forgotten))
  with_broker(port, memory: "512M", () => look_back(port, saves: 350, remembered))
  with_broker(port, memory: "512M", () => look_back(port, saves: 370, forgotten))
}

// A preview asks for batch 1 again, after this many usual saves.
fn look_back(port: net.Port, saves: Size, expected: Str) {
  var watcher = Client(port), preview = Client(port)
  preview.subscribe([Module { name: "main" }])
  _ = watcher.publish(["app"])
  save = usual_save()
  for _ in 0..saves { watcher.publish_repeatedly(save, 1) }

  preview.subscribe(
    [Module { name: "main", imports: ["app"] }, Module { name: "app", accepts: true }],
    since: 0,
  )
  preview.expect_line(expected)
}
