// Runs the built broker, for what a simulated network can't show: how it does on real sockets.
import net
import settings
import ./broker { Client, Module, numbers, patch, publication, reload, ring, with_broker }

fn main() {
  port = settings.port("PORT") else panic("PORT isn't set")
  with_broker(port, memory: none, () => {
    check_many_previews(port)
    check_hasty_watcher(port)
    check_missing_newline(port)
  })
}

fn check_many_previews(port: net.Port) {
  var watcher = Client(port), previews = List<Client>()
  for i in 0..48 {
    var preview = Client(port)
    preview.subscribe(ring(1000, entry_accepts: i % 2 == 0))
    previews.push(preview)
  }

  modules = numbers(1000).reversed()
  for _ in 0..20 {
    _ = watcher.publish(["not loaded"])
    batch = watcher.publish(["999"])
    for i, edit preview in previews {
      preview.expect_line(if i % 2 == 0 { patch(batch, modules) } else { reload(batch, modules) })
    }
  }
}

// A script may send its saves and exit. The broker's receipts then can't be delivered.
fn check_hasty_watcher(port: net.Port) {
  var preview = Client(port)
  preview.subscribe([Module { name: "main", accepts: true }])
  latest = preview.publish([])
  save = publication(["main"] + numbers(500))
  Client(port).send(List.filled(10, save).join("\n"))
  for batch in latest + 1..=latest + 10 { preview.expect_line(patch(batch, ["main"])) }
}

// A line with no newline isn't a request, even if it's the last.
fn check_missing_newline(port: net.Port) {
  var preview = Client(port)
  preview.subscribe([
    Module { name: "main", imports: ["app"] },
    Module { name: "app", accepts: true },
  ])
  latest = preview.publish([])
  Client(port).break_off_after(publication(["app"]))
  if preview.publish([]) != latest + 1 { panic("an unfinished line was published") }
}
