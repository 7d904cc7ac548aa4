// What `since` brings back: the saves during a load, unless a file's last save excuses them or the
// history has forgotten them.
import server/scenarios { write_bytes }
import ./client {
  error, expect_refused, patch, publish, published, receive, reload, send, subscribe, subscribed,
  subscription, with_broker,
}

with scenarios

test "with since, a preview hears of a save that it missed while it loaded a new import" {
  with_broker(() => {
    _ = subscribe("preview", "main > app; app*")
    _ = publish(["app", "chart"])
    expect receive("preview") == [patch(1, ["app"])]

    _ = publish(["chart"])
    expect receive("preview").is_empty()
    line = subscription("main > app; app* > chart; chart", since: 1)
    expect send("preview", line) == [subscribed(1), patch(2, ["chart", "app"])]
  })
}

// Does what README.md tells a preview to do, while it loads this page and each of these batches is
// saved. It starts with what's `running`, when the latest batch is `mark`. Returns its notices.
fn load_during(
  batches: [List<Text>],
  page: Str,
  running: Str = "main",
  mark: Int = 0,
) -> List<Text> {
  expect subscribe("preview", running) == [subscribed(mark)]
  for files in batches { _ = publish(files) }
  replies = send("preview", subscription(page, since: mark))
  expect replies[0] == subscribed(mark)
  replies[1..]
}

test "a preview doesn't reload for a save from before it loaded the file" {
  with_broker(() => {
    expect subscribe("preview", "main > price") == [subscribed(0)]
    _ = publish(["price"])
    expect load_during([], "main > price; price", running: "main > price", mark: 1).is_empty()
  })
}

type File = price | post | other
type Files = List<File> where it.size <= 6

test "a preview hears of just the saves during a load" (before: Files, during: Files) {
  with_broker(() => {
    expect subscribe("preview", "main > price") == [subscribed(0)]
    for file in before { _ = publish([file.name]) }

    var batches = List<List<Text>>(), expected = List<Text>()
    for at, file in during {
      batches.push([file.name])
      if file is :price {
        expected.push(reload(before.size + at + 1, ["price", "main"]))
      }
    }

    expect load_during(batches, "main > price; price", running: "main > price", mark: before.size)
      == expected
  })
}

test "two edits during a load are no news to a preview that loaded the second" {
  with_broker(() => {
    expect load_during([["cfg=c2"], ["cfg=c3"]], "main > cfg; cfg=c3") == []
    _ = publish(["cfg=c2"])
    expect receive("preview") == [`{"type":"reload","batch":3,"path":["cfg","main"]}`]
  })
}

test "a preview that didn't load the last edit hears of each with another hash" {
  path: List<Text> = ["cfg", "main"]
  with_broker(() => {
    expect load_during([["cfg=c2"], ["cfg=c3"]], "main > cfg; cfg=c2") == [reload(2, path)]
    expect send("preview", subscription("main > cfg; cfg=c1", since: 0))
      == [subscribed(0), reload(1, path), reload(2, path)]
  })
}

test "an edit that a later save has replaced doesn't hide the rest of its batch" {
  with_broker(() => {
    expect load_during([["cfg=c2", "view=v2"], ["cfg=c3"]], "main > cfg view; cfg=c3; view=v1*")
      == [`{"type":"patch","batch":1,"rerun":["view"]}`]
  })
}

test "a last save with no hash excuses no earlier one" {
  with_broker(() => {
    expect load_during([["cfg=c2", "view=v2"], ["cfg"]], "main > cfg view; cfg=c3; view=v1*")
      == [reload(1, ["cfg", "main"]), reload(2, ["cfg", "main"])]
  })
}

test "one file's last save excuses it, while another's edit is heard and then undone" {
  handed = `,"rerun":["reducer"],"handovers":[{"to":"store","modules":["reducer"]}]}`
  with_broker(() => {
    page = "main > store cfg; store > +reducer; reducer=r2; cfg=c3"
    expect load_during([["reducer=r2", "cfg=c2"], ["cfg=c3"], ["reducer=r3"]], page)
      == [`{"type":"patch","batch":3` + handed]

    for _ in 0..2 { _ = publish(["reducer=r2", "cfg=c3"]) }
    expect receive("preview") == [`{"type":"patch","batch":4` + handed]
  })
}

test "since is refused if it can't have come from this connection" {
  with_broker(() => {
    reason = "since has to be a batch that this connection has been told of"
    _ = publish(["other"])
    expect_refused("new", subscription("main", since: 1), reason)

    _ = subscribe("preview", "main")
    expect_refused("preview", subscription("main", since: each(-1, 0, 2, Int.max_value())), reason)
  })
}

test "a preview is told if a batch that it needs has been forgotten" {
  with_broker(() => {
    _ = subscribe("preview", "main")
    _ = publish(["app"])
    expect publish(List.filled(1 << 20, "")) == [published(2)]  // This fills the history.

    reply = write_bytes("preview", "{subscription("main > app; app*", since: 0)}\n", 1s)
    expect reply.bytes() == "{subscribed(0)}\n{error("batch 1 is too old to be remembered")}\n"
    expect reply.is_closed()
  })
}

test "a batch is remembered until the history is nearly 64 MiB" {
  with_broker(() => {
    _ = subscribe("preview", "main")
    _ = publish(["app"])
    expect publish(List.filled(63 << 14, "")) == [published(2)]  // A name counts as 64 bytes.

    line = subscription("main > app; app*", since: 0)
    expect send("preview", line) == [subscribed(0), patch(1, ["app"])]
  })
}
