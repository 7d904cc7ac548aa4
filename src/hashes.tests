// Which saved files have changed for a preview, by their hashes. src/since.tests has the rule that
// a file's last save excuses its earlier ones.
import json
import tasks
import server/scenarios
import ./client {
  expect_refused, patch, publish, published, receive, reload, send, subscribe, subscribed,
  subscription, with_broker,
}

with scenarios

const hashed_page =
  "main=m1 > store view; store=s1 > +reducer; reducer=r1; view=v1* > util; util=u1"

test "of the files that are saved together, only those with a new hash have changed" {
  with_broker(() => {
    _ = subscribe("preview", hashed_page)
    _ = publish(["main=m1", "store=s1", "reducer=r1", "view=v2", "util=u1"])
    expect receive("preview") == [`{"type":"patch","batch":1,"rerun":["view"]}`]
  })
}

test "a batch that changes nothing still gets a number, and hashes are compared exactly" {
  with_broker(() => {
    _ = subscribe("preview", hashed_page)
    expect publish(["main=m1", "util=u1"]) == [published(1)]
    expect receive("preview").is_empty()
    _ = publish(["main=M1"])
    expect receive("preview") == [reload(2, ["main"])]
  })
}

test "an unchanged module is still rerun or handed an import for another file's change" {
  with_broker(() => {
    _ = subscribe("preview", hashed_page)
    _ = publish(["util=u2", "view=v1", "reducer=r2", "store=s1"])
    expect receive("preview") == [
      `{"type":"patch","batch":1,"rerun":["reducer","util","view"],`
        + `"handovers":[{"to":"store","modules":["reducer"]}]}`,
    ]
  })
}

test "an unchanged module may be on a reload's path, but doesn't begin it" {
  with_broker(() => {
    _ = subscribe("preview", hashed_page)
    _ = publish(["main=m1", "store=s2"])
    expect receive("preview") == [reload(1, ["store", "main"])]
  })
}

test "a file with no hash has changed, and the hash of one that isn't in the batch is ignored" {
  with_broker(() => {
    _ = subscribe("preview", hashed_page)
    _ = send("watcher", `{"type":"publish","changed":["util"],"hashes":{"main":"m2","ghost":"g1"}}`)
    _ = publish(["main=m1"])
    expect receive("preview") == [patch(1, ["util", "view"])]
  })
}

test "each preview is judged by its own hashes" {
  with_broker(() => {
    _ = subscribe("first", hashed_page)
    _ = subscribe("second", hashed_page.replace("u1", "u2"))
    _ = subscribe("third", "main > store view; store > +reducer; reducer; view* > util; util")
    _ = publish(["util=u2"])
    expect receive("first") == [patch(1, ["util", "view"])]
    expect receive("second").is_empty()
    expect receive("third") == [patch(1, ["util", "view"])]
  })
}

test "batches that are looked at again go by the new subscription's hashes" {
  with_broker(() => {
    expect subscribe("preview", "main") == [subscribed(0)]
    expect publish(["store=s1"]) == [published(1)]
    expect publish(["util=u2"]) == [published(2)]
    expect send("preview", subscription(hashed_page, since: 0))
      == [subscribed(0), `{"type":"patch","batch":2,"rerun":["util","view"]}`]
  })
}

test "the empty string is a hash like any other, and null isn't one" {
  with_broker(() => {
    line = `{"type":"subscribe","entry":"main","modules":[{"name":"main","hash":""}]}`
    expect send("preview", line) == [subscribed(0)]
    _ = subscribe("hashless", "main")
    _ = send("watcher", `{"type":"publish","changed":["main"],"hashes":{"main":""}}`)
    expect receive("preview").is_empty()
    expect receive("hashless") == [reload(1, ["main"])]

    _ = publish(["main"])
    expect receive("preview") == [reload(2, ["main"])]
    expect_refused("other", line.replace(`""`, "null"), `"modules[0].hash": is null`)
  })
}

test "undoing an edit is a change, but writing the file again after that isn't" {
  with_broker(() => {
    _ = subscribe("preview", hashed_page)
    _ = publish([each("view=v2", "view")])
    _ = publish(["main=m1"])
    _ = publish(["view=v1", "main=m1"])
    _ = publish(["view=v1"])
    expect receive("preview") == [patch(1, ["view"]), patch(3, ["view"])]
  })
}

test "an edit is a change each time it's saved, until the preview subscribes with its hash" {
  with_broker(() => {
    _ = subscribe("preview", hashed_page)
    for _ in 0..2 { _ = publish(["view=v2"]) }
    expect receive("preview") == [patch(1, ["view"]), patch(2, ["view"])]

    line = subscription(hashed_page.replace("v1", "v2"), since: 1)
    expect send("preview", line) == [subscribed(1)]
    for file in ["view=v2", "view=v1"] { _ = publish([file]) }
    expect receive("preview") == [patch(4, ["view"])]
  })
}

test "an edit that was looked at again can be undone, but an undo that's looked at again is no news" {
  with_broker(() => {
    _ = subscribe("preview", "main")
    for file in ["view=v2", "util=u2", "util=u1"] { _ = publish([file]) }
    expect send("preview", subscription(hashed_page, since: 0))
      == [subscribed(0), patch(1, ["view"])]

    _ = publish(["view=v1", "util=u1"])
    expect receive("preview") == [patch(4, ["view"])]
  })
}

test "watchers that save at once disturb just the previews with other hashes" {
  with_broker(() => {
    for hash in ["one", "two"] { _ = subscribe(hash, "main={hash}*") }
    replies = simulate(only: [], () => tasks.map_index(3, i => match i {
      0 => subscribe("late", "main=one*")
      else => publish(["main=one"], "watcher-{i}")
    }))

    expect [0, 1, 2].any(heard => replies[0] == [subscribed(heard)])
    expect receive("one").is_empty()
    expect receive("two") == [patch(1, ["main"]), patch(2, ["main"])]
  })
}

// A compiler writes every file whenever one is edited, and the watcher may fail to hash that one.
data Build { view: Version, is_hashed: Bool }
type Version = v1 | v2 | v3
type Builds = List<Build> where it.size <= 8

fn Build.run(self) -> Version {
  _ = publish(["main=m1", if @is_hashed { "view={@view.name}" } else { "view" }])
  @view
}

// Returns whether the view is rerun. Nothing else may be.
fn is_view_rerun(notices: [Text]) -> Bool {
  for notice in notices {
    expect notice == patch(json.parse(notice).at("batch").int(), ["view"])
  }

  not notices.is_empty()
}

// This goes by what's on disk and what's running, and not by the rule for a change.
test "a preview runs what's on disk, and keeps its state" (
  before: Builds,
  during: Builds,
  after: Builds,
) {
  with_broker(() => {
    var on_disk = Version.v1
    _ = subscribe("preview", "main=m1")
    for build in before { on_disk = build.run() }
    var running = on_disk
    for build in during { on_disk = build.run() }

    replies = send("preview", subscription("main=m1 > view; view={running.name}*", since: 0))
    if is_view_rerun(replies[1..]) { running = on_disk }
    expect running == on_disk
    for build in after {
      on_disk = build.run()
      if is_view_rerun(receive("preview")) { running = on_disk }
      expect running == on_disk
    }
  })
}

test "a preview that has loaded the latest build hears of none before it" (
  during: Builds,
  last: Version,
) {
  with_broker(() => {
    _ = subscribe("preview", "main=m1")
    for build in during { _ = build.run() }
    running = Build { view: last, is_hashed: true }.run()
    line = subscription("main=m1 > view; view={running.name}", since: 0)
    expect send("preview", line) == [subscribed(0)]
  })
}
