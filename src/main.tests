// How batches are numbered and delivered: to each preview that they concern, and in order.
// AGENTS.md says where the other rules are tested.
import tasks
import server/scenarios
import ./client {
  exchange, patch, publish, published, receive, reload, send, subscribe, subscribed, subscription,
  with_broker,
}

with scenarios

test "batches are numbered from 1, whoever publishes them" {
  with_broker(() => {
    expect publish(["a.js", "b.js"]) == [published(1)]
    expect publish([], watcher: "other") == [published(2)]
  })
}

test "watchers that publish at once each get a different number" {
  with_broker(() => {
    replies = simulate(only: [], () => tasks.map_index(3, i => publish(["a.js"], "watcher-{i}")))
    expect replies.sorted() == [[published(1)], [published(2)], [published(3)]]
  })
}

test "a preview that subscribes is told the number of the latest batch" {
  with_broker(() => {
    line = `{"type":"subscribe","entry":"main.js","modules":[{"name":"main.js"}]}`
    expect send("early", line) == [subscribed(0)]
    _ = publish(["other.js"])
    expect subscribe("late", "main > app; app*") == [subscribed(1)]
  })
}

test "one save patches one preview, reloads another and leaves a third alone" {
  with_broker(() => {
    _ = subscribe("shop", "main > cart; cart* > price; price")
    _ = subscribe("admin", "main > price; price")
    _ = subscribe("blog", "main > post price; post*")
    expect publish(["price"]) == [published(1)]
    expect receive("shop") == [patch(1, ["price", "cart"])]
    expect receive("admin") == [reload(1, ["price", "main"])]
    expect receive("blog").is_empty()
    expect receive("watcher").is_empty()
  })
}

test "a preview hears of each batch since it subscribed, in order, and of none before" {
  with_broker(() => {
    _ = publish(["app"])
    expect subscribe("preview", "main > app; app*") == [subscribed(1)]
    for file in ["app", "other", "main", "app"] { _ = publish([file]) }
    expect receive("preview") == [patch(2, ["app"]), reload(4, ["main"]), patch(5, ["app"])]
  })
}

test "subscribing again replaces the graph" {
  with_broker(() => {
    _ = subscribe("preview", "main > before; before*")
    expect subscribe("preview", "main > after; after*") == [subscribed(0)]
    _ = publish(["before", "after"])
    expect receive("preview") == [patch(1, ["after"])]
  })
}

test "a preview that's partway through a line still hears of a save" {
  with_broker(() => {
    _ = subscribe("preview", "main")
    line = subscription("main*")
    expect exchange("preview", line[..10]).is_empty()
    _ = publish(["main"])
    expect send("preview", line[10..]) == [reload(1, ["main"]), subscribed(1)]
  })
}

test "a preview may publish too" {
  with_broker(() => {
    _ = subscribe("preview", "main*")
    expect publish(["main"], watcher: "preview") == [published(1), patch(1, ["main"])]
  })
}

test "a preview that subscribes during a save hears of just the batches after its receipt" {
  with_broker(() => {
    _ = subscribe("again", "main*")
    replies = simulate(only: [], () => tasks.map_index(4, i => match i {
      0 => subscribe("new", "main*")
      1 => subscribe("again", "main*")
      else => publish(["main"], "watcher-{i}")
    }))

    patches: List<Text> = [patch(1, ["main"]), patch(2, ["main"])]
    expect [0, 1, 2].any(heard => replies[0] == [subscribed(heard)] + patches[heard..])
    expect [0, 1, 2].any(heard => {
      replies[1] == patches[..heard] + [subscribed(heard)] + patches[heard..]
    })
  })
}

test "a burst of batches is neither merged nor reordered" {
  with_broker(() => {
    _ = subscribe("preview", "main > app; app*")
    burst =
      `{"type":"publish","changed":["app"]}` + "\n" + `{"type":"publish","changed":["main"]}` + "\n"
    expect exchange("watcher", burst.repeat(100)) == List.filled_by(200, i => published(i + 1))
    expect receive("preview") == List.filled_by(200, i => if i % 2 == 0 {
      patch(i + 1, ["app"])
    } else {
      reload(i + 1, ["main"])
    })
  })
}

test "a circle is broken at its lazy import, and what's left of it at an accepting module" {
  with_broker(() => {
    _ = subscribe(
      "preview",
      "main* > router; router > ~page; page > a; a > b view; b > a router; view* > a",
    )
    _ = publish(["router"])
    expect receive("preview")
      == [`{"type":"patch","batch":1,"rerun":["router","b","a","view","page","main"]}`]
  })
}
