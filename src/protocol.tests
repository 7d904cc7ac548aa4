// The wire format: which lines are refused and why, and how each member is read and written.
import server/scenarios { write_bytes }
import ./client {
  error, exchange, expect_refused, patch, publish, published, receive, reload, send, subscribe,
  subscribed, subscription, with_broker,
}
import ./sketch { modules_of }

with scenarios

test "a bad request closes its connection, and publishes nothing" {
  with_broker(() => {
    expect_refused("a", "hello", "must be JSON, but has a syntax error at byte 0")
    expect_refused("b", `{"type":"publish"}`, `"changed": is needed`)
    expect_refused(
      "c",
      `{"type":"publish","changed":[],"chnaged":["a.js"]}`,
      `"chnaged": line 1: chnaged isn't allowed here. Did you mean changed?`,
    )
    expect publish(["a.js"]) == [published(1)]
  })
}

test "hashes have to be an object of strings, with no name twice" {
  with_broker(() => {
    start = `{"type":"publish","changed":["main"],"hashes":`
    for at, (hashes, reason) in [
      (`{"main":7}`, `"hashes.main": must be a string`),
      (`{"main":"a","main":"b"}`, `"hashes.main": appears twice`),
      (`{"ghost":"a","gh\u006fst":"a"}`, `"hashes.gh\x5cu006fst": appears twice`),
      (`{"ghost":null}`, `"hashes.ghost": is null`),
      (`null`, `"hashes": is null`),
      (`[["main","a"]]`, `"hashes": must be an object`),
    ] {
      expect_refused("watcher-{at}", start + hashes + "}", reason)
    }

    expect send("watcher", start + `{"main":"","ghost":"g1"}}`) == [published(1)]
    expect send("watcher", start + `{}}`) == [published(2)]
  })
}

test "a subscription that contradicts itself is refused" {
  with_broker(() => {
    expect_refused("a", subscription("main > app; app; app*"), "the module app is listed twice")
    expect_refused("b", subscription("app"), "the entry point main isn't among the modules")
    expect_refused(
      "c",
      `{"type":"subscribe","entry":"main","other_entries":["ghost"],"modules":[{"name":"main"}]}`,
      "the entry point ghost isn't among the modules",
    )
  })
}

test "a refusal names a repeated module first, and else the first entry point that's missing" {
  with_broker(() => {
    start = `{"type":"subscribe","entry":"main","other_entries":["chat","ads"],"modules":`
    expect_refused(
      "a",
      start + `[{"name":"main"}]}`,
      "the entry point chat isn't among the modules",
    )
    expect_refused(
      "b",
      start + `[{"name":"main"},{"name":"main"}]}`,
      "the module main is listed twice",
    )
  })
}

test "names are compared exactly, however their line is spelled" {
  with_broker(() => {
    _ = subscribe("preview", "main > app; app*")
    expect publish(["App", "./app", "app "]) == [published(1)]
    expect receive("preview").is_empty()

    expect exchange("watcher", `{"changed":["\u0061pp"],"type":"publish"}` + "\r\n")
      == [published(2)]
    expect receive("preview") == [patch(2, ["app"])]
  })
}

test "a batch with a name that isn't Unicode is refused whole" {
  with_broker(() => {
    _ = subscribe("preview", "main > app; app*")
    expect_refused(
      "other",
      `{"type":"publish","changed":["app","\ud800"]}`,
      `"changed[1]": has half of a surrogate pair`,
    )
    expect receive("preview").is_empty()
    expect publish([]) == [published(1)]
  })
}

test "a refusal comes after the replies that were due, and nothing after it is done" {
  with_broker(() => {
    save = `{"type":"publish","changed":["main"]}`
    reply = write_bytes("preview", "{subscription("main*")}\n{save}\nhello\n{save}\n", 1s)
    refusal = error("must be JSON, but has a syntax error at byte 0")
    expect reply.bytes() == "{subscribed(0)}\n{published(1)}\n{patch(1, ["main"])}\n{refusal}\n"
    expect reply.is_closed()
    expect publish([]) == [published(2)]
  })
}

test "a lazy page reruns after the router that it imports" {
  with_broker(() => {
    line = `{"type":"subscribe","entry":"main","modules":[`
      + `{"name":"main","imports":["app"]},`
      + `{"name":"app","imports":["router"],"accepts":true},`
      + `{"name":"router","lazy_imports":["page"]},`
      + `{"name":"page","imports":["router"]}]}`
    expect send("preview", line) == [subscribed(0)]
    _ = publish(["router"])
    expect receive("preview") == [patch(1, ["router", "page", "app"])]
  })
}

test "a second script that doesn't accept isn't rerun, though an accepting module imports it" {
  with_broker(() => {
    line = `{"type":"subscribe","entry":"main","other_entries":["chat"],"modules":[`
      + `{"name":"main","imports":["app"]},`
      + `{"name":"app","imports":["chat"],"accepts":true},`
      + `{"name":"chat","imports":["util"]},`
      + `{"name":"util"}]}`
    expect send("preview", line) == [subscribed(0)]
    _ = publish(["util"])
    expect receive("preview") == [reload(1, ["util", "chat"])]
  })
}

test "a patch has handovers only if there are any" {
  with_broker(() => {
    line = `{"type":"subscribe","entry":"main","modules":[`
      + `{"name":"main","imports":["store","view"]},`
      + `{"name":"store","imports":["reducer"],"accepted_imports":["reducer"]},`
      + `{"name":"reducer","imports":["slice"]},`
      + `{"name":"view","imports":["store"],"accepts":true},`
      + `{"name":"slice"}]}`
    expect send("preview", line) == [subscribed(0)]
    for file in ["slice", "view", "store"] { _ = publish([file]) }
    expect receive("preview") == [
      `{"type":"patch","batch":1,"rerun":["slice","reducer"],`
        + `"handovers":[{"to":"store","modules":["reducer"]}]}`,
      `{"type":"patch","batch":2,"rerun":["view"]}`,
      reload(3, ["store", "main"]),
    ]
  })
}

test "handovers are sent in the order in which their receivers loaded" {
  with_broker(() => {
    sketch = "main > store +app; app > reducer; store > +reducer +slice; reducer > slice; slice"
    _ = subscribe("preview", sketch)
    _ = publish(["slice"])
    expect receive("preview") == [
      `{"type":"patch","batch":1,"rerun":["slice","reducer","app"],"handovers":`
        + `[{"to":"store","modules":["slice","reducer"]},{"to":"main","modules":["app"]}]}`,
    ]
  })
}

test "accepting what isn't imported does nothing, and a leftover module may accept an import" {
  with_broker(() => {
    var modules = modules_of(
      "main > store; store > reducer; reducer > slice; slice; old > +form; form > field; field"
    )
    modules[1].accepted_imports = ["slice", "ghost", "slice"]
    line = json.encode(Request.subscribe(Subscribe { entry: "main", modules }))
    expect send("preview", line) == [subscribed(0)]
    for file in ["slice", "ghost", "field", "old"] { _ = publish([file]) }
    expect receive("preview") == [
      reload(1, ["slice", "reducer", "store", "main"]),
      `{"type":"patch","batch":3,"rerun":["field","form"],`
        + `"handovers":[{"to":"old","modules":["form"]}]}`,
      reload(4, ["old"]),
    ]
  })
}
