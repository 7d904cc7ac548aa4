# Patch or Reload

A development broker that follows a changed file up through its importers, and tells each open
preview to rerun a few modules or to reload.

    stet build
    tmp/main --port 7070

It has no sign-in, so it listens only on 127.0.0.1. It saves nothing, and SIGTERM stops it.

## Try it
In another terminal, with bash, subscribe a preview and then publish two saves:

```bash
exec 3<>/dev/tcp/127.0.0.1/7070 4<>/dev/tcp/127.0.0.1/7070  # a preview and a watcher
echo '{"type":"subscribe","entry":"main.js","modules":[' \
  '{"name":"main.js","imports":["cart.js","config.js"]},' \
  '{"name":"cart.js","imports":["price.js"],"accepts":true},' \
  '{"name":"price.js"},{"name":"config.js"}]}' >&3
head -n 1 <&3
echo '{"type":"publish","changed":["price.js","blog.js"]}' >&4
echo '{"type":"publish","changed":["config.js"]}' >&4
head -n 2 <&3
```

The preview hears:

```json
{"type":"subscribed","batch":0}
{"type":"patch","batch":1,"rerun":["price.js","cart.js"]}
{"type":"reload","batch":2,"path":["config.js","main.js"]}
```

## The protocol
Each message is one line of JSON over TCP, whose `type` says which it is. A client's line can have
up to 8 MiB.

| A client sends | With | Meaning |
|-|-|-|
| `subscribe` | `entry`, `modules`, and optionally `since` | This is what I've loaded. It replaces what I said before. |
| `publish` | `changed` | These files have changed. |

A module has a `name`, which is that of its file. It may have `imports`, in the order of its source,
and `"accepts":true` if it can be replaced without rerunning its importers. Names are compared
exactly, so use absolute paths if several projects share a broker.

| The broker sends | With | Meaning |
|-|-|-|
| `subscribed` | `batch` | You'll hear of the batches after this one that concern you. |
| `published` | `batch` | Your batch has this number. They count up from 1. |
| `patch` | `batch`, `rerun` | Rerun these modules, in this order. |
| `reload` | `batch`, `path` | Reload, because nothing accepts on this path up from a changed file. |
| `error` | `reason` | This connection is closing. |

In a patch, a module comes after those that it imports. A circle of imports is broken at an
accepting module, or if it has none, runs as it did when the page loaded.

**To miss no save,** a preview subscribes before it loads, with only its entry point, and again
whenever it has loaded more. It then passes as `since` the last `batch` that it had heard of before
that loading began. The broker looks at the later batches again with the new graph, so a notice may
be repeated. A preview whose connection ends should reload.

## What's proved, and what's tested
These are proved of the decision for a preview, for every graph and every batch (src/plan.stet):
- It hears nothing if it never loaded a changed file, and only then.
- If any import path reaches the entry point without an accepting module, it reloads.
- It reloads only if there's such a path, or one to a module with no accepting module anywhere above
  it. The path that it's given is one of those.
- A patch has every changed module that's loaded, and every importer up to the nearest accepting
  modules. It has nothing else, and each module appears once.

It's also proved that the importers it goes by are those in the subscription, that a published batch
keeps its number and its files until it's forgotten, and that subscribing again never moves a
preview past a batch. The proofs are about calls that return: that none panics or loops forever is
only tested.

These are only tested:
- The order of a patch, and that a preview does reload for a module with no accepting one above it.
  A model that tries every path checks all pages of three modules, and random larger ones.
- Reading and writing the messages, and delivering each decision in order to the right preview. The
  tests include clients that act at once, stall or leave.
- The largest messages, such as a circle of 220,000 modules, through the built program.
