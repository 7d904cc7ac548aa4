# Patch or Reload

When you save a file, a web page that you're developing can often swap in the new code and keep its
state. This program is a broker that works out, for each open page, which modules to rerun or
whether the page has to reload. It never reads your files or runs your code. **You write its two
kinds of client,** which talk to it over TCP:

- A **preview** runs one open page. It *subscribes* by telling the broker which modules it has
  loaded, what they import and which of them *accept* a change, meaning that they can take new code
  without a reload. The broker then sends it *notices*. A notice is either a *patch*, which lists
  modules to rerun, or an order to reload.
- A **watcher** watches your files. It *publishes* the names of those that were saved together, and
  such a list is called a *batch*.

## Try it
Build the broker and start it. It has no sign-in, so it listens only on 127.0.0.1. It saves nothing,
and SIGTERM stops it.

    stet build
    tmp/main --port 7070

In another terminal, let bash play both clients. This page starts at main.js, and its cart accepts.

```bash
exec 3<>/dev/tcp/127.0.0.1/7070 4<>/dev/tcp/127.0.0.1/7070  # a preview and a watcher
echo '{"type":"subscribe","entry":"main.js","modules":[' \
  '{"name":"main.js","imports":["cart.js","config.js"]},' \
  '{"name":"cart.js","imports":["price.js"],"accepts":true},' \
  '{"name":"price.js"},{"name":"config.js"}]}' >&3
head -n 1 <&3
echo '{"type":"publish","changed":["price.js","blog.js"]}' >&4
head -n 1 <&3
echo '{"type":"publish","changed":["config.js"]}' >&4
head -n 1 <&3
```

The preview hears these lines. The cart accepts the change to price.js, but nothing accepts the
change to config.js.

```json
{"type":"subscribed","batch":0}
{"type":"patch","batch":1,"rerun":["price.js","cart.js"]}
{"type":"reload","batch":2,"path":["config.js","main.js"]}
```

## The messages
Each message is one line of JSON, whose `type` says which it is. Every line needs its newline, even
the last. A client's line can have up to 8 MiB. Names are compared exactly, so use absolute paths if
several projects share a broker.

| A client sends | With | Meaning |
|-|-|-|
| `subscribe` | `entry`, `modules`, and optionally `other_entries` and `since` | I've loaded these modules. Go by them until I subscribe again. |
| `publish` | `changed`, and optionally `hashes` | These files have been saved. |

`entry` names the page's *entry point*, the module that it starts from. A page with several scripts
lists its further entry points in `other_entries`, in the order in which they run. With `since`, the
broker looks again at the batches after that one, and judges them by the new subscription.

| A module has | Meaning |
|-|-|
| `name` | This is the name of its file. The other members are optional. |
| `imports` | These are its *ordinary* imports, in the order of its source. |
| `lazy_imports` | It loads these on demand. A name in both lists is an ordinary import. |
| `"accepts":true` | It accepts its own replacement, so it can be rerun while its importers are left alone. |
| `accepted_imports` | It can take new versions of these imports while it keeps running, as a store takes a new reducer. |
| `hash` | This string stands for what's in its file. A watcher gives the same kind in `hashes`, as in `{"cart.js":"c2"}`. |

| The broker sends | With | Meaning |
|-|-|-|
| `subscribed` | `batch` | This is your receipt. Notices for the batches after this one follow it. |
| `published` | `batch` | This is your receipt, with your batch's number. They count up from 1. |
| `patch` | `batch`, `rerun`, and `handovers` if there are any | Rerun these modules. A *handover* such as `{"to":"store","modules":["reducer"]}` gives the store its new reducer. |
| `reload` | `batch`, `path` | Reload, because nothing accepts on this path up from a changed file. |
| `error` | `reason` | This connection is closing. |

## What a watcher does
Publish each batch, with hashes if you can, so that a compiler that rewrites every file disturbs
nobody. Keep reading while you send, or you and the broker may each wait for the other. Read every
receipt before you close, or the system may discard some of your batches.

## What a preview does
1. **Keep reading** from the broker, even while you're sending to it.
2. **Do one job at a time,** either a load or a patch. The page's first load is a job, and so is
   each lazy import. Other loads wait until the job is over, and so do notices, which you take in
   order. An import that a module waits for as it runs is an ordinary one, and part of its job.
3. **Before a load,** subscribe with what's running, and no `since`. At first that's only the entry
   points. Wait for the receipt, whose `batch` is the job's *mark*. But if a notice that you haven't
   carried out came before it, the mark is the first such notice's `batch` less one.
4. **For a patch,** the mark is its `batch`. Fetch the modules in `rerun`, and any ordinary imports
   that they now need. Run each once, in the order of `rerun`, but hold a module back for any of
   them that it now leads to by ordinary imports, unless that one leads back. On such a circle, link
   it to the new version that has yet to run, unless that import accepts its own replacement. Then
   carry out the handovers in order: give the new versions of `modules` to the module `to`, and
   don't rerun it.
5. **After each job,** discard the modules that nothing uses any more. Subscribe with the rest, and
   with the mark as `since`. List lazy modules in the order in which they began to load. Describe
   and hash each module as you fetched it, whatever is on disk now. Drop every notice that came
   before the receipt, even a reload, since it comes again if it still matters. Then the job is
   over. After a patch, you needn't subscribe or drop anything if you'd list just what you last did.
6. **Reload** when you take a `reload`, if a patch fails, or if the connection ends. Then start
   again on a new connection.

## How the broker decides
**Which files have changed.** A saved file has changed for a preview unless the batch gives it the
same hash as the preview's latest subscription. So if either hash is missing, it has changed, even
if the preview happened to fetch that very save. There are two exceptions:
- Undoing an edit is a change. A save after the subscription counts, though it has the same hash, if
  the file's previous save had another hash or none. Subscribing again forgets the earlier saves,
  except those that `since` brings back.
- Having a file's last save excuses the earlier ones. The saves of a file from before the
  subscription, which `since` brings back, haven't changed it if the last of them has the same hash.

**Patch or reload.** A preview hears nothing of a batch if it has loaded none of the changed files,
and only then. Otherwise each change climbs up through the importers, lazy or not. It goes no higher
than a module that accepts its own replacement, and never through an accepted import.
- The page reloads if a change reaches an entry point that doesn't accept its own replacement. So it
  does if a change reaches a leftover module: one where neither it nor any module above it accepts
  its own replacement or is an accepted import. The reload names the path that the change took,
  which is a shortest path to such an entry point if there is one.
- Otherwise the patch reruns just the modules that the changes reached, each once.
- A module that isn't rerun gets one handover, if it has anything to take. That lists its accepted
  imports that are rerun and don't accept their own replacement, in the order of `rerun`.

**The order of a patch.** A module reruns after each one that its imports lead to within the patch,
unless that one leads back to it. Such a circle is broken first at its lazy imports, and then at the
modules that accept their own replacement. A circle that's left reruns in the order in which the
page loaded. Handovers come in that order too, by their receivers.

## Memory
The broker remembers the latest batches, for `since` and for previews that are behind. It keeps
about 64 MiB of them, or an eighth of its memory limit if that's less. The limit is `STET_MEMORY`,
or else the container's or the machine's. So `STET_MEMORY=64M` keeps some 45 batches of 500 files
with hashes. It forgets more, down to a 256th of the limit, when it needs the room for a save.

A preview that needs a forgotten batch gets an error. A line that's too large for the memory that's
left has its connection reset. [NOTES.md](NOTES.md) has the other limits, and the finer rules.

## What's proved, and what's only tested
`stet prove` checks the proofs, and `stet test --scripts` runs the tests.

**These are proved,** for every subscription and every series of batches:
- The broker follows all of [How the broker decides](#how-the-broker-decides), with just the
  modules, imports and entry points that the preview gave. Working out the order in which the page
  loaded is only tested.
- A file whose every save has the subscription's hash never counts as changed. A save after the
  subscription always counts if its hash differs from that of the file's previous save.
- Each importer of a rerun module is either rerun or handed the new version, and never both, unless
  that module accepts its own replacement.
- Choosing between a patch and a reload always ends and never panics, given the memory and time.
- Before it waits for a request, the broker goes through the batches that are due to that preview,
  in order and skipping none. For each that concerns the preview, it sends one line with the batch's
  number and the decision. If a batch has been forgotten or a send fails, it goes no further.
- A connection's requests are answered one by one, in order, and none after a refusal.
- A well-formed subscription is refused only for a repeated module, a missing entry point or a
  `since` that's out of range. A first one starts from the latest batch, and a later one skips none.
  Its receipt says where it starts.
- A batch keeps its files, their hashes and the number on its receipt until it's forgotten, and the
  oldest are forgotten first.
- Answering a subscription leaves the remembered batches alone.

The proofs stop where a line is handed to the connection, and where the remembered batches are read
and changed. They don't say that a connection's task ever gets to run, or that it doesn't panic
elsewhere. They take the claims of Stet's own libraries as given.

**These are only tested:**
- The order in which a page loaded is checked against a slow model, on small and random pages.
- A preview that follows [the steps above](#what-a-preview-does) carries out at most one patch for
  each batch, and is left with no old code once the saves stop. src/preview.tests runs such a
  preview on random pages, with saves, loads and patches overlapping.
- A save becomes just one batch, even if its sender can't be answered, and wakes each preview. A
  stuck preview holds up nobody else. The tests have clients that act at once, stall or leave.
- Reading a subscription and working out a preview's notices leave the remembered batches alone too,
  so one preview's hashes never change what another hears. Previews do share the broker's memory.
- Requests are read however their JSON is spelled, and messages have the members shown above. A
  malformed request gets an error with the right reason, and its connection is closed.
- The broker remembers as much as it says, and what it remembers never stops a save. That's run
  through the built program with little memory.
- The built program takes the largest lines, such as a circle of 220,000 modules.
- The 60-second timeouts, a full broker and shutting down behave as they should.

**These are checked as it runs:** a line's size, and each connection's memory and processor time. A
connection that goes over one of those, or panics, is closed, and the others carry on. Of those
checks, only the one on a line's size is tested.
