# Patch or Reload

A development broker that follows a changed file up through its importers, and tells each open
preview to rerun a few modules or to reload.

    stet build
    tmp/main --port 7070

It has no sign-in, so it listens only on 127.0.0.1. It saves nothing, and SIGTERM stops it.

## Try it
In another terminal, with bash, subscribe a preview and then publish two saves:

```bash
exec 3<>/dev/tcp/127.0.0.1/7070 4<>/dev/tcp/127.0.0.1/7070  # a preview and a watcher
echo '{"type":"subscribe","entry":"main.js","modules":[' \
  '{"name":"main.js","imports":["cart.js","config.js"]},' \
  '{"name":"cart.js","imports":["price.js"],"accepts":true},' \
  '{"name":"price.js"},{"name":"config.js"}]}' >&3
head -n 1 <&3
echo '{"type":"publish","changed":["price.js","blog.js"]}' >&4
echo '{"type":"publish","changed":["config.js"]}' >&4
head -n 2 <&3
```

The preview hears:

```json
{"type":"subscribed","batch":0}
{"type":"patch","batch":1,"rerun":["price.js","cart.js"]}
{"type":"reload","batch":2,"path":["config.js","main.js"]}
```

## The protocol
Each message is one line of JSON over TCP, whose `type` says which it is. A client's line can have
up to 8 MiB.

| A client sends | With | Meaning |
|-|-|-|
| `subscribe` | `entry`, `modules`, and optionally `other_entries` and `since` | This is what I've loaded. It replaces what I said before. See [What a preview does](#what-a-preview-does). |
| `publish` | `changed`, and optionally `hashes` | These files have been saved. |

A module has a `name`, which is that of its file. It may have `imports`, in the order of its source,
and `lazy_imports`, which it loads on demand. A name in both lists is an ordinary import. Names are
compared exactly, so use absolute paths if several projects share a broker.

With `"accepts":true`, a module accepts its own replacement. It's rerun when it or something below
it changes, and its importers are left alone.

With `accepted_imports`, a module lists those of its imports whose new versions it can take while it
keeps running. See [Accepting an import](#accepting-an-import).

With a `hash`, a module says what's in its file, so that writing the same again disturbs nothing.
See [Files that are rewritten unchanged](#files-that-are-rewritten-unchanged).

A page with several scripts lists its further entry points in `other_entries`, in the order in which
they run after `entry`. Every rule about the entry point holds for each of them: it has to be among
the modules, and unless it accepts, a change that reaches it reloads the page. Repeats are harmless.

| The broker sends | With | Meaning |
|-|-|-|
| `subscribed` | `batch` | You'll hear of the batches after this one that concern you. |
| `published` | `batch` | Your batch has this number. They count up from 1. |
| `patch` | `batch`, `rerun`, and `handovers` if there are any | Rerun these modules, in this order. Then carry out the handovers. |
| `reload` | `batch`, `path` | Reload, because nothing accepts on this path up from a changed file. |
| `error` | `reason` | This connection is closing. |

A change climbs through a lazy import as through an ordinary one, so being lazy changes only the
order of a patch. There, a module comes after each one that it leads to, lazily or not, unless that
one leads back to it. Such a circle is broken first at its lazy imports. A circle of ordinary
imports that's left is broken at an accepting module, or if it has none, runs as it did when the
page loaded.

**The order in which a page loaded** follows ordinary imports alone. It starts from each entry point
in turn, then from each lazily imported module in the order of `modules`, and then from the rest in
that order. The broker can't know which lazy module really loaded first, so list them as they began
to load.

**A leftover module can reload the page,** since a change may reach it with nothing above it to
accept. An importer counts as accepting if it has that module, or one above it, as an accepted
import.

**With `since`,** the broker looks again at the batches after that one, by the new subscription.
Their notices follow the receipt.

**A watcher should read each receipt before it closes.** If it doesn't, the broker still publishes
the whole lines that it can read, but the system may discard some, above all from a long burst.

## What a preview does
A notice is a `patch` or a `reload`. Keep reading from the broker even while you're sending to it.

1. **Do one job at a time,** either a load or a patch. The page's first load is a job, and so is
   each lazy import. Other loads wait until the job is over, and so do notices, which you take in
   order. An import that a module waits for as it runs is an ordinary one, and part of its job.
2. **Before a load,** subscribe with what's running, and no `since`. At first that's only the entry
   points. Wait for the receipt, whose `batch` is the job's *mark*. But if a notice that you haven't
   carried out came before it, the mark is the first such notice's `batch` less one.
3. **For a patch,** the mark is its `batch`. Fetch the modules in `rerun`, and any ordinary imports
   that they now need. Run each once, in the order of `rerun`, but hold a module back for any of
   them that it now leads to by ordinary imports, unless that one leads back. On such a circle, link
   it to the new version that has yet to run, unless that import accepts its own replacement. Then
   carry out the handovers.
4. **After each job,** discard the modules that nothing uses any more. Subscribe with the rest, and
   with the mark as `since`. Describe and hash each module as you fetched it, whatever is on disk
   now. Drop every notice that came before the receipt, even a reload, and then the job is over.
   After a patch, you needn't subscribe or drop anything if you'd list just what you last did.
5. **Reload** when you take a `reload`, if a patch fails, or if the connection ends. Then start
   again on a new connection.

Once the saves stop, such a preview runs the latest save of each of its modules, and none holds an
import that should have been replaced. It carries out at most one patch for each batch.

Dropping a notice loses nothing, since step 4 brings it again if it still matters. So while a
preview works through many saves, it may be sent each notice many times. Without hashes, the broker
can't tell whether a job fetched a save from after its mark, so it may patch or reload for that.

## Accepting an import
A store holds the page's state, and can take a new reducer without losing it. It says so like this:

```json
{"type":"subscribe","entry":"main","modules":[
  {"name":"main","imports":["store","view"]},
  {"name":"store","imports":["reducer"],"accepted_imports":["reducer"]},
  {"name":"reducer","imports":["slice"]},
  {"name":"view","imports":["store"],"accepts":true},
  {"name":"slice"}]}
```

Once that's sent, as one line, a save of slice brings:

```json
{"type":"patch","batch":1,"rerun":["slice","reducer"],"handovers":[{"to":"store","modules":["reducer"]}]}
```

**A preview carries out the handovers in order, after it has rerun everything.** For each, it gives
the new versions of `modules` to the module `to`, which it doesn't rerun. Here it might call a
function of the store's that swaps in the reducer and keeps the state.

A change doesn't climb through an accepted import, ordinary or lazy, but it still climbs to every
other importer. If it reaches the store by another import, or the store's own file changed, the
store is rerun or the page reloads, as for any module. Accepting an entry point doesn't prevent the
reload when a change reaches it. In the order of `rerun`, and of loading, an accepted import is an
import like any other.

A module that isn't rerun gets one handover, with each of its accepted imports that is, in the order
of `rerun`. One that accepts its own replacement is handed to nobody. Handovers come in the order in
which their receivers ran when the page loaded.

## Files that are rewritten unchanged
A compiler may write every file when you edit one. So a preview can give each module's `hash`, and a
watcher can give `hashes` for any of its files. Each of these is sent as one line:

```json
{"type":"subscribe","entry":"main","modules":[
  {"name":"main","imports":["view"],"hash":"m1"},
  {"name":"view","accepts":true,"hash":"v1"}]}
{"type":"publish","changed":["main","view"],"hashes":{"main":"m1","view":"v2"}}
```

Only view has changed, so the page doesn't reload:

```json
{"type":"patch","batch":1,"rerun":["view"]}
```

A file hasn't changed for a preview if the batch gives it the same hash as that preview's
subscription did. The preview hears what the rest of the batch would bring, which may be nothing,
and another file's change can still have the module rerun, handed an import or on a reload's path.
If the hashes differ, or either is missing, the file has changed. A hash is any string, even an
empty one, and is compared exactly. The broker never reads a file, and every batch gets its number
and receipt.

**Having a file's last save excuses the earlier ones.** If its last save before a subscription has
that subscription's hash, the earlier saves that `since` brings back haven't changed it either. So
two edits during a load are no news to a preview that fetched the second.

**Undoing an edit is a change.** After the patch above, the preview runs v2, so a save of view with
v1 reruns it again. That holds whenever the file's last save under this subscription had another
hash or none. But an undo from before the subscription, as with `since`, is no change.

**A preview gives the hashes of what it's running now,** which is why it subscribes again after a
patch. Until it does, each save of v2 reruns view. If it gave v1 again, it wouldn't hear of an undo.

## Memory
The broker remembers the latest batches, for `since` and for previews that are behind. It keeps
about 64 MiB of them, or an eighth of its memory limit if that's less. The limit is `STET_MEMORY`,
or else the container's or the machine's. So `STET_MEMORY=64M` keeps 8 MiB, which is some 45 batches
of 500 files with hashes, and `512M` keeps the full amount.

It forgets more, down to a 256th of the limit, when that's needed to make room for a save, as with a
very large one or large previews. So the batches that it remembers don't stop it from taking a save.
A preview that needs a forgotten one gets an error, and reloads. A line that's too large for the
memory that's left has its connection reset.

## What's proved, and what's tested
**Which files have changed.** These are proved for every subscription and every series of batches
(src/edits.stet):
- A saved file has changed if its hash differs from the subscription's, or either is missing. The
  one exception is a save from before the subscription, which hasn't changed the file if its last
  save before the subscription has that hash.
- If the two are the same, it has changed only for an undo: the batch came after the subscription,
  and the file's previous save had another hash or none.
- So a file whose every save has had the subscription's hash never counts as changed.
- A save made after the subscription always counts if its hash differs from that of the file's
  previous save.

These rules go by the preview's latest subscription, and not by what it's really running.
Subscribing again forgets the earlier saves, except those that `since` brings back. Below, a changed
file is one that has changed by these rules.

**The decision.** These are proved for every graph and every batch (src/plan.stet, in the terms of
src/rules.stet). An import may be lazy, except where it's called ordinary.
- A preview hears nothing if it never loaded a changed file, and only then.
- It reloads if an import path with no accepting module and no accepted import reaches an entry
  point, or reaches a module with no accepting module and no accepted import anywhere above it, and
  only then.
- A reload names one of those paths. If any reaches an entry point, it names a shortest that does.
- A patch reruns every changed module that's loaded, and every importer up to the nearest accepting
  modules and accepted imports. It reruns nothing else, and each module once. So a module that a
  change reaches only by its accepted imports isn't rerun.
- Unless a rerun module accepts its own replacement, each of its importers is either rerun or handed
  the new version, and never both.
- A module that isn't rerun gets just one handover, if it has anything to take. That lists its
  accepted imports that are rerun and don't accept their own replacement, in the order of `rerun`.
  There are no other handovers.
- A module reruns after each one that it leads to within the patch, unless that one leads back to
  it there. The same holds of ordinary imports alone.
- A module reruns before one of its ordinary imports only if they're on a circle of ordinary imports
  within the patch. Even then the import is one that accepts its own replacement, unless they're on
  such a circle where none does.
- A circle of ordinary imports where no module accepts its own replacement reruns in the order that
  the broker worked out for the page's load. Handovers come in that order too, by their receivers.
  Working out that order is only tested.
- Deciding always ends, and never panics. That leaves out running out of memory or time.

It's also proved that the graph has just the modules, imports and entry points of the subscription,
that just the imports listed in `imports` are ordinary, and that just those listed in
`accepted_imports` are accepted.

**The delivery.** These are proved of each connection (src/session.stet, src/talk.stet and
src/history.stet). A preview's place is the last batch that the broker has dealt with for it.
- Before it waits for a request, the broker goes through the batches after the preview's place, in
  order and skipping none. If one has been forgotten or a send fails, it goes no further.
- For each, it sends one line of JSON with that batch's number and the decision for those of its
  files that have changed for this preview, or nothing if the preview isn't affected.
- Requests are answered one by one, in the order in which they're read, and none after a refusal.
- A published batch keeps its files, their hashes and the number on its receipt until it's
  forgotten, and the oldest are forgotten first.
- One preview's hashes never change what another hears. Part of this is proved: each preview is
  judged by its own hashes, and answering a subscription leaves the shared history of batches alone.
  That the history is also left alone while a subscription is read, and while a preview's notices
  are worked out, is only tested. Previews do share the broker's memory, as under [Memory](#memory).
- A well-formed subscription is accepted unless it lists a module twice, lacks one of its entry
  points or has a `since` that's out of range. A new preview's place is the latest batch.
  Subscribing again keeps that place or goes back to `since`, and the receipt says where it is.

These proofs stop where a line is handed to the connection, and where the shared history is read and
changed. They don't say that a connection's task ever gets to run, or that it doesn't panic outside
the decision. All the proofs take the claims of Stet's own libraries as given, such as those of its
sorts and its JSON.

**Only tested:**
- The order in which a page loaded. A model that loads by the rule above, and tries every path,
  checks that and each decision on pages of three modules and on random larger ones, with and
  without lazy imports, accepted imports and further entry points.
- That a save wakes each preview, which then reads the right number for the latest batch, and that a
  stuck preview holds up nobody else. The tests include clients that act at once, stall or leave,
  and random sessions that are checked against a plain list of the saves.
- That a save becomes just one batch, and is published even if its sender can't be answered.
- That subscribing on both sides of a load brings just the saves made during it.
- That a preview which reads the file for each patch ends up running what's on disk, through edits,
  undos and saves with no hash.
- That a preview which follows [the list above](#what-a-preview-does) is left with no old code, and
  carries out at most one patch for each batch. src/preview.tests is such a preview. It's run on
  random pages whose imports change, with saves, loads and patches overlapping at every step.
- Reading a request, unless it's written as Stet's own JSON library would write it.
- Refusing a malformed request, such as one with bad `hashes`, and what follows any refusal: an
  error that gives the right reason, and closing the connection.
- The names in the JSON, and leaving out `handovers` when there are none.
- That remembered batches never stop a save, through the built program with limits of 32 and 64 MiB.
- The 60-second limits, how much history is kept, a full broker, and shutting down.
- The largest messages, such as a circle of 220,000 modules, a patch with 140,000 handovers or a
  batch with 555,000 hashes, through the built program.

**Checked at run time:** a line's size, and each connection's memory and processor time. A
connection that goes over one of those, or panics, is closed, and the others carry on. Of all that,
only the line's limit is tested.
