# Reviews

## 2027-01-08, at 71378d3
One bug, in what README.md tells a preview to do. No single decision was found to be wrong.

### Bug: a preview that follows README.md gets a flood of patches when saves queue up
README.md tells a preview to subscribe again after a patch, with that patch's `batch` as `since`.
With hashes, that applies to every edit.

**Input.** The entry point main (hash m1) imports f0 to f99, each of which accepts and has the hash
`old`. As in a checkout, all 100 files change, and the watcher publishes a batch for each with the
hash `new`, reading each receipt. The preview takes its notices in order, and 25 ms for a patch. If
the patch changed a hash, it subscribes again with the hashes that it's now running, and with that
patch's `batch` as `since`.

**The right answer** is about 100 patches. README.md says that "a notice may be repeated", but by
rule 8 a file that hasn't been edited since the preview loaded it is never the reason for a rerun.

**What happened.** The preview got 5,050 patches, and was busy for 128 seconds. It reran f99, which
was saved once, 100 times. If it doesn't subscribe again, it gets 100 patches and takes 3 seconds.

It's worse for a preview that subscribes again after every patch, as the last paragraph of "Files
that are rewritten unchanged" reads. Take `main > view; view*` with the hash v0, and save view as
v1, v2 and so on while the preview is paused, as at a breakpoint. Then let it go on, giving the last
hash each time. Four saves brought patches for the batches 1, 2, 3, 4, 2, 3, 3, 3. Ten saves brought
512 patches, and twenty brought 524,288.

### For the owner to decide
Each of these was seen. README.md or NOTES.md allows it, but it could hurt.
1. **A file that's been edited once is rerun by every later "save all",** until the preview
   subscribes again (open question 2). With view at v1, saving view=v2 twice brings two patches. So
   a preview has to choose between this and the bug above.
2. **Two edits during a load reload a page that's up to date** (open question 3). Subscribe with
   main alone, save cfg=c2 and cfg=c3, and subscribe with `main > cfg`, c3 and `since`. It reloads.
3. **A "save all" during the first load reloads the page.** README.md's first subscription has just
   the entry points, and a preview that hasn't fetched them has no hash to give. Saving main
   unchanged then brings a reload. A compiler that's still writing could do that to each new load.
4. **Subscribing again can hide an undo.** With view at v1, save view=v2. Before the preview reads
   that patch, it subscribes again with v1, as before a lazy load. Saving view=v1 then brings
   nothing, so it runs v2 until it subscribes with v2 and the patch's `batch` as `since`.
5. **Full batches with hashes soon fill the history.** With 5,000 files, 58-byte paths and SHA-256
   hashes, a `since` from 30 saves ago worked, and one from 40 ago got "too old to be remembered".
   A watcher that doesn't wait for receipts can also cut off previews that aren't stuck. With 20,000
   files and 12 previews, a burst of 60 batches cut off 4 in one run and 11 in another. None was cut
   off when the watcher waited. Each is told, but has to reload.
6. **A save can be dropped with no error.** A whole `publish` with no newline, followed by a
   half-close, gets no reply and no number. Of 20,000 saves that a watcher sent in one write before
   it closed, 3,367 were published, and no preview was told of the rest. A burst of 2,000 lost
   none.

### Tried, and found right
All of this went through the built program.
- 18,000 random batches for three previews at a time, against a model written for this review. They
  had circles, lazy and accepted imports, several entry points, hashes, undos and `since`. It
  checked each silence, path, order and handover.
- Some 40 odd lines: repeated and escaped names, nulls, a file called `type`, bad Unicode, deep
  nesting, huge numbers, HTTP, and a bad line among good ones.
- Twelve shapes of 8 MiB subscription with `type` last, each replaced and then given four of the
  largest batches. Each series took under 3 seconds.
- 300 previews, four watchers at once, 2,000 watchers that send one save and leave, a stuck preview,
  a save that arrives in the middle of a preview's line, a `since` on a new connection, and SIGTERM
  while busy.

### What's called proved
README.md called it proved that one preview's hashes never change what another hears. The claim
covers only answering a subscription. In a scratch copy, `tell` published a preview's unchanged
files as a new batch, and all 132 claims were still proved. The real code does no such thing, and
README.md now says which part is proved.

## 2027-01-08, at 58457cf
Three bugs. This review looked at what a page ends up running when it follows README.md, and at a
broker that's been up for long. The bug above is still there, since no code has changed.

Graphs are written as in TICKET.md, and `~b` is a lazy import. In bugs 1 and 2, each line that the
broker sends is right for the subscription that it has, but the page is left with old code.

### Bug 1: saving a new import together with the imported file leaves old code running
That's an everyday edit: add a function to util, import it in view, and "save all".

**Input.** Subscribe with `main > view side; view*; side* > util; util`. Edit util, and edit view so
that it imports util. Publish both in batch 1. The preview reruns the patch in its order. As view's
imports have changed, it then does as README.md says, and subscribes again with `view* > util` and
`"since":1`.

**The right answer** is that view ends up with the new util, by a further patch or a reload. By rule
4 a patch leaves no old code running, and by rule 6 a module doesn't rerun before its import.

**What happened.** The patch was view, util, side, so the new view picked up the old util. After the
second receipt the preview heard nothing. So view keeps the old util while side has the new one.
That happens with or without hashes. With hashes, even `"since":0` brings nothing.

### Bug 2: with hashes, a save during a lazy load is missed by the module that's loading
**Input.** The preview follows README.md's "To miss no save", and gives the hashes of what it runs.
1. It subscribes with `main > view ~page; view* > util; util`, with u1 for util, and gets batch 0.
2. It begins to load page, which imports util and so picks up u1.
3. Saving util=u2 brings the patch util, view. The preview carries that out before the load ends,
   and subscribes again with u2 and `"since":1`.
4. The load ends. It subscribes with `page* > util` added, u2 for util, and `"since":0`.

**The right answer** is a patch that reruns page, by rules 4 and 7. If page doesn't accept, it's a
reload with the path util, page, main, by rule 2. A preview that sends no hashes gets just those.

**What happened.** It got its receipt and nothing more, whether page accepts or not, so page keeps
u1. TICKET.md does say that `since` goes by the new hashes, but README.md still promises that no
save is missed, and doesn't tell a preview to hold its patches during a load.

### Bug 3: with a small memory limit, the broker panics on every save until it's restarted
**Input.** Start it with `STET_MEMORY=64M`, as test/run.stet does. NOTES.md gives that room for four
connections. Connect one watcher and one preview of 500 modules, with 58-byte paths and SHA-256
hashes. Publish all 500 files with their hashes again and again, reading each receipt and patch.

**The right answer** is a receipt and a patch each time. The preview is up to date, so nobody needs
the old batches.

**What happened.** Save 339 reset the watcher's connection with no `error`, and the log had a panic:
"the shared state can't grow, because the process is near its memory limit". Every later save that
was tried did the same, even one of a single file, 70 seconds later, with the preview closed. An
open preview is told nothing, and a new one still gets `subscribed`.

With `STET_MEMORY=128M` and seven previews of 5,000 modules, which fit at first, save 33 reset a
preview that was up to date. Twelve such previews were fine with 256M, and with no limit set.

### For the owner to decide
This was seen. NOTES.md allows it, but it could hurt.
- **A client that writes without reading at the same time can deadlock with the broker.** Take a
  preview of 5,000 modules that reads a patch and then sends its subscription, with blocking calls
  and no `since`. Queue ten saves that each rerun every module. Both sides stopped in a write for a
  minute, and then the connection was reset. So it was with 2,000 modules and 30 saves, but not with
  500 modules. A watcher that wrote 500,000 saves before it read a receipt hung for a minute too,
  though all were published. README.md doesn't warn of this.

### Tried, and found right
All of this went through the built program.
- 6,000 random sessions with a preview that links its modules and follows README.md, checking which
  version each importer holds at the end. They had edits, undos, changing imports, handovers and
  lazy loads. Old code was left only where two files changed their imports in one batch (6 of
  1,200), or a patch came during a load with hashes (36 of 600), as in bugs 1 and 2.
- Memory stayed level through 1,500 saves of 5,000 files for twelve previews, 1.5 million small
  saves, and 3,000 previews that came and went. A `since` from 400,000 batches back took 0.06 s.
- Every Unicode character in a name, a line sent a byte at a time between saves, `hashes` as a list
  of pairs, a repeat among 50,000 hashes, and `since` as a fraction, a string or a negative number.
- Subscribing during a stream of heavy saves, and stalling within a line while patches arrive.
- A second broker on the same port, a restart after SIGKILL, SIGINT, and a broker that's suspended
  for 65 seconds in the middle of a watcher's line.
