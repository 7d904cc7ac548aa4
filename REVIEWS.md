# Reviews

## 2027-01-08, at 71378d3
One bug, in what README.md tells a preview to do. No single decision was found to be wrong.

### Bug: a preview that follows README.md gets a flood of patches when saves queue up
README.md tells a preview to subscribe again after a patch, with that patch's `batch` as `since`.
With hashes, that applies to every edit.

**Input.** The entry point main (hash m1) imports f0 to f99, each of which accepts and has the hash
`old`. As in a checkout, all 100 files change, and the watcher publishes a batch for each with the
hash `new`, reading each receipt. The preview takes its notices in order, and 25 ms for a patch. If
the patch changed a hash, it subscribes again with the hashes that it's now running, and with that
patch's `batch` as `since`.

**The right answer** is about 100 patches. README.md says that "a notice may be repeated", but by
rule 8 a file that hasn't been edited since the preview loaded it is never the reason for a rerun.

**What happened.** The preview got 5,050 patches, and was busy for 128 seconds. It reran f99, which
was saved once, 100 times. If it doesn't subscribe again, it gets 100 patches and takes 3 seconds.

It's worse for a preview that subscribes again after every patch, as the last paragraph of "Files
that are rewritten unchanged" reads. Take `main > view; view*` with the hash v0, and save view as
v1, v2 and so on while the preview is paused, as at a breakpoint. Then let it go on, giving the last
hash each time. Four saves brought patches for the batches 1, 2, 3, 4, 2, 3, 3, 3. Ten saves brought
512 patches, and twenty brought 524,288.

### For the owner to decide
Each of these was seen. README.md or NOTES.md allows it, but it could hurt.
1. **A file that's been edited once is rerun by every later "save all",** until the preview
   subscribes again (open question 2). With view at v1, saving view=v2 twice brings two patches. So
   a preview has to choose between this and the bug above.
2. **Two edits during a load reload a page that's up to date** (open question 3). Subscribe with
   main alone, save cfg=c2 and cfg=c3, and subscribe with `main > cfg`, c3 and `since`. It reloads.
3. **A "save all" during the first load reloads the page.** README.md's first subscription has just
   the entry points, and a preview that hasn't fetched them has no hash to give. Saving main
   unchanged then brings a reload. A compiler that's still writing could do that to each new load.
4. **Subscribing again can hide an undo.** With view at v1, save view=v2. Before the preview reads
   that patch, it subscribes again with v1, as before a lazy load. Saving view=v1 then brings
   nothing, so it runs v2 until it subscribes with v2 and the patch's `batch` as `since`.
5. **Full batches with hashes soon fill the history.** With 5,000 files, 58-byte paths and SHA-256
   hashes, a `since` from 30 saves ago worked, and one from 40 ago got "too old to be remembered".
   A watcher that doesn't wait for receipts can also cut off previews that aren't stuck. With 20,000
   files and 12 previews, a burst of 60 batches cut off 4 in one run and 11 in another. None was cut
   off when the watcher waited. Each is told, but has to reload.
6. **A save can be dropped with no error.** A whole `publish` with no newline, followed by a
   half-close, gets no reply and no number. Of 20,000 saves that a watcher sent in one write before
   it closed, 3,367 were published, and no preview was told of the rest. A burst of 2,000 lost
   none.

### Tried, and found right
All of this went through the built program.
- 18,000 random batches for three previews at a time, against a model written for this review. They
  had circles, lazy and accepted imports, several entry points, hashes, undos and `since`. It
  checked each silence, path, order and handover.
- Some 40 odd lines: repeated and escaped names, nulls, a file called `type`, bad Unicode, deep
  nesting, huge numbers, HTTP, and a bad line among good ones.
- Twelve shapes of 8 MiB subscription with `type` last, each replaced and then given four of the
  largest batches. Each series took under 3 seconds.
- 300 previews, four watchers at once, 2,000 watchers that send one save and leave, a stuck preview,
  a save that arrives in the middle of a preview's line, a `since` on a new connection, and SIGTERM
  while busy.

### What's called proved
README.md called it proved that one preview's hashes never change what another hears. The claim
covers only answering a subscription. In a scratch copy, `tell` published a preview's unchanged
files as a new batch, and all 132 claims were still proved. The real code does no such thing, and
README.md now says which part is proved.
