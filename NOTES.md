# Notes

## Rules that must always hold
1. A preview that never loaded a changed file hears nothing.
2. If any import path from a changed file, lazy or not, reaches any entry point with no accepting
   module and no accepted import, the preview reloads.
3. I never lose a preview's state for nothing: it reloads only if some path has nothing to accept
   the change, and a patch stops at the nearest accepting modules and accepted imports. A module
   that a change reaches only by its accepted imports isn't rerun, and is never the reason for a
   reload.
4. A patch leaves no old code running: it reruns every changed module. Unless a rerun module accepts
   its own replacement, each of its importers is either rerun or handed the new version, and never
   both.
5. Each module is rerun once in a patch, even when imports form a circle.
6. A module reruns after each one that it leads to within the patch, lazily or not, unless that one
   leads back to it. It never reruns before one of its ordinary imports, unless the two are on a
   circle of ordinary imports within the patch.
7. A preview never misses a save without knowing: it hears of the batches that concern it in order,
   or its connection ends. One that's stuck holds up nobody else.
8. A file that I haven't edited since a preview loaded it is never the reason for a reload or a
   rerun, so long as its hash is always given. Here "loaded" is what the preview's latest
   subscription says, since the broker can't know what it fetched for a patch.
9. One preview's hashes never change what another hears.
10. A preview that follows README.md carries out at most one patch for each batch. Once the saves
    stop, it runs the latest save of each of its modules, and none is left with an old import that
    it should have had replaced. That's so however saves, loads and patches overlap.
11. The batches that the broker remembers never stop it from taking a save.

## Other rules
**Requests**
- These are ignored: an import of a module that isn't listed, a name in `accepted_imports` that
  isn't a listed import of that module, a repeat in that list or among the entry points, and a name
  in `hashes` that isn't in `changed`. That last takes no room in the history.
- A hash is any string, even an empty one, and is compared exactly.
- A whole request is refused if it has an unknown member, a name that isn't valid Unicode, a `hash`
  of null, or `hashes` that isn't an object of strings or has a name twice.
- A subscription is refused if it lists a module twice, or else if it lacks an entry point. The
  error names the first such module.
- `since` is refused on a connection's first subscription, and if it's before that subscription's
  batch or after the last one that the broker has dealt with for this preview.
- Every batch gets a number and a receipt, even one that's empty or changes nothing.
- One connection may both subscribe and publish. A carriage return may come before a newline.

**Notices**
- A preview gets at most one notice for a batch with each subscription, and batches aren't merged.
- A module on a circle is above itself. So if one that no entry point leads to accepts its import on
  that circle, a save of its own file reruns the circle, and doesn't reload the page.
- The order in which a page loaded follows ordinary imports alone, accepted or not, each from top to
  bottom. It starts from each entry point in turn, then from each lazily imported module in the
  order of `modules`, and then from the rest in that order.

**Connections and memory**
- A client may be silent for as long as it likes between lines. It's disconnected if it stalls for
  60 seconds in the middle of one, or reads nothing for that long while the broker waits to write.
- If a client leaves or stays stuck with batches unanswered, those that can still be read are
  published, up to the first line that's unfinished or isn't a request.
- A full broker refuses the newcomer. It has room for a connection for each 16 MiB of its memory
  limit, if there are file descriptors enough.
- A batch that's larger than the whole history is remembered until the next one, unless memory is
  short.
