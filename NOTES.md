# Notes

## Open questions
1. Should an undone edit be heard? A preview subscribes with v1, is patched to v2, and then the file
   is saved as v1 again. By the hashes alone it would hear nothing and go on running v2, against
   rules 4 and 7. So that save counts as a change.
2. Should the broker take a patched preview to have the batch's hash? It doesn't, since it can't
   know what the preview fetched. Each further save of v2 reruns the module, until the preview
   subscribes again with v2. So in rule 8, "loaded" is what the latest subscription says.

## Rules that must always hold
1. A preview that never loaded a changed file hears nothing.
2. If any import path from a changed file, lazy or not, reaches any entry point with no accepting
   module and no accepted import, the preview reloads.
3. I never lose a preview's state for nothing: it reloads only if some path has nothing to accept
   the change, and a patch stops at the nearest accepting modules and accepted imports. A module
   that a change reaches only by its accepted imports isn't rerun, and is never the reason for a
   reload.
4. A patch leaves no old code running: it reruns every changed module. Unless a rerun module accepts
   its own replacement, each of its importers is either rerun or handed the new version, and never
   both.
5. Each module is rerun once in a patch, even when imports form a circle.
6. A module reruns after each one that it leads to within the patch, lazily or not, unless that one
   leads back to it. It never reruns before one of its ordinary imports, unless the two are on a
   circle of ordinary imports within the patch.
7. A preview never misses a save without knowing: it hears of the batches that concern it in order,
   or its connection ends. One that's stuck holds up nobody else.
8. A file that I haven't edited since a preview loaded it is never the reason for a reload or a
   rerun, so long as its hash is always given.
9. One preview's hashes never change what another hears.
10. Once the saves stop, a preview that follows README.md runs the latest save of each of its
    modules, and none is left with an old import that it should have had replaced. That's so however
    saves, loads and patches overlap.
11. Such a preview carries out at most one patch for each batch.
12. The batches that the broker remembers never stop it from taking a save.

## Other rules
- A batch that's looked at again after `since` counts as a file's last save, for the batches that
  follow. So an edit that's heard of that way can be undone too.
- A name in `hashes` that isn't in `changed` is ignored, and takes no room in the history. `hashes`
  is refused if it isn't an object of strings, or has a name twice. A `hash` of null is refused too.
- An import of a module that isn't listed is ignored, whether it's lazy or ordinary.
- A name in `accepted_imports` is ignored unless the module imports it and it's listed. Repeats are
  harmless.
- A leftover module on a circle is above itself. So if it accepts its import on that circle, a save
  of its own file reruns the circle, and doesn't reload the page.
- A subscription is refused if it lists a module twice, or doesn't list one of its entry points.
  The error names the first that's missing.
- A request with an unknown member is refused, and so is a whole batch if one name isn't valid
  Unicode. Every refusal closes the connection.
- `since` is refused on a connection's first subscription, and if it's before that subscription's
  batch or after the last one that the broker has dealt with for this preview.
- A preview gets at most one notice for a batch with each subscription, and batches aren't merged.
- After a patch or a reload, the broker goes on using the same graph until the preview subscribes
  again.
- A reload's path never goes through an accepted import. It's a shortest such path to any entry
  point that doesn't accept, if the change reaches one.
- An empty batch gets a number. One connection may both subscribe and publish.
- If a client leaves or stays stuck with batches unanswered, those that can still be read are
  published, up to the first line that's unfinished or isn't a request.
- A batch that's larger than the whole history is remembered until the next one, unless memory is
  short.
- A client may be silent for as long as it likes between lines. It's disconnected if it stalls for
  60 seconds in the middle of one, or reads nothing for that long while the broker waits to write.
- A full broker refuses the newcomer. It has room for a connection for each 16 MiB of its memory
  limit, if there are file descriptors enough.
