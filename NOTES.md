# Notes

## Open questions
- **What if a change climbs to a module that the entry point doesn't lead to?** SPEC.md names two
  ends for a climb: an accepting module and the entry point. A loaded module may have neither above
  it, as a second script on the page does. Nothing can take its replacement, so the preview reloads.
- **Does a module accept its own replacement, or that of chosen imports?** Its own. It's rerun when
  it or something below it changes, and its importers are left alone. That goes for the entry point
  too.

## Rules that must always hold
1. A preview that never loaded a changed file hears nothing.
2. If any import path from a changed file reaches the entry point without an accepting module, the
   preview reloads.
3. I never lose a preview's state for nothing: it reloads only if some path has no module to accept
   the change, and a patch stops at the nearest accepting modules.
4. A patch leaves no old code running: it has every changed module, and every importer on the way up
   to the accepting ones.
5. Each module appears once in a patch, even when imports form a circle.
6. A module reruns after the modules that it imports, unless they form a circle.
7. A preview never misses a save without knowing: it hears of the batches that concern it in order,
   or its connection ends. One that's stuck holds up nobody else.
