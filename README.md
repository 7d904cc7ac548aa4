# Patch or Reload

A development broker that follows a changed file up through its importers, and tells each open
preview to rerun a few modules or to reload.

    stet build
    tmp/main --port 7070
