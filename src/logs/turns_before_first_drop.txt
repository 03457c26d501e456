Taking turns

What lies below, and the time to fall there:
spout west    heron (0.226 s), then the basin (0.452 s)
spout east    crane (0.226 s), then the basin (0.452 s)
lip of heron  the basin (0.365 s)
lip of crane  the basin (0.365 s)

Nothing tips in the first 3.499 s.
Drops so far: 6 dripped = 6 in buckets + 0 in the air + 0 in the basin.

Cycle: from 3.452 s on, everything repeats every 6 s.
To see all of it, use --show 9.452s.
Each cycle takes 24 drops to the basin.

Totals in each cycle:
bucket  tips  drops missed
heron      1             2
crane      1             2
