Slow cup

What lies below, and the time to fall there:
spout tap   cup (0.303 s), then the basin (0.452 s)
lip of cup  the basin (0.303 s)

Nothing tips from 27.303 s to 29.303 s.
Drops so far: 29 dripped = 29 in buckets + 0 in the air + 0 in the basin.

Cycle: from 0.503 s on, everything repeats every 31 s.
To see all of it, use --show 31s.
Each cycle takes 31 drops to the basin.

Totals in each cycle:
bucket  tips  drops missed
cup        1             1

With 0 waits skipped, this plays in 2 s.
