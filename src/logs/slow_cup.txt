Slow cup

What lies below, and the time to fall there:
spout tap   cup (0.303 s), then the basin (0.452 s)
lip of cup  the basin (0.303 s)

Tips in the first 31.503 s, timed in seconds:
  tips  spills  is back  bucket  drops
30.303  30.703   31.503  cup        30  in the cycle
Drops so far: 31 dripped = 0 in buckets + 0 in the air + 31 in the basin.

Cycle: from 0.503 s on, everything repeats every 31 s.
Each cycle takes 31 drops to the basin.

Totals in each cycle:
bucket  tips  drops missed
cup        1             1

With 1 wait skipped, this plays in 6.703 s.
