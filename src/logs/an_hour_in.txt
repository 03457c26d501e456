One cup

What lies below, and the time to fall there:
spout tap   cup (0.303 s), then the basin (0.452 s)
lip of cup  the basin (0.303 s)

Tips from 1 h 3.5 s to 1 h 7.5 s, timed in seconds:
    tips    spills   is back  bucket  drops
3607.303  3607.703  3608.503  cup         3  in the cycle
Drops so far: 3607 dripped = 3 in buckets + 0 in the air + 3604 in the basin.

Cycle: from 0.503 s on, everything repeats every 4 s.
Each cycle takes 4 drops to the basin.

Totals in each cycle:
bucket  tips  drops missed
cup        1             1
