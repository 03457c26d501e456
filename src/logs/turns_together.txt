Taking turns

What lies below, and the time to fall there:
spout west    heron (0.226 s), then the basin (0.452 s)
spout east    crane (0.226 s), then the basin (0.452 s)
lip of heron  the basin (0.365 s)
lip of crane  the basin (0.365 s)

Tips in the first 6.452 s, timed in seconds:
 tips  spills  is back  bucket  drops
5.226   5.626    6.426  heron      10  in the cycle
5.226   5.626    6.426  crane      10  in the cycle
Drops so far: 24 dripped = 0 in buckets + 0 in the air + 24 in the basin.

Cycle: from 0.452 s on, everything repeats every 6 s.
Each cycle takes 24 drops to the basin.

Totals in each cycle:
bucket  tips  drops missed
heron      1             2
crane      1             2
