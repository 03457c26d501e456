Taking turns

What lies below, and the time to fall there:
spout west    heron (0.226 s), then the basin (0.452 s)
spout east    crane (0.226 s), then the basin (0.452 s)
lip of heron  the basin (0.365 s)
lip of crane  the basin (0.365 s)

Tips in the first 9.452 s, timed in seconds:
 tips  spills  is back  bucket  drops
5.226   5.626    6.426  heron      10  in the cycle
8.226   8.626    9.426  crane      10  in the cycle
Drops so far: 30 dripped = 6 in buckets + 0 in the air + 24 in the basin.

Cycle: from 3.452 s on, everything repeats every 6 s.
Each cycle takes 24 drops to the basin.

Totals in each cycle:
bucket  tips  drops missed
heron      1             2
crane      1             2

Rhythm in each cycle, timed in seconds:
bucket  first tip  shortest gap  mean gap  longest gap
heron       5.226         6.000     6.000        6.000
crane       8.226         6.000     6.000        6.000
