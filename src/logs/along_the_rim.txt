Along the rim

What lies below, and the time to fall there:
spout on_rim  the basin (0.452 s)
spout inside  cup (0.268 s), then the basin (0.452 s)
lip of cup    the basin (0.335 s)
lip of pail   the basin (0.226 s)

Tips in the first 5.468 s, timed in seconds:
 tips  spills  is back  bucket  drops
1.768   2.168    2.968  cup         3  in the cycle
4.268   4.668    5.468  cup         3  in the cycle
Drops so far: 15 dripped = 0 in buckets + 0 in the air + 15 in the basin.

Cycle: from 0.468 s on, everything repeats every 5 s.
Each cycle takes 15 drops to the basin.

Totals in each cycle:
bucket  tips  drops missed
cup        2             4
pail       0             0
