On the edge

What lies below, and the time to fall there:
spout corner  the basin (0.407 s)
spout higher  cup (0.112 s), then the basin (0.407 s)
spout wider   the basin (0.378 s)
spout behind  the basin (0.378 s)
lip of cup    the basin (0.365 s)
lip of a      the basin (0.365 s)
lip of b      the basin (0.365 s)
lip of c      the basin (0.365 s)
lip of d      the basin (0.365 s)

Tips in the first 3.407 s, timed in seconds:
 tips  spills  is back  bucket  drops
2.112   2.512    3.312  cup         4  in the cycle
Drops so far: 15 dripped = 0 in buckets + 0 in the air + 15 in the basin.

Cycle: from 0.407 s on, everything repeats every 3 s.
Each cycle takes 15 drops to the basin.

Totals in each cycle:
bucket  tips  drops missed
cup        1             2
a          0             0
b          0             0
c          0             0
d          0             0

Warning: cup and corner may collide in a swing.
Warning: a and b may collide in a swing.
