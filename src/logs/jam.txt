Tipping buckets

What lies below, and the time to fall there:
spout s   b (0.101 s), then the basin (0.452 s)
lip of b  the basin (0.303 s)

Tips in the first 6.452 s, timed in seconds:
 tips  spills  is back  bucket  drops
5.101   5.501    6.301  b          10  in the cycle
Drops so far: 12 dripped = 0 in buckets + 0 in the air + 12 in the basin.

Cycle: from 0.452 s on, everything repeats every 6 s.
Each cycle takes 12 drops to the basin.

Totals in each cycle:
bucket  tips  drops missed
b          1             2

Warning: b and s may collide in a swing.
