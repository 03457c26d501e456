Two taps, one cup

What lies below, and the time to fall there:
spout slow   cup (0.226 s), then the basin (0.452 s)
spout quick  cup (0.226 s), then the basin (0.452 s)
lip of cup   the basin (0.365 s)

Tips in the first 9.56 s, timed in seconds:
 tips  spills  is back  bucket  drops
2.905   3.305    4.105  cup        12  in the cycle
5.476   5.876    6.676  cup        12  in the cycle
8.191   8.591    9.391  cup        12  in the cycle
Drops so far: 67 dripped = 1 in buckets + 2 in the air + 64 in the basin.

Cycle: from 1.56 s on, everything repeats every 8 s.
Each cycle takes 64 drops to the basin.

Totals in each cycle:
bucket  tips  drops missed
cup        3            28
