No.

What lies below, and the time to fall there:
spout tap   cup (0.303 s), then the basin (0.452 s)
lip of cup  the basin (0.303 s)

Tips in the first 15.503 s, timed in seconds:
  tips  spills  is back  bucket  drops
 4.970   5.370    6.170  cup         2  in the cycle
 9.637  10.037   10.837  cup         2  in the cycle
14.303  14.703   15.503  cup         2  in the cycle
Drops so far: 6 dripped = 0 in buckets + 0 in the air + 6 in the basin.

Cycle: from 1.503 s on, everything repeats every 14 s.
Each cycle takes 6 drops to the basin.

Totals in each cycle:
bucket  tips  drops missed
cup        3             0
