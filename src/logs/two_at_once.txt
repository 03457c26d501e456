Two drops at once

What lies below, and the time to fall there:
spout low          cup (0.175 s), then under_low (0.312 s), then the basin (0.378 s)
spout high         cup (0.303 s), then under_high (0.398 s), then the basin (0.452 s)
lip of cup         the basin (0.303 s)
lip of under_low   the basin (0.189 s)
lip of under_high  the basin (0.189 s)

Tips in the first 3.706 s, timed in seconds:
 tips  spills  is back  bucket     drops
1.303   1.403    1.603  cup            1  in the cycle
2.303   2.403    2.603  cup            1  in the cycle
2.440   2.840    3.640  under_low      2  in the cycle
3.303   3.403    3.603  cup            1  in the cycle
Drops so far: 6 dripped = 0 in buckets + 0 in the air + 6 in the basin.

Cycle: from 0.706 s on, everything repeats every 3 s.
Each cycle takes 6 drops to the basin.

Totals in each cycle:
bucket      tips  drops missed
cup            3             3
under_low      1             1
under_high     0             0
