Tipping buckets

What lies below, and the time to fall there:
spout tap      cup (0.303 s), then trough (0.341 s), then the basin (0.639 s)
lip of cup     trough (0.064 s), then the basin (0.544 s)
lip of trough  the basin (0.501 s)

Tips in the first 53.467 s, timed in seconds:
  tips  spills  is back  bucket  drops
 2.803   3.203    4.003  cup         5  in the cycle
 6.303   6.703    7.503  cup         5  in the cycle
 9.803  10.203   11.003  cup         5  in the cycle
13.303  13.703   14.503  cup         5  in the cycle
16.803  17.203   18.003  cup         5  in the cycle
20.303  20.703   21.503  cup         5  in the cycle
23.803  24.203   25.003  cup         5  in the cycle
27.303  27.703   28.503  cup         5  in the cycle
30.803  31.203   32.003  cup         5  in the cycle
34.303  34.703   35.503  cup         5  in the cycle
37.803  38.203   39.003  cup         5  in the cycle
41.303  41.703   42.503  cup         5  in the cycle
44.803  45.203   46.003  cup         5  in the cycle
48.303  48.703   49.503  cup         5  in the cycle
51.803  52.203   53.003  cup         5  in the cycle
52.267  52.667   53.467  trough    100  in the cycle
Drops so far: 106 dripped = 1 in buckets + 0 in the air + 105 in the basin.

Cycle: from 0.967 s on, everything repeats every 52.5 s.
Each cycle takes 105 drops to the basin.

Totals in each cycle:
bucket  tips  drops missed
cup       15            30
trough     1             5

Warning: cup and trough may collide in a swing.
