Back just in time

What lies below, and the time to fall there:
spout west     prompt (0.303 s), then the basin (0.452 s)
spout east     late (0.303 s), then the basin (0.452 s)
lip of prompt  the basin (0.303 s)
lip of late    the basin (0.303 s)

Tips in the first 3.303 s, timed in seconds:
 tips  spills  is back  bucket  drops
1.303   1.703    2.303  prompt      1
1.303   1.703    2.304  late        1
2.303   2.703    3.303  prompt      1  in the cycle
3.303   3.703    4.303  prompt      1  in the cycle
3.303   3.703    4.304  late        1  in the cycle
Drops so far: 6 dripped = 2 in buckets + 0 in the air + 4 in the basin.

Cycle: from 1.303 s on, everything repeats every 2 s.
Each cycle takes 4 drops to the basin.

Totals in each cycle:
bucket  tips  drops missed
prompt     2             0
late       1             1

Rhythm in each cycle, timed in seconds:
bucket  first tip  shortest gap  mean gap  longest gap
prompt      1.303         1.000     1.000        1.000
late        1.303         2.000     2.000        2.000
