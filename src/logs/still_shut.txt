Still shut

What lies below, and the time to fall there:
spout tap   cup (0.303 s), then the basin (0.452 s)
spout late  dry (0.303 s), then the basin (0.452 s)
lip of cup  the basin (0.303 s)
lip of dry  the basin (0.303 s)

Tips in the first 9 s, timed in seconds:
 tips  spills  is back  bucket  drops
3.303   3.703    4.503  cup         3
7.303   7.703    8.503  cup         3
Drops so far: 9 dripped = 0 in buckets + 1 in the air + 8 in the basin.

No cycle: the whole state doesn't recur in the first 1 min.

Totals in the first 9 s:
bucket  tips  drops missed
cup        2             2
dry        0             0

Rhythm in the first 1 min, timed in seconds:
bucket  first tip  shortest gap  mean gap  longest gap
cup         3.303         4.000     4.000        4.000
dry             -             -         -            -
