Drift

What lies below, and the time to fall there:
spout quick    left (0.189 s), then the basin (0.429 s)
spout slow     right (0.189 s), then the basin (0.429 s)
lip of left    middle (0.175 s), then the basin (0.360 s)
lip of right   middle (0.175 s), then the basin (0.360 s)
lip of middle  the basin (0.270 s)

Tips from 10.892 s to 18.109 s, timed in seconds:
  tips  spills  is back  bucket  drops
14.402  14.802   15.602  right       5
14.856  15.256   16.056  left        7
15.431  15.831   16.631  middle     23
18.109  18.509   19.309  right       5
Drops so far: 74 dripped = 10 in buckets + 0 in the air + 64 in the basin.

No cycle: the whole state doesn't recur in the first 18.109 s.

Totals from 10.892 s to 18.109 s:
bucket  tips  drops missed
left       1             6
right      2             2
middle     1             1

Rhythm in the first 18.109 s, timed in seconds:
bucket  first tip  shortest gap  mean gap  longest gap
left        2.964         3.964     3.964        3.964
right       3.279         3.707     3.708        3.708
middle      7.562         7.869     7.869        7.869
