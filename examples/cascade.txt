# Two spouts and six buckets that settle into a rhythm.
title Zigzag Cascade

spout west at -22 128 drips 3/s
spout east at  34 128 drips 90/min

bucket wren   at -22 108 holds 5  pours right width 16
bucket finch  at  34 104 holds 7  pours left  width 18
bucket thrush at  -8  82 holds 14 pours right width 22
bucket dove   at  20  76 holds 12 pours left  width 22
bucket heron  at   5  48 holds 36 pours left  width 30 tip 0.6s return 1.2s
bucket swan   at -18  20 holds 70 pours left  width 36 tip 0.8s return 1.6s
