Settling down

What lies below, and the time to fall there:
spout tap     cup (0.226 s), then the basin (0.452 s)
spout side    pail (0.335 s), then the basin (0.452 s)
lip of cup    pail (0.202 s), then tray (0.331 s), then the basin (0.365 s)
lip of pail   the basin (0.268 s)
lip of tray   the basin (0.132 s)
lip of spare  the basin (0.175 s)

Tips from 3 s to 8 s, timed in seconds:
 tips  spills  is back  bucket  drops
3.335   3.735    4.535  pail        6
5.226   5.626    6.426  cup         5
5.828   6.228    7.028  pail        6
5.957   6.357    7.157  tray        1
Drops so far: 24 dripped = 3 in buckets + 2 in the air + 19 in the basin.

Cycle: from 7.157 s on, everything repeats every 6 s.
To see all of it, use --show 10.157s.
Each cycle takes 18 drops to the basin.

Totals in each cycle:
bucket  tips  drops missed
cup        1             1
pail       2             5
tray       0             0
spare      0             0

Rhythm in each cycle, timed in seconds:
bucket  first tip  shortest gap  mean gap  longest gap
cup         5.226         6.000     6.000        6.000
pail        3.335         1.993     3.000        4.007
tray        5.957             -         -            -
spare           -             -         -            -
