Crowded

What lies below, and the time to fall there:
spout west   cup (0.101 s), then pail (0.187 s), then tray (0.252 s), then the basin (0.404 s)
spout east   cup (0.079 s), then the basin (0.399 s)
spout low    pail (0.079 s), then tray (0.187 s), then the basin (0.367 s)
lip of pail  the basin (0.329 s)
lip of cup   pail (0.064 s), then tray (0.181 s), then the basin (0.365 s)
lip of tray  the basin (0.282 s)

Tips in the first 30 s, timed in seconds:
  tips  spills  is back  bucket  drops
10.101  10.501   11.301  cup        20  in the cycle
21.101  21.501   22.301  cup        20  in the cycle
21.565  21.965   22.765  pail       40  in the cycle
Drops so far: 75 dripped = 30 in buckets + 3 in the air + 42 in the basin.

Cycle: from 0.882 s on, everything repeats every 2 min 56 s.
To see all of it, use --show 176.882s.
Each cycle takes 440 drops to the basin.

Totals in each cycle:
bucket  tips  drops missed
pail       8           104
cup       16            32
tray       1             4

Rhythm in each cycle, timed in seconds:
bucket  first tip  shortest gap  mean gap  longest gap
pail       21.565        22.000    22.000       22.000
cup        10.101        11.000    11.000       11.000
tray      175.682       176.000   176.000      176.000

With 3 waits skipped, this plays in 13.864 s.

Warning: pail and low may collide in a swing.
Warning: pail and cup may collide in a swing.
Warning: pail and tray may collide in a swing.
Warning: cup and west may collide in a swing.
Warning: cup and east may collide in a swing.
