Tipping buckets

What lies below, and the time to fall there:
spout tap    cup (0.212 s), then pail (0.388 s), then the basin (0.554 s)
lip of cup   pail (0.305 s), then the basin (0.499 s)
lip of pail  the basin (0.360 s)

Tips in the first 3 min 22.117 s, timed in seconds:
   tips   spills  is back  bucket  drops
200.212  200.612  201.412  cup      1000  in the cycle
200.917  201.317  202.117  pail      960  in the cycle
Drops so far: 1010 dripped = 4 in buckets + 1 in the air + 1005 in the basin.

Cycle: from 1.117 s on, everything repeats every 3 min 21 s.
Each cycle takes 1,005 drops to the basin.

Totals in each cycle:
bucket  tips  drops missed
cup        1             5
pail       1            45
