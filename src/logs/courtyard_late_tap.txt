Courtyard shishi-odoshi

What lies below, and the time to fall there:
spout tap                   cup (0.212 s), then great_copper_trough (0.441 s), then the basin (0.554 s)
spout side                  ladle (0.212 s), then the basin (0.554 s)
lip of cup                  pail (0.229 s), then great_copper_trough (0.370 s), then the basin (0.499 s)
lip of ladle                pail (0.229 s), then the basin (0.499 s)
lip of pail                 great_copper_trough (0.242 s), then the basin (0.413 s)
lip of great_copper_trough  the basin (0.268 s)

Tips from 2 min to 12 min, timed in seconds:
   tips   spills  is back  bucket  drops
232.771  233.171  233.971  cup      1000
427.669  428.069  428.869  ladle     800
466.492  466.892  467.692  cup      1000
700.212  700.612  701.412  cup      1000
700.841  701.541  702.941  pail     3000
706.166  706.566  707.366  ladle     800
Drops so far: 4739 dripped = 4731 in buckets + 2 in the air + 6 in the basin.

No cycle: the whole state doesn't recur in the first 2 h.

Totals from 2 min to 12 min:
bucket               tips  drops missed
cup                     3            15
ladle                   2             6
pail                    1           800
great_copper_trough     0             0

Rhythm in the first 2 h, timed in seconds:
bucket               first tip  shortest gap  mean gap  longest gap
cup                    232.771       233.720   233.721      233.721
ladle                  427.669       278.497   278.497      278.498
pail                   700.841       467.441   506.395      556.994
great_copper_trough   1636.667      1424.336  1763.512     2102.688

With 5 waits skipped, this plays in 31.754 s.
