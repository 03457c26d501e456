Courtyard shishi-odoshi

What lies below, and the time to fall there:
spout tap                   cup (0.212 s), then great_copper_trough (0.441 s), then the basin (0.554 s)
spout side                  ladle (0.212 s), then the basin (0.554 s)
lip of cup                  pail (0.229 s), then great_copper_trough (0.370 s), then the basin (0.499 s)
lip of ladle                pail (0.229 s), then the basin (0.499 s)
lip of pail                 great_copper_trough (0.242 s), then the basin (0.413 s)
lip of great_copper_trough  the basin (0.268 s)

Tips from 35 min to 36 min, timed in seconds:
    tips    spills   is back  bucket               drops
2102.538  2102.938  2103.738  cup                   1000
2103.167  2103.867  2105.267  pail                  3000
2103.308  2104.308  2106.308  great_copper_trough  10000
Drops so far: 15516 dripped = 848 in buckets + 2 in the air + 14666 in the basin.

No cycle: the whole state doesn't recur in the first 24 h.

Totals from 35 min to 36 min:
bucket               tips  drops missed
cup                     1             5
ladle                   0             0
pail                    1           600
great_copper_trough     1          3445
