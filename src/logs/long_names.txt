Courtyard shishi-odoshi for the walled garden, third draft with the copper trough

What lies below, and the time to fall there:
spout north_wall_bamboo_pipe            upper_left_bamboo_cup (0.235 s), then the basin (0.452 s)
spout south_wall_lion_head              great_copper_trough_by_the_gate (0.268 s), then the basin (0.452 s)
lip of upper_left_bamboo_cup            lower_left_bamboo_cup (0.222 s), then the basin (0.370 s)
lip of lower_left_bamboo_cup            the basin (0.275 s)
lip of great_copper_trough_by_the_gate  the basin (0.335 s)

Tips in the first 6.057 s, timed in seconds:
 tips  spills  is back  bucket                           drops
1.735   2.135    2.935  upper_left_bamboo_cup                3  in the cycle
4.235   4.635    5.435  upper_left_bamboo_cup                3  in the cycle
4.268   4.668    5.468  great_copper_trough_by_the_gate      4  in the cycle
4.857   5.257    6.057  lower_left_bamboo_cup                6  in the cycle
Drops so far: 18 dripped = 1 in buckets + 2 in the air + 15 in the basin.

Cycle: from 1.057 s on, everything repeats every 5 s.
Each cycle takes 15 drops to the basin.

Totals in each cycle:
bucket                           tips  drops missed
upper_left_bamboo_cup               2             4
lower_left_bamboo_cup               1             0
great_copper_trough_by_the_gate     1             1
