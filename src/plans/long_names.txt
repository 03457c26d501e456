title Courtyard shishi-odoshi for the walled garden, third draft with the copper trough
spout north_wall_bamboo_pipe at 0 100 drips 2/s
spout south_wall_lion_head at 150 100 drips 1/s
bucket upper_left_bamboo_cup at 0 70 holds 3 pours right width 12
bucket lower_left_bamboo_cup at 8 40 holds 6 pours right width 12
bucket great_copper_trough_by_the_gate at 150 60 holds 4 pours left width 20
