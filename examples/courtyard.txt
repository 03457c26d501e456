title Courtyard shishi-odoshi
# 20 drops to the ml: cups of 50 ml, 150 ml, 500 ml
spout tap at 0 150 drips 4.3/s
spout side at 30 150 drips 173/min
bucket cup at 0 125 holds 1000 pours right width 12
bucket ladle at 30 125 holds 800 pours left width 12
bucket pail at 15 90 holds 3000 pours left width 26 tip 0.7s return 1.4s
bucket great_copper_trough at -5 45 holds 10000 pours right width 40 tip 1s return 2s
