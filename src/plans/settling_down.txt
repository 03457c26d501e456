title Settling down
spout tap at 0 100 drips 1/s
spout side at 15 100 drips 2/s
bucket cup at 0 70 holds 5 pours right
bucket pail at 14 40 holds 6 pours right
bucket tray at 10 10 holds 1 pours left width 6
bucket spare at -40 20 holds 5 pours left
