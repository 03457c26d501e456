title Crowded
bucket pail at -8 58 holds 40 pours right
spout west at -4 80 drips 1/s
bucket cup at 0 70 holds 20 pours left
spout east at 4 78 drips 1/s
spout low at -17 66 drips 1/2s
bucket tray at -8 44 holds 100 pours left
