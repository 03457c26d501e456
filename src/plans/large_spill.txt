# The pail catches 958 of the cup's 1,000 drops.
spout tap at 0 150 drips 5/s
bucket cup at 0 125 holds 1000 pours right width 12
bucket pail at 10 70 holds 960 pours right width 26
