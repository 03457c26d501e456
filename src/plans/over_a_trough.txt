# The cup's name is where the trough is.
spout tap at 0 200 drips 2/s
bucket cup at 0 150 holds 5 pours right
bucket trough at 5 133 holds 100 pours right width 40
