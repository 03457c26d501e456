title Still shut
spout tap at 0 100 drips 1/s
spout late at 60 100 drips 1/s opens 1h
bucket cup at 0 50 holds 3 pours right
bucket dry at 60 50 holds 3 pours left
