title Drift
spout quick at -14 90 drips 151.37/min
spout slow at 14 90 drips 97.1/min
bucket left at -14 68 holds 7 pours right width 18
bucket right at 14 68 holds 5 pours left width 18
bucket middle at 0 42 holds 23 pours right width 26
