title Two taps, one cup
spout slow at -4 100 drips 1/s
spout quick opens 1250ms at 4 100 drips 7/s
bucket cup at 0 70 holds 12 pours right
