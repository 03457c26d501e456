title Two drops at once
spout low at -5 70 drips 1/s opens 128ms
spout high at 5 100 drips 1/s
bucket cup at 0 50 holds 1 pours right tip 0.1s return 0.2s
bucket under_low at -8 20 holds 2 pours left width 10
bucket under_high at 4 20 holds 2 pours right width 10
