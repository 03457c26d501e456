spout s at 0 100 drips 2/s
bucket b at 0 70 holds 10 pours right width 100
