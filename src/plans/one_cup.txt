spout tap at 0 100 drips 1/s
bucket cup at 0 50 holds 3 pours right
