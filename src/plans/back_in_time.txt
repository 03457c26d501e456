title Back just in time
spout west at -30 100 drips 1/s
spout east at 30 100 drips 1/s
bucket prompt at -30 50 holds 1 pours right return 600ms
bucket late at 30 50 holds 1 pours left return 601ms
