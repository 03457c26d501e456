# The first spout's name is where the second's pipe is.
spout north_wall at 0 150 drips 2/s
spout east at 15 150 drips 1/s
