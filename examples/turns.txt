# Two like cups take turns, since the second tap opens half a cycle after the first.
title Taking turns

spout west at -30 100 drips 2/s
spout east at  30 100 drips 2/s opens 3s

bucket heron at -30 70 holds 10 pours right
bucket crane at  30 70 holds 10 pours left
