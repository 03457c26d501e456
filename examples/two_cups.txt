title Two Cups
spout  tap   at 0 100  drips 2/s
bucket upper at 0 70   holds 4  pours right
bucket lower at 15 30  holds 8  pours left  width 30
