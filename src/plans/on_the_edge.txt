title On the edge
# The room of cup runs from -10 to 11.2 across, and from 65 to 81 up.
spout corner at 11.2 81 drips 1/s
spout higher at 0 81.1 drips 2/s
spout wider at 11.3 70 drips 1/s
spout behind at -10.1 70 drips 1/s
bucket cup at 0 70 holds 4 pours right
# The first two rooms just touch, lip to lip. The next two are 1 mm apart.
bucket a at 50 70 holds 4 pours right
bucket b at 72.4 70 holds 4 pours left
bucket c at 150 70 holds 4 pours right
bucket d at 172.5 70 holds 4 pours left
