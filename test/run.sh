#!/bin/sh
# Runs the built program, $PROGRAM, on the examples and on large sculptures. It starts in an empty
# folder.
set -eu

examples=$(dirname "$0")/../examples

"$PROGRAM" "$examples/cascade.txt" cascade.svg > log
grep -qxF 'Cycle: from 2.184 s on, everything repeats every 2 min 40 s.' log
grep -qF "begin='2184ms' dur='160000ms' repeatCount='indefinite'" cascade.svg

"$PROGRAM" "$examples/drift.txt" drift.svg > log
grep -qxF "No cycle: the whole state doesn't recur in the first 24 h." log
grep -qF "begin='0ms' dur='300000ms' repeatCount='indefinite'" drift.svg

# This pins both pictures, byte for byte. Any change to how they're drawn needs a new checksum.
[ "$(cat cascade.svg drift.svg | cksum)" = '856334398 569224' ]

# Two cups take turns, even if the second tap opens a day later.
"$PROGRAM" "$examples/turns.txt" turns.svg > log
grep -qxF 'Cycle: from 3.452 s on, everything repeats every 6 s.' log
sed 's/opens 3s/opens 24h/' "$examples/turns.txt" | "$PROGRAM" - --search 25h --rhythm > log
grep -qxF 'Cycle: from 24 h 0.452 s on, everything repeats every 6 s.' log
grep -q '^crane  *86405.226 ' log

# Two hours of a life-size sculpture take under 1 MB once its waits are skipped. The options may
# come before the files.
"$PROGRAM" --skip-waits --rhythm --show 2h "$examples/courtyard.txt" courtyard.svg > log
[ "$(tail -n 1 log)" = 'With 55 waits skipped, this plays in 6 min 5.94 s.' ]
[ "$(wc -c < courtyard.svg)" -lt 1000000 ]

# Nor does what comes before --from take any room.
"$PROGRAM" "$examples/courtyard.txt" courtyard.svg --from 100h --show 1m > log
grep -qxF 'Totals from 100 h to 100 h 1 min:' log
[ "$(wc -c < courtyard.svg)" -lt 100000 ]

code=0
"$PROGRAM" missing.txt 2> err || code=$?
[ "$code" = 2 ]
grep -qF 'no such file or folder' err

# A wall of 20 spouts and 200 buckets. In five minutes, spout c drips 500 + 35c times.
awk 'BEGIN {
  for (c = 0; c < 20; c++) {
    printf "spout s%d at %d 330 drips %d.1/min\n", c, 30 * c, 100 + 7 * c
    for (r = 0; r < 10; r++)
      printf "bucket b%d_%d at %d %d holds %d pours %s\n", c, r, 30 * c + 10 * (r % 2),
        300 - 30 * r, 3 + 4 * r + c % 5, (r % 2 ? "left" : "right")
  }
}' > wall.txt
"$PROGRAM" wall.txt wall.svg --search 1h > log
grep -q '^Drops so far: 16650 dripped' log
[ "$(tail -n 1 wall.svg)" = '</svg>' ]

# A row of 5,000 buckets, each too close to its own nozzle and to the next bucket.
awk 'BEGIN {
  for (c = 0; c < 5000; c++) {
    printf "spout s%d at %d 58 drips 1/s\n", c, 21 * c
    printf "bucket b%d at %d 50 holds 3 pours right\n", c, 21 * c
  }
}' > row.txt
"$PROGRAM" row.txt row.svg --show 1s --search 1s > log
[ "$(grep -c '^Warning: ' log)" = 9999 ]
[ "$(tail -n 1 log)" = 'Warning: b4999 and s4999 may collide in a swing.' ]

# Every number at one of its limits.
cat > limits.txt <<'PLAN'
spout slow at -1000000 1000000 drips 0.001/24h
spout high at 1000000 1000000 drips 3/s
spout fast at 0 0.1 drips 1000/s
bucket huge at 1000000 300000 width 1000000 holds 1000000000 pours left tip 24h return 24h
bucket tiny at -1000000 0.1 width 0.1 holds 1 pours right tip 1ms return 1ms
PLAN
"$PROGRAM" limits.txt limits.svg --show 50s --search 10m > log
grep -q '^Drops so far: 50150 dripped = 59 in buckets' log
[ "$(tail -n 1 limits.svg)" = '</svg>' ]

# The latest opening, at the rate that's written with the largest numbers.
echo 'spout fast at 0 0.1 drips 86400000/24h opens 24h' > latest.txt
"$PROGRAM" latest.txt latest.svg --from 86399s --search 25h > log
grep -qxF 'Cycle: from 24 h 0.015 s on, everything repeats every 0.001 s.' log
grep -qxF 'Drops so far: 16 dripped = 0 in buckets + 15 in the air + 1 in the basin.' log
[ "$(tail -n 1 latest.svg)" = '</svg>' ]

# A start and a show of 292 years each.
cat > glacial.txt <<'PLAN'
spout a at 0 100 drips 0.001/24h
spout b at 1 100 drips 0.001/86399.999s
bucket c at 0 50 holds 3 pours right tip 24h return 24h
PLAN
"$PROGRAM" glacial.txt glacial.svg --from 2562047h --show 2562047h --skip-waits --rhythm > log
grep -q '^With 54 waits skipped' log
[ "$(grep -c '>Skipping ' glacial.svg)" = 54 ]

# A title and names of a million letters are drawn whole, the bucket's in the score too.
long=$(head -c 1000000 /dev/zero | tr '\0' W)
cat > long.txt <<PLAN
title $long
spout s$long at 0 100 drips 1/s
bucket b$long at 0 50 holds 3 pours left
PLAN
"$PROGRAM" long.txt long.svg > log
[ "$(awk '/^<text/ && length > 1000000' long.svg | wc -l)" = 4 ]
