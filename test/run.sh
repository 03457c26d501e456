#!/bin/sh
# Runs the built program, $PROGRAM, on a small sculpture. It starts in an empty folder.
set -eu

cat > cup.txt <<'PLAN'
spout tap at 0 100 drips 1/s
bucket cup at 0 50 holds 3 pours right
PLAN

"$PROGRAM" cup.txt > log
grep -qF 'Cycle: from 0.503 s on, everything repeats every 4 s.' log

code=0
"$PROGRAM" missing.txt 2> err || code=$?
[ "$code" = 2 ]
grep -qF 'no such file or folder' err
