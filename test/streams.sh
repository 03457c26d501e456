#!/bin/sh
# Wherever the built program, $PROGRAM, is told to send the picture, that and the log each arrive
# whole, and apart. It starts in an empty folder.
set -eu

# The first plan's log ends in a warning.
printf 'spout s at 0 100 drips 2/s\nbucket b at 0 70 holds 10 pours right width 100\n' > jam.txt
printf 'spout north_wall at 0 150 drips 2/s\nspout east at 15 150 drips 1/s\n' > pipes.txt
cp "$(dirname "$0")/../examples/turns.txt" .

to_files() { "$PROGRAM" "$@" > out 2> err; }
to_pipes() { { "$PROGRAM" "$@" | cat > out; } 2>&1 | cat > err; }

for plan in jam.txt pipes.txt turns.txt; do
  for options in '' '--from 1m --rhythm --skip-waits'; do
    "$PROGRAM" "$plan" picture $options > log 2> err
    [ ! -s err ]
    for send in to_files to_pipes; do
      for name in /dev/stdout /dev/fd/1 /proc/self/fd/1; do
        "$send" "$plan" "$name" $options
        cmp picture out
        cmp log err
      done

      for name in /dev/stderr /dev/fd/2 /proc/self/fd/2; do
        "$send" "$plan" "$name" $options
        cmp log out
        cmp picture err
      done
    done
  done
done

# A log that's lost is a failure on either stream.
code=0
"$PROGRAM" jam.txt /dev/stdout > out 2> /dev/full || code=$?
[ "$code" = 3 ]

# So is a reader that goes away. This log is too long for a pipe to hold.
printf 'title %s\n' "$(head -c 2000000 /dev/zero | tr '\0' x)" >> jam.txt
{ "$PROGRAM" jam.txt /dev/stdout 2>&1 > out || echo $? > code; } | head -c 1 > /dev/null
[ "$(cat code)" = 141 ]
