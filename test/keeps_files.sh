#!/bin/sh
# However the built program, $PROGRAM, is given a plan, and by whichever name it's told to save the
# picture, it replaces only an empty file or a picture. It starts in an empty folder.
set -eu

cp "$(dirname "$0")/../examples/cascade.txt" plan
"$PROGRAM" plan picture > log

# This has the plan's size, but not its words.
tr a b < plan > other
printf '<?xml version="1.0"?>\n<svg/>\n' > drawing.svg
for file in plan other drawing.svg; do
  cp "$file" "$file.original"
  ln -s "$file" "$file.soft"
  ln "$file" "$file.hard"
done

ln -s target link

by_name() { "$PROGRAM" plan "$1"; }
by_link() { "$PROGRAM" plan.soft "$1"; }
by_device() { "$PROGRAM" /dev/stdin "$1" < plan; }
by_redirect() { "$PROGRAM" - "$1" < plan; }
by_pipe() { cat plan | "$PROGRAM" - "$1"; }
by_piped_device() { cat plan | "$PROGRAM" /dev/stdin "$1"; }

for give in by_name by_link by_device by_redirect by_pipe by_piped_device; do
  for file in plan other drawing.svg; do
    for name in "$file" "./$file" "$PWD/$file" "$file.soft" "$file.hard"; do
      code=0
      "$give" "$name" > out 2> err || code=$?
      if [ "$code" != 3 ] || [ -s out ] || ! cmp -s "$file.original" "$name" ||
        ! grep -qxF "buckets: \"$name\": it isn't a picture, so it wasn't replaced" err; then
        echo "$give $name exited with $code"
        exit 1
      fi
    done
  done

  for name in target link; do
    for before in '' '<svg/>'; do
      printf %s "$before" > target
      "$give" "$name" > out
      cmp picture target
    done
  done

  "$give" /dev/stdout 2> err | cat > out
  cmp picture out
  cmp log err
done

# A link to nothing yet, a device and a named pipe are written.
rm target
by_name link > out
cmp picture target
[ -L link ]
by_name /dev/null | cmp log -
mkfifo pipe
timeout 20 cat pipe > piped &
by_name pipe > out
wait $!
cmp picture piped

# So is a standard stream that the shell adds to a file, unless that's the plan.
for stream in /dev/stdout /dev/stderr /dev/fd/1 /dev/fd/2 /proc/self/fd/1 /proc/self/fd/2; do
  cp other out
  by_name "$stream" >> out 2>&1
  cat other picture log | cmp - out
done

code=0
by_name /dev/stdout >> plan 2> err || code=$?
[ "$code" = 3 ]
cmp plan.original plan
