#!/bin/sh
# However the built program, $PROGRAM, is given a plan, and by whichever name it's told to save the
# picture there, the plan is kept. Any other file is replaced. It starts in an empty folder.
set -eu

cp "$(dirname "$0")/../examples/cascade.txt" original
cp original plan
ln -s plan soft_link
ln plan hard_link

by_name() { "$PROGRAM" plan "$1"; }
by_link() { "$PROGRAM" soft_link "$1"; }
by_device() { "$PROGRAM" /dev/stdin "$1" < plan; }
by_redirect() { "$PROGRAM" - "$1" < plan; }
by_pipe() { cat plan | "$PROGRAM" - "$1"; }
by_piped_device() { cat plan | "$PROGRAM" /dev/stdin "$1"; }

for give in by_name by_link by_device by_redirect by_pipe by_piped_device; do
  for name in plan ./plan "$PWD/plan" soft_link hard_link; do
    code=0
    "$give" "$name" > log 2> err || code=$?
    if [ "$code" != 3 ] || ! grep -qF 'overwrite the plan' err || ! cmp -s original "$name"; then
      echo "$give $name exited with $code"
      exit 1
    fi
  done

  # This has the plan's size, but not its words.
  tr a b < original > other
  "$give" other > log
  [ "$(tail -n 1 other)" = '</svg>' ]
  "$give" /dev/stdout | grep -c '^</svg>$' > log
done
