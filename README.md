# Tipping Bucket Water Sculpture

Shows a water feature's rhythm before you weld it. List your spouts and buckets, and this works out
what lies under each lip, when each bucket tips, and whether the whole thing falls into a cycle. It
prints a log of the tips, and saves an animated SVG that plays in real time in a web browser.

    stet build
    tmp/main examples/cascade.txt tmp/cascade.svg
    tmp/main examples/drift.txt tmp/drift.svg --show 1m --search 100h > tmp/drift.log

The first repeats every 2 min 40 s. The second has two spouts that drift in and out of step.

| Argument | |
|-|-|
| `PLAN` | The file that describes the sculpture, or `-` for standard input. |
| `SVG` | Where to save the animation. Leave it out for just the log. |
| `--show 5m` | The log and the animation end with the first cycle, or after this long if that's sooner. |
| `--search 24h` | How far to look for a cycle. |

If a whole cycle is shown, the animation loops it. Otherwise it starts again from dry, and says so.
The exit code is 1 for a mistake in the plan, 2 for a wrong option or a plan that can't be read, and
3 if output can't be written.

A day's search takes a fraction of a second for the examples. With no cycle, it takes about a minute
for 20 spouts and 200 buckets, and longer with hundreds of drips a second, so lower `--search` there.

## The plan

    title Two Cups                # optional
    spout  tap   at 0 100  drips 2.5/s
    bucket upper at 0 70   holds 6   pours right
    bucket lower at 15 30  holds 20  pours left  width 30  tip 0.6s  return 1.2s

| Setting | |
|-|-|
| `at X HEIGHT` | Where the nozzle or the pivot is: cm across, and cm above the basin, to one decimal place. |
| `drips RATE` | Such as `2.5/s`, `90/min` or `3/7s`. |
| `holds DROPS` | The bucket's capacity. |
| `pours left`, `pours right` | The side that its lip is on. |
| `width CM` | The width of its mouth, 20 by default. It's half as deep, with the pivot at its centre. |
| `tip TIME` | From reaching its capacity until it spills, `0.4s` by default. |
| `return TIME` | From spilling until it's upright again, `0.8s` by default. |

Water falls straight down under gravity. A bucket pours from the edge of its width, level with its
floor. From when it tips until it's back, water misses it and falls on. NOTES.md has the finer rules.

## What's proved
- Every drop that has dripped is in a bucket, in the air or in the basin, after every step.
- A bucket is tipping only while it holds exactly the capacity in its plan, and an upright one always
  holds less. A swinging bucket catches nothing.
- A reported cycle comes with two runs of this sculpture, stopped at its start and its end, in which
  every spout, every bucket and all the water in the air are the same. As much water reaches the
  basin in a cycle as drips from the spouts.
- The buckets that are found under a point are just those whose mouths are below it and span it,
  highest first.

These are about runs that finish. That the program never panics isn't proved.

## What's only tested
A separate model moves every drop in every millisecond. On generated sculptures, it's compared with:
- when each bucket tips, where the water goes, and the log's tips and totals
- the cycle: that it's the earliest and shortest, and that none within the search is overlooked
- the animation's tilts, water levels and falling drops, played back from its keyframes through
  several loops

Reading the plan, the rest of the picture and saving it are tested by examples.
