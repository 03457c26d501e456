# Tipping Bucket Water Sculpture

This program shows you a water feature's rhythm before you weld it. You list its dripping spouts and
its tipping buckets in a text file, which is called a plan. The program works out where the water
falls, when each bucket tips, and whether the whole sculpture settles into a cycle that repeats. It
prints a log of the tips, and saves an animated SVG picture that plays in real time in a web browser.

## Running it
This plan is in examples/two_cups.txt. A tap drips into a small cup, which pours into a larger one.

    title Two Cups
    spout  tap   at 0 100  drips 2/s
    bucket upper at 0 70   holds 4  pours right
    bucket lower at 15 30  holds 8  pours left  width 30

Build the program, and then give it the plan and a name for the picture:

    stet build
    tmp/main examples/two_cups.txt tmp/two_cups.svg

It prints this log:

    Two Cups

    What lies below, and the time to fall there:
    spout tap     upper (0.226 s), then the basin (0.452 s)
    lip of upper  lower (0.237 s), then the basin (0.365 s)
    lip of lower  the basin (0.215 s)

    Tips in the first 7.063 s, timed in seconds:
     tips  spills  is back  bucket  drops
    2.226   2.626    3.426  upper       4  in the cycle
    5.226   5.626    6.426  upper       4  in the cycle
    5.863   6.263    7.063  lower       8  in the cycle
    Drops so far: 14 dripped = 1 in buckets + 1 in the air + 12 in the basin.

    Cycle: from 1.063 s on, everything repeats every 6 s.
    Each cycle takes 12 drops to the basin.

    Totals in each cycle:
    bucket  tips  drops missed
    upper      2             4
    lower      1             0

The upper cup tips every 3 s, and misses two drops each time while it swings. Every second spill
fills the lower cup, so the whole sculpture repeats every 6 s. Open tmp/two_cups.svg in a browser to
watch it. If a whole cycle is shown, as it is here, the animation loops it. Otherwise it starts
again, and says so.

The folder examples/ has larger plans to try. The one in cascade.txt repeats every 2 min 40 s, and
the one in drift.txt has two spouts that drift in and out of step.

## The plan
Each line of a plan gives the title, a spout or a bucket. The title is optional, and there has to be
at least one spout. A `#` begins a comment, which runs to the end of its line, even in the title.

    title WORDS
    spout  NAME  at X HEIGHT  drips RATE
    bucket NAME  at X HEIGHT  holds DROPS  pours left

The settings after a name may come in any order. Those that have a default may be left out.

| Setting | For | What it gives |
|-|-|-|
| `at X HEIGHT` | both | The place of the nozzle or the pivot, in cm across and cm above the basin, to one decimal place. |
| `drips RATE` | a spout | How fast it drips, such as `2.5/s`, `90/min` or `3/7s`. |
| `opens TIME` | a spout | How long it's shut at first, from `0s`, the default, to `24h`. |
| `holds DROPS` | a bucket | Its capacity. It tips when it has this many drops. |
| `pours left`, `pours right` | a bucket | The side that its lip is on. |
| `width CM` | a bucket | The width of its mouth, 20 by default. It's half as deep, with the pivot at its centre. |
| `tip TIME` | a bucket | The time from reaching its capacity until it spills, `0.4s` by default. |
| `return TIME` | a bucket | The time from spilling until it's upright again, `0.8s` by default. |

Water falls straight down under gravity. A bucket pours from the edge of its width, level with its
floor. From when it tips until it's back, water misses it and falls on, to the next bucket under it
or to the basin. NOTES.md has the finer rules.

## The options

    tmp/main PLAN [SVG] [OPTIONS]

| Argument | What it does |
|-|-|
| `PLAN` | This is the file that has the plan, or `-` for standard input. |
| `SVG` | This is where to save the picture. Leave it out to get just the log. |
| `--from TIME` | The log and the picture cover what comes after this time. The default is `0s`. |
| `--show TIME` | They end this long after `--from`, or once they have a whole cycle if that's sooner. The default is `5m`. |
| `--search TIME` | The program looks this far for a cycle, and at least to the end of `--show`. The default is `24h`. |
| `--skip-waits` | The picture plays each long wait between swings in 1 s. |
| `--rhythm` | The log gets a table of the time between each bucket's tips. |

An option may shorten `min` to `m`, though a plan may not. This command shows one minute of a
sculpture, looks 100 hours ahead for its cycle, and keeps the log in a file:

    tmp/main examples/drift.txt tmp/drift.svg --show 1m --search 100h > tmp/drift.log

The exit code is 1 for a mistake in the plan, 2 for a wrong option or a plan that can't be read, and
3 if output can't be written. If the log's reader goes away, as `| head` does, it's 141.

## What's proved
These hold for every plan, at every moment that the program works out.
- **No water is lost or made up.** Every drop that has dripped is in a bucket, in the air or in the
  basin.
- **A spout gives no water before it opens,** nor until its first drop has had a full interval to
  form. From its opening, it keeps exactly to its rate, in whole drops.
- **A bucket tips at its capacity, and only then.** An upright one always holds less. It spills all
  its water after its `tip` time, and is upright again after its `return` time. It catches nothing
  while it swings.
- **Water falls straight down** from its spout or lip. It meets just the buckets under it, highest
  first, and then the basin, each at the time that gravity gives. It gets past a bucket only if that
  one is swinging or has just been filled.
- **Every tip and landing is recorded.** Each tip is recorded once, at its own millisecond, and the
  landings add up to what each bucket and the basin gained.
- **A reported cycle is real.** The entire state is the same at its start and its end, and the same
  things go on happening after the same times. Every spout is open by its start, and as much water
  reaches the basin in a cycle as drips from the spouts. That it's the earliest and shortest cycle,
  and that "No cycle" is right, are only tested.
- **A plan that's accepted** has a spout, and no upright bucket touches another or a nozzle.
- **All that touches a bucket's room to swing is found,** whether it's a nozzle or a later bucket's
  room, and no other part of the plan is. That the room holds the whole swing, and that the log
  lists each pair once and in order, are only tested. [Room to swing](#room-to-swing) gives its size.
- **`--skip-waits` skips nothing within 2 s of a swing that it has found,** so those swings are timed
  to play in real time. A skip is timed to take exactly 1 s, and nothing to play out of order.
  Finding the swings, skipping every long wait, and keeping the 2 s where a loop starts again are
  only tested.
- **The number of drops to draw for part of a spill** is its share of 40, rounded up, or the true
  count if the spill has 40 or fewer. Where those drops are drawn is only tested.
- **The program changes a file only by saving the picture,** and only after it has checked that file.
  Which files pass the check is only tested. A file that another program writes between the check
  and the save would be replaced.
- **The log stays off standard output when the picture is sent there.** Which paths count as
  standard output, and that the picture and the log each arrive whole, are only tested.

The proofs cover the working out, and little that comes before or after it. Reading the plan's
numbers, writing the log and drawing the picture are only tested. It isn't proved that the program
always finishes, or that it never crashes.

The limits on lengths, times, rates and capacities, and that a bucket is above the basin, are
checked as the plan is read. That it uses no files but `PLAN` and `SVG` is checked as it runs.

## What's only tested
A separate model moves every drop in every millisecond. It's compared with the program on generated
sculptures, both in even rows and irregular, with up to four spouts and eight buckets of different
widths, for their first few seconds or their first cycle. That covers:
- which water is caught when several lots arrive in one millisecond, and the counts of missed drops
- the cycle: that it's the earliest and shortest, and that none within the search is overlooked
- that every event reaches the log and the picture
- the log's routes, tips, totals, counts of drops and warnings
- the finished picture, played back from its text through several loops: each bucket's place, tilt
  and water, the forming and falling drops, the ripples, and the score's marks and playhead
- the log and the picture again from a later start, and the table of rhythms
- in slower sculptures, for up to a minute: which waits are skipped, and the picture with its skips
  and signs
- the water, the cycle, the log, the rhythms and the picture again with spouts that open late, and
  that no drop is drawn on a shut spout

Other generated tests check that:
- a spill is drawn whole and in proportion, however it's split
- the loop shows the same drops as playing straight on would, at any scale
- a swinging bucket stays on the page, and a nozzle or a bucket that's in its way gets a warning
- titles and names are on the page, at the right size and clear of the score's marks, as measured by
  the letter widths of the DejaVu and Liberation fonts
- names are drawn in front of the sculpture, with an outline that contrasts with them
- a plan that's written out is read back the same, and one with an odd line break is refused
- the picture replaces only the files that it may, whatever they hold

The plan's other mistakes, the options, the rest of the picture, and saving it through links, pipes
and devices are tested by examples. So is that `opens 0s` gives the same log and picture as leaving
it out. No test plays the picture in a real browser.

## Going further, and the limits

### Two cups that take turns
Like cups under like taps tip together. In examples/turns.txt, the second tap opens 3 s later:

    spout west at -30 100 drips 2/s
    spout east at  30 100 drips 2/s opens 3s

    bucket heron at -30 70 holds 10 pours right
    bucket crane at  30 70 holds 10 pours left

Its first drop takes a full interval to form, so it drips at 3.5 s, 4 s, 4.5 s and so on. Each cup
then tips every 6 s, halfway between the other's tips.

    tmp/main examples/turns.txt tmp/turns.svg

The log lists these tips:

     tips  spills  is back  bucket  drops
    5.226   5.626    6.426  heron      10  in the cycle
    8.226   8.626    9.426  crane      10  in the cycle

All times still count from 0, those of `--from` and `--search` too. No cycle starts until every
spout is open, so for one that opens after most of a day, raise `--search`.

### A life-size sculpture
The cups in examples/courtyard.txt hold thousands of drops, and its trough first tips after 35
minutes. Three options help with that, alone or together. None changes what the water does.

**Go straight to the trough's tip.**

    tmp/main examples/courtyard.txt tmp/courtyard.svg --from 35m --show 1m

The sculpture still starts dry at 0, and all times count from then. The picture opens with the
water, swings and drops as they are at 35 min, and the log lists the `Tips from 35 min to 36 min`.
With a cycle, a whole period is looped, from `--from` or the cycle's start, whichever is later. The
time before `--from` is still worked through, at under a second for each 100 hours here.

**Watch two hours in six minutes.**

    tmp/main examples/courtyard.txt tmp/courtyard.svg --show 2h --skip-waits

The picture is 0.5 MB, where it would be 9 MB. The log ends with this line:

    With 55 waits skipped, this plays in 6 min 5.94 s.

The sculpture is busy from 2 s before any tip until 2 s after that bucket is back, and that plays in
real time. The rest is waiting, and a wait of over 1 s plays in exactly 1 s. Meanwhile there are no
drops or ripples, the water rises evenly, a sign gives the wait's length, and the playhead hurries
across the chart. Tips outside what's shown count too, and so do those in a loop's other repeats.

**Read off the time between tips.**

    tmp/main examples/courtyard.txt --rhythm

The log ends with this table:

    Rhythm in the first 24 h, timed in seconds:
    bucket               first tip  shortest gap  mean gap  longest gap
    cup                    232.771       233.720   233.721      233.721
    ladle                  277.669       278.497   278.497      278.498
    pail                   556.795       467.441   508.920      556.995
    great_copper_trough   2103.308      1431.723  1702.840     2103.489

With no cycle, as here, it covers the whole search, whatever is shown. With one, it has the gaps
that follow each tip in one cycle. The mean is rounded to a millisecond, and `-` means there's no
figure.

### Room to swing
A bucket's room to swing is a box, from its floor to 0.3 of its width above its mouth, and from its
back to 0.06 of its width beyond its lip. If that touches a nozzle or another bucket's room, even
just at an edge, the log ends with a line for each pair:

    Warning: b and s may collide in a swing.

The buckets are in the plan's order, each paired first with nozzles and then with later buckets. The
plan still runs, and the exit code is 0.

It's a simple rule, with limits:
- It may warn of parts that would just clear. A bucket doesn't sweep the whole box, two may never
  swing at the same time, and one that never tips is warned of too.
- It ignores pipes and posts, and takes a nozzle to be a point.
- The box fits the scoop that's in the picture. A bucket with square corners would need more room.

### Long titles and names
All the picture's text is whole and on the page. Room is made for a name of up to 30 letters at the
size that a short one would have. A longer name, or a long title or caption, may be drawn smaller.
The sculpture's names are in front of all its buckets, pipes and water, and have a dark outline.

Your browser picks the font, so text is measured by a rule that errs on the wide side:

| Character | Width, as a multiple of the font's size |
|-|-|
| a space, and `. , f i j l t` | 0.42 |
| `m w M W @ %` | 1.1 |
| the rest of `a` to `z`, digits, and `_ - ·` | 0.65 |
| the rest of ASCII | 0.9 |
| anything else, but for a combining accent, which takes no room | 1.3 |

That's the limit: text that's drawn wider, as in a monospaced font or with a rare sign such as `‱`,
can still run off the page. Text that's drawn narrower may be moved or shrunk sooner than it needs.

### Where the picture and the log go
The picture replaces a file only if that's empty or begins with `<svg`, as these pictures do. The
name makes no difference, and a link is judged by the file that it leads to. Any other file is left
as it was, and the exit code is 3. A pipe or a device, such as `/dev/stdout`, is just written to.

If `SVG` is `/dev/stdout`, `/dev/fd/1` or `/proc/self/fd/1`, standard output holds just the picture,
and the log goes to standard error. With any other path, the log is on standard output.

### How long it takes
A day's search takes a fraction of a second for the examples. With no cycle, it takes about a minute
for 20 spouts and 200 buckets, and longer with hundreds of drips a second, so lower `--search` there.
