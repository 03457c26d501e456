# Notes

## Rules that must always hold
1. Every drop that has dripped is in a bucket, in the air or in the basin. None is lost or made up.
2. A spout gives no water before it opens, and keeps exactly to its rate from then on.
3. A bucket tips when it reaches its capacity, and at no other time. It then catches nothing until it
   has swung back.
4. Water falls straight down, and meets just the buckets that are under it, highest first.
5. A cycle is reported only when the entire state has really recurred.
6. The log and the animation show what the water did, at the times that it did it, and a spill is
   drawn going where its water went, in proportion. Only a skipped wait is drawn otherwise, so every
   swing in what's shown plays in real time, in its true order.
7. `--from`, `--skip-waits` and `--rhythm` change what's seen, and never what the water does.
8. The picture's title and names are whole and on the page, and no bucket, pipe or water hides a name.
9. If a swing would take a bucket into a nozzle or another bucket, the log warns of it.
10. Saving a picture never changes a file that holds something other than a picture. `/dev/stdout`
    and `/dev/stderr` are devices, even when the shell points them at a file.

## Other rules
These are the rules that neither SPEC.md nor README.md gives.

### The plan
- A name is one word, and a plan is refused if two parts share one.
- A line ends with LF or CR LF. A plan is refused if it has a control character other than a tab
  outside a comment. Any other line break is refused as one even in a comment: a CR with no LF after
  it, a vertical tab, a form feed, U+0085, U+2028 or U+2029.
- A number in a plan that's finer than a millimetre, a millisecond or three decimal places is
  refused, and never rounded. `--from`, `--show` and `--search` are rounded down to a millisecond.
- To keep the arithmetic exact, lengths go up to 10 km, a plan's times to 24 h, capacities to a
  billion drops, and rates to 1000 a second.

### The water
- Time is counted in whole milliseconds. A drip or a landing is at the first millisecond at which
  it's due. A spout carries the remainder over, so its rate never drifts.
- Every bucket is upright at 0, and the sculpture is dry then, however late the spouts open.
- Gravity is 9.81 m/s², with no air resistance. Water that misses a bucket isn't slowed by it.
- Water that falls exactly along the edge of a mouth misses it.
- A spill leaves the lip all at once, and lands all at once. A bucket with too little room for it
  takes what fills it and tips, and the rest falls on.
- Within one millisecond, buckets swing first, so one that has just come back catches a drop. Water
  lands in the order in which it began to fall. If that ties, spills come before drips, and then
  it's the order in the plan.
- Where parts may collide in a swing, the water and the picture go on as if they cleared each other.

### Cycles and the log
- "The entire state" is every spout's forming drop or the time until it opens, every bucket's water
  and swing, and every drop in the air. The basin's count and the clock aren't part of it.
- A cycle's start is the earliest millisecond whose state recurs. A tip at the very start is counted
  at the cycle's end instead.
- "No cycle" means that no state recurs within the search. A cycle that closes somewhat later may be
  found too, and is then reported.
- A tip at the very time of `--from` isn't in the log or the totals. Its swing is in the picture,
  like any other that's under way then, and has a mark from the chart's left edge.
- With no cycle, `--rhythm` counts a gap only if both its tips are within the search.

### The picture
- A spill is drawn as a train of drops, and a bucket with room for only some takes them from the
  back. It's the share that goes on past the bucket that's rounded up, so one that catches under a
  fortieth of a spill may have no drop drawn ending in it.
- Water that reaches the basin makes a ripple, which spreads for 1.1 s, and carries on as a cycle
  loops.
- The chart spans just what's shown, and begins after its widest name. Its ticks are at round times
  since 0, and there are fewer when it's narrower. If that gives fewer than two, there's one at the
  start too. A tick has no label if that would touch another or leave the page.
- The page's width and the sculpture's scale don't depend on the text. A bucket's name slides inward
  from the page's edge. A spout's name goes above its pipe if there's no room to the right. Names in
  the sculpture aren't moved apart, so close neighbours' can overlap. A bucket's name is then in front
  of a spout's, and otherwise the later in the plan is in front.
- A name is shrunk to fit only if it's wider than the page, or in the chart if it's wider than 30 of
  the widest letters at the chart's largest size. Any name is smaller on a bucket that's small on the
  page, and in a chart of over 20 rows. There's no least size, so in a vast sculpture a name may be
  too small to see.

### Skipping waits
- With `--skip-waits`, the caption says so even if no wait is long enough to skip. A skip hides the
  drops that are forming too, and its sign is under the basin.
- A loop's repeats from before `--from` don't make any moment in it busy. Nor does a spout's opening,
  so that may fall within a skip.
- A wait that's cut by a loop's start, or by either end of what's shown, is measured as it's cut.
  Each part that's over 1 s counts as a wait skipped, and has its own sign.

### Saving
- The picture is saved whole or not at all. A file that can't be read is refused even if it's empty.
- `main a.txt /dev/stdout >> notes.txt` adds the picture to the notes. It's refused only if that
  file is the plan or an exact copy.
- A mistake in the plan is reported before a file is refused. A refusal prints no log.
