# Notes

## Open questions about the spec
None.

## Rules that must always hold
1. Every drop that has dripped is in a bucket, in the air or in the basin. None is lost or made up.
2. A bucket tips when it reaches its capacity, and at no other time.
3. A bucket catches nothing from when it tips until it has swung back.
4. Water falls straight down, and meets just the buckets that are under it, highest first.
5. A cycle is reported only when the entire state has really recurred.
6. The log and the animation show what the water did, at the times that it did it. Only a
   skipped wait is drawn otherwise.
7. Saving a picture never changes a file that holds something other than a picture. `/dev/stdout`
   and `/dev/stderr` are devices, even when the shell points them at a file.
8. The picture's title and names are whole and on the page.
9. Skipping never hides or hurries a swing. Every swing in what's shown plays in real time, in its
   true order.
10. `--from`, `--skip-waits` and `--rhythm` change what's seen, and never what the water does.
11. A spout gives no water before it opens, and keeps exactly to its rate from then on.
12. `opens 0s` gives the same log and picture as leaving it out.
13. If a swing would take a bucket into a nozzle or another bucket, the log warns of it.
14. A spill is drawn going where its water went, in proportion.
15. No bucket, pipe or water hides a name.

## Other rules
- Time is counted in whole milliseconds. A drip or a landing is at the first millisecond at which
  it's due. A spout carries the remainder over, so its rate never drifts.
- Everything starts dry and upright at 0, however late the spouts open. A spout's first drop takes a
  full interval to form, from when it opens. Until then the picture has no drop on it.
- A missed drip falls on, to the next bucket under it or to the basin. A bucket with too little room
  for a spill takes what fills it and tips, and the rest falls on.
- Gravity is 9.81 m/s², with no air resistance. Water that misses a bucket isn't slowed by it.
- A spill leaves the lip all at once, and lands all at once. It's drawn as a train, and a bucket
  with room for only some takes them from the back.
- A spill of up to 40 drops is drawn drop for drop, and a larger one as 40. The number drawn going
  on past a bucket is then 40 times the fraction of the whole spill that goes on, rounded up. The
  rest end in that bucket, so one that catches under a fortieth may have none drawn.
- Water that reaches the basin makes a ripple, which spreads for 1.1 s, and carries on as a cycle
  loops.
- Water that falls exactly along the edge of a mouth misses it.
- Within one millisecond, buckets swing first, so one that has just come back catches a drop. Water
  lands in the order in which it began to fall. If that ties, spills come before drips, and then
  it's the order in the plan.
- "The entire state" is every spout's forming drop or the time until it opens, every bucket's water
  and swing, and every drop in the air. The basin's count and the clock aren't part of it. So no
  cycle starts until every spout is open, even if the others repeat meanwhile.
- A cycle's start is the earliest millisecond whose state recurs, and its period is the shortest. A
  tip at the very start is counted at the cycle's end instead.
- "No cycle" means that no state recurs within the search, which goes at least to the end of
  `--show`. A cycle that closes somewhat later may be found too, and is then reported.
- A tip at the very time of `--from` isn't in the log or the totals. Its swing is in the picture,
  like any other that's under way then, and has a mark from the chart's left edge.
- The chart spans just what's shown, with its ticks at round times since 0. If that gives fewer than
  two, there's one at the start too. A tick has no label if that would touch another or leave the
  page.
- With `--skip-waits`, the caption says so even if no wait is long enough to skip. A skip hides the
  drops that are forming too, and its sign is under the basin.
- A moment in a loop is busy if it's busy in any repeat that the loop plays. The repeats before
  `--from` don't count.
- A spout's opening doesn't make the sculpture busy, so it may fall within a skip.
- A wait that's cut by a loop's start, or by either end of what's shown, is measured as it's cut.
  Each part that's over 1 s counts as a wait skipped, and has its own sign.
- With no cycle, `--rhythm` counts a gap only if both its tips are within the search.
- A plan is refused if it has no spout, if two parts share a name, if a bucket touches another, a
  nozzle or the basin, or if it has a control character other than a tab outside a comment. A name
  is one word.
- A line ends with LF or CR LF. Any other line break is refused as a control character, even in a
  comment: a CR with no LF after it, a vertical tab, a form feed, U+0085, U+2028 or U+2029.
- Only parts that touch at rest are refused. Those that may collide in a swing get a warning, and
  the water and the picture go on as if they cleared each other.
- A number in a plan that's finer than a millimetre, a millisecond or three decimal places is
  refused, and never rounded. `--from`, `--show` and `--search` are rounded down to a millisecond.
- To keep the arithmetic exact, lengths go up to 10 km, a plan's times to 24 h, capacities to a
  billion drops, and rates to 1000 a second.
- The picture is saved whole or not at all. A file that can't be read is refused even if it's empty.
- `main a.txt /dev/stdout >> notes.txt` adds the picture to the notes. It's refused only if that
  file is the plan or an exact copy.
- A mistake in the plan is reported before a file is refused. A refusal prints no log.
- The page's width and the sculpture's scale don't depend on the text. A bucket's name slides inward
  from the page's edge. A spout's name goes above its pipe if there's no room to the right. Names in
  the sculpture aren't moved apart, so close neighbours' can overlap. A bucket's name is then in front
  of a spout's, and otherwise the later in the plan is in front.
- The rhythm chart begins after its widest name, and has fewer ticks when it's narrower.
- A name is shrunk only if it's wider than the page, or in the chart if it's wider than 30 of the
  widest letters at the chart's largest size. A caption that's too long is shrunk, as a title is.
- Any name is smaller on a bucket that's small on the page, and in a chart of over 20 rows. There's
  no least size, so in a vast sculpture a name may be too small to see.
