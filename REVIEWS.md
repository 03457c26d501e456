# Reviews

## 2027-01-09, after `opens` (e83ce2c)
**No bug found.**

### What was tried
- 1,500 random plans, with late spouts, ties, overflowing spills, 1 ms swings, `--from`, `--show`,
  `--rhythm` and `--skip-waits`, against a model written for this review. The tips, totals, rhythms
  and skips agreed, and each reported cycle recurred, at its earliest start and shortest period.
- About 150 of their pictures in Chromium, at 60 moments each and up to five repeats on. The tilts,
  water levels, drops, ripples, signs and playhead agreed with the model. Pictures of up to 94 MB
  opened, and long, wide and right-to-left names stayed on the page.
- `opens`, rates, lengths and options at and past their limits, with 20 spouts and 200 buckets too.
  Markup, odd Unicode and keywords as text, and plans that were empty, doubled or cut short.
- Saving over the plan, through links, to pipes, devices and redirected streams, and six at once.

### For the owner to decide
README.md or NOTES.md allows each of these, but it could hurt a user. The worst is first.
1. **A drawing of her own can be replaced.** With `<svg xmlns="x"><!-- my drawing --></svg>` in
   mine.svg, `main examples/turns.txt mine.svg` replaces it without a word. Should only this
   program's pictures be replaced?
2. **A sculpture that would jam is accepted.** With `spout s at 0 100 drips 2/s` and
   `bucket b at 0 70 holds 10 pours right width 100`, the tipped bucket has the nozzle inside it. The
   log gives a 6 s cycle and no warning. Should it warn before she welds?
3. **A fast stream takes over a minute, with nothing printed meanwhile.** The plan below, about 3
   litres a minute, takes 1 s and repeats every 84.796 s. With `--from 24h --show 1m` it takes 78 s,
   though the cycle is known. Spouts of `333.3/s` and `217.7/s` over three buckets, with no cycle,
   took 73 s with no options, and 1 s with `--search 5m`.

       spout a at 0 150 drips 1000/s
       bucket cup at 0 110 holds 20000 pours right width 30
       bucket pail at 20 60 holds 70000 pours left width 40

4. **A late spout can use up the search.** Two like cups under `2/s` taps, one with `opens 24h`, give
   "No cycle" and no first tip for the late cup. With `opens 23h` they repeat every 6 s. The log is
   true, but doesn't say that a spout never dripped. Should it?
5. **A comment can swallow what she meant to keep.** `title No. #2 fountain` gives the title `No.`.
   In a file whose lines end in CR alone, a comment after the first spout hides every later line, and
   the plan runs with no buckets.
