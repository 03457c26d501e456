# Reviews

## 2027-01-09, after `opens` (e83ce2c)
**No bug found.**

### What was tried
- 1,500 random plans, with late spouts, ties, overflowing spills, 1 ms swings, `--from`, `--show`,
  `--rhythm` and `--skip-waits`, against a model written for this review. The tips, totals, rhythms
  and skips agreed, and each reported cycle recurred, at its earliest start and shortest period.
- About 150 of their pictures in Chromium, at 60 moments each and up to five repeats on. The tilts,
  water levels, drops, ripples, signs and playhead agreed with the model. Pictures of up to 94 MB
  opened, and long, wide and right-to-left names stayed on the page.
- `opens`, rates, lengths and options at and past their limits, with 20 spouts and 200 buckets too.
  Markup, odd Unicode and keywords as text, and plans that were empty, doubled or cut short.
- Saving over the plan, through links, to pipes, devices and redirected streams, and six at once.

### For the owner to decide
README.md or NOTES.md allows each of these, but it could hurt a user. The worst is first.
1. **A drawing of her own can be replaced.** With `<svg xmlns="x"><!-- my drawing --></svg>` in
   mine.svg, `main examples/turns.txt mine.svg` replaces it without a word. Should only this
   program's pictures be replaced?
2. **A sculpture that would jam is accepted.** With `spout s at 0 100 drips 2/s` and
   `bucket b at 0 70 holds 10 pours right width 100`, the tipped bucket has the nozzle inside it. The
   log gives a 6 s cycle and no warning. Should it warn before she welds?
3. **A fast stream takes over a minute, with nothing printed meanwhile.** The plan below, about 3
   litres a minute, takes 1 s and repeats every 84.796 s. With `--from 24h --show 1m` it takes 78 s,
   though the cycle is known. Spouts of `333.3/s` and `217.7/s` over three buckets, with no cycle,
   took 73 s with no options, and 1 s with `--search 5m`.

       spout a at 0 150 drips 1000/s
       bucket cup at 0 110 holds 20000 pours right width 30
       bucket pail at 20 60 holds 70000 pours left width 40

4. **A late spout can use up the search.** Two like cups under `2/s` taps, one with `opens 24h`, give
   "No cycle" and no first tip for the late cup. With `opens 23h` they repeat every 6 s. The log is
   true, but doesn't say that a spout never dripped. Should it?
5. **A comment can swallow what she meant to keep.** `title No. #2 fountain` gives the title `No.`.
   In a file whose lines end in CR alone, a comment after the first spout hides every later line, and
   the plan runs with no buckets.

## 2027-01-09, a second look at the same code (35b63d4)
**One small bug, in how names are drawn.** None was found in the water, the log or the saving.

### The bug: another part of the sculpture is drawn over a name
Save this plan's picture, and open it in Chromium:

    spout tap at 0 200 drips 2/s
    bucket cup at 0 150 holds 5 pours right
    bucket trough at 5 133 holds 100 pours right width 40

- **Right:** `cup · 5` is whole. That's rule 8 in NOTES.md, and README.md says "All the picture's text
  is whole". NOTES.md lets close neighbours' names overlap, but here no two names touch.
- **Seen:** the name is behind the trough, and so dark that it can hardly be read. At 50 s the
  trough's water hides its lower half. With the two bucket lines swapped, it's bright and whole.
- **Spouts too:** with `spout north_wall at 0 150 drips 2/s` and then
  `spout east at 15 150 drips 1/s`, east's pipe hides most of the `al` in `north_wall`.

### What was tried
- 600 random plans, from 3 cm to over 3 km tall, with swings of up to a minute. Each gave the same
  log when mirrored and moved, and the same tips and cycle, only later, when all its spouts opened
  later. With `opens 0s`, its log and picture were byte for byte those of bf14874, before `opens`.
- Their pictures against each other, read from the text at 28,000 moments: from 0 against `--from`,
  and that against `--skip-waits`, up to 50 repeats on. The buckets, drops and ripples agreed.
- Pictures looked at in Chromium, and left playing. Seven, of up to 14 MB, kept real time at 50 to 60
  frames a second. The cascade plays in an `<img>`, and its tilts were the same 1,000 repeats on.
- Every Unicode character in a title, 35 ways to write a number, 32 to write an option's time, and
  1,500 values of `--show`. Nothing was misread, and every picture was valid XML.
- Odd file names, a save that runs out of room or is killed, a file replaced during the run, closed
  and full streams, and the program piped into itself. No file was spoiled.
- A chain of 8,000 buckets with `--search 5m` (11 s, 945 MB), and 80,000 skipped waits (1.4 s).

### For the owner to decide
These are allowed too, and follow on from the five above.

6. **A large spill that's nearly all caught is drawn as if it all fell through.** Below, the pail
   catches 960 of the cup's 1,000 drops. Yet at 201 s the whole train of 40 goes through the pail
   to the basin, while the pail fills. Any spill with 40 drops left over looks like that, which is
   2 ml at the courtyard's size. Should the train be split in proportion?

       spout tap at 0 150 drips 5/s
       bucket cup at 0 125 holds 1000 pours right width 12
       bucket pail at 10 70 holds 960 pours right width 26

7. **A picture that's sent to standard output has the log after it.**
   `main examples/turns.txt /dev/stdout > turns.svg` exits with 0, but Chromium opens the file with
   an XML error. Should the log be left out then, or go to standard error?
