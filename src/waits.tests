import ./model { skipped_waits }
import ./plan { Plan }
import ./samples { SlowSketch, SlowStartMs, bucket, plan_of, slow_cup, spout }
import ./study { Study }

fn playback_of(take plan: Plan, from_ms: Int, show_ms: Int) -> Playback {
  Study(plan, show_ms, 1, from_ms, skips_waits: true).playback
}

fn skips(take plan: Plan, from_ms: Int, show_ms: Int) -> List<(Int, Int)> {
  playback_of(plan, from_ms, show_ms).skips.map(skip => (skip.start, skip.end))
}

test "a loop's start is busy if the repeat before it ends busy" {
  expect skips(slow_cup(), 0, 60_000) == [(2503, 28_303)]
  expect skips(slow_cup(), 0, 31_502) == [(0, 28_303)]
}

test "a wait is skipped only if it's over 1 s, and a tip that isn't shown ends it too" {
  expect skips(slow_cup(), 27_303, 2000) == []
  expect skips(slow_cup(), 27_302, 2000) == [(27_302, 28_303)]
}

test "a swing from before what's shown keeps it busy" {
  from_ms = each(30_303, 31_502, 31_503, 31_504, 33_502)
  expect skips(slow_cup(), from_ms, 40_000 - from_ms) == [(33_503, 40_000)]
}

test "a swing that takes an hour isn't a wait" {
  plan = plan_of([spout(0, 100)], [bucket(0, 50, capacity: 30, return_ms: 3_600_000)])
  expect skips(plan, 3_000_000, 600_000) == []
}

test "a loop's start cuts a wait in two" {
  lone = plan_of([spout(0, 1000, ms: 5000)], [])
  expect skips(lone, 0, 60_000) == [(0, 1428), (1428, 6428)]
  expect playback_of(lone, 0, 60_000).play_time(6428) == 2000
}

test "a swing from before the cycle keeps the loop's start busy" {
  once = [Tip { bucket: 0, at: 3000, spills: 3400, back: 4200 }]
  expect skipped(Playback.looping(0, 4200, 10_200), once).skips.map(skip => (skip.start, skip.end))
    == [(6200, 10_200)]
}

type Length = Int where 1 <= it <= 30

test "the skips are the model's, and each takes a second" (
  slow: SlowSketch,
  from_ms: SlowStartMs,
  seconds: Length,
) {
  playback = playback_of(slow.plan(), from_ms, 1000 * seconds)
  Playback { loop_start, end, loops_cycle, .. } = playback
  waits = skipped_waits(slow.plan(), from_ms, if loops_cycle { loop_start } else { none }, end)
  expect playback.skips.map(skip => (skip.start, skip.end)) == waits
  expect playback.play_time(end) == end - from_ms - waits.sum(((from, to)) => to - from - 1000)
}
