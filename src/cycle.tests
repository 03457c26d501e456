import ./jumbles { checked_seeds, jumble, staggered }
import ./model { Model, Scene }
import ./plan { Opening, Plan }
import ./samples { Sketch, bucket, one_cup, out_of_step, plan_of, spout }

// A cycle's start and period.
fn found(take plan: Plan, search_ms: Int) -> (Int, Int)? {
  find(Frozen.of(Layout(plan)), search_ms).map(cycle => (cycle.start(), cycle.period()))
}

// The same from the model, by remembering its state in every millisecond.
fn first_recurrence(take plan: Plan, search_ms: Int) -> (Int, Int)? {
  var model = Model(plan), seen = Map<Scene, Int>()
  while model.now <= search_ms {
    if seen.get(model.scene) is some(start) { return (start, model.now - start) }
    seen[model.scene] = model.now
    model.tick()
  }

  none
}

test "a lone spout repeats from when a drop would have cleared the air" {
  expect found(plan_of([spout(0, 100)], []), 60_000) == (452, 1000)
}

test "a missed drip makes the period longer" { expect found(one_cup(), 60_000) == (503, 4000) }

test "buckets that repeat aren't a cycle while a spout that misses them is out of step" {
  plan = out_of_step()
  expect found(plan, 3_600_000) is none
  expect found(plan, 4_005_000) == (503, 4_004_000)
}

test "a steady rhythm isn't a cycle while a large bucket below is still filling" {
  plan = plan_of([spout(0, 100)], [bucket(0, 50), bucket(15, 20, capacity: 300)])
  expect found(plan, 300_000) is none
  expect found(plan, 500_000)?.1 == 400_000
}

type Tenths = Int where 1 <= it <= 40

// The search has to find a cycle that closes within it, and may find one that closes later.
fn expect_first_recurrence(plan: Plan, search_ms: Int) {
  answer = found(plan, search_ms)
  model_ms = if answer is some((start, period)) { start + period } else { search_ms }
  expect answer == first_recurrence(plan, model_ms)
}

test "the cycle is the model's first recurrence" (sketch: Sketch, tenths: Tenths) {
  expect_first_recurrence(sketch.plan(), 100 * tenths)
}

test "an irregular sculpture's cycle is the model's first recurrence" (seed: u32, tenths: Tenths) {
  expect_first_recurrence(jumble(seed), 100 * tenths)
}

test "a search that's only just long enough finds the cycle" (sketch: Sketch) {
  (start, period) = found(sketch.plan(), 3_600_000) else panic("a sketch has a short cycle")
  expect found(sketch.plan(), start + period) == (start, period)
}

test "a search that's only just long enough finds an irregular sculpture's cycle" {
  plan = jumble(u32(each(0..checked_seeds)))
  (start, period) = found(plan, 3_600_000) else panic("these jumbles have short cycles")
  expect found(plan, start + period) == (start, period)
}

test "buckets that repeat aren't a cycle while a spout is still shut" {
  plan = plan_of([spout(0, 100), spout(90, 100, opens_ms: 3_600_000)], [bucket(0, 50)])
  expect found(plan, 60_000) is none
  expect found(plan, 3_604_452) == (3_600_452, 4000)
}

test "with spouts that open late, the cycle is the model's first recurrence" (
  seed: u32,
  tenths: Tenths,
) {
  expect_first_recurrence(staggered(seed), 100 * tenths)
}

test "a search that's only just long enough finds the cycle after a late opening" {
  plan = staggered(u32(each(0..checked_seeds)))
  (start, period) = found(plan, 3_600_000) else panic("these jumbles have short cycles")
  expect found(plan, start + period) == (start, period)
}

test "opening every spout later only puts the cycle off" (sketch: Sketch, opens_ms: Opening) {
  var plan = sketch.plan()
  (start, period) = found(plan, 3_600_000) else panic("a sketch has a short cycle")
  for edit part in plan.spouts { part.opens_ms = opens_ms }
  expect found(plan, opens_ms + start + period) == (opens_ms + start, period)
}
