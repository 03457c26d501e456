// Checks that a spill is drawn as a train of drops, which is split as its water was.
import ./inspector { drops_seen, expect_spills_whole, share_drawn }
import ./model { Model, lip_of }
import ./picture { draw }
import ./plan { Plan }
import ./player { value_at }
import ./samples { StartMs, bucket, plan_of, sample, spout }
import ./study { Study }
import ./view { View }
import ./viewer { Picture, Spot }

type Holds = Int where 1 <= it <= 160

// The top bucket spills into the next, and what that has no room for falls on to the last.
fn three_tiers(holds: [Holds; 3], drip_ms: Int) -> Plan {
  buckets = [bucket(0, 85, holds[0]), bucket(15, 55, holds[1]), bucket(12, 25, holds[2])]
  plan_of([spout(0, 100, ms: drip_ms)], buckets)
}

// Wherever a spill's head is in the open, its train has just the share that's still falling.
fn expect_spills_in_proportion(picture: Picture, model: Model, view: View, time: Int) {
  for tip in model.tips {
    cup = model.plan.buckets[tip.bucket]
    ((x, height), age) = (lip_of(cup), model.now - tip.at - cup.tip_ms)
    head = height - 981 * age * age / 200
    is_near_bucket = model.plan.buckets.any(it => it.floor() <= head <= it.mouth() + 5000)
    if age < 1 or head < 5000 or is_near_bucket { continue }

    falling = model.scene.drops.count(drop => drop.source == :lip(tip.bucket) and drop.age == age)
    lip = Spot { x: view.x(x), y: view.y(height) }
    expect drops_seen(picture, lip, view.size(height - head), time)
      == share_drawn(falling, cup.capacity)
  }
}

test "a spill is a train of up to 40 drops, which falls until the last has landed" {
  (capacity, drawn) = each((39, 39), (40, 40), (41, 40))
  plan = plan_of([spout(0, 100, ms: 10)], [bucket(0, 50, capacity)])
  [spill] = Picture(draw(Study(plan, 1800, 1))).trains.filter(train => train.tops.size > 1)
    else panic("one spill is in the air")
  expect spill.tops.size == drawn
  expect value_at(spill.fallen, 1799) - spill.visible >= 12.0 + 9.0 * F64(drawn - 1)
}

test "a spill that a bucket will catch half of is drawn whole" {
  // The spill leaves the lip at 1.943 s, and has fallen 118 pixels 0.2 s later.
  plan = plan_of([spout(0, 100, ms: 100)], [bucket(0, 85, 14), bucket(15, 25, 7)])
  picture = Picture(draw(Study(plan, 60_000, 1)))
  expect drops_seen(picture, Spot { x: 395.0, y: 250.0 }, 117.7, 2143) == 14
}

test "of a large spill that's nearly all caught, just two drops are drawn going on" {
  // The spill leaves the lip at 200.612 s, and reaches the pail 0.305 s later.
  plan = sample("large_spill")
  (picture, view) = (Picture(draw(Study(plan, 300_000, 1))), View(plan))
  lip = Spot { x: view.x(plan.buckets[0].lip().x), y: view.y(plan.buckets[0].lip().height) }
  expect [200, 450].map(
    ms => drops_seen(picture, lip, view.size(981 * ms * ms / 200), 200_612 + ms)
  ) == [40, 2]
}

test "a spill of any size is drawn whole, however two buckets share it" (holds: [Holds; 3]) {
  // The largest spill leaves the top bucket at 2.143 s.
  plan = three_tiers(holds, drip_ms: 10)
  picture = Picture(draw(Study(plan, 2600, 1)))
  var model = Model(plan)
  for time in 0..2600 by 50 {
    model.run_to(time)
    expect_spills_whole(picture, model, View(plan), time)
  }
}

test "a spill is drawn going where its water went, in proportion" (
  holds: [Holds; 3],
  from_ms: StartMs?,
) {
  (plan, start) = (three_tiers(holds, drip_ms: 5), from_ms else 0)
  picture = Picture(draw(Study(plan, 2000, 1, start)))
  var model = Model(plan)
  for time in 0..2000 by 40 {
    model.run_to(start + time)
    expect_spills_in_proportion(picture, model, View(plan), time)
  }
}
