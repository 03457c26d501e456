// Checks that a picture that loops, or starts late, shows the drops that playing straight on from 0
// would. A spill's last drops are seen for longer when the sculpture is small on the page.
import ./inspector { is_at, unmatched }
import ./picture { draw }
import ./plan { Plan, Rate, Spout }
import ./player { value_at }
import ./samples { Sketch, StartMs, bucket, plan_of, spout }
import ./study { Study }
import ./view { View }
import ./viewer { Picture, Spot }

type Doublings = Int where 0 <= it <= 13

// A bucket that's far to one side makes the rest small on the page.
fn widened(sketch: Sketch, doublings: Doublings) -> Plan {
  var plan = sketch.plan()
  plan.buckets.push(bucket(100 << doublings, 50))
  plan
}

// The top of each drop that's at least partly in sight, by a margin in pixels.
fn drops_in_sight(picture: Picture, time: Int, margin: F64) -> List<Spot> {
  picture.trains.flat_map(train => {
    fallen = value_at(train.fallen, time)
    train.tops
      .filter(top => margin - 12.0 < fallen + top < train.visible - margin)
      .map(top => Spot { x: train.x, y: train.y + fallen + top })
  })
}

// The same sculpture with a spout that's too slow to drip has no cycle, so it's played straight on.
fn expect_seamless_loop(plan: Plan) {
  study = Study(plan, 4000, 1)
  if not study.playback.loops_cycle { return }
  idle = Spout { ..plan.spouts[0], rate: Rate { drops: 1, ms: 86_400_000 } }
  unlooped = Study(Plan { ..plan, spouts: plan.spouts + [idle] }, study.playback.end + 9000, 1)
  (looping, straight) = (Picture(draw(study)), Picture(draw(unlooped)))
  for time in study.playback.end..unlooped.playback.end by 601 {
    for (one, other) in [(looping, straight), (straight, looping)] {
      expect unmatched(drops_in_sight(one, time, 1.0), drops_in_sight(other, time, -1.0)) == []
    }
  }
}

test "a long spill in a wide sculpture is still pouring after the loop restarts" {
  // The spill lands as the cycle ends, and at this scale its last drop takes 1.2 s longer.
  plan = plan_of([spout(0, 100, ms: 100)], [bucket(0, 80, 40, :right, 1, 1), bucket(2000, 80)])
  study = Study(plan, 60_000, 1)
  lip_x = View(plan).x(plan.buckets[0].lip().x)
  expect drops_in_sight(Picture(draw(study)), study.playback.end + 1150, 0.0)
    .any(at => is_at(at.x, lip_x))
}

test "at any scale, the loop shows the drops that playing straight on would" (
  sketch: Sketch,
  doublings: Doublings,
) {
  expect_seamless_loop(widened(sketch, doublings))
}

test "at any scale, a later start shows the drops that starting from 0 would" (
  sketch: Sketch,
  doublings: Doublings,
  from_ms: StartMs,
) {
  plan = widened(sketch, doublings)
  (later, whole) = (Study(plan, 1000, 1, 2 * from_ms), Study(plan, 7000, 1))
  (from_later, from_zero) = (Picture(draw(later)), Picture(draw(whole)))
  for time in [0, 500, 999] {
    views = [(from_later, time), (from_zero, later.playback.start + time)]
    for (one, other) in [(views[0], views[1]), (views[1], views[0])] {
      expect unmatched(drops_in_sight(one.0, one.1, 1.0), drops_in_sight(other.0, other.1, -1.0))
        == []
    }
  }
}
