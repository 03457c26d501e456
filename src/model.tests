// A slow, plain model of a sculpture, which moves every drop by itself in every millisecond. It
// shares only the plan's types with the real code.
import ./plan { Bucket, Plan }

// Where water fell from, by its position in the plan's list of spouts or buckets.
pub type Origin = spout(Int) | lip(Int)

pub data Drop { source: Origin, x: Int, from_height: Int, age: Int }

// `tipped_for` is how long ago the bucket tipped, if it hasn't swung back yet.
pub data Cup { water: Int, tipped_for: Int? }

// `shut_for` is how much longer each spout stays shut.
pub data Scene { shut_for: List<Int>, spout_phases: List<Int>, cups: List<Cup>, drops: List<Drop> }

pub data Tip { at: Int, bucket: Int }

// Water from one source reaching the basin.
pub data Splash { at: Int, source: Origin, x: Int }

pub data Model {
  plan: Plan,
  now: Int = 0,
  scene: Scene,
  in_basin: Int = 0,
  tips: List<Tip> = [],
  splashes: List<Splash> = [],
  missed: List<Int>,
}

pub fn Model.new(take plan: Plan) -> Model {
  scene = Scene {
    shut_for: plan.spouts.map(spout => spout.opens_ms),
    spout_phases: plan.spouts.map(_ => 0),
    cups: plan.buckets.map(_ => Cup { water: 0, tipped_for: none }),
    drops: [],
  }

  missed = plan.buckets.map(_ => 0)
  Model { plan, scene, missed }
}

// Whether a drop has come down to a height after falling for so long: s = g t² / 2.
pub fn Drop.has_reached(self, height: Int, age: Int) -> Bool {
  981 * age * age >= 200 * (@from_height - height)
}

pub fn Model.tick(edit self) {
  @now += 1
  for edit drop in @scene.drops { drop.age += 1 }

  @swing_buckets()
  for index, spout in @plan.spouts {
    if @scene.shut_for[index] > 0 {
      @scene.shut_for[index] -= 1
      continue
    }

    open = @now - spout.opens_ms
    @scene.spout_phases[index] = open * spout.rate.drops % spout.rate.ms
    if open * spout.rate.drops / spout.rate.ms > (open - 1) * spout.rate.drops / spout.rate.ms {
      @scene.drops.push(Drop {
        source: :spout(index),
        x: spout.x,
        from_height: spout.height,
        age: 0,
      })
    }
  }

  for drop in replace(edit @scene.drops, []) {
    if drop.age == 0 or not @has_landed(drop) { @scene.drops.push(drop) }
  }
}

pub fn Model.run_to(edit self, time: Int) {
  while @now < time { @tick() }
}

fn Model.swing_buckets(edit self) {
  for index, bucket in @plan.buckets {
    edit cup = @scene.cups[index]
    elapsed = (cup.tipped_for else continue) + 1
    cup.tipped_for = if elapsed < bucket.tip_ms + bucket.return_ms { elapsed } else { none }
    if elapsed != bucket.tip_ms { continue }

    (x, from_height) = lip_of(bucket)
    for _ in 0..replace(edit cup.water, 0) {
      @scene.drops.push(Drop { source: :lip(index), x, from_height, age: 0 })
    }
  }
}

// How far across and how high.
pub fn lip_of(bucket: Bucket) -> (Int, Int) {
  x = if bucket.pours is :left { bucket.x - bucket.width / 2 } else { bucket.x + bucket.width / 2 }
  (x, bucket.height - bucket.width / 4)
}

// The buckets whose mouths the drop has come to in its last millisecond, highest first.
pub fn Drop.mouths_crossed(self, plan: Plan) -> List<Int> {
  var crossed = List<(Int, Int)>()
  for index, bucket in plan.buckets {
    mouth = bucket.height + bucket.width / 4
    if 2 * (@x - bucket.x).abs() < bucket.width
        and @has_reached(mouth, @age)
        and not @has_reached(mouth, @age - 1) {
      crossed.push((-mouth, index))
    }
  }

  crossed.sorted().map(((_, index)) => index)
}

fn Model.has_landed(edit self, drop: Drop) -> Bool {
  for index in drop.mouths_crossed(@plan) {
    edit cup = @scene.cups[index]
    if cup.tipped_for is not none {
      @missed[index] += 1
      continue
    }

    cup.water += 1
    if cup.water == @plan.buckets[index].capacity {
      cup.tipped_for = 0
      @tips.push(Tip { at: @now, bucket: index })
    }

    return true
  }

  if not drop.has_reached(0, drop.age) { return false }
  @in_basin += 1
  splash = Splash { at: @now, source: drop.source, x: drop.x }
  if @splashes.last() != splash { @splashes.push(splash) }
  true
}

// The waits that are skipped between two times, found by asking of each millisecond whether it's
// busy. If a cycle is looped, it runs from `cycle_start` to `end`.
pub fn skipped_waits(plan: Plan, start: Int, cycle_start: Int?, end: Int) -> List<(Int, Int)> {
  // No swing here lasts for as long as 5 s, so repeats that are later than this add nothing.
  period = end - (cycle_start else end)
  horizon = end + period + 7000
  var model = Model(plan), is_busy = List.filled(horizon, false)
  model.run_to(horizon + 2000)
  for tip in model.tips {
    back = tip.at + plan.buckets[tip.bucket].tip_ms + plan.buckets[tip.bucket].return_ms
    for time in max(tip.at - 2000, start)..min(back + 2000, horizon) {
      is_busy[
        if time >= end and cycle_start is some(from) { from + (time - from) % period } else { time }
      ] = true
    }
  }

  var waits = List<(Int, Int)>()
  for time in start..end {
    if is_busy[time] { continue }
    is_new = time == start or time == cycle_start or is_busy[time - 1]
    if is_new { waits.push((time, time)) }
    waits[waits.size - 1].1 += 1
  }

  waits.filter(((from, to)) => to - from > 1000)
}

// The span of a bucket's room to swing, across and then up, in hundredths of a micrometre.
fn room_of(bucket: Bucket) -> List<(Int, Int)> {
  (x, height, width) = (100 * bucket.x, 100 * bucket.height, bucket.width)
  (left, right, floor, mouth) =
    (x - 50 * width, x + 50 * width, height - 25 * width, height + 25 * width)
  across = if bucket.pours is :left { (left - 6 * width, right) } else { (left, right + 6 * width) }
  [across, (floor, mouth + 30 * width)]
}

// The names of the parts that may collide in a swing, in the order of the log's warnings.
pub fn colliding_pairs(plan: Plan) -> List<(Text, Text)> {
  var pairs = List<(Text, Text)>()
  for index, bucket in plan.buckets {
    nozzles = plan.spouts.map(spout => {
      (spout.name, [spout.x, spout.height].map(at => (100 * at, 100 * at)))
    })

    rooms = plan.buckets[index + 1..].map(later => (later.name, room_of(later)))
    for (name, spans) in nozzles + rooms {
      is_apart = [0, 1].any(axis => {
        (own, other) = (room_of(bucket)[axis], spans[axis])
        max(own.0, other.0) > min(own.1, other.1)
      })

      if not is_apart { pairs.push((bucket.name, name)) }
    }
  }

  pairs
}
