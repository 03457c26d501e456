// Checks that a finished picture, when it has played for some time, shows what the model is doing.
import ./model { Cup, Drop, Model }
import ./plan { Bucket, Plan }
import ./playback { Playback }
import ./player { value_at }
import ./track { number }
import ./view { View }
import ./viewer { DrawnBucket, Picture, Spot }

pub fn is_near(one: F64, other: F64, tolerance: F64) -> Bool { (one - other).abs() <= tolerance }

// Positions are written to two decimal places.
pub fn is_at(drawn: F64, exact: F64) -> Bool { is_near(drawn, exact, 0.006) }

// The spots that can't each be given one of the others, in the same line and within a pixel.
pub fn unmatched(spots: [Spot], others: [Spot]) -> List<Spot> {
  var free = others.sorted_by(other => other.y), left_over = List<Spot>()
  for spot in spots.sorted_by(spot => spot.y) {
    match free.find_where(other => is_at(other.x, spot.x) and is_near(other.y, spot.y, 1.0)) {
      some(at) => _ = free.remove(at)
      none => left_over.push(spot)
    }
  }

  left_over
}

// When the picture has played for `time`, it shows the sculpture as the model is now.
pub fn expect_scene(picture: Picture, model: Model, view: View, time: Int) {
  for index, drawn in picture.buckets {
    expect_bucket(drawn, model.plan.buckets[index], model.scene.cups[index], time)
  }

  expect_drops(picture, model, view, time)
  expect_spills_whole(picture, model, view, time)
  expect_ripples(picture, model, view, time)
  expect_forming(picture, model, view, time)
}

// A bucket speeds up as it tips. It lingers for a third of its return, and then slows to a stop.
fn expect_bucket(drawn: DrawnBucket, bucket: Bucket, cup: Cup, time: Int) {
  (tilt, level) = (value_at(drawn.tilt, time), value_at(drawn.level, time))
  expect is_near(tilt + value_at(drawn.counter_tilt, time), 0.0, 0.01)

  (spills, back) = (bucket.tip_ms, bucket.tip_ms + bucket.return_ms)
  drained = spills + bucket.return_ms / 3
  (expected_tilt, expected_level) = match cup.tipped_for {
    none => (0.0, 26.0 - 45.0 * F64(cup.water) / F64(bucket.capacity))
    some(ms) if ms < spills => {
      progress = (F64(ms) / F64(spills)).powi(2)
      (53.13 * progress, 21.0 * progress - 19.0)
    }
    some(ms) if ms < drained => (53.13, 2.0 + 24.0 * F64(ms - spills) / F64(drained - spills))
    some(ms) => (53.13 * (F64(back - ms) / F64(back - drained)).powi(2), 26.0)
  }

  // The player looks a microsecond late, which is 0.11 degrees in a return of one millisecond.
  expect is_near(tilt, expected_tilt, 0.15) and is_near(level, expected_level, 0.05)
}

// Each of the model's drops is drawn where it is. Any other that's in sight is entering a bucket.
fn expect_drops(picture: Picture, model: Model, view: View, time: Int) {
  var drawn = List<Spot>(), in_the_open = List<Spot>()
  for train in picture.trains {
    fallen = value_at(train.fallen, time)
    head = Spot { x: train.x, y: train.y + fallen }
    is_in_bucket = model.plan.buckets.any(bucket => {
      view.x(bucket.left()) < head.x < view.x(bucket.right())
        and view.y(bucket.mouth()) - 1.0 < head.y < view.y(bucket.floor())
    })

    if fallen < train.visible + 1.0 { drawn.grow_by(train.tops.size, head) }
    if fallen < train.visible - 1.0 and not is_in_bucket {
      in_the_open.grow_by(train.tops.size, head)
    }
  }

  real = model.scene.drops.map(drop => {
    Spot { x: view.x(drop.x), y: view.y(drop.from_height - 981 * drop.age * drop.age / 200) }
  })

  expect unmatched(real, drawn).is_empty() and unmatched(in_the_open, real).is_empty()
}

// How many drops can be told apart in the trains that have left a point and fallen so far.
pub fn drops_seen(picture: Picture, from: Spot, fallen: F64, time: Int) -> Int {
  trains = picture.trains.filter(train => {
    is_at(train.x, from.x)
      and is_at(train.y, from.y)
      and fallen < train.visible + 1.0
      and is_near(value_at(train.fallen, time), fallen, 1.0)
  })

  Set.of(trains.flat_map(train => train.tops.map(top => top.bits()))).size
}

// How many drops should be drawn for the part of a spill that's still falling.
pub fn share_drawn(falling: Int, whole: Int) -> Int {
  if whole <= 40 { falling } else { (40 * falling + whole - 1) / whole }
}

// No drop of a spill hides another, so all that should be drawn in the air can be counted.
pub fn expect_spills_whole(picture: Picture, model: Model, view: View, time: Int) {
  var counts = Map<Drop, Int>()
  for drop in model.scene.drops { counts.increment(drop) }
  for drop, count in counts {
    :lip(index) = drop.source else continue
    from = Spot { x: view.x(drop.x), y: view.y(drop.from_height) }
    fallen = view.size(981 * drop.age * drop.age / 200)
    whole = model.plan.buckets[index].capacity
    expect share_drawn(count, whole) <= drops_seen(picture, from, fallen, time) <= 40
  }
}

// Each splash makes one ring, which slows as it spreads for 1.1 s, and has faded by 46 pixels. A
// spot's y is a ring's radius here.
fn expect_ripples(picture: Picture, model: Model, view: View, time: Int) {
  expect picture.ripples.all(ring => is_at(ring.y, view.y(0)))
  drawn = picture.ripples.map(ring => Spot { x: ring.x, y: value_at(ring.size, time) })
  real = model.splashes.filter(splash => model.now - splash.at < 1100).map(splash => {
    time_left = 1.0 - F64(model.now - splash.at) / 1100.0
    Spot { x: view.x(splash.x), y: 46.0 * (1.0 - time_left * time_left) }
  })

  expect unmatched(real.filter(ring => ring.y < 45.0), drawn).is_empty()
  expect unmatched(drawn.filter(ring => ring.y < 45.0), real).is_empty()
}

// A drop grows steadily from one drip to the next. There's none on a spout that's still shut.
fn expect_forming(picture: Picture, model: Model, view: View, time: Int) {
  expect picture.forming.size == model.plan.spouts.size
  for index, spout in model.plan.spouts {
    drawn = picture.forming[index]
    expect is_at(drawn.x, view.x(spout.x)) and is_at(drawn.y, view.y(spout.height))

    open = model.now - spout.opens_ms
    if open < 0 {
      expect value_at(drawn.size, time) == 0.0
      continue
    }

    count = open * spout.rate.drops / spout.rate.ms
    last = (count * spout.rate.ms).ceil_div(spout.rate.drops)
    next = ((count + 1) * spout.rate.ms).ceil_div(spout.rate.drops)
    expect is_near(value_at(drawn.size, time), F64(open - last) / F64(next - last), 0.01)
  }
}

// The playhead is at the time that's being shown, which goes back with each loop.
pub fn expect_playhead(picture: Picture, playback: Playback, time: Int, width: F64 = 624.0) {
  Playback { start, loop_start, end, .. } = playback
  now = start + time
  shown = if now < loop_start { now } else { loop_start + (now - loop_start) % (end - loop_start) }

  // The player looks a microsecond late, which shows if the study is only a few milliseconds long.
  along = width * (F64(shown - start) + 0.001) / F64(end - start)
  expect is_near(value_at(picture.playhead, time), along, 0.02)
}

pub fn expect_marks(picture: Picture, plan: Plan, playback: Playback, width: F64 = 624.0) {
  Playback { start, end, .. } = playback
  var model = Model(plan)
  model.run_to(end)
  length = F64(end - start)
  expect picture.marks.size == plan.buckets.size
  for index, bucket in plan.buckets {
    swing_ms = bucket.tip_ms + bucket.return_ms
    expect picture.marks[index]
      == model.tips
        .filter(tip => tip.bucket == index and tip.at + swing_ms > start)
        .map(tip => {
          at = max(tip.at, start)
          ms = min(tip.at + swing_ms, end) - at
          "M{number(width * F64(at - start) / length)} 0h{number(max(width * F64(ms) / length, 1.5))}"
        })
        .join("")
  }
}
