import ./plan { Plan }
import ./jumbles { checked_seeds, jumble, staggered }
import ./model { Cup, Model, Origin, Tip }
import ./reader
import ./samples { Sketch, bucket, one_cup, plan_of, spout }

fn run_of(take plan: Plan) -> Run { Run(Frozen.of(Layout(plan))) }

// Each tip up to a time, as its time and its bucket.
fn tips_until(edit run: Run, end: Int) -> List<(Int, Size)> {
  var tips = List<(Int, Size)>()
  run.watch_to(end, (at, event) => {
    if event is :tipped(index) { tips.push((at, index)) }
  })

  tips
}

test "a bucket misses the drip that falls while it swings" {
  // Drops land 303 ms after each second. The fourth and the eighth come during a swing of 1.2 s.
  var run = run_of(one_cup())
  expect tips_until(edit run, 9000) == [(3303, 0), (7303, 0)]
  expect run.dripped == 9 and run.in_basin == 8
  expect run.state.air == [Parcel { source: :spout(0), drops: 1 }]
}

test "a missed drip is caught by the next bucket down" {
  var run = run_of(plan_of([spout(0, 100)], [bucket(0, 50), bucket(-5, 20, capacity: 1)]))
  expect tips_until(edit run, 5000) == [(3303, 0), (4392, 1)]
}

test "a spill that's too much for a bucket fills it, and the rest falls on" {
  buckets = [bucket(0, 80, capacity: 5), bucket(15, 50, capacity: 2), bucket(12, 20, capacity: 9)]
  var run = run_of(plan_of([spout(0, 100)], buckets))
  expect tips_until(edit run, 5900) == [(5175, 0), (5777, 1)]
  expect run.state.vessels.map(vessel => vessel.water) == [0, 2, 3]
}

test "a bucket that's back in the millisecond that a drop arrives catches it" {
  var in_time = run_of(plan_of([spout(0, 100)], [bucket(0, 50, capacity: 1, return_ms: 600)]))
  expect tips_until(edit in_time, 3000) == [(1303, 0), (2303, 0)]
  var late = run_of(plan_of([spout(0, 100)], [bucket(0, 50, capacity: 1, return_ms: 601)]))
  expect tips_until(edit late, 3000) == [(1303, 0)]
}

test "of two drops that arrive together, the one that began to fall first is caught" {
  // The high spout's drop falls for 303 ms from 1 s, and the low one's for 175 ms from 1.128 s.
  spouts = [spout(-5, 70, ms: 1128), spout(5, 100)]
  var run = run_of(plan_of(spouts, [bucket(0, 50, capacity: 1)]))
  run.skip_to(1303)
  expect run.events == [
    :landed(Landing { source: :spout(1), target: :bucket(0), drops: 1, fall_ms: 303 }),
    :tipped(0),
    :missed(0, 1),
  ]
}

test "a drop that passes two mouths in one millisecond is offered to the higher one first" {
  plan = reader.read_plan("""
    spout tap at 0 200 drips 1/s
    bucket low at 0 0.5 width 0.2 holds 1 pours right tip 1h
    bucket high at 0 0.7 width 0.2 holds 1 pours left tip 1h
    """)
  var run = run_of(plan)
  expect tips_until(edit run, 3000) == [(1638, 1), (2638, 0)]
}

test "a spout that opens at 3 s takes a full interval to form its first drop" {
  var run = run_of(plan_of([spout(0, 100, drops: 2, opens_ms: 3000)], []))
  for (time, dripped) in [(3000, 0), (3499, 0), (3500, 1), (3999, 1), (4000, 2), (4500, 3)] {
    run.skip_to(time)
    expect run.dripped == dripped
  }
}

fn as_origin(source: Source) -> Origin {
  match source {
    :spout(index) => :spout(index)
    :lip(index) => :lip(index)
  }
}

fn Vessel.as_cup(self) -> Cup {
  tipped_for: Int? = match @pose {
    :upright => none
    :tipping(left) => @tip_ms - left
    :returning(left) => @tip_ms + @return_ms - left
  }

  Cup { water: @water, tipped_for }
}

fn expect_same_as_model(plan: Plan, until: Int) {
  var run = run_of(plan), model = Model(plan)
  var tips = List<Tip>(), missed = plan.buckets.map(_ => 0)
  for end in 97..until by 97 {
    run.watch_to(end, (at, event) => match event {
      :tipped(bucket) => tips.push(Tip { at, bucket })
      :missed(bucket, drops) => missed[bucket] += drops
      :landed(_) => {}
    })

    model.run_to(end)
    expect run.state.vessels.map(vessel => vessel.as_cup()) == model.scene.cups
    expect run.state.air.flat_map(parcel => {
      List.filled(parcel.drops, (as_origin(parcel.source), parcel.age_ms))
    }) == model.scene.drops.map(drop => (drop.source, drop.age))

    expect run.in_basin == model.in_basin and missed == model.missed
  }

  expect tips == model.tips
}

test "stepping by events matches a model that moves each drop in each millisecond" (
  sketch: Sketch,
) {
  expect_same_as_model(sketch.plan(), 4000)
}

test "stepping matches the model in irregular sculptures" (seed: u32) {
  expect_same_as_model(jumble(seed), 2500)
}

test "stepping matches the model in the sculptures that are known to have oddities" {
  expect_same_as_model(jumble(u32(each(0..checked_seeds))), 1600)
}

test "stepping matches the model when spouts open late" (seed: u32) {
  expect_same_as_model(staggered(seed), 2500)
}
