// Runs a sculpture from dry, stepping from one event to the next.
//
// Within one millisecond, buckets swing first, then spouts drip, and then water lands, in the order
// in which it began to fall.
part run_terms

import ./layout { Fall, Layout, Source, Stop, fall_of }
import ./nozzle { Nozzle, drips_add_up, drips_by, drips_in, is_on_time }
import ./plan { Spout }
import ./vessel { Vessel, is_made_to, swung_ms }

// Drops that fall together: one from a spout, or a bucketful from a lip.
pub data Parcel { source: Source, drops: Int, age_ms: Int = 0, stops_passed: Size = 0 }
  where drops >= 1

// All that decides what happens next. Its times are relative, so that it can recur. The air is in
// the order in which it began to fall, so the same water always makes the same list.
pub data State { nozzles: List<Nozzle>, vessels: List<Vessel>, air: List<Parcel> }

pub type Target = bucket(Size) | basin

// `left_over` is how many more drops arrived with these, and fell on for lack of room.
pub data Landing { source: Source, target: Target, drops: Int, fall_ms: Int, left_over: Int = 0 }

pub type Event = landed(Landing) | missed(bucket: Size, drops: Int) | tipped(bucket: Size)

pub type Run {
  pub readonly layout: Frozen<Layout>,
  pub readonly now: Int,
  pub readonly state: State,
  pub readonly dripped: Int,
  pub readonly in_basin: Int,
  pub readonly events: List<Event>,  // what happened at `now`
}
  // Every drop is in a bucket, in the air or in the basin.
  claim @dripped == held(@state.vessels) + falling(@state.air) + @in_basin
  claim @in_basin >= 0 and @now >= 0

  // Each spout has dripped just what its rate in the plan comes to since it opened.
  claim @dripped == due_by(@now, @layout.plan.spouts)
  claim keep_time(@state.nozzles, @layout.plan.spouts, @now)

  // Each bucket keeps the capacity and the swing times that the plan gave it.
  claim @state.vessels.size == @layout.plan.buckets.size
  claim every index, vessel in @state.vessels { is_made_to(vessel, @layout.plan.buckets[index]) }

  // Only a full bucket is said to have tipped.
  claim every event in @events { is_borne_out(event, @state.vessels) }

  // A bucket that has only just tipped has one event that says so, and no other has any.
  claim has_each_tip(@events, @state.vessels)

  // Water falls along the line under its source, and lands only where and when that line says.
  claim every parcel in @state.air {
    is_on_course(parcel, parcel.age_ms, @layout) and not is_due(parcel, @layout)
  }
  claim every event in @events { lands_on_course(event, @layout) }

  // Water gets past a mouth only if that bucket is swinging.
  claim passes_none_upright(@state.air, @events, @state.vessels, @layout)

pub fn Run.new(take layout: Frozen<Layout>) -> Run {
  claim identical(result.layout, layout) and result.now == 0 and result.dripped == 0
  claim every vessel in result.state.vessels { vessel.pose is :upright }

  state = State {
    nozzles: layout.plan.spouts.map(spout => Nozzle(spout.rate, spout.opens_ms)),
    vessels: layout.plan.buckets.map(bucket => Vessel(bucket)),
    air: [],
  }

  Run { layout, now: 0, state, dripped: 0, in_basin: 0, events: [] }
}

// How old the parcel will be when it reaches the next bucket in its way, or the basin.
fn Parcel.due_ms(self, fall: Fall) -> Int {
  fall.stops.get(@stops_passed)?.fall_ms else fall.basin_ms
}

// The time of the next event, or `deadline` if that comes first.
pub fn Run.next_time(self, deadline: Int) -> Int {
  claim result <= deadline
  claim every nozzle in @state.nozzles { result - @now <= nozzle.ms_to_drip() }
  claim every vessel in @state.vessels {
    if vessel.pose is :tipping(left) | :returning(left) { result - @now <= left }
  }

  claim if @now < deadline {
    @now < result and every parcel in @state.air {
      is_on_course(parcel, parcel.age_ms + result - @now, @layout)
    }
  }

  @now + @state.quiet_ms(deadline - @now, @layout)
}

// How long until the next event, up to a limit.
fn State.quiet_ms(self, limit: Int, layout: Layout) -> Int {
  var ms = limit
  for nozzle in @nozzles { ms = min(ms, nozzle.ms_to_drip()) }
  for vessel in @vessels { ms = min(ms, vessel.ms_to_next_pose() else ms) }
  for parcel in @air {
    ms = min(ms, parcel.due_ms(layout.fall(parcel.source)) - parcel.age_ms)
  }

  ms
}

// Goes on to the next event, or to `deadline` if that comes first.
pub fn Run.step(edit self, deadline: Int) {
  require @now < deadline
  claim old @now < @now <= deadline
  claim identical(@layout, old @layout)

  // The events tell of each tip once, and of every drop that a bucket or the basin gained.
  claim @in_basin == old @in_basin + caught_by_basin(@events)
  claim every index, was in old @state.vessels {
    vessel = @state.vessels[index]
    has_tipped = was.pose is not :tipping(_) and vessel.pose is :tipping(_)
    tips_of(index, @events) == (if has_tipped { 1 } else { 0 })
      and vessel.water == was.water - spill_of(was, @now - old @now) + caught_by(index, @events)
  }

  // No water is taken beyond a mouth without stopping there.
  claim every parcel in old @state.air {
    is_on_course(parcel, parcel.age_ms + @now - old @now, @layout)
  }

  // What was in the air has aged with the clock, and is still there unless it's said to have
  // landed.
  claim every source: Source {
    every age_ms: Int {
      if age_ms != 0 {
        falling_from(source, age_ms, @state.air) + landed_from(source, age_ms, @events)
          == falling_from(source, age_ms - (@now - old @now), old @state.air)
      }
    }
  }

  // No drip is put off until a later millisecond.
  claim every spout in @layout.plan.spouts {
    dripped_by(@now - 1, spout) == dripped_by(old @now, spout)
  }

  // New water leaves the spout that dripped it, or the lip of the bucket that spilled it.
  claim every index, spout in @layout.plan.spouts {
    falling_from(:spout(index), 0, @state.air)
      == dripped_by(@now, spout) - dripped_by(old @now, spout)
  }

  claim every index, was in old @state.vessels {
    falling_from(:lip(index), 0, @state.air) == spill_of(was, @now - old @now)
  }

  // A spout gives no water until it has been open for a full interval.
  claim every index, spout in @layout.plan.spouts {
    if @now <= spout.opens_ms or (@now - spout.opens_ms) * spout.rate.drops < spout.rate.ms {
      falling_from(:spout(index), 0, @state.air) == 0
    }
  }

  // A swing keeps pace with the clock, and the bucket catches nothing until it's over. Then it's
  // upright, unless it's filled at once.
  claim every index, was in old @state.vessels {
    swung = swung_ms(was) + @now - old @now
    if swung < was.tip_ms + was.return_ms {
      swung_ms(@state.vessels[index]) == swung and caught_by(index, @events) == 0
    } else {
      (was.pose is :upright or swung == was.tip_ms + was.return_ms)
        and (@state.vessels[index].pose is :upright or swung_ms(@state.vessels[index]) == 0)
    }
  }

  ms = @next_time(deadline) - @now
  if ms < 1 { panic("an event was left undone") }
  prove every index, spout in @layout.plan.spouts {
    dripped_by(@now + ms - 1, spout) == dripped_by(@now, spout)
  } by {
    drips_add_up(@state.nozzles[index], @now - spout.opens_ms, ms - 1)
    prove drips_in(ms - 1, @state.nozzles[index]) == 0
  }

  @now += ms
  @events.clear()
  grow_older(edit @state.air, ms)
  swing(edit @state.vessels, edit @state.air, ms)
  @dripped += drip(edit @state.nozzles, edit @state.air, ms)
  prove every index, spout in @layout.plan.spouts {
    falling_from(:spout(index), 0, @state.air)
      == dripped_by(@now, spout) - dripped_by(old @now, spout)
  }

  @in_basin += land(edit @state.air, edit @state.vessels, edit @events, @layout)
  prove every event in @events {
    if event is :landed(landing) { landing.fall_ms >= 1 }
  }

  prove every source: Source { landed_from(source, 0, @events) == 0 }
}

pub fn Run.skip_to(edit self, time: Int) {
  require @now <= time
  claim @now == time

  while @now < time { @step(time) }
}

// Goes on to a time, and passes each event to `visit`, with when it happened.
pub fn Run.watch_to(edit self, time: Int, visit: fn(Int, Event)) {
  require @now <= time
  claim @now == time

  while @now < time {
    @step(time)
    for event in @events { visit(@now, event) }
  }
}

fn grow_older(edit air: List<Parcel>, ms: Int) {
  claim every source: Source {
    every age_ms: Int {
      falling_from(source, age_ms, air) == falling_from(source, age_ms - ms, old air)
    }
  }

  claim if every parcel in old air { parcel.age_ms + ms > 0 } {
    every source: Source { falling_from(source, 0, air) == 0 }
  }

  for edit parcel in air { parcel.age_ms += ms }
}

fn swing(edit vessels: List<Vessel>, edit air: List<Parcel>, ms: Int) {
  claim held(vessels) + falling(air) == held(old vessels) + falling(old air)
  claim (old air).is_prefix_of(air)
  claim every parcel in air[(old air).size..] {
    parcel.age_ms == 0
      and parcel.stops_passed == 0
      and parcel.source is :lip(index)
      and index < vessels.size
  }

  claim vessels.size == (old vessels).size
  claim every index, was in old vessels { has_swung(was, vessels[index], ms) }
  claim every source: Source {
    every age_ms: Int {
      falling_from(source, age_ms, air)
        == falling_from(source, age_ms, old air)
          + fresh_spills(source, age_ms, vessels.size, old vessels, ms)
    }
  }

  for index in 0..vessels.size {
    invariant every source: Source {
      every age_ms: Int {
        falling_from(source, age_ms, air)
          == falling_from(source, age_ms, old air)
            + fresh_spills(source, age_ms, index, old vessels, ms)
      }
    }

    drops = vessels[index].wait(ms)
    if drops > 0 { air.push(Parcel { source: :lip(index), drops }) }
  }
}

// Returns how many drops fell.
fn drip(edit nozzles: List<Nozzle>, edit air: List<Parcel>, ms: Int) -> Int {
  claim falling(air) == falling(old air) + result
  claim (old air).is_prefix_of(air)
  claim every parcel in air[(old air).size..] {
    parcel.age_ms == 0
      and parcel.stops_passed == 0
      and parcel.source is :spout(index)
      and index < nozzles.size
  }

  claim every source: Source {
    every age_ms: Int {
      falling_from(source, age_ms, air)
        == falling_from(source, age_ms, old air)
          + fresh_drips(source, age_ms, nozzles.size, old nozzles, ms)
    }
  }

  claim every time: Int {
    every spouts: List<Spout> {
      if keep_time(old nozzles, spouts, time) {
        keep_time(nozzles, spouts, time + ms)
          and result == due_by(time + ms, spouts) - due_by(time, spouts)
      }
    }
  }

  var dripped = 0
  for index in 0..nozzles.size {
    invariant every later in index..nozzles.size { nozzles[later] == (old nozzles)[later] }
    invariant every source: Source {
      every age_ms: Int {
        falling_from(source, age_ms, air)
          == falling_from(source, age_ms, old air)
            + fresh_drips(source, age_ms, index, old nozzles, ms)
      }
    }

    invariant every time: Int {
      every spouts: List<Spout> {
        if keep_time(old nozzles, spouts, time) {
          keep_time(nozzles[..index], spouts[..index], time + ms)
            and dripped == due_by(time + ms, spouts[..index]) - due_by(time, spouts[..index])
        }
      }
    }

    if nozzles[index].wait(ms) {
      air.push(Parcel { source: :spout(index), drops: 1 })
      dripped += 1
    }
  }

  dripped
}

// Lands all the water that's due, and returns how many drops reached the basin.
fn land(
  edit air: List<Parcel>,
  edit vessels: List<Vessel>,
  edit events: List<Event>,
  layout: Layout,
) -> Int {
  require events.is_empty()
  proved require every parcel in air {
    is_on_course(parcel, parcel.age_ms, layout) and has_passed_none(parcel, vessels, layout)
  }

  claim result >= 0 and result == caught_by_basin(events)
  claim held(vessels) + falling(air) + result == held(old vessels) + falling(old air)
  claim every event in events {
    is_borne_out(event, vessels) and lands_on_course(event, layout)
  }

  claim passes_none_upright(air, events, vessels, layout)
  claim vessels.size == (old vessels).size
  claim every index, was in old vessels { has_caught(was, vessels[index], index, events) }
  claim every parcel in air {
    is_on_course(parcel, parcel.age_ms, layout) and not is_due(parcel, layout)
  }

  claim every source: Source {
    every age_ms: Int {
      falling_from(source, age_ms, air) + landed_from(source, age_ms, events)
        == falling_from(source, age_ms, old air)
    }
  }

  var to_basin = 0, at = 0
  while at < air.size {
    invariant every parcel in air { is_on_course(parcel, parcel.age_ms, layout) }
    invariant at <= air.size and every before in 0..at { not is_due(air[before], layout) }
    invariant every event in events { lands_on_course(event, layout) }
    invariant every parcel in air { has_passed_none(parcel, vessels, layout) }
    invariant landings_pass_none(events, vessels, layout)
    invariant every from: Source {
      every age: Int {
        falling_from(from, age, air) + landed_from(from, age, events)
          == falling_from(from, age, old air)
      }
    }

    invariant to_basin == caught_by_basin(events)
    invariant vessels.size == (old vessels).size
    invariant every index, was in old vessels { has_caught(was, vessels[index], index, events) }

    Parcel { source, drops, age_ms, stops_passed } = air[at]
    fall = layout.fall(source)
    if age_ms < air[at].due_ms(fall) {
      at += 1
    } else if fall.stops.get(stops_passed) is some(stop) {
      missed = drops - meet_bucket(air[at], stop.bucket, edit vessels, edit events)

      // What falls on is looked at again, since it may reach its next stop in this millisecond too.
      if missed > 0 {
        air[at] = Parcel { source, drops: missed, age_ms, stops_passed: stops_passed + 1 }
      } else {
        _ = air.remove(at)
      }
    } else {
      events.push(:landed(Landing { source, target: :basin, drops, fall_ms: age_ms }))
      to_basin += drops
      _ = air.remove(at)
    }
  }

  to_basin
}

// Returns how many of the parcel's drops the bucket caught.
fn meet_bucket(
  parcel: Parcel,
  bucket: Size,
  edit vessels: List<Vessel>,
  edit events: List<Event>,
) -> Int {
  caught = vessels[bucket].collect(parcel.drops)
  if caught > 0 {
    events.push(:landed(Landing {
      source: parcel.source,
      target: :bucket(bucket),
      drops: caught,
      fall_ms: parcel.age_ms,
      left_over: parcel.drops - caught,
    }))

    if vessels[bucket].pose is :tipping(_) { events.push(:tipped(bucket)) }
  }

  if caught < parcel.drops { events.push(:missed(bucket, parcel.drops - caught)) }
  caught
}
