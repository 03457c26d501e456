// The terms that the claims in run.stet are written in. None of this is built.
part of run

spec fn held(vessels: [Vessel]) -> Int { vessels.sum(vessel => vessel.water) }
spec fn falling(air: [Parcel]) -> Int { air.sum(parcel => parcel.drops) }

// How many drops a spout's rate comes to, from when it opens until a time.
spec fn dripped_by(time: Int, spout: Spout) -> Int { drips_by(time - spout.opens_ms, spout.rate) }

spec fn due_by(time: Int, spouts: [Spout]) -> Int { spouts.sum(spout => dripped_by(time, spout)) }

spec fn keep_time(nozzles: [Nozzle], spouts: [Spout], time: Int) -> Bool {
  nozzles.size == spouts.size and every index, nozzle in nozzles {
    nozzle.rate == spouts[index].rate and is_on_time(nozzle, time - spouts[index].opens_ms)
  }
}

spec fn is_borne_out(event: Event, vessels: [Vessel]) -> Bool {
  if event is :tipped(index) {
    index < vessels.size and vessels[index].water == vessels[index].capacity
  } else {
    true
  }
}

spec fn tips_of(bucket: Int, events: [Event]) -> Int {
  events.count(event => event is :tipped(index) and index == bucket)
}

spec fn has_each_tip(events: [Event], vessels: [Vessel]) -> Bool {
  every index, vessel in vessels {
    tips_of(index, events) == if swung_ms(vessel) == 0 { 1 } else { 0 }
  }
}

// How many drops the events say that a bucket caught.
spec fn caught_by(bucket: Int, events: [Event]) -> Int {
  events.sum(event => match event {
    :landed(landing) if landing.target is :bucket(index) and index == bucket => landing.drops
    else => 0
  })
}

spec fn caught_by_basin(events: [Event]) -> Int {
  events.sum(event => match event {
    :landed(landing) if landing.target is :basin => landing.drops
    else => 0
  })
}

// What a bucket pours out when this much time passes.
spec fn spill_of(vessel: Vessel, ms: Int) -> Int {
  if vessel.pose is :tipping(left) and left == ms { vessel.capacity } else { 0 }
}

// At this age, the parcel has reached each stop that it has passed, and is beyond none of the rest.
spec fn is_on_course(parcel: Parcel, age_ms: Int, layout: Layout) -> Bool {
  fall = fall_of(layout, parcel.source) else return false
  0 <= age_ms <= fall.basin_ms
    and parcel.stops_passed <= fall.stops.size
    and every at, stop in fall.stops {
      if at < parcel.stops_passed { stop.fall_ms <= age_ms } else { age_ms <= stop.fall_ms }
    }
}

// Whether the parcel has come to a stop, or the basin, that it hasn't been offered to.
spec fn is_due(parcel: Parcel, layout: Layout) -> Bool {
  fall = fall_of(layout, parcel.source) else return false
  parcel.age_ms >= fall.basin_ms
    or any at, stop in fall.stops { at >= parcel.stops_passed and parcel.age_ms >= stop.fall_ms }
}

spec fn lands_on_course(event: Event, layout: Layout) -> Bool {
  :landed(landing) = event else return true
  fall = fall_of(layout, landing.source) else return false
  landing.drops >= 1 and match landing.target {
    :bucket(index) => any stop in fall.stops {
      stop.bucket == index and stop.fall_ms == landing.fall_ms
    }
    :basin => landing.fall_ms == fall.basin_ms
  }
}

// Of these stops, each that water of this age has only just reached is a swinging bucket.
spec fn are_swinging(stops: [Stop], age_ms: Int, vessels: [Vessel]) -> Bool {
  every stop in stops {
    if stop.fall_ms == age_ms {
      vessels.get(stop.bucket) is some(vessel) and vessel.pose is not :upright
    }
  }
}

spec fn passes_none_upright(
  air: [Parcel],
  events: [Event],
  vessels: [Vessel],
  layout: Layout,
) -> Bool {
  every parcel in air {
    fall_of(layout, parcel.source) is some(fall)
      and are_swinging(fall.stops, parcel.age_ms, vessels)
  } and landings_pass_none(events, vessels, layout)
}

spec fn landings_pass_none(events: [Event], vessels: [Vessel], layout: Layout) -> Bool {
  every event in events {
    if event is :landed(landing) and fall_of(layout, landing.source) is some(fall) {
      match landing.target {
        :basin => are_swinging(fall.stops, landing.fall_ms, vessels)
        :bucket(index) => every at, stop in fall.stops {
          if stop.bucket == index { are_swinging(fall.stops[..at], landing.fall_ms, vessels) }
        }
      }
    }
  }
}

// How many of the drops that left a source so long ago are in the air.
spec fn falling_from(source: Source, age_ms: Int, air: [Parcel]) -> Int {
  air.sum(parcel => if parcel.source == source and parcel.age_ms == age_ms {
    parcel.drops
  } else {
    0
  })
}

// How many of those have only just landed.
spec fn landed_from(source: Source, age_ms: Int, events: [Event]) -> Int {
  events.sum(event => match event {
    :landed(landing) if landing.source == source and landing.fall_ms == age_ms => landing.drops
    else => 0
  })
}

// The rest are only for the parts of a step.

spec fn has_passed_none(parcel: Parcel, vessels: [Vessel], layout: Layout) -> Bool {
  fall_of(layout, parcel.source) is some(fall)
    and parcel.stops_passed <= fall.stops.size
    and are_swinging(fall.stops[..parcel.stops_passed], parcel.age_ms, vessels)
}

// How many drops the first `count` buckets add to the water that has this source and age.
spec fn fresh_spills(source: Source, age_ms: Int, count: Int, vessels: [Vessel], ms: Int) -> Int {
  if age_ms == 0
      and source is :lip(index)
      and index < count
      and vessels.get(index) is some(vessel) {
    spill_of(vessel, ms)
  } else {
    0
  }
}

// Whether the bucket has done just what this much time makes it do.
spec fn has_swung(was: Vessel, vessel: Vessel, ms: Int) -> Bool {
  vessel.water == was.water - spill_of(was, ms)
    and swung_ms(vessel) == min(swung_ms(was) + ms, was.tip_ms + was.return_ms)
    and (was.pose is not :tipping(_) or vessel.pose is not :upright)
    and vessel.capacity == was.capacity
    and vessel.tip_ms == was.tip_ms
    and vessel.return_ms == was.return_ms
}

// How many drops the first `count` spouts add to the water that has this source and age.
spec fn fresh_drips(source: Source, age_ms: Int, count: Int, nozzles: [Nozzle], ms: Int) -> Int {
  if age_ms == 0
      and source is :spout(index)
      and index < count
      and nozzles.get(index) is some(nozzle) {
    drips_in(ms, nozzle)
  } else {
    0
  }
}

// Whether the events account for all that landing water has done to a bucket.
spec fn has_caught(was: Vessel, vessel: Vessel, index: Int, events: [Event]) -> Bool {
  has_tipped = was.pose is :upright and vessel.pose is not :upright
  vessel.water == was.water + caught_by(index, events)
    and tips_of(index, events) == (if has_tipped { 1 } else { 0 })
    and (if has_tipped { swung_ms(vessel) == 0 })
    and (if was.pose is not :upright { vessel == was })
    and vessel.capacity == was.capacity
    and vessel.tip_ms == was.tip_ms
    and vessel.return_ms == was.return_ms
}
