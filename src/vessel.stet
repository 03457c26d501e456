// The changing state of one bucket: the water in it, and how far through its swing it is.
import ./plan { Bucket, Capacity, Delay }

// A swinging bucket holds the milliseconds that are left until its next pose.
pub type Pose = upright | tipping(Int) | returning(Int)

pub type Vessel {
  pub readonly capacity: Capacity,
  pub readonly tip_ms: Delay,
  pub readonly return_ms: Delay,
  pub readonly water: Int,
  pub readonly pose: Pose,
}
  // A bucket is tipping if it's full, and never otherwise.
  claim match @pose {
    :upright => 0 <= @water < @capacity
    :tipping(left) => @water == @capacity and 1 <= left <= @tip_ms
    :returning(left) => @water == 0 and 1 <= left <= @return_ms
  }

pub Vessel is Equal

pub spec fn is_made_to(vessel: Vessel, bucket: Bucket) -> Bool {
  vessel.capacity == bucket.capacity
    and vessel.tip_ms == bucket.tip_ms
    and vessel.return_ms == bucket.return_ms
}

// How long ago the bucket tipped, or the whole time of its swing if it's upright.
pub spec fn swung_ms(vessel: Vessel) -> Int {
  match vessel.pose {
    :tipping(left) => vessel.tip_ms - left
    :returning(left) => vessel.tip_ms + vessel.return_ms - left
    :upright => vessel.tip_ms + vessel.return_ms
  }
}

pub fn Vessel.new(bucket: Bucket) -> Vessel {
  claim result.water == 0 and result.pose is :upright and is_made_to(result, bucket)

  Vessel {
    capacity: bucket.capacity,
    tip_ms: bucket.tip_ms,
    return_ms: bucket.return_ms,
    water: 0,
    pose: :upright,
  }
}

// Offers the bucket some falling drops, and returns how many it caught.
pub fn Vessel.collect(edit self, drops: Int) -> Int {
  require drops >= 1
  claim 0 <= result <= drops and @water == old @water + result
  claim if old @pose is :upright {
    result == min(drops, @capacity - old @water)
      and @pose == if @water == @capacity { :tipping(@tip_ms) } else { :upright }
  } else {
    result == 0 and self == old self
  }

  if @pose is not :upright { return 0 }
  caught = min(drops, @capacity - @water)
  @water += caught
  if @water == @capacity { @pose = :tipping(@tip_ms) }
  caught
}

// How long until the bucket spills or is upright again. An upright one waits for water.
pub fn Vessel.ms_to_next_pose(self) -> Int? {
  match @pose {
    :upright => none
    :tipping(left) | :returning(left) => left
  }
}

// How long ago the bucket tipped, unless it's upright.
pub fn Vessel.ms_since_tip(self) -> Int? {
  claim if result is some(ms) { ms == swung_ms(self) }
  claim (result is none) == (@pose is :upright)

  match @pose {
    :upright => none
    :tipping(left) => @tip_ms - left
    :returning(left) => @tip_ms + @return_ms - left
  }
}

// Lets time pass, as far as the next pose at most. Returns how many drops were spilled.
pub fn Vessel.wait(edit self, ms: Int) -> Int {
  require 1 <= ms <= (@ms_to_next_pose() else ms)
  claim @water + result == old @water
  claim result == if old @pose == :tipping(ms) { @capacity } else { 0 }

  // Time alone never tips a bucket.
  claim if old @pose is :upright { self == old self }

  // A swing keeps pace with the clock.
  claim if old @pose is not :upright { swung_ms(self) == swung_ms(old self) + ms }

  match @pose {
    :upright => {}
    :tipping(left) if left > ms => @pose = :tipping(left - ms)
    :tipping(_) => {
      @pose = :returning(@return_ms)
      return replace(edit @water, 0)
    }
    :returning(left) if left > ms => @pose = :returning(left - ms)
    :returning(_) => @pose = :upright
  }

  0
}
