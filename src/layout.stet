// Works out what lies under each spout and lip, and how long water takes to fall there.
import ./plan { Bucket, Plan, Point }

pub const gravity = 9_810_000  // micrometres per second squared

// Where water starts to fall, by its position in the plan's list of spouts or buckets.
pub type Source = spout(Size) | lip(Size)

// A bucket in the way of falling water, which reaches its mouth after falling for this long.
pub data Stop { bucket: Size, fall_ms: Int }

// The line that water falls along, from a spout or a lip to the basin.
pub data Fall { from: Point, stops: List<Stop>, basin_ms: Int }

pub type Layout {
  pub readonly plan: Plan,
  pub readonly from_spouts: List<Fall>,
  pub readonly from_lips: List<Fall>,
}
  // Each spout has the fall from its own nozzle, and each bucket has the one from its own lip.
  claim @from_spouts.size == @plan.spouts.size and @from_lips.size == @plan.buckets.size
  claim every index, fall in @from_spouts {
    fall.from == @plan.spouts[index].nozzle() and is_true_fall(fall, @plan.buckets)
  }

  claim every index, fall in @from_lips {
    fall.from == @plan.buckets[index].lip() and is_true_fall(fall, @plan.buckets)
  }

// Whether this is the first whole millisecond at which water that started at rest has fallen so
// many micrometres: s = g t² / 2, with g = 9.81 m/s².
pub spec fn is_time_to_fall(ms: Int, distance: Int) -> Bool {
  ms >= 1 and 981 * (ms - 1) * (ms - 1) < 200 * distance <= 981 * ms * ms
}

pub spec fn lies_under(bucket: Bucket, point: Point) -> Bool {
  bucket.mouth() < point.height and bucket.left() < point.x < bucket.right()
}

// The fall stops at each bucket that's under it, once, highest first, and at no other. Each stop's
// time is the time to fall to that mouth.
pub spec fn is_true_fall(fall: Fall, buckets: [Bucket]) -> Bool {
  is_time_to_fall(fall.basin_ms, fall.from.height)
    and every stop in fall.stops {
      stop.bucket < buckets.size
        and lies_under(buckets[stop.bucket], fall.from)
        and stop.fall_ms <= fall.basin_ms
        and is_time_to_fall(stop.fall_ms, fall.from.height - buckets[stop.bucket].mouth())
    }
    and every index, bucket in buckets {
      if lies_under(bucket, fall.from) {
        any stop in fall.stops { stop.bucket == index }
      }
    }
    and every later, stop in fall.stops {
      every earlier in fall.stops[..later] {
        earlier.bucket != stop.bucket
          and earlier.fall_ms <= stop.fall_ms
          and buckets[earlier.bucket].mouth() >= buckets[stop.bucket].mouth()
      }
    }
}

pub fn Layout.new(take plan: Plan) -> Layout {
  claim identical(result.plan, plan)

  from_spouts = plan.spouts.map(spout => fall_from(spout.nozzle(), plan.buckets))
  from_lips = plan.buckets.map(bucket => fall_from(bucket.lip(), plan.buckets))
  Layout { plan, from_spouts, from_lips }
}

// This is none if the plan has no such spout or bucket.
pub spec fn fall_of(layout: Layout, source: Source) -> Fall? {
  match source {
    :spout(index) => layout.from_spouts.get(index)
    :lip(index) => layout.from_lips.get(index)
  }
}

pub fn Layout.fall(self, source: Source) -> read Fall {
  claim result.from == match source {
    :spout(index) => @plan.spouts[index].nozzle()
    :lip(index) => @plan.buckets[index].lip()
  }

  claim fall_of(self, source) == result and is_true_fall(result, @plan.buckets)

  match source {
    :spout(index) => @from_spouts[index]
    :lip(index) => @from_lips[index]
  }
}

// The first whole millisecond at which water that started at rest has fallen this far.
fn fall_ms(distance: Int) -> Int {
  require distance >= 1
  claim result >= 1
  claim gravity * (result - 1) * (result - 1) < 2_000_000 * distance <= gravity * result * result
  claim is_time_to_fall(result, distance)

  ((2_000_000 * distance).ceil_div(gravity) - 1).isqrt() + 1
}

// Water that falls exactly along the edge of a mouth misses it.
fn is_under(bucket: Bucket, point: Point) -> Bool {
  bucket.mouth() < point.height and bucket.left() < point.x < bucket.right()
}

// The positions of the buckets that are under a point, highest first.
fn buckets_under(point: Point, buckets: [Bucket]) -> List<Size> {
  claim every index in result { index < buckets.size }
  claim every index, bucket in buckets {
    result.has(index)
      == (bucket.mouth() < point.height and bucket.left() < point.x < bucket.right())
  }

  claim every at in 1..result.size {
    buckets[result[at - 1]].mouth() >= buckets[result[at]].mouth()
  }

  claim every later in 0..result.size {
    every earlier in 0..later { result[earlier] != result[later] }
  }

  var under = List<Size>()
  for index, bucket in buckets {
    if is_under(bucket, point) { under.push(index) }
  }

  under.sorted_by(index => -buckets[index].mouth())
}

fn fall_from(point: Point, buckets: [Bucket]) -> Fall {
  claim result.from == point and is_true_fall(result, buckets)
  claim result.stops.map(stop => stop.bucket) == buckets_under(point, buckets)

  // Nothing is caught by a bucket after it would have reached the basin.
  claim every stop in result.stops { 1 <= stop.fall_ms <= result.basin_ms }

  stops = buckets_under(point, buckets)
    .map(index => Stop { bucket: index, fall_ms: fall_ms(point.height - buckets[index].mouth()) })

  Fall { from: point, stops, basin_ms: fall_ms(point.height) }
}
