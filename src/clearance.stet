// Finds the parts of a sculpture that may collide when a bucket swings.
import ./plan { Bucket, Plan, Point, corner_of_overlap, is_within, overlap }
import ./scoop { room_to_swing }

// Whether a point is in a bucket's room, or on its edge. That's from its back to 0.06 of its width
// beyond its lip, and from its floor to 0.3 of its width above its mouth.
spec fn is_in_room(bucket: Bucket, x: Int, height: Int) -> Bool {
  forward = if bucket.pours is :left { bucket.x - x } else { x - bucket.x }
  -50 * bucket.width <= 100 * forward <= (50 + 6) * bucket.width
    and -25 * bucket.width <= 100 * (height - bucket.height) <= (25 + 30) * bucket.width
}

spec fn rooms_share_a_point(one: Bucket, other: Bucket) -> Bool {
  opaque
  any point: Point {
    is_in_room(one, point.x, point.height) and is_in_room(other, point.x, point.height)
  }
}

fn may_hit_nozzle(bucket: Bucket, nozzle: Point) -> Bool {
  claim result == is_in_room(bucket, nozzle.x, nozzle.height)

  is_within(nozzle, room_to_swing(bucket))
}

fn may_hit_bucket(bucket: Bucket, other: Bucket) -> Bool {
  claim result == rooms_share_a_point(bucket, other)

  prove every point: Point {
    may_hit_nozzle(bucket, point) == is_in_room(bucket, point.x, point.height)
  }

  spec corner = corner_of_overlap(room_to_swing(bucket), room_to_swing(other))
  prove if may_hit_nozzle(bucket, corner) and may_hit_nozzle(other, corner) {
    rooms_share_a_point(bucket, other)
  }

  overlap(room_to_swing(bucket), room_to_swing(other))
}

// The positions in the plan of the spouts and the later buckets that a bucket may collide with.
pub data Obstacles { spouts: List<Size>, buckets: List<Size> }

pub fn obstacles(plan: Plan, index: Size) -> Obstacles {
  require index < plan.buckets.size
  claim every at, spout in plan.spouts {
    result.spouts.has(at) == is_in_room(plan.buckets[index], spout.x, spout.height)
  }

  claim every at, other in plan.buckets {
    result.buckets.has(at) == (at > index and rooms_share_a_point(plan.buckets[index], other))
  }

  bucket = plan.buckets[index]
  var spouts = List<Size>(), buckets = List<Size>()
  for at, spout in plan.spouts {
    if may_hit_nozzle(bucket, spout.nozzle()) { spouts.push(at) }
  }

  for at in index + 1..plan.buckets.size {
    if may_hit_bucket(bucket, plan.buckets[at]) { buckets.push(at) }
  }

  Obstacles { spouts, buckets }
}
