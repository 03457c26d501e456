// Works out what lies under each spout and lip, and how long water takes to fall there.
import ./plan { Bucket, Plan, Point }

pub const gravity = 9_810_000  // micrometres per second squared

// Where water starts to fall, by its position in the plan's list of spouts or buckets.
pub type Source = spout(Size) | lip(Size)

// A bucket in the way of falling water, which reaches its mouth after falling for this long.
pub data Stop { bucket: Size, fall_ms: Int }

// The line that water falls along, from a spout or a lip to the basin.
pub data Fall { from: Point, stops: List<Stop>, basin_ms: Int }

pub type Layout {
  pub readonly plan: Plan,
  pub readonly from_spouts: List<Fall>,
  pub readonly from_lips: List<Fall>,
}

pub fn Layout.new(take plan: Plan) -> Layout {
  from_spouts = plan.spouts.map(spout => fall_from(spout.nozzle(), plan.buckets))
  from_lips = plan.buckets.map(bucket => fall_from(bucket.lip(), plan.buckets))
  Layout { plan, from_spouts, from_lips }
}

pub fn Layout.fall(self, source: Source) -> read Fall {
  match source {
    :spout(index) => @from_spouts[index]
    :lip(index) => @from_lips[index]
  }
}

// The first whole millisecond at which water that started at rest has fallen this far.
fn fall_ms(distance: Int) -> Int {
  require distance >= 1
  claim result >= 1
  claim gravity * (result - 1) * (result - 1) < 2_000_000 * distance <= gravity * result * result

  ((2_000_000 * distance).ceil_div(gravity) - 1).isqrt() + 1
}

// Water that falls exactly along the edge of a mouth misses it.
fn is_under(bucket: Bucket, point: Point) -> Bool {
  bucket.mouth() < point.height and bucket.left() < point.x < bucket.right()
}

// The positions of the buckets that are under a point, highest first.
fn buckets_under(point: Point, buckets: [Bucket]) -> List<Size> {
  claim every index in result { index < buckets.size }
  claim every index, bucket in buckets {
    result.has(index)
      == (bucket.mouth() < point.height and bucket.left() < point.x < bucket.right())
  }

  claim every at in 1..result.size {
    buckets[result[at - 1]].mouth() >= buckets[result[at]].mouth()
  }

  var under = List<Size>()
  for index, bucket in buckets {
    if is_under(bucket, point) { under.push(index) }
  }

  under.sorted_by(index => -buckets[index].mouth())
}

fn fall_from(point: Point, buckets: [Bucket]) -> Fall {
  claim result.from == point
  claim result.stops.map(stop => stop.bucket) == buckets_under(point, buckets)

  // Nothing is caught by a bucket after it would have reached the basin.
  claim every stop in result.stops { 1 <= stop.fall_ms <= result.basin_ms }

  stops = buckets_under(point, buckets)
    .map(index => Stop { bucket: index, fall_ms: fall_ms(point.height - buckets[index].mouth()) })

  Fall { from: point, stops, basin_ms: fall_ms(point.height) }
}
