// A sculpture as its maker describes it, seen from the front.
//
// Lengths are in micrometres, so that a quarter of any width that she can write is a whole number.
// Heights are measured up from the water in the basin. Times are in milliseconds.

pub const micrometres_per_cm = 10_000

// These limits are far beyond any garden, and keep all the arithmetic from overflowing.
pub const max_length = 10_000_000_000  // 10 km
pub const max_ms = 86_400_000          // a day
pub const max_capacity = 1_000_000_000

pub type Offset = Int where -max_length <= it <= max_length
pub type Length = Int where 1 <= it <= max_length
pub type Delay = Int where 1 <= it <= max_ms
pub type Opening = Int where 0 <= it <= max_ms
pub type Capacity = Int where 1 <= it <= max_capacity

pub data Point { x: Int, height: Int }

// An upright rectangle, with its edges. Each edge is worked out only if it's needed, since every
// pair of parts is compared, and most are far apart.
pub trait Bounds {
  left(self) -> Int
  right(self) -> Int
  floor(self) -> Int
  top(self) -> Int
}

pub fn is_within<T: Bounds>(point: Point, box: T) -> Bool {
  box.left() <= point.x <= box.right() and box.floor() <= point.height <= box.top()
}

pub fn overlap<T: Bounds>(one: T, other: T) -> Bool {
  one.left() <= other.right()
    and other.left() <= one.right()
    and one.floor() <= other.top()
    and other.floor() <= one.top()
}

// If two rectangles overlap, this point is in both.
pub spec fn corner_of_overlap<T: Bounds>(one: T, other: T) -> Point {
  Point { x: max(one.left(), other.left()), height: max(one.floor(), other.floor()) }
}

// So many drops in so many milliseconds. The clock can't tell apart drips that come any faster than
// one in each millisecond.
pub data Rate { drops: Int, ms: Int } where 1 <= drops <= ms <= 1000 * max_ms

// A spout is shut until `opens_ms`, and then drips just as it would have from 0.
pub data Spout { name: Text, x: Offset, height: Length, rate: Rate, opens_ms: Opening = 0 }

pub table Direction | sign: Int {
  left              | -1
  right             | 1
}

// A bucket fills a box that's half as deep as it's wide, with the pivot at its centre. The top of
// the box is its mouth. When it has tipped, its lip is at one of the box's lower corners.
pub data Bucket {
  name: Text,
  x: Offset,
  height: Length,
  width: Length,
  capacity: Capacity,
  pours: Direction,
  tip_ms: Delay,     // from reaching its capacity until it spills
  return_ms: Delay,  // from spilling until it's upright again
} where height > width / 4

pub data Plan { title: Text, spouts: List<Spout>, buckets: List<Bucket> }

// One swing of the bucket at this position in the plan: when it tips, spills and is back.
pub data Tip { bucket: Size, at: Int, spills: Int, back: Int } where at < spills < back

pub fn Plan.tip(self, index: Size, at: Int) -> Tip {
  bucket = @buckets[index]
  spills = at + bucket.tip_ms
  Tip { bucket: index, at, spills, back: spills + bucket.return_ms }
}

pub fn Spout.nozzle(self) -> Point {
  claim result.x == @x and result.height == @height

  Point { x: @x, height: @height }
}

pub fn Bucket.pivot(self) -> Point { Point { x: @x, height: @height } }
pub fn Bucket.mouth(self) -> Int { @height + @width / 4 }

pub Bucket is Bounds {
  fn left(self) -> Int { @x - @width / 2 }
  fn right(self) -> Int { @x + @width / 2 }
  fn floor(self) -> Int { @height - @width / 4 }
  fn top(self) -> Int { @mouth() }
}

// Other claims use those four edges, so this ties them to the numbers in the plan. Every width that
// can be written is a multiple of 4.
pub proof fn edges_make_the_box(bucket: Bucket) {
  require bucket.width % 4 == 0

  claim bucket.right() - bucket.left() == bucket.width
  claim 2 * (bucket.mouth() - bucket.floor()) == bucket.width
  claim bucket.left() + bucket.right() == 2 * bucket.x
  claim bucket.floor() + bucket.mouth() == 2 * bucket.height
}

// Where the water leaves the bucket when it spills.
pub fn Bucket.lip(self) -> Point {
  claim result.height == @floor()
  claim result.x == if @pours is :left { @left() } else { @right() }

  Point { x: @x + @pours.sign * (@width / 2), height: @floor() }
}

// Whether a point is in the bucket's box, or on its edge.
pub spec fn is_in_box(bucket: Bucket, x: Int, height: Int) -> Bool {
  2 * (x - bucket.x).abs() <= bucket.width and 4 * (height - bucket.height).abs() <= bucket.width
}

pub fn Bucket.encloses(self, point: Point) -> Bool {
  claim result == is_in_box(self, point.x, point.height)

  is_within(point, self)
}

pub spec fn share_a_point(one: Bucket, other: Bucket) -> Bool {
  opaque
  any point: Point {
    is_in_box(one, point.x, point.height) and is_in_box(other, point.x, point.height)
  }
}

pub fn Bucket.touches(self, other: Bucket) -> Bool {
  claim result == share_a_point(self, other)

  spec corner = corner_of_overlap(self, other)
  prove if @encloses(corner) and other.encloses(corner) { share_a_point(self, other) }
  overlap(self, other)
}
