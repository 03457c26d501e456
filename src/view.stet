// Fits a sculpture into the picture, with the same scale across and up.
import ./plan { Bucket, Plan, Point, micrometres_per_cm }
import ./scoop
import ./track { number }

// In pixels.
pub const page_width = 760.0
const most_width = 600.0
const most_height = 600.0
const space_above = 130.0

pub type View { left: Int, right: Int, top: Int, pixels_per_unit: F64 }

pub fn View.new(plan: Plan) -> View {
  var xs = List<Int>(), heights = List<Int>()
  for spout in plan.spouts {
    xs.push(spout.x)
    heights.push(spout.height)
  }

  for bucket in plan.buckets {
    xs.extend([bucket.left(), bucket.right()])
    heights.push(scoop.room_to_swing(bucket).top())
  }

  (some(left), some(right), some(top)) =
    (xs.min(), xs.max(), heights.max()) else panic("a plan has a spout")

  width = max(right - left, micrometres_per_cm)
  View { left, right, top, pixels_per_unit: min(most_width / F64(width), most_height / F64(top)) }
}

pub fn View.size(self, length: Int) -> F64 { F64(length) * @pixels_per_unit }
pub fn View.x(self, x: Int) -> F64 { page_width / 2.0 + @size(2 * x - @left - @right) / 2.0 }
pub fn View.y(self, height: Int) -> F64 { space_above + @size(@top - height) }

// How far the sculpture reaches to each side of the page's centre.
pub fn View.reach(self) -> F64 { @size(@right - @left) / 2.0 }

// The SVG transform that moves a group to a point in the sculpture.
pub fn View.move_to(self, point: Point) -> Text {
  "translate({number(@x(point.x))} {number(@y(point.height))})"
}

// How much the scoop is enlarged, to be this bucket's size on the page.
pub fn View.scale_of(self, bucket: Bucket) -> F64 { @size(bucket.width) / scoop.drawn_width }

// A bucket that's small on the page has a thinner wall and a smaller name, by this much.
pub fn View.detail_of(self, bucket: Bucket) -> F64 { min(@scale_of(bucket) / 0.6, 1.0) }
