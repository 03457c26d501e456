// Checks the scoop as it's drawn in a finished picture.
import ./inspector { is_near }
import ./jumbles { jumble }
import ./picture { draw }
import ./plan { Direction, Plan }
import ./player { value_at }
import ./reader
import ./samples { bucket, plan_of, spout }
import ./study { Study }
import ./view { View, page_width }
import ./viewer { Picture, Spot }

type Centimetres = Int where 1 <= it <= 100

// These four points enclose a bucket's outline.
const corners = [(-50.0, -25.0), (50.0, -25.0), (-46.0, 25.0), (0.0, 25.0)]

// The caption is above 75 pixels.
fn expect_swings_in_sight(plan: Plan) {
  study = Study(plan, 1000, 1)
  for drawn in Picture(draw(study)).buckets {
    for time in 0..study.playback.end by 47 {
      tilt = value_at(drawn.tilt, time)
      for (x, y) in corners {
        corner = drawn.place(Spot { x, y }, tilt)
        expect 0.0 < corner.x < page_width and 75.0 < corner.y < View(plan).y(0) + 1.0
      }
    }
  }
}

// How far below the pivot a drop that's caught goes out of sight, in hundredths of the bucket's
// width. The bucket is a metre wide, and the drop falls so many cm to the right of its pivot.
fn vanishes_at(across: Int, pours: Direction) -> F64 {
  wide = Bucket { ..bucket(0, 50, pours: pours), width: 1_000_000 }
  picture = Picture(draw(Study(plan_of([spout(across, 120)], [wide]), 1500, 1)))
  ([train], [drawn]) = (picture.trains, picture.buckets) else panic("one drop has been caught")
  (train.y + train.visible - drawn.y) / drawn.scale_y
}

test "a large bucket that has tipped is still on the page" {
  plan = reader.read_plan("spout tap at 0 21 drips 1/s\nbucket cup at 0 15 holds 3 pours right")
  [drawn] = Picture(draw(Study(plan, 60_000, 1))).buckets else panic("there's one bucket")
  expect drawn.place(Spot { x: -50.0, y: -25.0 }, value_at(drawn.tilt, 3500)).y >= 0.0
}

test "all through its swing, a bucket is on the page and below the caption" (
  headroom: Centimetres,
  legroom: Centimetres,
  pours: Direction,
  seed: u32,
) {
  cup = bucket(0, 5 + legroom, 1, pours)
  expect_swings_in_sight(plan_of([spout(0, 10 + legroom + headroom, ms: 50)], [cup]))
  expect_swings_in_sight(jumble(seed))
}

test "a drop just inside a bucket's back wall stops at that wall" {
  expect is_near(vanishes_at(-49, :right), -15.0, 0.01)
}

// The straight walls of the scoop's outline run from (-50, -25) to (-46, 15), and from (50, -25) to
// (6, 19).
test "a drop that's caught is seen down to a wall, or nearly to the floor" {
  (across, pours) = (each(-49..=49), each(Direction.all))
  (x, y) = (F64(across * pours.sign), vanishes_at(across, pours))
  gaps = [x - (-50.0 + 4.0 * (y + 25.0) / 40.0), 50.0 - (y + 25.0) - x, 15.0 - y]
  expect gaps.all(gap => gap > -0.01) and gaps.any(gap => gap < 0.01)
}
