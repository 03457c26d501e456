import random { Rng }
import ./inspector { Spot, is_near }
import ./jumbles { jumble, spread_jumble, with_long_names }
import ./plan { Direction, Point }
import ./player { value_at }
import ./proofreader { hard_to_read, names_in_front }
import ./reader
import ./samples { SlowSketch, bucket, one_cup, plan_of, sample, spout }
import ./tip_log
import ./viewer { DrawnBucket, Picture }

test "parts are drawn to scale, facing the way that they pour" {
  // A metre is 600 pixels here.
  svg = draw(Study(one_cup(pours: :left), 60_000, 60_000))
  expect svg.contains("<g transform=\"translate(380 130)\">\n<path class=\"pipe\"")
  expect svg.contains("<g transform=\"translate(380 430)\">\n<g transform=\"scale(-1.2 1.2)\">")
}

test "the caption says whether there's a cycle" {
  expect draw(Study(one_cup(), 60_000, 60_000)).contains("Repeats every 4 s, from 0.503 s on.<")
  expect draw(Study(one_cup(), 1000, 1000))
    .contains("No cycle in the first 1 s. This shows the first 1 s, and then starts again.")
  expect draw(Study(one_cup(), 1000, 60_000))
    .contains("from 0.503 s on. This shows the first 1 s, and then starts again.<")
}

test "a guide runs from each spout and lip to the first thing under it" {
  svg = draw(Study(one_cup(pours: :left), 1000, 1000))
  expect svg.contains("d='M380 130V400'") and svg.contains("d='M320 460V730'")
}

test "a title or a name can't add markup" {
  var plan = Plan { ..one_cup(), title: "<script>&" }
  plan.spouts[0].name = "<script>"
  plan.buckets[0].name = "<script>"
  svg = draw(Study(plan, 1000, 1000))
  expect svg.contains("&lt;script&gt;&amp;") and not svg.contains("<script")
}

test "a bucket whose edge is beyond the furthest position is drawn" {
  plan = reader.read_plan("""
    spout tap at 0 1 drips 1/s
    bucket far at {each("-1000000", "1000000")} 1000000 width 1000000 holds 1 pours left
    """)
  expect draw(Study(plan, 1000, 1000)).contains(">far · 1<")
}

test "any plan that the types allow is drawn with finite numbers" (plan: Plan, first: Spout) {
  var unnamed = Plan { ..plan, title: "", spouts: plan.spouts + [first] }
  for edit part in unnamed.spouts { part.name = "" }
  for edit part in unnamed.buckets { part.name = "" }
  svg = draw(Study(unnamed, 50, 50)).lower_ascii()
  expect not svg.contains("nan") and not svg.contains("inf")
}

test "a moment of a very tall, fast sculpture doesn't wait for its drops to land" {
  plan = reader.read_plan("spout tap at 0 1000000 drips 1000/s")
  expect draw(Study(plan, 50, 50)).count("attributeName='transform' type='translate'") == 51
}

test "a spout that's shut throughout is drawn and named, with no drop" {
  (shut, open) = (spout(0, 100, opens_ms: 86_400_000), spout(0, 100))
  svg = draw(Study(plan_of([shut], []), 60_000, 1))
  expect svg.contains(draw_spout(open, View(plan_of([open], []))).into_text())
  expect names_in_front(svg) == ["tap"]
  picture = Picture(svg)
  expect picture.trains == [] and picture.ripples == []
  expect value_at(picture.forming[0].size, each(0, 30_000, 59_999, 61_000)) == 0.0
}

type Dozens = Int where 1 <= it <= 100

// Where a point on a bucket's outline is on the page, when the bucket is tilted by so many degrees.
fn DrawnBucket.place(self, point: Spot, tilt: F64) -> Spot {
  (sin, cos) = (tilt.to_radians().sin(), tilt.to_radians().cos())
  Spot {
    x: @x + @scale_x * (point.x * cos - point.y * sin),
    y: @y + @scale_y * (point.x * sin + point.y * cos),
  }
}

test "a large bucket that has tipped is still on the page" {
  plan = reader.read_plan("spout tap at 0 21 drips 1/s\nbucket cup at 0 15 holds 3 pours right")
  [drawn] = Picture(draw(Study(plan, 60_000, 1))).buckets else panic("there's one bucket")
  expect drawn.place(Spot { x: -50.0, y: -25.0 }, value_at(drawn.tilt, 3500)).y >= 0.0
}

// These four points enclose a bucket's outline.
const corners = [(-50.0, -25.0), (50.0, -25.0), (-46.0, 25.0), (0.0, 25.0)]

// The caption is above 75 pixels.
fn expect_swings_in_sight(plan: Plan) {
  study = Study(plan, 1000, 1)
  for drawn in Picture(draw(study)).buckets {
    for time in 0..study.playback.end by 47 {
      tilt = value_at(drawn.tilt, time)
      for (x, y) in corners {
        corner = drawn.place(Spot { x, y }, tilt)
        expect 0.0 < corner.x < page_width and 75.0 < corner.y < View(plan).y(0) + 1.0
      }
    }
  }
}

test "all through its swing, a bucket is on the page and below the caption" (
  headroom: Dozens,
  legroom: Dozens,
  pours: Direction,
  seed: u32,
) {
  cup = bucket(0, 5 + legroom, 1, pours)
  expect_swings_in_sight(plan_of([spout(0, 10 + legroom + headroom, ms: 50)], [cup]))
  expect_swings_in_sight(jumble(seed))
}

// The pieces of the scoop's outline, each as a curve's start, control point and end.
const outline_pieces = [
  [(-50.0, -25.0), (-48.0, -5.0), (-46.0, 15.0)],
  [(-46.0, 15.0), (-45.0, 25.0), (-35.0, 25.0)],
  [(-35.0, 25.0), (-21.5, 25.0), (-8.0, 25.0)],
  [(-8.0, 25.0), (0.0, 25.0), (6.0, 19.0)],
  [(6.0, 19.0), (28.0, -3.0), (50.0, -25.0)],
]

expect scoop.outline == "M-50 -25L-46 15Q-45 25 -35 25H-8Q0 25 6 19L50 -25"

// Points that the picture takes a bucket's wall through as it tips, measured from its pivot.
fn swept_points(cup: Bucket) -> List<Point> {
  // The first drop fills it at 0.1 s, and it's at full tilt 0.4 s later.
  tap = Spout { ..spout(0, 1, ms: 99), x: cup.x, height: cup.mouth() + 1 }
  [drawn] = Picture(draw(Study(plan_of([tap], [cup]), 600, 1))).buckets else panic("one bucket")
  tilts = List.filled_by(41, step => value_at(drawn.tilt, 100 + 10 * step))
  expect tilts[0] < 0.01 and tilts[40] > 53.0

  micrometres = F64(cup.width) / (100.0 * drawn.scale_y)
  var points = List<Point>()
  for [start, control, end] in outline_pieces {
    for u in [0.0, 0.25, 0.5, 0.75, 1.0] {
      (a, b, c) = ((1.0 - u) * (1.0 - u), 2.0 * u * (1.0 - u), u * u)
      on_wall = Spot {
        x: a * start.0 + b * control.0 + c * end.0,
        y: a * start.1 + b * control.1 + c * end.1,
      }

      for tilt in tilts {
        at = drawn.place(on_wall, tilt)
        [some(x), some(height)] = [at.x - drawn.x, drawn.y - at.y].map(
          pixels => (pixels * micrometres).round().to_int()
        ) else panic("it's on the page")
        points.push(Point { x, height })
      }
    }
  }

  points
}

// Whichever reach furthest to the left, to the right, down and up, and then some others.
fn some_of(edit rng: Rng, points: [Point]) -> List<Point> {
  (across, up) = (points.sorted_by(point => point.x), points.sorted_by(point => point.height))
  List.filled_by(4, _ => points[rng.below(points.size)])
    + [across[0], across[points.size - 1], up[0], up[points.size - 1]]
}

test "if the picture swings a bucket into a nozzle or another bucket, the log warns" (
  widths_mm: [Dozens; 2],
  pours: [Direction; 2],
  seed: u32,
) {
  var rng = random.new(seed)
  cup = Bucket { ..bucket(0, 50, 1, pours[0]), width: 1000 * widths_mm[0] }
  pail = Bucket { ..bucket(0, 50, 1, pours[1]), name: "pail", width: 1000 * widths_mm[1] }
  on_pail = some_of(edit rng, swept_points(pail))
  for point in some_of(edit rng, swept_points(cup)) {
    (x, height) = (cup.x + point.x, cup.height + point.height)
    log = tip_log.write(Study(plan_of([Spout { ..spout(0, 1), x, height }], [cup]), 1, 1))
    expect log.ends_with("Warning: cup and tap may collide in a swing.\n")
    for meets in on_pail {
      moved = Bucket { ..pail, x: x - meets.x, height: height - meets.height }
      expect tip_log.write(Study(plan_of([spout(0, 100)], [cup, moved]), 1, 1))
        .ends_with("Warning: cup and pail may collide in a swing.\n")
    }
  }
}

// How far below the pivot a drop that's caught goes out of sight, in hundredths of the bucket's
// width. The bucket is a metre wide, and the drop falls so many cm to the right of its pivot.
fn vanishes_at(across: Int, pours: Direction) -> F64 {
  wide = Bucket { ..bucket(0, 50, pours: pours), width: 1_000_000 }
  picture = Picture(draw(Study(plan_of([spout(across, 120)], [wide]), 1500, 1)))
  ([train], [drawn]) = (picture.trains, picture.buckets) else panic("one drop has been caught")
  (train.y + train.visible - drawn.y) / drawn.scale_y
}

test "a drop just inside a bucket's back wall stops at that wall" {
  expect is_near(vanishes_at(-49, :right), -15.0, 0.01)
}

// The straight walls of the scoop's outline run from (-50, -25) to (-46, 15), and from (50, -25) to
// (6, 19).
test "a drop that's caught is seen down to a wall, or nearly to the floor" {
  (across, pours) = (each(-49..=49), each(Direction.all))
  (x, y) = (F64(across * pours.sign), vanishes_at(across, pours))
  gaps = [x - (-50.0 + 4.0 * (y + 25.0) / 40.0), 50.0 - (y + 25.0) - x, 15.0 - y]
  expect gaps.all(gap => gap > -0.01) and gaps.any(gap => gap < 0.01)
}

test "a name is in front of the trough below it, and of the next spout's pipe" {
  expect names_in_front(draw(Study(sample("over_a_trough"), 300_000, 1)))
    == ["tap", "cup · 5", "trough · 100"]
  expect names_in_front(draw(Study(sample("close_spouts"), 300_000, 1))) == ["north_wall", "east"]
}

fn expect_names_clear(study: Study) {
  (svg, plan) = (draw(study), study.layout.plan)
  expect hard_to_read(svg) == []
  expect names_in_front(svg)
    == plan.spouts.map(part => part.name)
      + plan.buckets.map(part => "{part.name} · {part.capacity}")
}

test "every name is in front of all buckets, pipes and water, and stands out from them" (
  seed: u32,
  slow: SlowSketch,
) {
  var rng = random.new(seed)
  short = spread_jumble(edit rng, seed)
  expect_names_clear(Study(with_long_names(edit rng, short), 1000, 1))
  expect_names_clear(Study(slow.plan(), 10_000, 1, skips_waits: true))
}
