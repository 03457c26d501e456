// Checks the warnings against the swing that's really drawn. tip_log.tests compares them with the
// model's, and logs.tests has examples.
import random { Rng }
import ./picture { draw }
import ./plan { Direction, Spout }
import ./player { value_at }
import ./samples { bucket, plan_of, sample, spout }
import ./study { Study }
import ./tip_log
import ./viewer { Picture, Spot }

type Millimetres = Int where 1 <= it <= 100

// The pieces of the scoop's outline, each as a curve's start, control point and end.
const outline_pieces = [
  [(-50.0, -25.0), (-48.0, -5.0), (-46.0, 15.0)],
  [(-46.0, 15.0), (-45.0, 25.0), (-35.0, 25.0)],
  [(-35.0, 25.0), (-21.5, 25.0), (-8.0, 25.0)],
  [(-8.0, 25.0), (0.0, 25.0), (6.0, 19.0)],
  [(6.0, 19.0), (28.0, -3.0), (50.0, -25.0)],
]

expect scoop.outline == "M-50 -25L-46 15Q-45 25 -35 25H-8Q0 25 6 19L50 -25"

// Points that the picture takes a bucket's wall through as it tips, measured from its pivot.
fn swept_points(cup: Bucket) -> List<Point> {
  // The first drop fills it at 0.1 s, and it's at full tilt 0.4 s later.
  tap = Spout { ..spout(0, 1, ms: 99), x: cup.x, height: cup.mouth() + 1 }
  [drawn] = Picture(draw(Study(plan_of([tap], [cup]), 600, 1))).buckets else panic("one bucket")
  tilts = List.filled_by(41, step => value_at(drawn.tilt, 100 + 10 * step))
  expect tilts[0] < 0.01 and tilts[40] > 53.0

  micrometres = F64(cup.width) / (100.0 * drawn.scale_y)
  var points = List<Point>()
  for [start, control, end] in outline_pieces {
    for u in [0.0, 0.25, 0.5, 0.75, 1.0] {
      (a, b, c) = ((1.0 - u) * (1.0 - u), 2.0 * u * (1.0 - u), u * u)
      on_wall = Spot {
        x: a * start.0 + b * control.0 + c * end.0,
        y: a * start.1 + b * control.1 + c * end.1,
      }

      for tilt in tilts {
        at = drawn.place(on_wall, tilt)
        [some(x), some(height)] = [at.x - drawn.x, drawn.y - at.y].map(
          pixels => (pixels * micrometres).round().to_int()
        ) else panic("it's on the page")
        points.push(Point { x, height })
      }
    }
  }

  points
}

// Whichever reach furthest to the left, to the right, down and up, and then some others.
fn some_of(edit rng: Rng, points: [Point]) -> List<Point> {
  (across, up) = (points.sorted_by(point => point.x), points.sorted_by(point => point.height))
  List.filled_by(4, _ => points[rng.below(points.size)])
    + [across[0], across[points.size - 1], up[0], up[points.size - 1]]
}

test "a room's edge is in it, and a millimetre beyond isn't" {
  plan = sample("on_the_edge")
  expect List.filled_by(plan.buckets.size, index => obstacles(plan, index)) == [
    Obstacles { spouts: [0], buckets: [] },
    Obstacles { spouts: [], buckets: [2] },
    Obstacles { spouts: [], buckets: [] },
    Obstacles { spouts: [], buckets: [] },
    Obstacles { spouts: [], buckets: [] },
  ]
}

test "if the picture swings a bucket into a nozzle or another bucket, the log warns" (
  widths_mm: [Millimetres; 2],
  pours: [Direction; 2],
  seed: u32,
) {
  var rng = random.new(seed)
  cup = Bucket { ..bucket(0, 50, 1, pours[0]), width: 1000 * widths_mm[0] }
  pail = Bucket { ..bucket(0, 50, 1, pours[1]), name: "pail", width: 1000 * widths_mm[1] }
  on_pail = some_of(edit rng, swept_points(pail))
  for point in some_of(edit rng, swept_points(cup)) {
    (x, height) = (cup.x + point.x, cup.height + point.height)
    log = tip_log.write(Study(plan_of([Spout { ..spout(0, 1), x, height }], [cup]), 1, 1))
    expect log.ends_with("Warning: cup and tap may collide in a swing.\n")
    for meets in on_pail {
      moved = Bucket { ..pail, x: x - meets.x, height: height - meets.height }
      expect tip_log.write(Study(plan_of([spout(0, 100)], [cup, moved]), 1, 1))
        .ends_with("Warning: cup and pail may collide in a swing.\n")
    }
  }
}
