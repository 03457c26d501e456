import ./jumbles { jumble }
import ./samples { bucket, plan_of, spout }

// The sculpture has the square from (80, 130) to (680, 730), and stands on the basin.
fn expect_fits(plan: Plan) {
  view = View(plan)
  xs = plan.spouts.map(part => view.x(part.x))
    + plan.buckets.flat_map(part => [view.x(part.left()), view.x(part.right())])
  ys = plan.spouts.map(part => view.y(part.height)) + plan.buckets.map(part => view.y(part.mouth()))
  expect xs.all(x => 79.99 < x < 680.01) and ys.all(y => 129.99 < y < view.y(0))
  expect view.y(0) < 730.01

  // It isn't mirrored or stretched.
  (across, up) = (view.x(1000) - view.x(0), view.y(0) - view.y(1000))
  expect across > 0.0 and (across - up).abs() < 0.001
}

test "an irregular sculpture fits the page" (seed: u32) { expect_fits(jumble(seed)) }

test "a wide sculpture fits, and so does one with a bucket at the top" {
  expect_fits(plan_of([spout(0, 100)], [bucket(-300, 50), bucket(500, 50)]))
  expect_fits(plan_of([spout(0, 10)], [bucket(0, 50)]))
}
