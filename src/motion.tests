// Plays the finished picture from its text, and compares all that moves in it with the model.
import ./inspector { expect_marks, expect_playhead, expect_scene, is_at }
import ./jumbles { jumble, staggered }
import ./model { Model }
import ./picture { draw }
import ./plan { Bucket, Plan }
import ./samples { Sketch, StartMs, bucket, one_cup, plan_of, spout }
import ./study { Study }
import ./view { View }
import ./viewer { DrawnBucket, Picture }

fn expect_in_place(drawn: DrawnBucket, bucket: Bucket, view: View) {
  expect drawn.label == "{bucket.name} · {bucket.capacity}"
  expect is_at(drawn.x, view.x(bucket.x)) and is_at(drawn.y, view.y(bucket.height))
  expect is_at(100.0 * drawn.scale_y, view.size(bucket.width))
  expect drawn.scale_x == if bucket.pours is :left { 0.0 - drawn.scale_y } else { drawn.scale_y }
}

fn expect_picture_of_model(plan: Plan, from_ms: Int = 0) {
  (study, view) = (Study(plan, 2000, 1, from_ms), View(plan))
  picture = Picture(draw(study))
  expect picture.buckets.size == plan.buckets.size
  for index, drawn in picture.buckets { expect_in_place(drawn, plan.buckets[index], view) }
  expect_marks(picture, plan, study.playback)

  var model = Model(plan)
  length = study.playback.end - from_ms
  for time in 0..(if study.playback.loops_cycle { 3 * length } else { length }) by 173 {
    model.run_to(from_ms + time)
    expect_scene(picture, model, view, time)
    expect_playhead(picture, study.playback, time)
  }
}

test "the finished picture plays what the model does, in later loops too" (sketch: Sketch) {
  expect_picture_of_model(sketch.plan())
}

test "an irregular sculpture's picture plays what the model does" (seed: u32) {
  expect_picture_of_model(jumble(seed))
}

test "a drop that lands as the cycle ends still ripples the basin" {
  expect_picture_of_model(plan_of([spout(0, 100)], []))
}

test "a picture that starts later plays what the model does" (sketch: Sketch, from_ms: StartMs) {
  expect_picture_of_model(sketch.plan(), from_ms)
}

test "an irregular sculpture's picture can start later too" (seed: u32, from_ms: StartMs) {
  expect_picture_of_model(jumble(seed), from_ms)
}

test "a picture opens in the midst of a drip, a tip, a spill or a return" {
  from_ms = each(3000, 3303, 3703, 4006, 4503, 131_303) + each(-1, 0, 1)
  expect_picture_of_model(one_cup(pours: :left), from_ms)
}

test "without a whole period, the picture starts again from its own start" {
  plan = one_cup(pours: :left)
  svg = draw(Study(plan, 1000, 60_000, from_ms: 63_500))
  expect svg.contains("on. This shows from 1 min 3.5 s to 1 min 4.5 s, and then starts again.<")

  var model = Model(plan)
  model.run_to(63_500)
  expect_scene(Picture(svg), model, View(plan), time: each(0, 1000, 5000))
}

test "with spouts that open late, the picture plays what the model does" (
  seed: u32,
  from_ms: StartMs?,
) {
  expect_picture_of_model(staggered(seed), from_ms else 0)
}

test "a picture starts or ends while a spout is shut, as it opens, or at its first drip" {
  plan = plan_of([spout(0, 100, ms: 500, opens_ms: 3000), spout(50, 100)], [bucket(0, 50)])
  expect_picture_of_model(plan, each(1, 1000, 2500, 3000, 3500) + each(-1, 0, 1))
}
