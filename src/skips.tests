// Plays the picture of a sculpture whose waits are skipped. waits.tests checks which waits those
// are.
import ./inspector { expect_marks, expect_scene, is_near }
import ./model { Model, skipped_waits }
import ./picture { draw }
import ./plan { Plan }
import ./playback { Playback }
import ./player { value_at }
import ./proofreader { cut_off }
import ./reader
import ./samples {
  LateSketch, SlowSketch, StartMs, bucket, courtyard, never_repeating, one_cup, plan_of, spout,
}
import ./study { Study }
import ./units { time_span }
import ./view { View }
import ./viewer { Picture }

type Seconds = Int where 1 <= it <= 20

fn signs_at(picture: Picture, time: Int) -> List<Text> {
  picture.signs.filter(sign => value_at(sign.opacity, time) != 0.0).map(sign => sign.text)
}

// Takes the model through a wait, which the picture plays in the second from `time`.
fn expect_skip(picture: Picture, edit model: Model, length: Int, time: Int) {
  before = copy model.scene.cups
  model.run_to(model.now + length)
  for ms in [0, 250, 999] {
    expect picture.water_opacity is some(opacity) and value_at(opacity, time + ms) == 0.0
    expect signs_at(picture, time + ms) == ["Skipping {time_span(length)}"]
    for index, drawn in picture.buckets {
      (from, to) = (before[index].water, model.scene.cups[index].water)
      water = F64(from) + F64(to - from) * F64(ms) / 1000.0
      level = 26.0 - 45.0 * water / F64(model.plan.buckets[index].capacity)
      expect is_near(value_at(drawn.level, time + ms), level, 0.05)
      expect value_at(drawn.tilt, time + ms) == 0.0
    }
  }
}

// Takes the model on in real time, which the picture plays from `time`.
fn expect_real_time(picture: Picture, edit model: Model, length: Int, time: Int) {
  (start, view) = (model.now, View(model.plan))
  for ms in List.filled_by(length.ceil_div(397), step => 397 * step) + [length - 1] {
    model.run_to(start + ms)
    expect_scene(picture, model, view, time + ms)
    if picture.water_opacity is some(opacity) { expect value_at(opacity, time + ms) == 1.0 }
    expect signs_at(picture, time + ms) == []
  }

  model.tick()
}

// Plays the picture once through, and then its loop twice more, with the skips that the model
// finds.
fn expect_skipping_picture(plan: Plan, show_ms: Int, from_ms: Int) {
  study = Study(plan, show_ms, 1, from_ms, skips_waits: true)
  picture = Picture(draw(study))
  expect_marks(picture, plan, study.playback)

  Playback { loop_start, end, loops_cycle, .. } = study.playback
  waits = skipped_waits(plan, from_ms, if loops_cycle { loop_start } else { none }, end)
  var model = Model(plan), time = 0
  for start in [from_ms, loop_start, loop_start] {
    if not loops_cycle { model = Model(plan) }
    model.run_to(from_ms)

    var shown = start
    while shown < end {
      (from, to) = waits.first_where(wait => wait.0 >= shown) else (end, end)
      (length, ms) = if from == shown { (to - from, 1000) } else { (from - shown, from - shown) }
      if from == shown {
        expect_skip(picture, edit model, length, time)
      } else {
        expect_real_time(picture, edit model, length, time)
      }

      // The playhead moves evenly across either. The player looks a microsecond late.
      passed = F64(shown - from_ms) + F64(length) * (F64(ms / 2) + 0.001) / F64(ms)
      along = 624.0 * passed / F64(end - from_ms)
      expect is_near(value_at(picture.playhead, time + ms / 2), along, 0.02)
      shown += length
      time += ms
    }
  }
}

test "with waits skipped, the rest plays what the model does, in later loops too" (
  slow: SlowSketch,
  seconds: Seconds,
  later: StartMs?,
) {
  expect_skipping_picture(slow.plan(), 1000 * seconds, 5 * (later else 0))
}

test "with waits skipped and spouts that open late, the rest plays what the model does" (
  late: LateSketch,
  seconds: Seconds,
  later: StartMs?,
) {
  expect_skipping_picture(late.plan(), 1000 * seconds, 2 * (later else 0))
}

test "a spout opens within a skip, at either edge of one, or during a swing" {
  // The cup tips at 9.303 s, so the sculpture is busy from 7.303 s to 12.503 s.
  late = spout(50, 100, ms: 3000, opens_ms: each(2000, 6000, 7303, 9500, 12_503, 14_000))
  plan = plan_of([spout(0, 100, ms: 300), late], [bucket(0, 50, capacity: 30)])
  expect_skipping_picture(plan, 30_000, 0)
}

test "a loop is seamless whether it starts in a swing, in a wait or at the edge of one" {
  plan = plan_of([spout(0, 100, ms: 300)], [bucket(0, 50, capacity: 30)])
  expect_skipping_picture(plan, 60_000, each(0, 6302, 7303, 9303, 10_503, 12_000, 12_503, 15_000))
}

test "a sculpture that's all waits has its loop, and any way into it, skipped" {
  plan = plan_of([spout(0, each(100, 1000), ms: each(1001, 60_000))], [])
  expect_skipping_picture(plan, 100_000, each(0, 70_000))
}

test "a drop that falls for longer than a skip is where it should be afterward" {
  plan = plan_of([spout(0, 50_000, ms: 3000)], [bucket(0, 50, capacity: 2)])
  expect_skipping_picture(plan, 60_000, 0)
}

test "skipped drips take no room" {
  sizes = [10, 1000].map(drops => {
    plan = plan_of([spout(0, 100)], [bucket(0, 50, capacity: 100 * drops)])
    Picture(draw(Study(plan, 200_000_000, 1, skips_waits: true))).trains
      .map(train => train.fallen.count(";"))
  })

  expect sizes[0] == sizes[1]
  two_hours = Study(reader.read_plan(courtyard), 7_200_000, 1, skips_waits: true)
  expect draw(two_hours).size < 1_000_000
}

test "nor do the drops that are falling as one skip meets another, or as the picture ends" {
  plan = plan_of([spout(0, 1000, ms: 10), spout(50, 100, ms: 5000)], [])
  study = Study(plan, each(3005, 60_000), 1, skips_waits: true)
  picture = Picture(draw(study))
  expect study.playback.play_time(study.playback.end) == 1000 * study.playback.skips.size
  expect picture.trains == [] and picture.ripples == []
}

test "the caption says that waits are skipped, and the longest sign is on the page" {
  expect draw(Study(one_cup(), 60_000, 1, skips_waits: true))
    .contains("from 0.503 s on. Long waits are skipped.<")

  svg = draw(Study(never_repeating([]), 7_199_999_999_999, 1, from_ms: 1, skips_waits: true))
  expect svg.contains("and then starts again. Long waits are skipped.<")
  expect svg.contains(">Skipping 1999999 h 59 min 59.999 s<") and cut_off(svg) == []
}
