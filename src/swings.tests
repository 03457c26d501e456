import ./model { Model }
import ./plan { Bucket }
import ./playback { Playback }
import ./player { value_at }
import ./samples { Sketch, one_cup }

test "a bucket is at full tilt when it spills, however many loops have played" {
  study = Study(one_cup(), 60_000, 60_000)
  tilt = record(study)[0].tilt.animate(:angle, study.playback).into_text()
  later = 4000 * each(0, 1, 1000)
  expect [3303, 3503, 3703, 4503].map(at => value_at(tilt, later + at).round())
    == [0.0, 13.0, 53.0, 0.0]
}

test "the buckets in the animation do what the model's do, in later loops too" (sketch: Sketch) {
  study = Study(sketch.plan(), 2500, 1)
  swings = record(study)
  tilts = swings.map(swing => swing.tilt.animate(:angle, study.playback).into_text())
  levels = swings.map(swing => swing.level.animate(:y, study.playback).into_text())
  var model = Model(sketch.plan())
  Playback { end, loops_cycle, .. } = study.playback
  for time in 0..(if loops_cycle { 3 * end } else { end }) by 131 {
    model.run_to(time)
    for index, cup in model.scene.cups {
      Bucket { capacity, tip_ms, .. } = model.plan.buckets[index]
      tilt = value_at(tilts[index], time)
      match cup.tipped_for {
        none => {
          shown_drops = (26.0 - value_at(levels[index], time)) / 45.0 * F64(capacity)
          expect tilt == 0.0 and (shown_drops - F64(cup.water)).abs() < 0.01
        }
        some(ms) if ms <= tip_ms =>
          expect (tilt - 53.13 * (F64(ms) / F64(tip_ms)).powi(2)).abs() < 0.1
        some(_) => expect tilt >= 0.0
      }
    }
  }
}
