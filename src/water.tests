import ./model { Model }
import ./plan { Plan }
import ./player { value_at }
import ./samples { Sketch, bucket, one_cup, plan_of, spout }

test "what a bucket catches and what it misses are drawn as separate streams" {
  plan = one_cup()
  (recording, _) = record(Study(plan, 60_000, 60_000), View(plan))
  expect recording.streams.keys() == [
    Stream { source: :spout(0), target: :bucket(0), drops: 1 },
    Stream { source: :lip(0), target: :basin, drops: 3 },
    Stream { source: :spout(0), target: :basin, drops: 1 },
  ]
  expect recording.ripples.keys() == [:lip(0), :spout(0)]
}

fn expect_model_drops(plan: Plan) {
  study = Study(plan, 1500, 1)
  view = View(plan)

  // Each lane's stream and animation.
  var lanes = List<(Stream, Text)>()
  (recording, delayed) = record(study, view)
  for stream, tracks in recording.streams {
    for track in tracks { lanes.push((stream, track.animate(:y, delayed).into_text())) }
  }

  var model = Model(plan)
  Playback { end, loops_cycle, .. } = study.playback
  for time in 0..(if loops_cycle { 3 * end } else { end }) by 211 {
    model.run_to(time)

    // Each drop that's drawn in the air, as its line and the height of its train's head.
    var drawn = List<(Int, F64)>()
    for (stream, source) in lanes {
      from = study.layout.fall(stream.source).from
      fallen = value_at(source, time)
      for _ in 0..stream.drops {
        if fallen < stream.height(study.layout, view) {
          drawn.push((from.x, view.y(from.height) + fallen))
        }
      }
    }

    for drop in model.scene.drops {
      y = view.y(drop.from_height - 981 * drop.age * drop.age / 200)
      nearest = drawn.find_min_by(((x, drawn_y)) => (x != drop.x, (drawn_y - y).abs()))
        else panic("{drop} isn't drawn at {time} ms")
      (x, drawn_y) = drawn.remove(nearest)
      expect x == drop.x and (drawn_y - y).abs() < 1.0
    }

    expect drawn == []
  }
}

test "each of the model's drops is drawn where it is, in later loops too" (sketch: Sketch) {
  expect_model_drops(sketch.plan())
}

test "two drops that are a pixel apart are both drawn" {
  expect_model_drops(
    plan_of(
      [spout(0, 36, 3, 100), spout(0, 48, 1, 100)],
      [
        bucket(0, 30, 2, :left, 25, 100),
        bucket(8, 6, 1, :left, 25, 50),
        bucket(8, 42, 1, :left, 50, 50),
        bucket(8, 18, 2, :left, 50, 100),
      ],
    )
  )
}
