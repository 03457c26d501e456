import random
import ./inspector { expect_marks, expect_playhead, is_at }
import ./jumbles { spread_jumble, with_long_names }
import ./picture
import ./proofreader { names_in, ticks_in }
import ./samples { bucket, one_cup, out_of_step, plan_of, spout }
import ./viewer { Picture }

test "each swing is marked where it falls in time" {
  // With no cycle, a second is 60 pixels.
  plan = out_of_step()
  score = draw(Study(plan, 10_400, 1), 0.0).into_text()
  expect score.contains("d=\"M198.18 0h72M438.18 0h72\"")
  expect not score.contains("one cycle")
}

test "a cycle is bracketed from its start" {
  score = draw(Study(one_cup(), 60_000, 1), 0.0).into_text()
  expect score.contains("<path class=\"bracket\" d=\"M69.7 -3v-5H624v5\"/>")
}

test "each row has its bucket's name, and each tick has its time" {
  var plan = plan_of([spout(0, 100), spout(90, 100, ms: 1001)], [bucket(0, 50), bucket(40, 50)])
  plan.buckets[1].name = "dry"
  score = draw(Study(plan, 10_400, 1), 0.0).into_text()
  expect score.contains(">cup</text>\n<path stroke=\"#e8955c\" stroke-width=\"10.05\" d=\"M198.18 ")
  expect score.contains(">dry</text>\n<path stroke=\"#e9c46a\" stroke-width=\"10.05\" d=\"\"")
  expect score.contains("x=\"120\" y=\"48\">2 s<") and score.contains("x=\"600\" y=\"48\">10 s<")
}

expect [1, 4503, 300_000, 86_400_000].map(end => axis_step(end, 624.0))
  == [100, 1000, 60_000, 14_400_000]

test "many rows share the height of a few" {
  buckets = List.filled_by(200, index => bucket(30 * index, 50))
  expect height(Study(plan_of([spout(0, 100)], buckets), 1, 1)) == 356.0
}

test "a later score spans what's shown, and its axis counts from 0" {
  plan = out_of_step()
  score = draw(Study(plan, 10_400, 1, from_ms: 63_500), 0.0).into_text()
  expect score.contains("x=\"30\" y=\"33\">1 min 4 s<")
  expect score.contains("x=\"510\" y=\"33\">1 min 12 s<") and score.count("class=\"tick\"") == 5
  expect score.contains("d=\"M0 0h60.18M228.18 0h72M468.18 0h72\"")
}

test "a score with no round time in it has a tick at its start" {
  score = draw(Study(plan_of([spout(0, 100)], []), 50, 1, from_ms: 3010), 0.0).into_text()
  expect score.contains("x=\"0\" y=\"18\">3.01 s<")
}

test "the playhead keeps time in a study of a few milliseconds" {
  study = Study(one_cup(), 18, 1)
  expect_playhead(Picture(picture.draw(study)), study.playback, 7)
}

test "the score's names are clear of its marks, which keep to the axis and the playhead" (
  seed: u32,
) {
  var rng = random.new(seed)
  short = spread_jumble(edit rng, seed)
  study = Study(with_long_names(edit rng, short), rng.between(1, 1500), 1)
  svg = picture.draw(study)

  // The axis begins at the first tick, and ends at 720 pixels.
  ticks = ticks_in(svg)
  left = ((ticks[0].left + ticks[0].right) / 2.0).round()
  expect names_in(svg).all(name => name.class != "label" or name.right < left)
  expect_marks(Picture(svg), short, study.playback, 720.0 - left)
  expect_playhead(Picture(svg), study.playback, rng.below(study.playback.end), 720.0 - left)
  for tick in ticks {
    seconds = tick.text.trim_suffix(" s").to_float() else panic("it's under a minute")
    along = (720.0 - left) * 1000.0 * seconds / F64(study.playback.end)
    expect is_at((tick.left + tick.right) / 2.0, left + along)
  }
}
