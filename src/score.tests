import ./samples { bucket, plan_of, spout }

test "each swing is marked where it falls in time" {
  // A spout that's out of step means that there's no cycle. A second is then 60 pixels.
  plan = plan_of([spout(0, 100), spout(90, 100, ms: 1001)], [bucket(0, 50)])
  score = draw(Study(plan, 10_400, 1), 0.0).into_text()
  expect score.contains("d=\"M198.18 0h72M438.18 0h72\"")
  expect not score.contains("one cycle")
}

test "a cycle is bracketed from its start" {
  score = draw(Study(plan_of([spout(0, 100)], [bucket(0, 50)]), 60_000, 1), 0.0).into_text()
  expect score.contains("<path class=\"bracket\" d=\"M69.7 -3v-5H624v5\"/>")
}

expect [1, 4503, 300_000, 86_400_000].map(end => axis_step(end)) == [100, 1000, 60_000, 14_400_000]

test "many rows share the height of a few" {
  buckets = List.filled_by(200, index => bucket(30 * index, 50))
  expect height(Study(plan_of([spout(0, 100)], buckets), 1, 1)) == 356.0
}
