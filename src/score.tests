import ./samples { bucket, one_cup, out_of_step, plan_of, spout }

test "each swing is marked where it falls in time" {
  // With no cycle, a second is 60 pixels.
  plan = out_of_step()
  score = draw(Study(plan, 10_400, 1), 0.0).into_text()
  expect score.contains("d=\"M198.18 0h72M438.18 0h72\"")
  expect not score.contains("one cycle")
}

test "a cycle is bracketed from its start" {
  score = draw(Study(one_cup(), 60_000, 1), 0.0).into_text()
  expect score.contains("<path class=\"bracket\" d=\"M69.7 -3v-5H624v5\"/>")
}

test "each row has its bucket's name, and each tick has its time" {
  var plan = plan_of([spout(0, 100), spout(90, 100, ms: 1001)], [bucket(0, 50), bucket(40, 50)])
  plan.buckets[1].name = "dry"
  score = draw(Study(plan, 10_400, 1), 0.0).into_text()
  expect score.contains(">cup</text>\n<path stroke=\"#e8955c\" stroke-width=\"10.05\" d=\"M198.18 ")
  expect score.contains(">dry</text>\n<path stroke=\"#e9c46a\" stroke-width=\"10.05\" d=\"\"")
  expect score.contains("x=\"120\" y=\"48\">2 s<") and score.contains("x=\"600\" y=\"48\">10 s<")
}

expect [1, 4503, 300_000, 86_400_000].map(end => axis_step(end, 624.0))
  == [100, 1000, 60_000, 14_400_000]

test "many rows share the height of a few" {
  buckets = List.filled_by(200, index => bucket(30 * index, 50))
  expect height(Study(plan_of([spout(0, 100)], buckets), 1, 1)) == 356.0
}

test "a later score spans what's shown, and its axis counts from 0" {
  plan = out_of_step()
  score = draw(Study(plan, 10_400, 1, from_ms: 63_500), 0.0).into_text()
  expect score.contains("x=\"30\" y=\"33\">1 min 4 s<")
  expect score.contains("x=\"510\" y=\"33\">1 min 12 s<") and score.count("class=\"tick\"") == 5
  expect score.contains("d=\"M0 0h60.18M228.18 0h72M468.18 0h72\"")
}

test "a score with no round time in it has a tick at its start" {
  score = draw(Study(plan_of([spout(0, 100)], []), 50, 1, from_ms: 3010), 0.0).into_text()
  expect score.contains("x=\"0\" y=\"18\">3.01 s<")
}
