import ./plan { Plan, Spout }
import ./reader
import ./samples { one_cup }

test "the caption says whether there's a cycle" {
  expect draw(Study(one_cup(), 60_000, 60_000)).contains("Repeats every 4 s, from 0.503 s on.<")
  expect draw(Study(one_cup(), 1000, 1000))
    .contains("No cycle in the first 1 s. This shows the first 1 s, and then starts again.")
  expect draw(Study(one_cup(), 1000, 60_000))
    .contains("from 0.503 s on. This shows the first 1 s, and then starts again.<")
}

test "a title or a name can't add markup" {
  var plan = Plan { ..one_cup(), title: "<script>&" }
  plan.spouts[0].name = "<script>"
  plan.buckets[0].name = "<script>"
  svg = draw(Study(plan, 1000, 1000))
  expect svg.contains("&lt;script&gt;&amp;") and not svg.contains("<script")
}

test "a bucket whose edge is beyond the furthest position is drawn" {
  plan = reader.read_plan("""
    spout tap at 0 1 drips 1/s
    bucket far at {each("-1000000", "1000000")} 1000000 width 1000000 holds 1 pours left
    """)
  expect draw(Study(plan, 1000, 1000)).contains(">far · 1<")
}

test "any plan that the types allow is drawn with finite numbers" (plan: Plan, first: Spout) {
  var unnamed = Plan { ..plan, title: "", spouts: plan.spouts + [first] }
  for edit part in unnamed.spouts { part.name = "" }
  for edit part in unnamed.buckets { part.name = "" }
  svg = draw(Study(unnamed, 50, 50)).lower_ascii()
  expect not svg.contains("nan") and not svg.contains("inf")
}

test "a moment of a very tall, fast sculpture doesn't wait for its drops to land" {
  plan = reader.read_plan("spout tap at 0 1000000 drips 1000/s")
  expect draw(Study(plan, 50, 50)).count("attributeName='transform' type='translate'") == 51
}
