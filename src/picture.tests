import ./plan { Plan }
import ./samples { bucket, plan_of, spout }

fn one_cup() -> Plan { plan_of([spout(0, 100)], [bucket(0, 50, pours: :left)]) }

test "parts are drawn to scale, facing the way that they pour" {
  // A metre is 600 pixels here.
  svg = draw(Study(one_cup(), 60_000, 60_000))
  expect svg.contains("<g transform=\"translate(380 130)\">\n<path class=\"pipe\"")
  expect svg.contains("<g transform=\"translate(380 430)\">\n<g transform=\"scale(-1.2 1.2)\">")
}

test "the caption says whether there's a cycle" {
  expect draw(Study(one_cup(), 60_000, 60_000)).contains("Repeats every 4 s, from 0.503 s on.<")
  expect draw(Study(one_cup(), 1000, 1000))
    .contains("No cycle in the first 1 s. This shows the first 1 s, and then starts again.")
}

test "a title or a name can't add markup" {
  var plan = Plan { ..one_cup(), title: "<script>&" }
  plan.spouts[0].name = "<script>"
  plan.buckets[0].name = "<script>"
  svg = draw(Study(plan, 1000, 1000))
  expect svg.contains("&lt;script&gt;&amp;") and not svg.contains("<script")
}
