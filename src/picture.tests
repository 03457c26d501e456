import random
import ./jumbles { spread_jumble, with_long_names }
import ./player { value_at }
import ./proofreader { hard_to_read, names_in_front }
import ./reader
import ./samples { SlowSketch, one_cup, plan_of, sample, spout }
import ./viewer { Picture }

test "parts are drawn to scale, facing the way that they pour" {
  // A metre is 600 pixels here.
  svg = draw(Study(one_cup(pours: :left), 60_000, 60_000))
  expect svg.contains("<g transform=\"translate(380 130)\">\n<path class=\"pipe\"")
  expect svg.contains("<g transform=\"translate(380 430)\">\n<g transform=\"scale(-1.2 1.2)\">")
}

test "the caption says whether there's a cycle" {
  expect draw(Study(one_cup(), 60_000, 60_000)).contains("Repeats every 4 s, from 0.503 s on.<")
  expect draw(Study(one_cup(), 1000, 1000))
    .contains("No cycle in the first 1 s. This shows the first 1 s, and then starts again.")
  expect draw(Study(one_cup(), 1000, 60_000))
    .contains("from 0.503 s on. This shows the first 1 s, and then starts again.<")
}

test "a guide runs from each spout and lip to the first thing under it" {
  svg = draw(Study(one_cup(pours: :left), 1000, 1000))
  expect svg.contains("d='M380 130V400'") and svg.contains("d='M320 460V730'")
}

test "a title or a name can't add markup" {
  var plan = Plan { ..one_cup(), title: "<script>&" }
  plan.spouts[0].name = "<script>"
  plan.buckets[0].name = "<script>"
  svg = draw(Study(plan, 1000, 1000))
  expect svg.contains("&lt;script&gt;&amp;") and not svg.contains("<script")
}

test "a bucket whose edge is beyond the furthest position is drawn" {
  plan = reader.read_plan("""
    spout tap at 0 1 drips 1/s
    bucket far at {each("-1000000", "1000000")} 1000000 width 1000000 holds 1 pours left
    """)
  expect draw(Study(plan, 1000, 1000)).contains(">far · 1<")
}

test "any plan that the types allow is drawn with finite numbers" (plan: Plan, first: Spout) {
  var unnamed = Plan { ..plan, title: "", spouts: plan.spouts + [first] }
  for edit part in unnamed.spouts { part.name = "" }
  for edit part in unnamed.buckets { part.name = "" }
  svg = draw(Study(unnamed, 50, 50)).lower_ascii()
  expect not svg.contains("nan") and not svg.contains("inf")
}

test "a moment of a very tall, fast sculpture doesn't wait for its drops to land" {
  plan = reader.read_plan("spout tap at 0 1000000 drips 1000/s")
  expect draw(Study(plan, 50, 50)).count("attributeName='transform' type='translate'") == 51
}

test "a spout that's shut throughout is drawn and named, with no drop" {
  (shut, open) = (spout(0, 100, opens_ms: 86_400_000), spout(0, 100))
  svg = draw(Study(plan_of([shut], []), 60_000, 1))
  expect svg.contains(draw_spout(open, View(plan_of([open], []))).into_text())
  expect names_in_front(svg) == ["tap"]
  picture = Picture(svg)
  expect picture.trains == [] and picture.ripples == []
  expect value_at(picture.forming[0].size, each(0, 30_000, 59_999, 61_000)) == 0.0
}

test "a name is in front of the trough below it, and of the next spout's pipe" {
  expect names_in_front(draw(Study(sample("over_a_trough"), 300_000, 1)))
    == ["tap", "cup · 5", "trough · 100"]
  expect names_in_front(draw(Study(sample("close_spouts"), 300_000, 1))) == ["north_wall", "east"]
}

fn expect_names_clear(study: Study) {
  (svg, plan) = (draw(study), study.layout.plan)
  expect hard_to_read(svg) == []
  expect names_in_front(svg)
    == plan.spouts.map(part => part.name)
      + plan.buckets.map(part => "{part.name} · {part.capacity}")
}

test "every name is in front of all buckets, pipes and water, and stands out from them" (
  seed: u32,
  slow: SlowSketch,
) {
  var rng = random.new(seed)
  short = spread_jumble(edit rng, seed)
  expect_names_clear(Study(with_long_names(edit rng, short), 1000, 1))
  expect_names_clear(Study(slow.plan(), 10_000, 1, skips_waits: true))
}
