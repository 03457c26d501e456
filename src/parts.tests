import ./picture
import ./player { value_at }
import ./proofreader { names_in_front }
import ./samples { one_cup, plan_of, spout }
import ./viewer { Picture }

test "parts are drawn to scale, facing the way that they pour" {
  // A metre is 600 pixels here.
  svg = picture.draw(Study(one_cup(pours: :left), 60_000, 60_000))
  expect svg.contains("<g transform=\"translate(380 130)\">\n<path class=\"pipe\"")
  expect svg.contains("<g transform=\"translate(380 430)\">\n<g transform=\"scale(-1.2 1.2)\">")
}

test "a guide runs from each spout and lip to the first thing under it" {
  svg = picture.draw(Study(one_cup(pours: :left), 1000, 1000))
  expect svg.contains("d='M380 130V400'") and svg.contains("d='M320 460V730'")
}

test "a spout that's shut throughout is drawn and named, with no drop" {
  (shut, open) = (spout(0, 100, opens_ms: 86_400_000), spout(0, 100))
  svg = picture.draw(Study(plan_of([shut], []), 60_000, 1))
  expect svg.contains(draw_spout(open, View(plan_of([open], []))).into_text())
  expect names_in_front(svg) == ["tap"]
  drawn = Picture(svg)
  expect drawn.trains == [] and drawn.ripples == []
  expect value_at(drawn.forming[0].size, each(0, 30_000, 59_999, 61_000)) == 0.0
}
