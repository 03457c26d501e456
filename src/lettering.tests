// Checks that all the picture's text is whole and on the page.
import random
import ./jumbles { spread_jumble, with_long_names }
import ./picture { draw }
import ./plan { Bucket }
import ./proofreader { cut_off, names_in, ticks_in, writings }
import ./samples { bucket, never_repeating, plan_of, sample, spout }
import ./study { Study }

fn expect_ticks_apart(svg: Str, at_least: Int) {
  ticks = ticks_in(svg)
  expect ticks.size >= at_least
  for index in 1..ticks.size { expect ticks[index - 1].right < ticks[index].left }
}

test "a long title and long names are on the page" {
  svg = draw(Study(sample("long_names"), 300_000, 1))
  expect cut_off(svg) == []
  expect writings(svg).count(writing => writing.text.contains("_left_bamboo_cup")) == 4
}

test "any title and names are whole and on the page, at full size up to 30 letters" (seed: u32) {
  var rng = random.new(seed)
  short = spread_jumble(edit rng, seed)
  plan = with_long_names(edit rng, short)
  svg = draw(Study(plan, 300, 1))
  expect cut_off(svg) == [] and writings(svg)[0].text == plan.title

  (drawn, drawn_short) = (names_in(svg), names_in(draw(Study(short, 300, 1))))
  expect drawn.map(writing => writing.text)
    == plan.spouts.map(part => part.name)
      + plan.buckets.map(part => "{part.name} · {part.capacity}")
      + plan.buckets.map(part => part.name)
  for index, writing in drawn {
    letters = unicode.grapheme_count(writing.text.cut(' ').0)
    expect writing.size <= drawn_short[index].size
    expect writing.size == drawn_short[index].size or letters > 30
  }
}

test "a tiny bucket's endless name is on the page, though its size is rounded up" {
  // A short name's size would be 0.126 pixels, which is written as 0.13.
  tiny = Bucket { ..bucket(0, 50), name: "n".repeat(each(8000, 9000, 100_000)), width: 1050 }
  expect cut_off(draw(Study(plan_of([spout(0, 100)], [tiny]), 1, 1))) == []
}

test "however long the times, the caption is on the page and the ticks are apart" {
  name = each("cup", "great_copper_trough_by_the_gate", "水".repeat(30))
  plan = never_repeating([Bucket { ..bucket(100, 50), name }])
  svg = draw(Study(plan, each(105_000, 12_599_999, 86_399_999, 3_600_000 * 630_000_000), 1))
  expect cut_off(svg) == []
  expect_ticks_apart(svg, at_least: 2)
}

test "however late the start, the caption is on the page and the ticks are apart" (seed: u32) {
  var rng = random.new(seed)
  name = each("cup", "水".repeat(30))
  plan = never_repeating([Bucket { ..bucket(100, 50), name }])
  (from_ms, show_ms) = (1 + rng.below(1 << rng.below(44)), 1 + rng.below(1 << rng.below(30)))
  svg = draw(Study(plan, show_ms, 1, from_ms))
  expect cut_off(svg) == []
  expect_ticks_apart(svg, at_least: 1)
}
