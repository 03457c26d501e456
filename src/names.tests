import random
import ./jumbles { spread_jumble, with_long_names }
import ./picture
import ./proofreader { hard_to_read, names_in_front }
import ./samples { SlowSketch, sample }
import ./study { Study }

fn expect_names_clear(study: Study) {
  (svg, plan) = (picture.draw(study), study.layout.plan)
  expect hard_to_read(svg) == []
  expect names_in_front(svg)
    == plan.spouts.map(part => part.name)
      + plan.buckets.map(part => "{part.name} · {part.capacity}")
}

test "a name is in front of the trough below it, and of the next spout's pipe" {
  expect names_in_front(picture.draw(Study(sample("over_a_trough"), 300_000, 1)))
    == ["tap", "cup · 5", "trough · 100"]
  expect names_in_front(picture.draw(Study(sample("close_spouts"), 300_000, 1)))
    == ["north_wall", "east"]
}

test "every name is in front of all buckets, pipes and water, and stands out from them" (
  seed: u32,
  slow: SlowSketch,
) {
  var rng = random.new(seed)
  short = spread_jumble(edit rng, seed)
  expect_names_clear(Study(with_long_names(edit rng, short), 1000, 1))
  expect_names_clear(Study(slow.plan(), 10_000, 1, skips_waits: true))
}
