import ./jumbles { jumble, staggered }
import ./model { Model }
import ./plan { Plan }
import ./samples { Sketch }

expect Gaps(3707).plus(3708).mean() == 3708
expect Gaps(1).plus(1).plus(2).mean() == 1 and Gaps(1).plus(2).plus(2).mean() == 2

// With a cycle, the model really runs on into the next one.
fn expect_model_rhythm(plan: Plan, study: Study) {
  var model = Model(plan)
  model.run_to(if study.cycle is some(cycle) { cycle.end() + cycle.period() } else { 1500 })
  rhythms = measure(study)
  expect rhythms.size == plan.buckets.size
  for index, rhythm in rhythms {
    tips = model.tips.filter(tip => tip.bucket == index).map(tip => tip.at)
    var gaps = List<Int>()
    for next in 1..tips.size {
      if study.cycle is some(cycle) and not (cycle.start() < tips[next - 1] <= cycle.end()) {
        continue
      }

      gaps.push(tips[next] - tips[next - 1])
    }

    expect rhythm.first_tip == tips.first()
    expect rhythm.gaps?.shortest == gaps.min() and rhythm.gaps?.longest == gaps.max()
    expect rhythm.gaps.map(it => F64(it.mean()))
      == if gaps.is_empty() { none } else { (F64(gaps.sum()) / F64(gaps.size)).round() }
  }
}

test "the rhythm is the model's, however little is shown" (sketch: Sketch, seed: u32) {
  for plan in [sketch.plan(), jumble(seed)] { expect_model_rhythm(plan, Study(plan, 100, 1500)) }
}

test "with spouts that open late, the rhythm is the model's" (seed: u32) {
  expect_model_rhythm(staggered(seed), Study(staggered(seed), 100, 1500))
}

test "a tip at the very start of a cycle is measured once" {
  study = Study(jumble(497), 100, 3000)
  expect study.cycle is some(cycle) and cycle.first.events.any(event => event is :tipped(_))
  expect_model_rhythm(jumble(497), study)
}
