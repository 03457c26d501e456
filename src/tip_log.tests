import ./model { Model }
import ./plan { Bucket }
import ./samples { Sketch, bucket, plan_of, spout }

fn one_cup() -> Plan { plan_of([spout(0, 100)], [bucket(0, 50)]) }

test "the log ends with the first cycle" {
  expect write(Study(one_cup(), 60_000, 60_000)) == """
    Sample

    What lies below, and the time to fall there:
    spout tap   cup (0.303 s), then the basin (0.452 s)
    lip of cup  the basin (0.303 s)

    Tips in the first 4.503 s, timed in seconds:
     tips  spills  is back  bucket  drops
    3.303   3.703    4.503  cup         3  in the cycle
    Drops so far: 4 dripped = 0 in buckets + 0 in the air + 4 in the basin.

    Cycle: from 0.503 s on, everything repeats every 4 s.
    Each cycle takes 4 drops to the basin.

    Totals in each cycle:
    bucket  tips  drops missed
    cup        1             1

    """
}

test "a cycle that's too long to show is still noted" {
  log = write(Study(one_cup(), 2100, 60_000))
  expect log.contains("Nothing tips in the first 2.1 s.\n")
  expect log.contains("2 dripped = 1 in buckets + 1 in the air + 0 in the basin")
  expect log.contains("repeats every 4 s.\nTo see all of it, use --show 4.503s.\n")
}

test "with no cycle, the log says how far it searched" {
  plan = plan_of([spout(0, 100), spout(90, 100, ms: 1001)], [bucket(0, 50)])
  expect write(Study(plan, 9000, 60_000)).ends_with("""
    No cycle: the whole state doesn't recur in the first 1 min.

    Totals in the first 9 s:
    bucket  tips  drops missed
    cup        2             2

    """)
}

test "the search goes as far as what's shown" {
  expect write(Study(one_cup(), 60_000, 1)).contains("Cycle: from 0.503 s on")
}

// The words of each row of the table under a heading.
fn rows_under(log: Str, heading: Str) -> List<List<Text>> {
  (_, some(rest)) = log.cut_text(heading) else return []
  (section, _) = rest.cut_text("Drops so far")
  section.lines()[2..].map(line => line.words().map(word => Text(word)))
}

test "the log has the model's tips and totals" (sketch: Sketch) {
  var plan = sketch.plan()
  for index in 0..plan.buckets.size { plan.buckets[index].name = "b{index}" }
  study = Study(plan, 3000, 1)
  log = write(study)

  var model = Model(plan)
  while model.now < study.end { model.tick() }
  expect rows_under(log, "Tips in").map(row => row[..5].join(" ")) == model.tips.map(tip => {
    Bucket { tip_ms, return_ms, capacity, .. } = plan.buckets[tip.bucket]
    times = [tip.at, tip.at + tip_ms, tip.at + tip_ms + return_ms]
    "{times.map(ms => "{ms / 1000}.{(ms % 1000).zero_pad(3)}").join(" ")} b{tip.bucket} {capacity}"
  })

  (from, to) = if study.cycle is some(cycle) { (cycle.start(), cycle.end()) } else { (0, 3000) }
  model = Model(plan)
  while model.now < from { model.tick() }
  model.tips.clear()
  model.missed.fill(0)
  while model.now < to { model.tick() }
  for index, row in rows_under(log, "Totals") {
    tip_count = model.tips.count(tip => tip.bucket == index)
    expect row.join(" ") == "b{index} {tip_count} {model.missed[index]}"
  }
}
