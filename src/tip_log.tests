import ./jumbles { jumble, staggered }
import ./model { Drop, Model, colliding_pairs, lip_of }
import ./plan { Bucket }
import ./samples { Sketch, StartMs, one_cup, out_of_step, plan_of, slow_cup, spout }

test "the log lists the tips up to the end of the first cycle, and then its totals" {
  expect write(Study(one_cup(), 60_000, 60_000)) == """
    Tipping buckets

    What lies below, and the time to fall there:
    spout tap   cup (0.303 s), then the basin (0.452 s)
    lip of cup  the basin (0.303 s)

    Tips in the first 4.503 s, timed in seconds:
     tips  spills  is back  bucket  drops
    3.303   3.703    4.503  cup         3  in the cycle
    Drops so far: 4 dripped = 0 in buckets + 0 in the air + 4 in the basin.

    Cycle: from 0.503 s on, everything repeats every 4 s.
    Each cycle takes 4 drops to the basin.

    Totals in each cycle:
    bucket  tips  drops missed
    cup        1             1

    """
}

test "a cycle that's too long to show is still noted" {
  log = write(Study(one_cup(), 2100, 60_000))
  expect log.contains("Nothing tips in the first 2.1 s.\n")
  expect log.contains("2 dripped = 1 in buckets + 1 in the air + 0 in the basin")
  expect log.contains("repeats every 4 s.\nTo see all of it, use --show 4.503s.\n")
}

test "with no cycle, the log says how far it searched" {
  plan = out_of_step()
  expect write(Study(plan, 9000, 60_000)).ends_with("""
    No cycle: the whole state doesn't recur in the first 1 min.

    Totals in the first 9 s:
    bucket  tips  drops missed
    cup        2             2

    """)
}

test "the search goes as far as what's shown" {
  expect write(Study(one_cup(), 60_000, 1)).contains("Cycle: from 0.503 s on")
}

// The words of each row of the table under a heading.
fn rows_under(log: Str, heading: Str) -> List<List<Text>> {
  (_, some(rest)) = log.cut_text(heading) else return []
  (section, _) = rest.cut_text("Drops so far")
  section.lines()[2..].map(line => line.words().map(word => Text(word)))
}

fn in_seconds(ms: Int) -> Text { "{ms / 1000}.{(ms % 1000).zero_pad(3)}" }

fn expect_model_tips(log: Str, study: Study, plan: Plan) {
  var model = Model(plan)
  model.run_to(study.playback.end)
  shown = model.tips.filter(tip => tip.at > study.playback.start)
  expect rows_under(log, "Tips ").map(row => row.join(" ")) == shown.map(tip => {
    Bucket { name, tip_ms, return_ms, capacity, .. } = plan.buckets[tip.bucket]
    times = [tip.at, tip.at + tip_ms, tip.at + tip_ms + return_ms].map(ms => in_seconds(ms))
    mark = if study.cycle is some(cycle) and tip.at > cycle.start() { " in the cycle" } else { "" }
    "{times.join(" ")} {name} {capacity}{mark}"
  })

  (held, in_air) = (model.scene.cups.sum(cup => cup.water), model.scene.drops.size)
  places = "{held} in buckets + {in_air} in the air + {model.in_basin} in the basin"
  expect log.contains("Drops so far: {held + in_air + model.in_basin} dripped = {places}.\n")
}

fn expect_model_totals(log: Str, study: Study, plan: Plan) {
  (from, to) = if study.cycle is some(cycle) {
    (cycle.start(), cycle.end())
  } else {
    (study.playback.start, study.playback.start + 3000)
  }

  var model = Model(plan)
  model.run_to(from)
  model = Model { ..model, in_basin: 0, tips: [], missed: plan.buckets.map(_ => 0) }
  model.run_to(to)

  var rows = List<Text>()
  for index, bucket in plan.buckets {
    rows.push("{bucket.name} {model.tips.count(tip => tip.bucket == index)} {model.missed[index]}")
  }

  expect rows_under(log, "Totals").map(row => row.join(" ")) == rows
  expect log.contains("Each cycle takes {model.in_basin.with_commas()} drop")
    == (study.cycle is not none)
}

// What's under a point, found by letting one drop fall past everything.
fn model_route(x: Int, height: Int, plan: Plan) -> Text {
  var drop = Drop { source: :spout(0), x, from_height: height, age: 0 }, route = ""
  while not drop.has_reached(0, drop.age) {
    drop.age += 1
    for index in drop.mouths_crossed(plan) {
      route += "{plan.buckets[index].name} ({in_seconds(drop.age)} s), then "
    }
  }

  "{route}the basin ({in_seconds(drop.age)} s)"
}

fn expect_model_routes(log: Str, plan: Plan) {
  rows = plan.spouts.map(spout => "spout {spout.name} {model_route(spout.x, spout.height, plan)}")
    + plan.buckets.map(bucket => {
      (x, height) = lip_of(bucket)
      "lip of {bucket.name} {model_route(x, height, plan)}"
    })

  expect log.lines()[3..4 + rows.size].map(line => line.words().list().join(" ")) == rows + [""]
}

// Returns what comes before them.
fn expect_model_warnings(log: Str, plan: Plan) -> Text {
  lines = colliding_pairs(plan)
    .map(((one, other)) => "Warning: {one} and {other} may collide in a swing.\n")
  warnings = if lines.is_empty() { "" } else { "\n{lines.join("")}" }
  rest = log.trim_suffix(warnings)
  expect log.ends_with(warnings) and not rest.contains("Warning") and not rest.ends_with("\n\n")
  rest
}

fn expect_model_log(plan: Plan, from_ms: Int = 0) {
  study = Study(plan, 3000, 1, from_ms)
  log = expect_model_warnings(write(study), plan)
  expect_model_routes(log, plan)
  expect_model_tips(log, study, plan)
  expect_model_totals(log, study, plan)
}

test "the log has the model's routes, tips, totals and warnings" (sketch: Sketch) {
  var plan = sketch.plan()
  for index in 0..plan.buckets.size { plan.buckets[index].name = "b{index}" }
  expect_model_log(plan)
}

test "an irregular sculpture's log is the model's" (seed: u32) { expect_model_log(jumble(seed)) }

test "a cycle's drops are written with commas" {
  expect write(Study(jumble(928535041), 3000, 1)).contains("Each cycle takes 1,320 drops")
  expect_model_log(jumble(928535041))
}

test "a sculpture with no buckets has no totals" {
  expect write(Study(plan_of([spout(0, 100)], []), 60_000, 60_000))
    .ends_with("repeats every 1 s.\nEach cycle takes 1 drop to the basin.\n")
}

test "a tip at the very start of a cycle is counted at its end instead" {
  cycle = Study(jumble(497), 3000, 1).cycle else panic("this jumble has a short cycle")
  expect cycle.first.events.any(event => event is :tipped(_))
  expect_model_log(jumble(497))
}

test "the rhythm comes after the totals, unless there are no buckets" {
  study = Study(one_cup(), 60_000, 60_000)
  expect write(study, has_rhythm: true) == write(study) + """

    Rhythm in each cycle, timed in seconds:
    bucket  first tip  shortest gap  mean gap  longest gap
    cup         3.303         4.000     4.000        4.000

    """

  bare = Study(plan_of([spout(0, 100)], []), 60_000, 60_000)
  expect write(bare, has_rhythm: true) == write(bare)
}

test "with no cycle, a gap that ends after the search isn't counted" {
  plan = out_of_step()
  (search_ms, row) =
    each((3302, "cup - - - -"), (7302, "cup 3.303 - - -"), (7303, "cup 3.303 4.000 4.000 4.000"))
  log = write(Study(plan, 1000, search_ms), has_rhythm: true)
  expect rows_under(log, "Rhythm in the first {in_seconds(search_ms)} s,")[0].join(" ") == row
}

test "the time to play comes after the rhythm" {
  unskipped = write(Study(slow_cup(), 60_000, 60_000), has_rhythm: true)
  expect write(Study(slow_cup(), 60_000, 60_000, skips_waits: true), has_rhythm: true)
    == "{unskipped}\nWith 1 wait skipped, this plays in 6.703 s.\n"
}

test "a log that starts later is the model's" (seed: u32, from_ms: StartMs) {
  expect_model_log(jumble(seed), from_ms)
}

test "with spouts that open late, the log is the model's" (seed: u32, from_ms: StartMs?) {
  expect_model_log(staggered(seed), from_ms else 0)
}

test "a log that starts an hour in has one period, and counts from 0" {
  expect write(Study(one_cup(), 300_000, 1, from_ms: 3_603_500)).contains("""
    Tips from 1 h 3.5 s to 1 h 7.5 s, timed in seconds:
        tips    spills   is back  bucket  drops
    3607.303  3607.703  3608.503  cup         3  in the cycle
    Drops so far: 3607 dripped = 3 in buckets + 0 in the air + 3604 in the basin.

    Cycle: from 0.503 s on, everything repeats every 4 s.
    Each cycle takes 4 drops to the basin.
    """)
}

test "a tip at the very start of what's shown is left out" {
  expect write(Study(one_cup(), 1000, 1, from_ms: 3302)).contains("\n3.303 ")
  expect write(Study(one_cup(), 1000, 1, from_ms: 3303))
    .contains("Nothing tips from 3.303 s to 4.303 s.")
}

test "the --show that the log suggests is the least that loops" {
  (from_ms, show_ms) = each((3, 4500), (503, 4000), (9000, 4000))
  expect write(Study(one_cup(), show_ms - 1, 60_000, from_ms))
    .contains("use --show {F64(show_ms) / 1000.0}s.")
  playback = Study(one_cup(), show_ms, 60_000, from_ms).playback
  expect playback.loops_cycle and playback.loop_start == max(from_ms, 503)
}
