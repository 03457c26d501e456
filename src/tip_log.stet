// Writes the log: what lies under each lip, every tip, whether there's a cycle, and what may jam.
import unicode
import ./clearance
import ./cycle { Cycle }
import ./layout { Fall, Layout }
import ./plan { Plan }
import ./playback { Playback }
import ./rhythm
import ./run { Run }
import ./study { Study }
import ./units { seconds, time_span }

pub fn write(study: Study, has_rhythm: Bool = false) -> Text {
  var sections: List<Text> = [
    "{study.layout.plan.title}\n",
    falls(study.layout),
    tips(study),
    if study.cycle is some(cycle) { cycle_note(study, cycle) } else { no_cycle_note(study) },
  ]
  if has_rhythm and not study.layout.plan.buckets.is_empty() { sections.push(rhythms(study)) }
  if study.playback.skips_waits { sections.push(playing_time(study.playback)) }
  jams = warnings(study.layout.plan)
  if not jams.is_empty() { sections.push(jams) }
  sections.join("\n")
}

fn falls(layout: Layout) -> Text {
  var rows = List<List<Text>>()
  for index, spout in layout.plan.spouts {
    rows.push(["spout {spout.name}", route(layout.from_spouts[index], layout.plan)])
  }

  for index, bucket in layout.plan.buckets {
    rows.push(["lip of {bucket.name}", route(layout.from_lips[index], layout.plan)])
  }

  "What lies below, and the time to fall there:\n{unicode.format_table(rows, [])}"
}

fn route(fall: Fall, plan: Plan) -> Text {
  var stops = fall.stops.map(stop => "{plan.buckets[stop.bucket].name} ({seconds(stop.fall_ms)} s)")
  stops.push("the basin ({seconds(fall.basin_ms)} s)")
  stops.join(", then ")
}

fn tips(study: Study) -> Text {
  var run = study.run_at(study.playback.start), rows = List<List<Text>>()
  run.watch_to(study.playback.end, (at, event) => {
    :tipped(index) = event else return
    (tip, bucket) = (study.layout.plan.tip(index, at), study.layout.plan.buckets[index])
    is_repeated = study.cycle is some(cycle) and at > cycle.start()
    rows.push([
      seconds(tip.at),
      seconds(tip.spills),
      seconds(tip.back),
      bucket.name,
      "{bucket.capacity}",
      if is_repeated { "in the cycle" } else { "" },
    ])
  })

  span = study.span(lead: "in ")
  if rows.is_empty() { return "Nothing tips {span}.\n{whereabouts(run)}" }
  rows.insert(0, ["tips", "spills", "is back", "bucket", "drops"])
  listing = unicode.format_table(rows, [:right, :right, :right, :left, :right])
  "Tips {span}, timed in seconds:\n{listing}{whereabouts(run)}"
}

fn whereabouts(run: Run) -> Text {
  in_buckets = run.state.vessels.sum(vessel => vessel.water)
  in_air = run.state.air.sum(parcel => parcel.drops)
  "Drops so far: {run.dripped} dripped = {in_buckets} in buckets + {in_air} in the air + {run.in_basin} in the basin.\n"
}

fn cycle_note(study: Study, cycle: Cycle) -> Text {
  var note = "Cycle: from {time_span(cycle.start())} on, everything repeats every {time_span(cycle.period())}.\n"
  if not study.playback.loops_cycle {
    show_ms = cycle.period_ends_after(study.playback.start) - study.playback.start
    note += "To see all of it, use --show {seconds(show_ms).without_trailing_zeros()}s.\n"
  }

  note += "Each cycle takes {cycle.drops().with_noun("drop", "drops")} to the basin.\n"
  note + tallies(cycle.first, cycle.end(), "in each cycle")
}

fn no_cycle_note(study: Study) -> Text {
  "No cycle: the whole state doesn't recur in the first {time_span(study.search_ms)}.\n"
    + tallies(study.run_at(study.playback.start), study.playback.end, study.span(lead: "in "))
}

data Tally { tips: Int = 0, missed: Int = 0 }

// How often each bucket tips, and how many drops it misses, from where a run is until a time.
fn tallies(take run: Run, end: Int, span: Str) -> Text {
  names = run.layout.plan.buckets.map(bucket => bucket.name)
  if names.is_empty() { return "" }

  var by_bucket = List.filled(names.size, Tally {})
  run.watch_to(end, (_, event) => match event {
    :tipped(index) => by_bucket[index].tips += 1
    :missed(index, drops) => by_bucket[index].missed += drops
    :landed(_) => {}
  })

  var rows: List<List<Text>> = [["bucket", "tips", "drops missed"]]
  for index, tally in by_bucket { rows.push([names[index], "{tally.tips}", "{tally.missed}"]) }
  "\nTotals {span}:\n{unicode.format_table(rows, [:left, :right, :right])}"
}

fn rhythms(study: Study) -> Text {
  var rows: List<List<Text>> = [["bucket", "first tip", "shortest gap", "mean gap", "longest gap"]]
  for index, it in rhythm.measure(study) {
    figures = [it.first_tip, it.gaps?.shortest, it.gaps?.mean(), it.gaps?.longest]
    cells = figures.map(figure => if figure is some(ms) { seconds(ms) } else { "-" })
    rows.push([study.layout.plan.buckets[index].name] + cells)
  }

  span = if study.cycle is none { "the first {time_span(study.search_ms)}" } else { "each cycle" }
  listing = unicode.format_table(rows, [:left, :right, :right, :right, :right])
  "Rhythm in {span}, timed in seconds:\n{listing}"
}

fn playing_time(playback: Playback) -> Text {
  waits = playback.skips.size.with_noun("wait", "waits")
  "With {waits} skipped, this plays in {time_span(playback.play_time(playback.end))}.\n"
}

fn warnings(plan: Plan) -> Text {
  var lines = ""
  for index, bucket in plan.buckets {
    near = clearance.obstacles(plan, index)
    names =
      near.spouts.map(at => plan.spouts[at].name) + near.buckets.map(at => plan.buckets[at].name)
    for name in names {
      lines += "Warning: {bucket.name} and {name} may collide in a swing.\n"
    }
  }

  lines
}
