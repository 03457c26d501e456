// The sculptures that tests share, and short ways to describe others. Lengths are in whole
// centimetres.
import ./plan { Bucket, Direction, Plan, Rate, Spout, micrometres_per_cm }
import ./reader

const plan_files: [(Str, Str)] = embed "plans/"

// The text of a plan in the folder plans/.
pub fn plan_text(name: Str) -> Text {
  file = plan_files.first_where(((path, _)) => path == "{name}.txt") else panic("no plan {name}")
  file.1
}

pub fn sample(name: Str) -> Plan {
  reader.read_plan(plan_text(name)) catch _ { panic("{name} is wrong") }
}

// It's life-size. Its cups hold thousands of drops, so its tips are minutes apart.
pub const courtyard: Str = embed "../examples/courtyard.txt"

// It tips at 3.303 s and is back at 4.503 s. It repeats every 4 s from 0.503 s.
pub fn one_cup(pours: Direction = :right) -> Plan {
  var plan = sample("one_cup")
  plan.buckets[0].pours = pours
  plan
}

// It tips at 30.303 s and is back at 31.503 s. It repeats every 31 s from 0.503 s.
pub fn slow_cup() -> Plan { sample("slow_cup") }

// Two like cups under like taps. `east` and `crane` go at the ends of those two lines.
pub fn turns(east: Str, crane: Str = "") -> Text {
  """
    title Taking turns
    spout west at -30 100 drips 2/s
    spout east at 30 100 drips 2/s {east}
    bucket heron at -30 70 holds 10 pours right
    bucket crane at 30 70 holds 10 pours left {crane}
    """
}

// The one cup, and a second spout that misses it. They take over an hour to come back into step.
pub fn out_of_step() -> Plan {
  plan_of([spout(0, 100), spout(90, 100, ms: 1001)], [bucket(0, 50)])
}

// These two spouts never repeat in a time that can be shown.
pub fn never_repeating(take buckets: List<Bucket>) -> Plan {
  plan_of([spout(0, 100, ms: 86_399_999_999), spout(50, 100, ms: 86_399_999_998)], buckets)
}

pub fn spout(x: Int, height: Int, drops: Int = 1, ms: Int = 1000, opens_ms: Int = 0) -> Spout {
  Spout {
    name: "tap",
    x: x * micrometres_per_cm,
    height: height * micrometres_per_cm,
    rate: Rate { drops, ms },
    opens_ms,
  }
}

// It's 20 cm wide, so its mouth is 5 cm above its pivot, and its lip is 5 cm below.
pub fn bucket(
  x: Int,
  height: Int,
  capacity: Int = 3,
  pours: Direction = :right,
  tip_ms: Int = 400,
  return_ms: Int = 800,
) -> Bucket {
  Bucket {
    name: "cup",
    x: x * micrometres_per_cm,
    height: height * micrometres_per_cm,
    width: 20 * micrometres_per_cm,
    capacity,
    pours,
    tip_ms,
    return_ms,
  }
}

pub fn plan_of(take spouts: List<Spout>, take buckets: List<Bucket>) -> Plan {
  Plan { title: "Sample", spouts, buckets }
}

// Small choices for a generated sculpture, so that its water often meets its buckets, and events
// often fall in the same millisecond.
pub type Column = Int where -2 <= it <= 2
pub type Few = Int where 1 <= it <= 4

pub data SpoutSketch { column: Column, level: Few, drops: Few, beats: Few }
pub data BucketSketch { column: Column, capacity: Few, pours: Direction, tip: Few, back: Few }
pub data Sketch { spout: SpoutSketch, second_spout: SpoutSketch?, rows: [BucketSketch; 4] }

fn SpoutSketch.built(self) -> Spout { spout(4 * @column, 12 + 12 * @level, @drops, 100 * @beats) }

// The buckets are listed in neither rising nor falling order, and the spouts are between their
// rows.
pub fn Sketch.plan(self) -> Plan {
  var spouts: List<Spout> = [@spout.built()], buckets = List<Bucket>()
  if @second_spout is some(second) { spouts.push(second.built()) }
  for index, height in [30, 6, 42, 18] {
    row = @rows[index]
    buckets.push(
      bucket(4 * row.column, height, row.capacity, row.pours, 25 * row.tip, 50 * row.back)
    )
  }

  plan_of(spouts, buckets)
}

// A time for `--from`, in the first few swings of a Sketch or a jumble.
pub type StartMs = Int where 1 <= it <= 3000

// Sculptures with seconds between their tips, so that there are waits of every length to skip.
pub data SlowSketch { sketch: Sketch, beat: Few, sizes: [Few; 4], slow_return: Few }

pub fn SlowSketch.plan(self) -> Plan {
  var plan = @sketch.plan()
  for edit part in plan.spouts {
    part.rate = Rate { drops: 1, ms: part.rate.ms * (2 + @beat) }
  }

  for index, size in @sizes { plan.buckets[index].capacity *= [1, 3, 4, 6][size - 1] }
  plan.buckets[0].return_ms *= @slow_return * @slow_return
  plan
}

// A time for `--from`, in the first few swings of a SlowSketch.
pub type SlowStartMs = Int where 0 <= it <= 20_000

// A SlowSketch with spouts that may be shut for some seconds.
pub type ShutMs = Int where 0 <= it <= 8000
pub data LateSketch { slow: SlowSketch, opens_ms: [ShutMs; 2] }

pub fn LateSketch.plan(self) -> Plan {
  var plan = @slow.plan()
  for index in 0..plan.spouts.size { plan.spouts[index].opens_ms = @opens_ms[index] }
  plan
}
