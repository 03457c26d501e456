// Short ways for tests to describe a sculpture. Lengths are in whole centimetres.
import ./plan { Bucket, Direction, Plan, Rate, Spout, micrometres_per_cm }

pub fn spout(x: Int, height: Int, drops: Int = 1, ms: Int = 1000, opens_ms: Int = 0) -> Spout {
  Spout {
    name: "tap",
    x: x * micrometres_per_cm,
    height: height * micrometres_per_cm,
    rate: Rate { drops, ms },
    opens_ms,
  }
}

// It's 20 cm wide, so its mouth is 5 cm above its pivot, and its lip is 5 cm below.
pub fn bucket(
  x: Int,
  height: Int,
  capacity: Int = 3,
  pours: Direction = :right,
  tip_ms: Int = 400,
  return_ms: Int = 800,
) -> Bucket {
  Bucket {
    name: "cup",
    x: x * micrometres_per_cm,
    height: height * micrometres_per_cm,
    width: 20 * micrometres_per_cm,
    capacity,
    pours,
    tip_ms,
    return_ms,
  }
}

pub fn plan_of(take spouts: List<Spout>, take buckets: List<Bucket>) -> Plan {
  Plan { title: "Sample", spouts, buckets }
}

// Small choices for a generated sculpture, so that its water often meets its buckets, and events
// often fall in the same millisecond.
pub type Column = Int where -2 <= it <= 2
pub type Few = Int where 1 <= it <= 4

pub data SpoutSketch { column: Column, level: Few, drops: Few, beats: Few }
pub data BucketSketch { column: Column, capacity: Few, pours: Direction, tip: Few, back: Few }
pub data Sketch { spout: SpoutSketch, second_spout: SpoutSketch?, rows: [BucketSketch; 4] }

fn SpoutSketch.built(self) -> Spout { spout(4 * @column, 12 + 12 * @level, @drops, 100 * @beats) }

// The buckets are listed in neither rising nor falling order, and the spouts are between their
// rows.
pub fn Sketch.plan(self) -> Plan {
  var spouts: List<Spout> = [@spout.built()], buckets = List<Bucket>()
  if @second_spout is some(second) { spouts.push(second.built()) }
  for index, height in [30, 6, 42, 18] {
    row = @rows[index]
    buckets.push(
      bucket(4 * row.column, height, row.capacity, row.pours, 25 * row.tip, 50 * row.back)
    )
  }

  plan_of(spouts, buckets)
}

// A plan with a long title and long names.
pub const courtyard = """
  title Courtyard shishi-odoshi for the walled garden, third draft with the copper trough
  spout north_wall_bamboo_pipe at 0 100 drips 2/s
  spout south_wall_lion_head at 150 100 drips 1/s
  bucket upper_left_bamboo_cup at 0 70 holds 3 pours right width 12
  bucket lower_left_bamboo_cup at 8 40 holds 6 pours right width 12
  bucket great_copper_trough_by_the_gate at 150 60 holds 4 pours left width 20
  """

// Its cups hold thousands of drops, so its tips are minutes apart.
pub const life_size = """
  title Courtyard shishi-odoshi
  # 20 drops to the ml: cups of 50 ml, 150 ml, 500 ml
  spout tap at 0 150 drips 4.3/s
  spout side at 30 150 drips 173/min
  bucket cup at 0 125 holds 1000 pours right width 12
  bucket ladle at 30 125 holds 800 pours left width 12
  bucket pail at 15 90 holds 3000 pours left width 26 tip 0.7s return 1.4s
  bucket great_copper_trough at -5 45 holds 10000 pours right width 40 tip 1s return 2s
  """

// Sculptures with seconds between their tips, so that there are waits of every length to skip.
pub data SlowSketch { sketch: Sketch, beat: Few, sizes: [Few; 4], slow_return: Few }

pub fn SlowSketch.plan(self) -> Plan {
  var plan = @sketch.plan()
  for edit part in plan.spouts {
    part.rate = Rate { drops: 1, ms: part.rate.ms * (2 + @beat) }
  }

  for index, size in @sizes { plan.buckets[index].capacity *= [1, 3, 4, 6][size - 1] }
  plan.buckets[0].return_ms *= @slow_return * @slow_return
  plan
}

// The same, with spouts that may be shut for some seconds.
pub type ShutMs = Int where 0 <= it <= 8000
pub data LateSketch { slow: SlowSketch, opens_ms: [ShutMs; 2] }

pub fn LateSketch.plan(self) -> Plan {
  var plan = @slow.plan()
  for index in 0..plan.spouts.size { plan.spouts[index].opens_ms = @opens_ms[index] }
  plan
}

// The pail catches 958 of the cup's 1,000 drops.
pub const large_spill = """
  spout tap at 0 150 drips 5/s
  bucket cup at 0 125 holds 1000 pours right width 12
  bucket pail at 10 70 holds 960 pours right width 26
  """

// The cup's name is where the trough is.
pub const over_a_trough = """
  spout tap at 0 200 drips 2/s
  bucket cup at 0 150 holds 5 pours right
  bucket trough at 5 133 holds 100 pours right width 40
  """

// The first spout's name is where the second's pipe is.
pub const close_spouts = """
  spout north_wall at 0 150 drips 2/s
  spout east at 15 150 drips 1/s
  """
