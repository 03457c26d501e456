// Irregular sculptures, made from a seed. Their buckets have different widths and may stand side by
// side, and some are so small that a drop passes two mouths in one millisecond.
import random { Rng }
import ./layout { Layout }
import ./plan { Bucket, Plan, Point, Rate, Spout }
import ./run { Run }
import ./samples

const mm = 1000

// The seeds below this are known to reach every oddity that's listed at the end of this file.
pub const checked_seeds = 200

// Lengths are multiples of `length`, and times are multiples of `ms`, so that they often tie.
data Grain { length: Int, ms: Int }

pub fn jumble(seed: u32) -> Plan {
  var rng = random.new(seed), plan = Plan { title: "Jumble", spouts: [], buckets: [] }
  grain = Grain { length: [1, 1, 1, 4, 20][rng.below(5)] * mm, ms: [7, 20, 50][rng.below(3)] }
  for index in 0..rng.between(1, 4) { plan.spouts.push(some_spout(edit rng, grain, "s{index}")) }

  count = rng.between(2, 8)
  for _ in 0..40 {
    bucket = some_bucket(edit rng, grain, plan) else continue
    if plan.buckets.size < count and is_clear(bucket, plan) { plan.buckets.push(bucket) }
  }

  rng.shuffle(edit plan.buckets)
  plan
}

// A jumble in which one spout opens late, and any of the others may.
pub fn staggered(seed: u32) -> Plan {
  var rng = random.new(~seed), plan = jumble(seed)
  grain_ms = [1, 7, 20, 50][rng.below(4)]
  late = rng.below(plan.spouts.size)
  for index in 0..plan.spouts.size {
    if index == late or rng.chance(0.5) {
      plan.spouts[index].opens_ms = grain_ms * rng.between(1, 24)
    }
  }

  plan
}

// It's among the buckets, or far enough above them for its drops to come fast.
fn some_spout(edit rng: Rng, grain: Grain, name: Str) -> Spout {
  drops = rng.between(1, 3)
  Spout {
    name,
    x: grain.length * rng.between(-4, 4),
    height: grain.length * rng.between(8, 24) + [0, 2000 * mm, 2000 * mm][rng.below(3)],
    rate: Rate { drops, ms: grain.ms * [2, 3, 4, 6, 12][rng.below(5)] },
  }
}

// It's under a spout or a lip, and may be just above the basin. Or it's right beside the bucket
// before it, or just below that.
fn some_bucket(edit rng: Rng, grain: Grain, plan: Plan) -> Bucket? {
  sources = plan.spouts.map(spout => spout.nozzle()) + plan.buckets.map(bucket => bucket.lip())
  source: Point = sources[rng.below(sources.size)]
  width = grain.length * [1, 2, 2, 3, 4, 7, 10][rng.below(7)]
  under = (source.x + rng.between(-2, 2) * width / 4).round_up(mm)
  (x, height) = match (plan.buckets.last(), rng.below(6)) {
    (some(last), 0) => ((last.right() + width / 2 + 1).round_up(mm), last.height)
    (some(last), 1) => (under, last.height)
    (some(last), 2 | 3) => (last.x, (last.floor() - width / 4 - mm).round_up(mm))
    (_, 4) => (under, (width / 4 + 1).round_up(mm))
    else => (under, grain.length * rng.between(4, 20))
  }

  if height <= width / 4 { return none }
  Bucket {
    name: "b{plan.buckets.size}",
    x,
    height,
    width,
    capacity: rng.between(1, 6),
    pours: if rng.chance(0.5) { :left } else { :right },
    tip_ms: [1, grain.ms, 3 * grain.ms][rng.below(3)],
    return_ms: [1, grain.ms, 5 * grain.ms][rng.below(3)],
  }
}

fn is_clear(bucket: Bucket, plan: Plan) -> Bool {
  not plan.buckets.any(other => bucket.touches(other))
    and not plan.spouts.any(spout => bucket.encloses(spout.nozzle()))
}

// A spout at one side brings parts to the page's edges. A row of buckets crowds the score.
pub fn spread_jumble(edit rng: Rng, seed: u32) -> Plan {
  var plan = jumble(seed)
  plan.spouts.push(samples.spout(rng.between(-400, 400), 50))
  for index in 0..[0, 1, 25][rng.below(3)] {
    plan.buckets.push(samples.bucket(-100 - 30 * index, 20, [1, 1_000_000_000][rng.below(2)]))
  }

  plan
}

pub fn with_long_names(edit rng: Rng, take plan: Plan) -> Plan {
  var named = plan
  most_letters = [12, 30, 30, 80, 1000][rng.below(5)]
  named.title = some_name(edit rng, 3 * most_letters)
  for edit part in named.spouts { part.name = some_name(edit rng, most_letters) }
  for edit part in named.buckets { part.name = some_name(edit rng, most_letters) }
  named
}

// Any letters that the proofreader has measured, or just one of them over and over.
fn some_name(edit rng: Rng, most_letters: Int) -> Text {
  var letters: List<Text> = ["é", "e\u{301}", "水", "Ю", "😀"]
  for code in u8('!')..=u8('~') { letters.push("{Char(code)}") }
  if rng.chance(0.5) { letters = [letters[rng.below(letters.size)]] }

  var name = ""
  for _ in 0..[most_letters, rng.between(1, most_letters)][rng.below(2)] {
    name += letters[rng.below(letters.size)]
  }

  name
}

// What the jumbles are for.
type Oddity =
  | three_spouts_feed_buckets
  | level_buckets_tip
  | unlike_widths_tip
  | two_mouths_in_a_millisecond
  | mouth_and_basin_in_a_millisecond
  | two_tips_in_a_millisecond
  | spill_is_split

// Those that really happen in a sculpture's first second and a half.
fn oddities(plan: Plan) -> Set<Oddity> {
  var found = Set<Oddity>(), run = Run(Frozen.of(Layout(plan)))
  var tipped = List<Bucket>(), feeding = Set<Size>()
  while run.now < 1500 {
    run.step(1500)
    if run.events.count(event => event is :tipped(_)) > 1 { found.add(:two_tips_in_a_millisecond) }
    for event in run.events {
      if event is :tipped(index) { tipped.push(plan.buckets[index]) }
      :landed(landing) = event else continue
      if (landing.source, landing.target) is (:spout(index), :bucket(_)) { feeding.add(index) }
      if landing.source is :lip(index) and landing.drops < plan.buckets[index].capacity {
        found.add(:spill_is_split)
      }

      stops = run.layout.fall(landing.source).stops
      first = stops.first_where(stop => stop.fall_ms == landing.fall_ms) else continue
      match landing.target {
        :bucket(index) => if index != first.bucket { found.add(:two_mouths_in_a_millisecond) }
        :basin => _ = found.add(:mouth_and_basin_in_a_millisecond)
      }
    }
  }

  if feeding.size >= 3 { found.add(:three_spouts_feed_buckets) }
  if tipped.any(one => one.width != tipped[0].width) { found.add(:unlike_widths_tip) }
  if tipped.any(one => tipped.any(other => one.height == other.height and one.x != other.x)) {
    found.add(:level_buckets_tip)
  }

  found
}

test "each oddity happens in several of the first jumbles" {
  found = List.filled_by(checked_seeds, seed => oddities(jumble(u32(seed))))
  expect Oddity.all.filter(oddity => found.count(set => set.has(oddity)) < 5) == []
}
