import ./samples { bucket, plan_of, spout }

fn buckets_met(fall: Fall) -> List<Size> { fall.stops.map(stop => stop.bucket) }

expect fall_ms(1) == 1
expect fall_ms(1_000_000) == 452  // A metre takes 0.4515 s.
expect fall_ms(4_905_000) == 1000
expect fall_ms(4_905_001) == 1001

test "water meets the buckets under it, highest first, however they're listed" {
  buckets = [bucket(0, 20), bucket(0, 150), bucket(5, 80), bucket(40, 60), bucket(-5, 50)]
  layout = Layout(plan_of([spout(0, 100)], buckets))
  expect layout.from_spouts[0].stops == [
    Stop { bucket: 2, fall_ms: 175 },
    Stop { bucket: 4, fall_ms: 303 },
    Stop { bucket: 0, fall_ms: 392 },
  ]
  expect layout.from_spouts[0].basin_ms == 452
}

test "a bucket pours on the side that it faces" {
  below = [bucket(-15, 40), bucket(15, 40)]
  expect buckets_met(Layout(plan_of([], below + [bucket(0, 80, pours: :left)])).from_lips[2]) == [0]
  expect buckets_met(Layout(plan_of([], below + [bucket(0, 80)])).from_lips[2]) == [1]
}

test "water that falls along the edge of a mouth misses it" {
  layout = Layout(plan_of([spout(-10, 100), spout(-9, 100), spout(10, 100)], [bucket(0, 50)]))
  expect layout.from_spouts.map(fall => fall.stops.size) == [0, 1, 0]
}
