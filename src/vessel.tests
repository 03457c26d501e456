import ./samples { bucket }

test "a bucket fills, tips, spills and swings back, missing what falls meanwhile" {
  empty = Vessel(bucket(0, 50, capacity: 3, tip_ms: 400, return_ms: 800))
  var vessel = copy empty
  expect vessel.collect(2) == 2 and vessel.pose == :upright
  expect vessel.collect(1) == 1 and vessel.pose == :tipping(400)
  expect vessel.wait(399) == 0 and vessel.collect(1) == 0
  expect vessel.wait(1) == 3 and vessel.pose == :returning(800)
  expect vessel.wait(799) == 0 and vessel.collect(1) == 0
  expect vessel.wait(1) == 0 and vessel == empty
}

test "a bucket takes only what it has room for" {
  var vessel = Vessel(bucket(0, 50, capacity: 3))
  expect vessel.collect(10) == 3 and vessel.pose == :tipping(400)
}
