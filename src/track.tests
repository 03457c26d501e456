fn track_of(moves: [Move]) -> Track {
  var track = Track(0.0)
  for move in moves { track.add(move) }
  track
}

const fall = Move { start: 100, end: 500, from: 0.0, to: 16.0, ease: :speeding }
const plain = Playback.starting_again(0, 1000)

test "a value holds between moves, and a jump is two keys at one time" {
  var track = track_of([fall])
  track.jump(700, 5.0)
  expect track.keys(0, 1000, plain).map(key => (key.time, key.value))
    == [(0, 0.0), (100, 0.0), (500, 16.0), (700, 16.0), (700, 5.0), (1000, 5.0)]
  expect track.keys(700, 800, plain).map(key => (key.time, key.value)) == [(700, 5.0), (800, 5.0)]
}

test "a fall that's cut by the start of the loop carries on along the same curve" {
  expect track_of([fall]).animate(:y, Playback.looping(0, 300, 700)).text()
    == [
      "<animateTransform attributeName='transform' type='translate'",
      " begin='0ms' dur='300ms' repeatCount='1' values='0 0;0 0;0 4' keyTimes='0;0.333333333;1'",
      " calcMode='spline' keySplines='0 0 1 1;0.333 0 0.667 0.333'/>",
      "<animateTransform attributeName='transform' type='translate'",
      " begin='300ms' dur='400ms' repeatCount='indefinite' values='0 0;0 4;0 16;0 16'",
      " keyTimes='0;0;0.5;1' calcMode='spline' keySplines='0 0 1 1;0.333 0.222 0.667 0.556;0 0 1 1'/>",
    ].join("")
}

test "a move keeps its speed on either side of a skip" {
  var playback = Playback.starting_again(0, 10_000).skipping_waits()
  playback.skip(1000, 9000)
  keys = track_of([Move { start: 0, end: 10_000, from: 0.0, to: 10.0 }]).keys(0, 10_000, playback)
  expect keys.map(key => (key.time, key.value))
    == [(0, 0.0), (1000, 1.0), (2000, 9.0), (3000, 10.0)]
}

test "moves share a lane unless they overlap" {
  var lanes = Deque<Track>()
  for start in [0, 200, 400, 600] {
    add_to_lane(edit lanes, Move { ..fall, start, end: start + 400 })
  }

  expect lanes.map(lane => lane.moves.map(move => move.start)) == [[0, 400], [200, 600]]
}

test "finding a lane doesn't take longer when there are many" {
  var lanes = Deque<Track>()
  for start in 0..600_000 {
    add_to_lane(edit lanes, Move { ..fall, start, end: start + 300_000 })
  }

  expect lanes.size == 300_000
}

data Step { gap: u8, length: u8, ease: Ease }

test "any cut has keys in order from end to end, and curves that SVG allows" (
  steps: List<Step>,
  from: u8,
  length: u8,
) {
  var track = Track(0.0), time = 0
  for step in steps {
    start = time + step.gap
    time = start + step.length
    track.add(Move { start, end: time, from: 1.0, to: 2.0, ease: step.ease })
  }

  to = Int(from) + length + 1
  keys = track.keys(from, to, plain)
  expect keys[0].time == from and keys[keys.size - 1].time == to
  expect keys.map(key => key.time).is_sorted()
  expect keys.all(key => 0.0 <= key.slope <= 2.000001)
}
