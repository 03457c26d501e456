// One number that changes over time, and the SVG animation (SMIL) that plays it.
import markup
import ./playback { Playback }

// A move's progress is s u + (1 - s) u², where u is the share of its time that has passed, and s is
// its slope at the start. So `speeding` is exactly a fall from rest.
pub table Ease | slope: F64 {
  speeding     | 0.0
  steady       | 1.0
  slowing      | 2.0
}

// The value jumps to `from` at `start`, and reaches `to` at `end`. Times are in milliseconds.
pub data Move { start: Int, end: Int, from: F64, to: F64, ease: Ease = :steady } where start <= end

// Between moves, the value stays where it is.
pub type Track { pub readonly initial: F64, moves: List<Move> }

pub fn Track.new(initial: F64) -> Track { Track { initial, moves: [] } }

pub fn Track.is_free_at(self, time: Int) -> Bool { (@moves.last()?.end else time) <= time }

pub fn Track.add(edit self, move: Move) {
  require @is_free_at(move.start)

  @moves.push(move)
}

pub fn Track.jump(edit self, time: Int, value: F64) {
  @add(Move { start: time, end: time, from: value, to: value })
}

// For things that overlap in time, such as falling drops. The lanes take turns, so that a few
// shapes can play all the moves. A new lane waits at the move's end, out of sight.
pub fn add_to_lane(edit lanes: Deque<Track>, move: Move) {
  is_free = lanes.first() is some(next) and next.is_free_at(move.start)
  var lane = if is_free { lanes.remove(0) } else { Track(move.to) }
  lane.add(move)
  lanes.push_back(lane)
}

// `slope` describes the way from the key before to this one.
data Key { time: Int, value: F64, slope: F64 = 1.0 }

// The part of a move that lies between two times, which is again a quadratic.
fn Move.cut(self, from: Int, to: Int) -> (Key, Key) {
  if @start == @end {
    return (Key { time: @end, value: @to }, Key { time: @end, value: @to })
  }

  (first, last) = (max(@start, from), min(@end, to))
  (u, v) = (@share_passed(first), @share_passed(last))
  s = @ease.slope
  slope = (s + (1.0 - s) * 2.0 * u) / (s + (1.0 - s) * (u + v))
  (Key { time: first, value: @value_at(u) }, Key { time: last, value: @value_at(v), slope })
}

fn Move.share_passed(self, time: Int) -> F64 { F64(time - @start) / F64(@end - @start) }

fn Move.value_at(self, u: F64) -> F64 {
  if u == 1.0 { return @to }
  @from + (@to - @from) * (@ease.slope * u + (1.0 - @ease.slope) * u * u)
}

// The keyframes from one time to another, timed as they're played. A jump is two keys at one time.
fn Track.keys(self, from: Int, to: Int, playback: Playback) -> List<Key> {
  require from < to

  var value = @moves.last_where(move => move.end <= from)?.to else @initial
  var keys: List<Key> = [Key { time: from, value }]
  for move in @moves {
    if move.end <= from or move.start >= to { continue }
    for stretch in playback.stretches(max(move.start, from), min(move.end, to)) {
      (first, last) = move.cut(stretch.start, stretch.end)
      keys.extend([Key { time: first.time, value }, first, last])
      value = last.value
    }
  }

  keys.push(Key { time: to, value })
  for edit key in keys { key.time = playback.play_time(key.time) }
  keys.dedup_by(key => (key.time, key.value.bits()))
  keys
}

// What a track can change. `before` goes in front of each value.
pub table Property | element: Str                      | before: Str {
  x                | "animateTransform attributeName='transform' type='translate'" | ""
  y                | "animateTransform attributeName='transform' type='translate'" | "0 "
  angle            | "animateTransform attributeName='transform' type='rotate'" | ""
  scale            | "animateTransform attributeName='transform' type='scale'" | ""
  radius           | "animate attributeName='r'"       | ""
  opacity          | "animate attributeName='opacity'" | ""
}

// The elements that animate their parent.
pub fn Track.animate(self, property: Property, playback: Playback) -> Html {
  var source = ""
  if playback.play_time(playback.loop_start) > 0 {
    source += element(@keys(playback.start, playback.loop_start, playback), property, "1")
  }

  source += element(@keys(playback.loop_start, playback.end, playback), property, "indefinite")

  // Html's templates don't allow data in an animation. This has only numbers and this file's words.
  markup.any_html(source)
}

fn element(keys: [Key], property: Property, repeats: Str) -> Text {
  begin = keys[0].time
  duration = keys[keys.size - 1].time - begin
  values = keys.map(key => "{property.before}{number(key.value)}").join(";")
  times = keys.map(key => number(F64(key.time - begin) / F64(duration), 9)).join(";")
  easing = if keys.all(key => key.slope == 1.0) {
    ""
  } else {
    " calcMode='spline' keySplines='{keys[1..].map(key => spline(key.slope)).join(";")}'"
  }

  timing = "begin='{begin}ms' dur='{duration}ms' repeatCount='{repeats}'"
  "<{property.element} {timing} values='{values}' keyTimes='{times}'{easing}/>"
}

// The control points of the cubic Bézier curve that equals a move's quadratic.
fn spline(slope: F64) -> Text {
  if slope == 1.0 { return "0 0 1 1" }
  "0.333 {number(slope / 3.0, 3)} 0.667 {number((1.0 + slope) / 3.0, 3)}"
}

// A number as it's written in the picture.
pub fn number(value: F64, places: Int = 2) -> Text {
  value.to_fixed(places).without_trailing_zeros()
}
