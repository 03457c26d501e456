// Draws the water that isn't in a bucket: drops that form, fall and ripple the basin.
import markup
import ./layout { Layout, Source, gravity }
import ./nozzle { Nozzle }
import ./plan { Plan, Point, Spout }
import ./playback { Playback }
import ./run { Event, Landing, Target }
import ./scoop
import ./study { Study }
import ./track { Move, Track, add_to_lane, number }
import ./view { View }

// A spill is drawn as a train of drops. Lengths are in pixels.
const most_drops_drawn = 40
const drop_length = 12.0
const drop_spacing = 9.0
const ripple_radius = 46.0
const ripple_ms = 1100

// Water that takes the same way down and looks the same, so that it can share shapes. A bucket with
// too little room takes its share from the back of a train, behind the drops that are `ahead`.
// Both counts are of the drops that are drawn.
data Stream { source: Source, target: Target, drops: Int, ahead: Int = 0 }

// A stream's lanes say how far its train's head has fallen. A ripple's say how far it has spread.
data Recording {
  streams: Map<Stream, Deque<Track>> = Map(),
  ripples: Map<Source, Deque<Track>> = Map(),
  lingers_ms: Int = ripple_ms,  // the longest that any water is seen after it lands
}

pub fn draw(study: Study, view: View) -> List<Html> {
  (recording, delayed) = record(study, view)
  var shapes = List<Html>()
  for source, lanes in recording.ripples {
    shapes.push(draw_ripples(source, lanes, delayed, study.layout, view))
  }

  for stream, lanes in recording.streams {
    shapes.push(draw_stream(stream, id: shapes.size, lanes, delayed, study.layout, view))
  }

  for index, nozzle in study.run_at(study.playback.start).state.nozzles {
    shapes.push(draw_forming_drop(study.layout.plan.spouts[index], nozzle, view, study.playback))
  }

  if study.playback.skips.is_empty() { shapes } else { [hide_in_skips(shapes, study.playback)] }
}

// This hides the water that's seen on one side of a skip, and goes on into it. What's wholly within
// a skip isn't recorded at all.
fn hide_in_skips(shapes: [Html], playback: Playback) -> Html {
  var opacity = Track(1.0)
  for skip in playback.skips {
    opacity.jump(skip.start, 0.0)
    opacity.jump(skip.end, 1.0)
  }

  """
    <g class="falling">{opacity.animate(:opacity, playback)}
    {shapes}</g>

    """
}

// Records the water that falls, and returns it with the playback to animate it by.
//
// Water is still seen after it lands, as a ripple or the end of a spill. So its loop starts later
// than the cycle, once all that's seen comes from within the cycle. Otherwise each loop would cut
// off what landed near its end.
fn record(study: Study, view: View) -> (Recording, Playback) {
  (layout, sight_ms) = (study.layout, longest_sight_ms(view))
  var recording = Recording {}, run = study.run_at(max(study.playback.start - sight_ms, 0))

  // Until it's known how long water lingers, this keeps all that the longest delay might show.
  most_delayed = study.playback.looping_later(sight_ms)
  run.watch_to(
    study.playback.end,
    (at, event) => recording.add_event(at, event, most_delayed, layout, view),
  )

  delayed = study.playback.looping_later(recording.lingers_ms)
  run.watch_to(delayed.end, (at, event) => recording.add_event(at, event, delayed, layout, view))

  // What's still in the air is never seen to land, so it may as well be bound for the basin.
  for parcel in run.state.air {
    stream = Stream(parcel.source, :basin, parcel.drops, left_over: 0, layout.plan)
    _ = recording.add_fall(stream, run.now - parcel.age_ms, delayed, layout, view)
  }

  (recording, delayed)
}

// No water is seen for longer than this after it lands.
fn longest_sight_ms(view: View) -> Int {
  longest_train = drop_length + drop_spacing * F64(most_drops_drawn)
  max(free_fall(0, view.y(0) + longest_train, view).end, ripple_ms)
}

// What `playback` wouldn't show is left out.
fn Recording.add_event(
  edit self,
  at: Int,
  event: Event,
  playback: Playback,
  layout: Layout,
  view: View,
) {
  :landed(Landing { source, target, drops, fall_ms, left_over }) = event else return
  stream = Stream(source, target, drops, left_over, layout.plan)
  if stream.drops == 0 { return }
  gone_at = @add_fall(stream, at - fall_ms, playback, layout, view)
  @lingers_ms = max(@lingers_ms, gone_at - at)
  if target is :basin {
    ripple = Move { start: at, end: at + ripple_ms, from: 0.0, to: ripple_radius, ease: :slowing }
    if not playback.passes_over(ripple.start, ripple.end) {
      add_to_lane(edit @ripples.get_or_insert(source, Deque()), ripple)
    }
  }
}

// Returns when the last drop goes out of sight.
fn Recording.add_fall(
  edit self,
  stream: Stream,
  start: Int,
  playback: Playback,
  layout: Layout,
  view: View,
) -> Int {
  fall = free_fall(start, stream.visible_height(layout, view) + stream.train_length(), view)
  if not playback.passes_over(fall.start, fall.end) {
    add_to_lane(edit @streams.get_or_insert(stream, Deque()), fall)
  }

  fall.end
}

// A fall from rest, for the fewest whole milliseconds that cover a distance in pixels.
fn free_fall(start: Int, distance: F64, view: View) -> Move {
  acceleration = view.size(gravity) / 1_000_000.0
  ms = (2.0 * distance / acceleration).sqrt().ceil()
  end = start + (ms.to_int() else panic("a fall takes minutes at most"))
  Move { start, end, from: 0.0, to: acceleration * ms * ms / 2.0, ease: :speeding }
}

// How many drops are drawn for the part of a spill that's still falling.
fn drops_drawn(falling: Int, whole: Int) -> Int {
  require 0 <= falling <= whole
  claim if whole <= 40 {
    result == falling
  } else {
    (result - 1) * whole < 40 * falling <= result * whole
  }

  // Water that goes on is always seen to, and no more is drawn than there is.
  claim (result == 0) == (falling == 0) and result <= min(falling, 40)

  if whole <= most_drops_drawn { falling } else { (most_drops_drawn * falling).ceil_div(whole) }
}

// The stream for so many real drops that end at a target, while those `left_over` go on.
fn Stream.new(source: Source, target: Target, drops: Int, left_over: Int, plan: Plan) -> Stream {
  whole = if source is :lip(index) { plan.buckets[index].capacity } else { 1 }
  ahead = drops_drawn(left_over, whole)
  Stream { source, target, drops: drops_drawn(left_over + drops, whole) - ahead, ahead }
}

fn Stream.height(self, layout: Layout, view: View) -> F64 {
  bottom = if @target is :bucket(index) { layout.plan.buckets[index].mouth() } else { 0 }
  view.size(layout.fall(@source).from.height - bottom)
}

// Drops are seen to go on past a bucket's mouth, as far as a wall or nearly to its floor.
fn Stream.visible_height(self, layout: Layout, view: View) -> F64 {
  :bucket(index) = @target else return @height(layout, view)
  depth = scoop.depth_at(layout.plan.buckets[index], layout.fall(@source).from.x)
  @height(layout, view) + view.size(depth)
}

fn Stream.train_length(self) -> F64 { drop_length + drop_spacing * F64(@ahead + @drops - 1) }

// The clip hides the drops that are still above the lip, or have already landed. An inner <svg>
// would be shorter, but Chromium gives that a clock of its own.
fn draw_stream(
  stream: Stream,
  id: Int,
  lanes: Deque<Track>,
  playback: Playback,
  layout: Layout,
  view: View,
) -> Html {
  from = layout.fall(stream.source).from
  train = stream.outline()
  var trains = List<Html>()
  for lane in lanes {
    trains.push("<path d='{train}'>{lane.animate(:y, playback)}</path>\n")
  }

  """
    <clipPath id="stream{id}"><rect x="-12" width="24" height="{number(stream.visible_height(layout, view))}"/></clipPath>
    <g class="drops" transform="{view.move_to(from)}" clip-path="url(#stream{id})">
    {trains}</g>

    """
}

// Teardrops, one above another, in a train whose head just touches 0. They weave a little from side
// to side.
fn Stream.outline(self) -> Text {
  var outline = ""
  for index in @ahead..@ahead + @drops {
    x = 3.0 * (2.4 * F64(index)).sin()
    y = 0.0 - drop_length - drop_spacing * F64(index)
    outline += "M{number(x, 1)} {number(y)}q4 6.5 4 8a4 4 0 0 1 -8 0q0 -1.5 4 -8"
  }

  outline
}

fn draw_ripples(
  source: Source,
  lanes: Deque<Track>,
  playback: Playback,
  layout: Layout,
  view: View,
) -> Html {
  splash = Point { x: layout.fall(source).from.x, height: 0 }
  var rings = List<Html>()
  for lane in lanes {
    rings.push("<circle>{lane.animate(:radius, playback)}</circle>\n")
  }

  """
    <g class="ripples" transform="{view.move_to(splash)} scale(1 0.22)">
    {rings}</g>

    """
}

fn draw_forming_drop(spout: Spout, at_start: Nozzle, view: View, playback: Playback) -> Html {
  var size = Track(0.0), nozzle = copy at_start, time = playback.start
  while time < playback.end {
    ms = nozzle.ms_to_drip()
    growth = Move { start: time - nozzle.ms_forming(), end: time + ms, from: 0.0, to: 1.0 }
    if not playback.passes_over(growth.start, growth.end) { size.add(growth) }
    _ = nozzle.wait(ms)
    time += ms
  }

  """
    <g class="drops" transform="{view.move_to(spout.nozzle())}">
    <path d="M-4 0v2a4 4 0 0 0 8 0v-2z">{size.animate(:scale, playback)}</path>
    </g>

    """
}
