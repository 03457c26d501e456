// Draws the rhythm under the sculpture: a row for each bucket, with a mark for each swing, and a
// line that moves along them as the animation plays.
import markup
import ./lettering { margin, size_to_fit, widest_letter }
import ./palette
import ./playback { Playback }
import ./study { Study }
import ./track { Move, Track, number }
import ./units { time_span }
import ./view { page_width }

// In pixels.
const least_left = 96.0
const right = 720.0
const name_gap = 10.0
const least_tick_gap = 80.0
const tallest_row = 15.0
const tallest_score = 300.0
const thinnest_mark = 1.5
const tick_size = 11.0  // as in style.html

// A name's font size is this share of its row's height.
const name_share = 0.75

// The rows give way to a name of 30 letters, however wide. One that needs more is drawn smaller.
const most_name_room = 30.0 * widest_letter * name_share * tallest_row

pub fn height(study: Study) -> F64 { rows_height(study) + 56.0 }

fn rows_height(study: Study) -> F64 {
  min(tallest_row * F64(study.layout.plan.buckets.size), tallest_score)
}

fn row_height(study: Study) -> F64 { rows_height(study) / F64(study.layout.plan.buckets.size) }

// Where the rows begin, which is after the widest name.
fn rows_left(study: Study) -> F64 {
  var left = least_left
  for bucket in study.layout.plan.buckets {
    name_width = min(lettering.width(bucket.name, name_share * row_height(study)), most_name_room)
    left = max(left, (margin + name_width + name_gap).ceil())
  }

  left
}

// How much of the rows a length of time takes up.
fn extent(ms: Int, playback: Playback, width: F64) -> F64 {
  width * F64(ms) / F64(playback.end - playback.start)
}

// How far along the rows a time is.
fn x(time: Int, playback: Playback, width: F64) -> F64 {
  extent(time - playback.start, playback, width)
}

pub fn draw(study: Study, top: F64) -> Html {
  left = rows_left(study)
  width = right - left
  var playhead = Track(0.0)
  playhead.add(Move { start: study.playback.start, end: study.playback.end, from: 0.0, to: width })
  """
    <g transform="translate({left} {number(top + 16.0)})">
    {draw_cycle(study, width)}
    {draw_axis(study, width)}
    {draw_rows(study, width)}
    <path class="playhead" d="M0 -4V{rows_height(study) + 4.0}">{playhead.animate(:x, study.playback)}</path>
    </g>
    """
}

fn draw_cycle(study: Study, width: F64) -> Html {
  if not study.playback.loops_cycle { return "" }
  start = x(study.playback.loop_start, study.playback, width)
  """
    <rect class="cycle" x="{number(start)}" width="{number(width - start)}" height="{number(rows_height(study))}"/>
    <path class="bracket" d="M{number(start)} -3v-5H{width}v5"/>
    <text class="label" x="{width}" y="-13">one cycle</text>
    """
}

// The shortest round time that leaves room between the ticks, which makes seven gaps at most.
fn axis_step(length_ms: Int, width: F64) -> Int {
  gaps = (width / least_tick_gap).floor().to_int() else panic("the rows are on the page")
  steps = [100, 200, 500, 1000, 2000, 5000, 10_000, 15_000, 30_000]
  for ms in steps + [1, 2, 5, 10, 15, 30].map(minutes => minutes * 60_000) {
    if length_ms <= gaps * ms { return ms }
  }

  length_ms.ceil_div(gaps).round_up(3_600_000)
}

// A short study may have hardly any round times in it, and then its start is marked too.
fn tick_times(playback: Playback, width: F64) -> List<Int> {
  step = axis_step(playback.end - playback.start, width)
  var times = List<Int>()
  for time in playback.start.round_up(step)..=playback.end by step { times.push(time) }
  if times.size < 2 and not times.has(playback.start) { times.insert(0, playback.start) }
  times
}

// Late times have long labels, so one is left out if it would touch the last or leave the page.
fn draw_axis(study: Study, width: F64) -> List<Html> {
  var ticks = List<Html>(), clear_from = width - right
  for time in tick_times(study.playback, width) {
    (along, label) = (x(time, study.playback, width), time_span(time))
    ticks.push("""
      <path class="grid" d="M{number(along)} 0v{rows_height(study) + 4.0}"/>

      """)

    reach = lettering.width(label, tick_size) / 2.0
    if along - reach < clear_from or along + reach > width + page_width - right { continue }
    clear_from = along + reach
    ticks.push("""
      <text class="tick" x="{number(along)}" y="{rows_height(study) + 18.0}">{label}</text>

      """)
  }

  ticks
}

fn draw_rows(study: Study, width: F64) -> List<Html> {
  buckets = study.layout.plan.buckets
  var marks = List.filled(buckets.size, Text())
  for tip in study.tips() {
    (at, back) = (max(tip.at, study.playback.start), min(tip.back, study.playback.end))
    length = max(extent(back - at, study.playback, width), thinnest_mark)
    marks[tip.bucket] += "M{number(x(at, study.playback, width))} 0h{number(length)}"
  }

  var rows = List<Html>()
  for index, bucket in buckets {
    size = size_to_fit(bucket.name, name_share * row_height(study), most_name_room)
    color = palette.bucket_color(index)
    rows.push("""
      <g transform="translate(0 {number(row_height(study) * (F64(index) + 0.5))})">
      <text class="label" x="-{name_gap}" dy="0.35em" font-size="{size}" fill="{color}">{bucket.name}</text>
      <path stroke="{color}" stroke-width="{number(0.67 * row_height(study))}" d="{marks[index]}"/>
      </g>

      """)
  }

  rows
}
