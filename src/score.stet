// Draws the rhythm under the sculpture: a row for each bucket, with a mark for each swing, and a
// line that moves along them as the animation plays.
import markup
import ./palette
import ./study { Study }
import ./track { Move, Track, number }
import ./units { time_span }

// In pixels.
const left = 96.0
const width = 624.0
const tallest_row = 15.0
const tallest_score = 300.0
const thinnest_mark = 1.5

pub fn height(study: Study) -> F64 { rows_height(study) + 56.0 }

fn rows_height(study: Study) -> F64 {
  min(tallest_row * F64(study.layout.plan.buckets.size), tallest_score)
}

// How far along the rows a time is.
fn x(time: Int, study: Study) -> F64 { width * F64(time) / F64(study.end) }

pub fn draw(study: Study, top: F64) -> Html {
  var playhead = Track(0.0)
  playhead.add(Move { start: 0, end: study.end, from: 0.0, to: width })
  """
    <g transform="translate({left} {number(top + 16.0)})">
    {draw_cycle(study)}
    {draw_axis(study)}
    {draw_rows(study)}
    <path class="playhead" d="M0 -4V{rows_height(study) + 4.0}">{playhead.animate(:x, study.playback())}</path>
    </g>
    """
}

fn draw_cycle(study: Study) -> Html {
  start = x(study.loop_start() else return "", study)
  """
    <rect class="cycle" x="{number(start)}" width="{number(width - start)}" height="{number(rows_height(study))}"/>
    <path class="bracket" d="M{number(start)} -3v-5H{width}v5"/>
    <text class="label" x="{width}" y="-13">one cycle</text>
    """
}

// The shortest round time that needs no more than seven gaps along the axis.
fn axis_step(end: Int) -> Int {
  steps = [100, 200, 500, 1000, 2000, 5000, 10_000, 15_000, 30_000]
  for ms in steps + [1, 2, 5, 10, 15, 30].map(minutes => minutes * 60_000) {
    if end <= 7 * ms { return ms }
  }

  end.ceil_div(7).round_up(3_600_000)
}

fn draw_axis(study: Study) -> List<Html> {
  var ticks = List<Html>()
  for time in 0..=study.end by axis_step(study.end) {
    ticks.push("""
      <path class="grid" d="M{number(x(time, study))} 0v{rows_height(study) + 4.0}"/>
      <text class="tick" x="{number(x(time, study))}" y="{rows_height(study) + 18.0}">{time_span(time)}</text>

      """)
  }

  ticks
}

fn draw_rows(study: Study) -> List<Html> {
  buckets = study.layout.plan.buckets
  var marks = List.filled(buckets.size, Text()), run = study.start_run()
  run.watch_to(study.end, (at, event) => {
    :tipped(index) = event else return
    back = min(at + buckets[index].tip_ms + buckets[index].return_ms, study.end)
    marks[index] += "M{number(x(at, study))} 0h{number(max(x(back - at, study), thinnest_mark))}"
  })

  var rows = List<Html>()
  for index, bucket in buckets {
    row_height = rows_height(study) / F64(buckets.size)
    color = palette.bucket_color(index)
    rows.push("""
      <g transform="translate(0 {number(row_height * (F64(index) + 0.5))})">
      <text class="label" x="-10" dy="0.35em" font-size="{number(0.75 * row_height)}" fill="{color}">{bucket.name}</text>
      <path stroke="{color}" stroke-width="{number(0.67 * row_height)}" d="{marks[index]}"/>
      </g>

      """)
  }

  rows
}
