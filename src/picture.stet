// Draws the sculpture as an SVG file.
import markup
import ./layout { Fall, Layout }
import ./palette
import ./plan { Bucket, Spout }
import ./score
import ./study { Study }
import ./swings { Swing, empty_level }
import ./track { Playback, number }
import ./units { time_span }
import ./view { View, page_width }
import ./water

const style: Html = embed "style.html"

// A bucket that pours to the right, 100 wide, around its pivot.
const bucket_outline = "M-50 -25L-46 15Q-45 25 -35 25H-8Q0 25 6 19L50 -25"

pub fn draw(study: Study) -> Text {
  plan = study.layout.plan
  view = View(plan)
  score_top = view.y(0) + 70.0
  height = number(score_top + score.height(study))
  spouts = plan.spouts.map(spout => draw_spout(spout, view))
  var buckets = List<Html>()
  for index, swing in swings.record(study) {
    buckets.push(
      draw_bucket(plan.buckets[index], palette.bucket_color(index), swing, view, study.playback())
    )
  }

  page: Html = """
    <svg xmlns="http://www.w3.org/2000/svg" viewBox="0 0 {page_width} {height}">
    <title>{plan.title}</title>
    {style}
    <clipPath id="inside"><path d="{bucket_outline}"/></clipPath>
    <rect width="{page_width}" height="{height}" fill="url(#dusk)"/>
    <text class="title" x="32" y="44">{plan.title}</text>
    <text class="caption" x="32" y="67">{caption(study)}</text>
    {draw_basin(view)}
    {draw_supports(study.layout, view)}
    {spouts}
    {buckets}
    {water.draw(study, view)}
    {score.draw(study, score_top)}
    </svg>

    """
  page.xml()
}

fn caption(study: Study) -> Text {
  verdict = if study.cycle is some(cycle) {
    "Repeats every {time_span(cycle.period())}, from {time_span(cycle.start())} on."
  } else {
    "No cycle in the first {time_span(study.search_ms)}."
  }

  if study.loop_start() is not none { return verdict }
  "{verdict} This shows the first {time_span(study.end)}, and then starts again."
}

// The posts that hold the buckets, and a dotted line under each spout and lip.
fn draw_supports(layout: Layout, view: View) -> List<Html> {
  var shapes = List<Html>()
  for bucket in layout.plan.buckets {
    (x, y) = (number(view.x(bucket.x)), number(view.y(bucket.height)))
    shapes.push("<path class='post' d='M{x} {y}V{number(view.y(0))}'/>\n")
  }

  for fall in layout.from_spouts + layout.from_lips { shapes.push(draw_guide(fall, layout, view)) }
  shapes
}

fn draw_guide(fall: Fall, layout: Layout, view: View) -> Html {
  end = if fall.stops.first() is some(stop) { layout.plan.buckets[stop.bucket].mouth() } else { 0 }
  (x, y) = (number(view.x(fall.from.x)), number(view.y(fall.from.height)))
  "<path class='guide' d='M{x} {y}V{number(view.y(end))}'/>\n"
}

fn draw_basin(view: View) -> Html {
  reach = number(view.reach() + 56.0)
  """
    <g transform="translate({page_width / 2.0} {number(view.y(0))})">
    <path fill="url(#stone)" d="M-{reach} 0v12a{reach} 34 0 0 0 {number(2.0 * view.reach() + 112.0)} 0v-12z"/>
    <ellipse class="basin" rx="{reach}" ry="19"/>
    </g>
    """
}

fn draw_spout(spout: Spout, view: View) -> Html {
  """
    <g transform="translate({number(view.x(spout.x))} {number(view.y(spout.height))})">
    <path class="pipe" d="M0 -6v-10q0 -12 -12 -12h-16"/>
    <path class="fitting" d="M-6 -8h12v8h-12zM-32 -36h5v16h-5z"/>
    <text x="12" y="-14">{spout.name}</text>
    </g>

    """
}

fn draw_bucket(bucket: Bucket, color: Str, swing: Swing, view: View, playback: Playback) -> Html {
  scale = view.size(bucket.width) / 100.0

  // A bucket that's small on the page has a thinner wall and a smaller name.
  detail = min(scale / 0.6, 1.0)
  """
    <g transform="translate({number(view.x(bucket.x))} {number(view.y(bucket.height))})">
    <g transform="scale({number(scale * F64(bucket.pours.sign), 6)} {number(scale, 6)})">
    <g>{swing.tilt.animate(:angle, playback)}
    <path class="hollow" d="{bucket_outline}"/>
    <g clip-path="url(#inside)"><g>{swing.counter_tilt.animate(:angle, playback)}
    <rect class="water" x="-60" width="120" height="60" transform="translate(0 {empty_level})">{swing.level.animate(:y, playback)}</rect>
    </g></g>
    <path class="wall" stroke="{color}" stroke-width="{number(4.0 * detail)}" d="{bucket_outline}"/>
    </g>
    <circle class="pivot" r="3" stroke="{color}" stroke-width="{number(2.0 * detail)}"/>
    </g>
    <text class="name" y="{number(25.0 * scale + 17.0 * detail)}" font-size="{number(12.0 * detail)}" fill="{color}">{bucket.name} · {bucket.capacity}</text>
    </g>

    """
}
