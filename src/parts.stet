// Draws the solid parts of the sculpture: the basin, the posts, the spouts and the buckets.
import markup
import ./layout { Fall, Layout }
import ./palette
import ./plan { Bucket, Spout }
import ./playback { Playback }
import ./scoop
import ./study { Study }
import ./swings { Swing }
import ./track { number }
import ./view { View, page_width }

// This keeps each bucket's water within its walls. The page needs it once.
pub fn scoop_clip() -> Html {
  "<clipPath id=\"inside\"><path d=\"{scoop.outline}\"/></clipPath>"
}

pub fn draw_basin(view: View) -> Html {
  reach = number(view.reach() + 56.0)
  """
    <g transform="translate({page_width / 2.0} {number(view.y(0))})">
    <path fill="url(#stone)" d="M-{reach} 0v12a{reach} 34 0 0 0 {number(2.0 * view.reach() + 112.0)} 0v-12z"/>
    <ellipse class="basin" rx="{reach}" ry="19"/>
    </g>
    """
}

// The posts that hold the buckets, and a dotted line under each spout and lip.
pub fn draw_supports(layout: Layout, view: View) -> List<Html> {
  var shapes = List<Html>()
  for bucket in layout.plan.buckets {
    (x, y) = (number(view.x(bucket.x)), number(view.y(bucket.height)))
    shapes.push("<path class='post' d='M{x} {y}V{number(view.y(0))}'/>\n")
  }

  for fall in layout.from_spouts + layout.from_lips { shapes.push(draw_guide(fall, layout, view)) }
  shapes
}

fn draw_guide(fall: Fall, layout: Layout, view: View) -> Html {
  end = if fall.stops.first() is some(stop) { layout.plan.buckets[stop.bucket].mouth() } else { 0 }
  (x, y) = (number(view.x(fall.from.x)), number(view.y(fall.from.height)))
  "<path class='guide' d='M{x} {y}V{number(view.y(end))}'/>\n"
}

pub fn draw_spout(spout: Spout, view: View) -> Html {
  """
    <g transform="{view.move_to(spout.nozzle())}">
    <path class="pipe" d="M0 -6v-10q0 -12 -12 -12h-16"/>
    <path class="fitting" d="M-6 -8h12v8h-12zM-32 -36h5v16h-5z"/>
    </g>

    """
}

pub fn draw_buckets(study: Study, view: View) -> List<Html> {
  var shapes = List<Html>()
  for index, swing in swings.record(study) {
    bucket = study.layout.plan.buckets[index]
    shapes.push(draw_bucket(bucket, palette.bucket_color(index), swing, view, study.playback))
  }

  shapes
}

fn draw_bucket(bucket: Bucket, color: Str, swing: Swing, view: View, playback: Playback) -> Html {
  (scale, detail) = (view.scale_of(bucket), view.detail_of(bucket))
  """
    <g transform="{view.move_to(bucket.pivot())}">
    <g transform="scale({number(scale * F64(bucket.pours.sign), 6)} {number(scale, 6)})">
    <g>{swing.tilt.animate(:angle, playback)}
    <path class="hollow" d="{scoop.outline}"/>
    <g clip-path="url(#inside)"><g>{swing.counter_tilt.animate(:angle, playback)}
    <rect class="water" x="-60" width="120" height="60" transform="translate(0 {scoop.empty_level})">{swing.level.animate(:y, playback)}</rect>
    </g></g>
    <path class="wall" stroke="{color}" stroke-width="{number(4.0 * detail)}" d="{scoop.outline}"/>
    </g>
    <circle class="pivot" r="3" stroke="{color}" stroke-width="{number(2.0 * detail)}"/>
    </g>
    </g>

    """
}
