// Draws the sculpture as an SVG file.
import markup
import ./layout { Fall, Layout }
import ./lettering { line_room, shift_onto_page, size_to_fit }
import ./palette
import ./plan { Bucket, Plan, Point, Spout }
import ./playback { Playback }
import ./scoop
import ./score
import ./study { Study }
import ./swings { Swing }
import ./track { Track, number }
import ./units { time_span }
import ./view { View, page_width }
import ./water

const style: Html = embed "style.html"

// The font sizes that it gives, in pixels.
const title_size = 26.0
const caption_size = 13.0
const name_size = 12.0

pub fn draw(study: Study) -> Text {
  plan = study.layout.plan
  view = View(plan)
  score_top = view.y(0) + 70.0
  height = number(score_top + score.height(study))
  spouts = plan.spouts.map(spout => draw_spout(spout, view))
  var buckets = List<Html>()
  for index, swing in swings.record(study) {
    buckets.push(
      draw_bucket(plan.buckets[index], palette.bucket_color(index), swing, view, study.playback)
    )
  }

  page: Html = """
    <svg xmlns="http://www.w3.org/2000/svg" viewBox="0 0 {page_width} {height}">
    <title>{plan.title}</title>
    {style}
    <clipPath id="inside"><path d="{scoop.outline}"/></clipPath>
    <rect width="{page_width}" height="{height}" fill="url(#dusk)"/>
    {draw_heading(plan.title, "title", title_size, y: 44)}
    {draw_heading(caption(study), "caption", caption_size, y: 67)}
    {draw_basin(view)}
    {draw_supports(study.layout, view)}
    {spouts}
    {buckets}
    {water.draw(study, view)}
    {draw_names(plan, view)}
    {score.draw(study, score_top)}{draw_signs(study.playback, view)}
    </svg>

    """
  page.xml()
}

// Its class sets its font, which only a style can overrule.
fn draw_heading(text: Str, class: Literal, size: F64, y: Int) -> Html {
  (width, room) = (lettering.width(text, size), page_width - lettering.margin - 32.0)
  if width <= room {
    return "<text class=\"{class}\" x=\"32\" y=\"{y}\">{text}</text>"
  }

  """
    <text class="{class}" x="32" y="{y}" style="font-size:{size * room / width}px">{text}</text>
    """
}

fn caption(study: Study) -> Text {
  verdict = if study.cycle is some(cycle) {
    "Repeats every {time_span(cycle.period())}, from {time_span(cycle.start())} on."
  } else {
    "No cycle in the first {time_span(study.search_ms)}."
  }

  skipping = if study.playback.skips_waits { " Long waits are skipped." } else { "" }
  if study.playback.loops_cycle { return "{verdict}{skipping}" }
  "{verdict} This shows {study.span()}, and then starts again.{skipping}"
}

// Each is seen only during its own skip, between the basin and the score.
fn draw_signs(playback: Playback, view: View) -> List<Html> {
  playback.skips.map(skip => {
    var opacity = Track(0.0)
    opacity.jump(skip.start, 1.0)
    opacity.jump(skip.end, 0.0)
    """

      <g opacity="0">{opacity.animate(:opacity, playback)}<text class="sign" x="{page_width / 2.0}" y="{number(view.y(0) + 68.0)}" font-size="18" fill="#f4ead8" style="text-anchor:middle">Skipping {time_span(skip.end - skip.start)}</text></g>
      """
  })
}

// The posts that hold the buckets, and a dotted line under each spout and lip.
fn draw_supports(layout: Layout, view: View) -> List<Html> {
  var shapes = List<Html>()
  for bucket in layout.plan.buckets {
    (x, y) = (number(view.x(bucket.x)), number(view.y(bucket.height)))
    shapes.push("<path class='post' d='M{x} {y}V{number(view.y(0))}'/>\n")
  }

  for fall in layout.from_spouts + layout.from_lips { shapes.push(draw_guide(fall, layout, view)) }
  shapes
}

fn draw_guide(fall: Fall, layout: Layout, view: View) -> Html {
  end = if fall.stops.first() is some(stop) { layout.plan.buckets[stop.bucket].mouth() } else { 0 }
  (x, y) = (number(view.x(fall.from.x)), number(view.y(fall.from.height)))
  "<path class='guide' d='M{x} {y}V{number(view.y(end))}'/>\n"
}

fn draw_basin(view: View) -> Html {
  reach = number(view.reach() + 56.0)
  """
    <g transform="translate({page_width / 2.0} {number(view.y(0))})">
    <path fill="url(#stone)" d="M-{reach} 0v12a{reach} 34 0 0 0 {number(2.0 * view.reach() + 112.0)} 0v-12z"/>
    <ellipse class="basin" rx="{reach}" ry="19"/>
    </g>
    """
}

fn draw_spout(spout: Spout, view: View) -> Html {
  """
    <g transform="{view.move_to(spout.nozzle())}">
    <path class="pipe" d="M0 -6v-10q0 -12 -12 -12h-16"/>
    <path class="fitting" d="M-6 -8h12v8h-12zM-32 -36h5v16h-5z"/>
    </g>

    """
}

fn draw_bucket(bucket: Bucket, color: Str, swing: Swing, view: View, playback: Playback) -> Html {
  (scale, detail) = (view.scale_of(bucket), view.detail_of(bucket))
  """
    <g transform="{view.move_to(bucket.pivot())}">
    <g transform="scale({number(scale * F64(bucket.pours.sign), 6)} {number(scale, 6)})">
    <g>{swing.tilt.animate(:angle, playback)}
    <path class="hollow" d="{scoop.outline}"/>
    <g clip-path="url(#inside)"><g>{swing.counter_tilt.animate(:angle, playback)}
    <rect class="water" x="-60" width="120" height="60" transform="translate(0 {scoop.empty_level})">{swing.level.animate(:y, playback)}</rect>
    </g></g>
    <path class="wall" stroke="{color}" stroke-width="{number(4.0 * detail)}" d="{scoop.outline}"/>
    </g>
    <circle class="pivot" r="3" stroke="{color}" stroke-width="{number(2.0 * detail)}"/>
    </g>
    </g>

    """
}

// These go in front of all the rest of the sculpture, and style.html gives them a dark outline.
fn draw_names(plan: Plan, view: View) -> Html {
  var names = List<Html>()
  for spout in plan.spouts {
    name = draw_spout_name(spout.name, view.x(spout.x))
    names.push(placed(name, spout.nozzle(), view))
  }

  for index, bucket in plan.buckets {
    name = draw_bucket_name(bucket, palette.bucket_color(index), view)
    names.push(placed(name, bucket.pivot(), view))
  }

  """
    <g class="names">
    {names}</g>
    """
}

fn placed(name: Html, at: Point, view: View) -> Html {
  """
    <g transform="{view.move_to(at)}">
    {name}
    </g>

    """
}

// It's to the right of the pipe if there's room, and otherwise above it.
fn draw_spout_name(name: Str, x: F64) -> Html {
  if x + 12.0 + lettering.width(name, name_size) <= page_width - lettering.margin {
    return "<text x=\"12\" y=\"-14\">{name}</text>"
  }

  (shift, size) = (shift_onto_page(name, name_size, x), size_to_fit(name, name_size, line_room))
  """
    <text class="name" x="{shift}" y="-42" font-size="{size}">{name}</text>
    """
}

fn draw_bucket_name(bucket: Bucket, color: Str, view: View) -> Html {
  (scale, detail) = (view.scale_of(bucket), view.detail_of(bucket))
  label = "{bucket.name} · {bucket.capacity}"
  shift = shift_onto_page(label, name_size * detail, view.x(bucket.x))
  """
    <text class="name" x="{shift}" y="{number(scoop.floor_level * scale + 17.0 * detail)}" font-size="{size_to_fit(label, name_size * detail, line_room)}" fill="{color}">{label}</text>
    """
}
