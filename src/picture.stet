// Lays out the SVG page: its headings, then the sculpture from back to front, and then the score.
import markup
import ./lettering
import ./names
import ./parts
import ./score
import ./signs
import ./study { Study }
import ./track { number }
import ./units { time_span }
import ./view { View, page_width }
import ./water

const style: Html = embed "style.html"

// The font sizes that it gives, in pixels.
const title_size = 26.0
const caption_size = 13.0

pub fn draw(study: Study) -> Text {
  plan = study.layout.plan
  view = View(plan)
  score_top = view.y(0) + 70.0
  height = number(score_top + score.height(study))
  page: Html = """
    <svg xmlns="http://www.w3.org/2000/svg" viewBox="0 0 {page_width} {height}">
    <title>{plan.title}</title>
    {style}
    {parts.scoop_clip()}
    <rect width="{page_width}" height="{height}" fill="url(#dusk)"/>
    {draw_heading(plan.title, "title", title_size, y: 44)}
    {draw_heading(caption(study), "caption", caption_size, y: 67)}
    {parts.draw_basin(view)}
    {parts.draw_supports(study.layout, view)}
    {plan.spouts.map(spout => parts.draw_spout(spout, view))}
    {parts.draw_buckets(study, view)}
    {water.draw(study, view)}
    {names.draw(plan, view)}
    {score.draw(study, score_top)}{signs.draw(study.playback, view)}
    </svg>

    """
  page.xml()
}

// Its class sets its font, which only a style can overrule.
fn draw_heading(text: Str, class: Literal, size: F64, y: Int) -> Html {
  (width, room) = (lettering.width(text, size), page_width - lettering.margin - 32.0)
  if width <= room {
    return "<text class=\"{class}\" x=\"32\" y=\"{y}\">{text}</text>"
  }

  """
    <text class="{class}" x="32" y="{y}" style="font-size:{size * room / width}px">{text}</text>
    """
}

fn caption(study: Study) -> Text {
  verdict = if study.cycle is some(cycle) {
    "Repeats every {time_span(cycle.period())}, from {time_span(cycle.start())} on."
  } else {
    "No cycle in the first {time_span(study.search_ms)}."
  }

  skipping = if study.playback.skips_waits { " Long waits are skipped." } else { "" }
  if study.playback.loops_cycle { return "{verdict}{skipping}" }
  "{verdict} This shows {study.span()}, and then starts again.{skipping}"
}
