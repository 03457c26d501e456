// Draws the signs that say how long each skipped wait is.
import markup
import ./playback { Playback }
import ./track { Track, number }
import ./units { time_span }
import ./view { View, page_width }

// Each is seen only during its own skip, between the basin and the score.
pub fn draw(playback: Playback, view: View) -> List<Html> {
  playback.skips.map(skip => {
    var opacity = Track(0.0)
    opacity.jump(skip.start, 1.0)
    opacity.jump(skip.end, 0.0)
    """

      <g opacity="0">{opacity.animate(:opacity, playback)}<text class="sign" x="{page_width / 2.0}" y="{number(view.y(0) + 68.0)}" font-size="18" fill="#f4ead8" style="text-anchor:middle">Skipping {time_span(skip.end - skip.start)}</text></g>
      """
  })
}
