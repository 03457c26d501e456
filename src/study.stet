// All that's worked out about a sculpture, for the log and the picture to present.
import ./cycle { Cycle }
import ./layout { Layout }
import ./plan { Plan }
import ./run { Run }
import ./track { Playback }

// The log and the picture cover the times after 0, up to and including `end`.
pub type Study {
  pub readonly layout: Frozen<Layout>,
  pub readonly search_ms: Int,
  pub readonly cycle: Cycle?,
  pub readonly end: Int,
}
  // The cycle is this sculpture's.
  claim if @cycle is some(repeat) { identical(repeat.first.layout, @layout) }

// The study ends with the first cycle, or after `show_ms` if that's sooner. The search goes at
// least as far as what's shown, so that a repeat that can be seen is never left unreported.
pub fn Study.new(take plan: Plan, show_ms: Int, search_ms: Int) -> Study {
  require show_ms >= 1
  claim identical(result.layout.plan, plan)
  claim result.search_ms >= search_ms and result.search_ms >= show_ms
  claim 1 <= result.end <= show_ms
  claim result.end == show_ms or (result.cycle is some(repeat) and repeat.again.now == result.end)

  laid_out = Frozen.of(Layout(plan))
  searched_ms = max(search_ms, show_ms)
  found = cycle.find(laid_out, searched_ms)
  end = if found is some(repeat) { min(repeat.end(), show_ms) } else { show_ms }
  Study { layout: laid_out, search_ms: searched_ms, cycle: found, end }
}

// The time whose state comes back at `end`, if a whole cycle is covered.
pub fn Study.loop_start(self) -> Int? {
  claim if result is some(start) {
    @cycle is some(repeat) and repeat.first.now == start and repeat.again.now == @end
  }

  if @cycle is some(repeat) and repeat.end() == @end { repeat.start() } else { none }
}

// Without a whole cycle to loop, the animation starts again from dry.
pub fn Study.playback(self) -> Playback { Playback { loop_start: @loop_start() else 0, end: @end } }

pub fn Study.start_run(self) -> Run {
  claim identical(result.layout, @layout) and result.now == 0

  Run(@layout)
}
