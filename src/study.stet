// All that's worked out about a sculpture, for the log and the picture to present.
import ./cycle { Cycle }
import ./layout { Layout }
import ./plan { Plan, Tip }
import ./playback { Playback }
import ./run { Run }
import ./units { time_span }
import ./waits

// Only speed depends on this. It's further than the picture looks back from the study's start.
const lead_in_ms = 120_000

// The log and the picture cover the times after `start`, up to and including `end`.
pub type Study {
  pub readonly layout: Frozen<Layout>,
  pub readonly search_ms: Int,
  pub readonly cycle: Cycle?,
  pub readonly start: Int,
  pub readonly end: Int,
  pub readonly playback: Playback,
  pub readonly skips_waits: Bool = false,
  lead_in: Run,  // stopped a little before `start`, so that the way there is run only once
}
  // The cycle and the run are this sculpture's.
  claim if @cycle is some(repeat) { identical(repeat.first.layout, @layout) }
  claim identical(@lead_in.layout, @layout)

// The study ends once it has a whole period of the cycle, or after `show_ms` if that's sooner. The
// search goes at least as far as what's shown, so that a repeat that can be seen is never left
// unreported.
pub fn Study.new(take plan: Plan, show_ms: Int, search_ms: Int, from_ms: Int = 0) -> Study {
  require show_ms >= 1, from_ms >= 0
  claim identical(result.layout.plan, plan)
  claim result.search_ms >= search_ms and result.search_ms >= from_ms + show_ms
  claim result.start == from_ms and 1 <= result.end - from_ms <= show_ms
  claim result.end == from_ms + show_ms
    or (result.cycle is some(repeat)
      and result.end - max(from_ms, repeat.first.now) == repeat.again.now - repeat.first.now)

  laid_out = Frozen.of(Layout(plan))
  latest = from_ms + show_ms
  searched_ms = max(search_ms, latest)
  found = cycle.find(laid_out, searched_ms)
  end = if found is some(repeat) { min(repeat.period_ends_after(from_ms), latest) } else { latest }

  // Without a whole period to loop, all of the animation starts again.
  playback = Playback(from_ms, whole_period(found, from_ms, end) else from_ms, end)
  var lead_in = Run(laid_out)
  lead_in.skip_to(max(from_ms - lead_in_ms, 0))
  Study {
    layout: laid_out,
    search_ms: searched_ms,
    cycle: found,
    start: from_ms,
    end,
    playback,
    lead_in,
  }
}

// The time whose state comes back at `end`, if a whole period is covered.
pub fn Study.loop_start(self) -> Int? {
  claim if result is some(start) {
    @cycle is some(repeat)
      and start == max(@start, repeat.first.now)
      and @end - start == repeat.again.now - repeat.first.now
  }

  whole_period(@cycle, @start, @end)
}

// Where the whole period that's between two times begins, if there is one.
fn whole_period(cycle: Cycle?, start: Int, end: Int) -> Int? {
  if cycle is some(repeat) and repeat.period_ends_after(start) == end {
    end - repeat.period()
  } else {
    none
  }
}

pub fn Study.skip_waits(edit self) {
  // Only the way that it's played changes.
  claim identical(self, Study { ..old self, playback: @playback, skips_waits: true })

  tips = @tips(max(@start - waits.margin_ms, 0), @end + waits.margin_ms)
  @playback = waits.skipped(@playback, @loop_start() is not none, tips)
  @skips_waits = true
}

// The sculpture at a time, having started dry at 0.
pub fn Study.run_at(self, time: Int) -> Run {
  require time >= 0
  claim identical(result.layout, @layout) and result.now == time

  var run = if @lead_in.now <= time { copy @lead_in } else { Run(@layout) }
  run.skip_to(time)
  run
}

// The swings that are under way at `from`, and then those that begin after it, up to `to`.
pub fn Study.tips(self, from: Int, to: Int) -> List<Tip> {
  var run = @run_at(from), tips = List<Tip>()
  for index, vessel in run.state.vessels {
    if vessel.ms_since_tip() is some(ms) { tips.push(@layout.plan.tip(index, from - ms)) }
  }

  run.watch_to(to, (at, event) => {
    if event is :tipped(index) { tips.push(@layout.plan.tip(index, at)) }
  })

  tips
}

// What's shown, for a sentence. `lead` goes before "the first 5 min", but not before "from".
pub fn Study.span(self, lead: Str = "") -> Text {
  if @start == 0 { return "{lead}the first {time_span(@end)}" }
  "from {time_span(@start)} to {time_span(@end)}"
}
