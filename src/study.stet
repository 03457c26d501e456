// All that's worked out about a sculpture, for the log and the picture to present.
import ./cycle { Cycle }
import ./layout { Layout }
import ./plan { Plan, Tip }
import ./playback { Playback, show_the_same }
import ./run { Run }
import ./units { time_span }
import ./waits

// Only speed depends on this. It's further than the picture looks back from the start of what's
// shown.
const lead_in_ms = 120_000

pub type Study {
  pub readonly layout: Frozen<Layout>,
  pub readonly search_ms: Int,
  pub readonly cycle: Cycle?,
  pub readonly playback: Playback,  // what's shown, in the log and in the picture
  lead_in: Run,  // stopped a little before that, so that the way there is run only once
}
  // The cycle and the run are this sculpture's.
  claim if @cycle is some(repeat) { identical(repeat.first.layout, @layout) }
  claim identical(@lead_in.layout, @layout)

  // What's looped as a cycle is the first whole period of it that's shown.
  claim if @playback.loops_cycle {
    @cycle is some(repeat)
      and @playback.loop_start == max(@playback.start, repeat.first.now)
      and @playback.end - @playback.loop_start == repeat.again.now - repeat.first.now
  }

// The search goes at least as far as what's shown, so that a repeat that can be seen is never left
// unreported.
pub fn Study.new(
  take plan: Plan,
  show_ms: Int,
  search_ms: Int,
  from_ms: Int = 0,
  skips_waits: Bool = false,
) -> Study {
  require show_ms >= 1, from_ms >= 0
  claim identical(result.layout.plan, plan)
  claim result.search_ms >= search_ms and result.search_ms >= from_ms + show_ms
  claim result.playback.start == from_ms and 1 <= result.playback.end - from_ms <= show_ms
  claim result.playback.end == from_ms + show_ms or result.playback.loops_cycle
  claim result.playback.skips_waits == skips_waits

  laid_out = Frozen.of(Layout(plan))
  latest = from_ms + show_ms
  searched_ms = max(search_ms, latest)
  found = cycle.find(laid_out, searched_ms)
  var lead_in = Run(laid_out)
  lead_in.skip_to(max(from_ms - lead_in_ms, 0))

  in_real_time = times_to_show(found, from_ms, latest)
  playback = if skips_waits { with_waits_skipped(in_real_time, lead_in) } else { in_real_time }
  Study { layout: laid_out, search_ms: searched_ms, cycle: found, playback, lead_in }
}

// Nothing calls this. It proves that skipping waits changes only the way that a study is played.
pub fn skipping_changes_only_the_playback(
  plan: Plan,
  show_ms: Int,
  search_ms: Int,
  from_ms: Int,
) -> ProofOnly<Bool> {
  require show_ms >= 1, from_ms >= 0
  claim result

  plain = Study(plan, show_ms, search_ms, from_ms)
  skipping = Study(plan, show_ms, search_ms, from_ms, skips_waits: true)
  proof_only(
    identical(skipping, Study { ..plain, playback: skipping.playback })
      and show_the_same(skipping.playback, plain.playback)
  )
}

// What's shown ends once it has a whole period of the cycle, or at `latest` if that's sooner.
fn times_to_show(found: Cycle?, start: Int, latest: Int) -> Playback {
  if found is some(repeat) {
    end = repeat.period_ends_after(start)
    if end <= latest { return Playback.looping(start, end - repeat.period(), end) }
  }

  Playback.starting_again(start, latest)
}

fn with_waits_skipped(playback: Playback, lead_in: Run) -> Playback {
  run = reach(max(playback.start - waits.margin_ms, 0), lead_in)
  waits.skipped(playback, tips_until(run, playback.end + waits.margin_ms))
}

// The sculpture at a time, having started dry at 0.
pub fn Study.run_at(self, time: Int) -> Run {
  require time >= 0
  claim identical(result.layout, @layout) and result.now == time

  reach(time, @lead_in)
}

// This goes on from the lead-in, or starts over if that's already past the time.
fn reach(time: Int, lead_in: Run) -> Run {
  var run = if lead_in.now <= time { copy lead_in } else { Run(lead_in.layout) }
  run.skip_to(time)
  run
}

// The swings that are seen in the picture, wholly or in part.
pub fn Study.tips(self) -> List<Tip> { tips_until(@run_at(@playback.start), @playback.end) }

// The swings that are under way in a run, and then those that begin later, up to `end`.
fn tips_until(take run: Run, end: Int) -> List<Tip> {
  laid_out = copy run.layout
  var tips = List<Tip>()
  for index, vessel in run.state.vessels {
    if vessel.ms_since_tip() is some(ms) { tips.push(laid_out.plan.tip(index, run.now - ms)) }
  }

  run.watch_to(end, (at, event) => {
    if event is :tipped(index) { tips.push(laid_out.plan.tip(index, at)) }
  })

  tips
}

// What's shown, for a sentence. `lead` goes before "the first 5 min", but not before "from".
pub fn Study.span(self, lead: Str = "") -> Text {
  if @playback.start == 0 { return "{lead}the first {time_span(@playback.end)}" }
  "from {time_span(@playback.start)} to {time_span(@playback.end)}"
}
