// Finds the waits between swings, for the animation to skip.
import ./plan { Tip }
import ./playback { Playback, show_the_same, skip_ms }

// The sculpture is busy from this long before a tip until this long after the bucket is back.
pub const margin_ms = 2000

data Busy { start: Int, end: Int }

// Each skip is over 1 s of what's shown, and is at least 2 s from every swing.
pub spec fn keeps_clear(playback: Playback, tips: [Tip]) -> Bool {
  every skip in playback.skips {
    playback.start <= skip.start
      and skip.start + 1000 < skip.end <= playback.end
      and every tip in tips { skip.end <= tip.at - 2000 or tip.back + 2000 <= skip.start }
  }
}

// `tips` has every swing that comes within the margin of what's shown.
pub fn skipped(whole: Playback, tips: [Tip]) -> Playback {
  claim result.skips_waits and show_the_same(result, whole)
  claim keeps_clear(result, tips)

  var busy = tips.map(tip => Busy { start: tip.at - margin_ms, end: tip.back + margin_ms })
  if whole.loops_cycle { busy.push(carried_over(busy, whole)) }
  busy.push(Busy { start: whole.end, end: whole.end })
  busy.sort_by(stretch => stretch.start)

  var playback = whole.skipping_waits(), idle_from = whole.start
  for at, stretch in busy {
    invariant idle_from >= whole.start and every done in busy[..at] { done.end <= idle_from }

    idle_to = min(stretch.start, whole.end)
    if idle_to - idle_from > skip_ms { playback.skip(idle_from, idle_to) }
    idle_from = max(idle_from, stretch.end)
  }

  playback
}

// Skipping never hurries any part of a swing.
pub proof fn swings_play_in_real_time(playback: Playback, tips: [Tip], from: Int, to: Int) {
  require keeps_clear(playback, tips), any tip in tips { tip.at <= from <= to <= tip.back }

  claim playback.play_time(to) - playback.play_time(from) == to - from
}

// What's still busy as the loop ends keeps the start of its next repeat busy. If nothing is, this
// has no length, and just cuts a wait in two.
fn carried_over(busy: [Busy], playback: Playback) -> Busy {
  overrun = max((busy.map(stretch => stretch.end).max() else 0) - playback.end, 0)
  Busy { start: playback.loop_start, end: playback.loop_start + overrun }
}
