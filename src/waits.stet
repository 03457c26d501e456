// Finds the waits between swings, for the animation to skip.
import ./playback { Playback, skip_ms }
import ./study { Tip }

// The sculpture is busy from this long before a tip until this long after the bucket is back.
pub const margin_ms = 2000

data Busy { start: Int, end: Int }

// `tips` has every swing that comes within the margin of what's shown. `is_cycle` is false if the
// animation only starts again.
pub fn skipped(whole: Playback, is_cycle: Bool, tips: [Tip]) -> Playback {
  var busy = tips.map(tip => Busy { start: tip.at - margin_ms, end: tip.back + margin_ms })
  if is_cycle { busy.push(carried_over(busy, whole)) }
  busy.push(Busy { start: whole.end, end: whole.end })
  busy.sort_by(stretch => stretch.start)

  var playback = Playback(whole.start, whole.loop_start, whole.end), idle_from = whole.start
  for stretch in busy {
    idle_to = min(stretch.start, whole.end)
    if idle_to - idle_from > skip_ms { playback.skip(idle_from, idle_to) }
    idle_from = max(idle_from, stretch.end)
  }

  playback
}

// What's still busy as the loop ends keeps the start of its next repeat busy. If nothing is, this
// has no length, and just cuts a wait in two.
fn carried_over(busy: [Busy], playback: Playback) -> Busy {
  overrun = max((busy.map(stretch => stretch.end).max() else 0) - playback.end, 0)
  Busy { start: playback.loop_start, end: playback.loop_start + overrun }
}
