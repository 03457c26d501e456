// Says which part of the sculpture's time is shown, and when the animation comes to each moment of
// it. Times are in milliseconds.

// How long a skipped wait takes to play. A wait that's no longer than this isn't skipped.
pub const skip_ms = 1000

// A wait in the sculpture's time, and when the animation comes to it.
pub data Skip { start: Int, end: Int, plays_at: Int } where end - start > skip_ms

// The log and the picture cover the times after `start`, up to and including `end`. The animation
// plays all of that once, and then from `loop_start` to `end` forever.
pub type Playback {
  pub readonly start: Int,
  pub readonly loop_start: Int,
  pub readonly end: Int,
  pub readonly loops_cycle: Bool,          // whether the loop is a whole period of a cycle
  pub readonly skips_waits: Bool = false,  // even if none is long enough to skip
  pub readonly skips: List<Skip> = [],
} where 0 <= start <= loop_start < end
  // Without a whole period to loop, all of the animation starts again.
  claim @loops_cycle or @loop_start == @start

  // The skips are in order, in the sculpture's time and as they're played.
  claim every later, skip in @skips {
    every earlier in @skips[..later] {
      earlier.end <= skip.start and earlier.plays_at + skip_ms <= skip.plays_at
    }
  }

  // The time before each one plays in real time.
  claim every index, skip in @skips {
    skip.plays_at
      == if index == 0 {
        skip.start - @start
      } else {
        @skips[index - 1].plays_at + skip_ms + skip.start - @skips[index - 1].end
      }
  }

// Whether two playbacks differ only in the waits that they skip.
pub spec fn show_the_same(one: Playback, other: Playback) -> Bool {
  identical(one, Playback { ..other, skips_waits: one.skips_waits, skips: one.skips })
}

// The state at `loop_start` is the one that comes back at `end`.
pub fn Playback.looping(start: Int, loop_start: Int, end: Int) -> Playback {
  Playback { start, loop_start, end, loops_cycle: true }
}

pub fn Playback.starting_again(start: Int, end: Int) -> Playback {
  Playback { start, loop_start: start, end, loops_cycle: false }
}

// The same times and the same loop, for `skip` to add the waits to.
pub fn Playback.skipping_waits(self) -> Playback {
  Playback { ..self, skips_waits: true, skips: [] }
}

pub fn Playback.skip(edit self, start: Int, end: Int) {
  require (@skips.last()?.end else @start) <= start

  @skips.push(Skip { start, end, plays_at: @play_time(start) })
}

fn Playback.skips_passed(self, time: Int) -> Int {
  @skips.partition_point(skip => skip.end <= time)
}

// How long the animation has played when it first shows a time. Within a skip, it's rounded down.
pub fn Playback.play_time(self, time: Int) -> Int {
  claim every skip in @skips {
    (if time <= skip.start { result <= skip.plays_at })
      and (if time >= skip.start { result >= skip.plays_at })
      and (if time <= skip.end { result <= skip.plays_at + skip_ms })
      and (if time >= skip.end { result >= skip.plays_at + skip_ms })
  }

  passed = @skips_passed(time)
  if @skips.get(passed) is some(skip) and skip.start < time {
    return skip.plays_at + (time - skip.start) * skip_ms / (skip.end - skip.start)
  }

  last = @skips.get(passed - 1) else return time - @start
  last.plays_at + skip_ms + time - last.end
}

// Nothing is ever shown out of its order, and all that isn't skipped plays in real time.
pub proof fn keeps_time(playback: Playback, from: Int, to: Int) {
  require from <= to

  claim playback.play_time(from) <= playback.play_time(to) by {
    cases playback.skips_passed(from) == playback.skips_passed(to)
  }

  claim if every skip in playback.skips { skip.end <= from or to <= skip.start } {
    playback.play_time(to) - playback.play_time(from) == to - from
  }
}

pub proof fn a_skip_takes_a_second(playback: Playback) {
  claim every skip in playback.skips {
    playback.play_time(skip.end) - playback.play_time(skip.start) == 1000
  }
}

// A part of the sculpture's time that plays at one speed.
pub data Stretch { start: Int, end: Int, is_skipped: Bool }

// The time from `from` to `to`, cut wherever a skip begins or ends. There's at least one stretch.
pub fn Playback.stretches(self, from: Int, to: Int) -> List<Stretch> {
  var stretches = List<Stretch>(), time = from
  while time < to or stretches.is_empty() {
    (edge, is_skipped) = match @skips.get(@skips_passed(time)) {
      some(skip) if skip.start <= time => (skip.end, true)
      some(skip) => (skip.start, false)
      none => (to, false)
    }

    stretches.push(Stretch { start: time, end: min(edge, to), is_skipped })
    time = min(edge, to)
  }

  stretches
}

// Whether none of the time from `from` to `to` plays in real time, on the way from start to end.
pub fn Playback.passes_over(self, from: Int, to: Int) -> Bool {
  to <= @start or @stretches(max(from, @start), min(to, @end)).all(stretch => stretch.is_skipped)
}

// The same animation, but with its loop starting later. The skips that are in the loop recur. Only
// a cycle can be looped from another point, so one that starts again is left as it is.
pub fn Playback.looping_later(self, ms: Int) -> Playback {
  if not @loops_cycle { return self }

  var later = Playback { ..self, loop_start: @loop_start + ms, end: @end + ms }
  var recurs = @skips_passed(@loop_start)
  period = @end - @loop_start
  while later.skips.get(recurs) is some(skip) and skip.start + period < later.end {
    later.skip(skip.start + period, skip.end + period)
    recurs += 1
  }

  later
}
