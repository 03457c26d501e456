// Looks for the time from which a sculpture repeats itself.
import ./layout { Layout }
import ./run { Run }

// The evidence for a cycle: the sculpture at two times, with the same state at both.
pub type Cycle { pub readonly first: Run, pub readonly again: Run }
  claim @first.now < @again.now
  claim identical(@first.layout, @again.layout) and identical(@first.state, @again.state)

pub fn Cycle.start(self) -> Int { @first.now }
pub fn Cycle.end(self) -> Int { @again.now }
pub fn Cycle.period(self) -> Int { @again.now - @first.now }

// When a whole period has passed since a time, or since the cycle's start if that's later.
pub fn Cycle.period_ends_after(self, time: Int) -> Int { max(time, @start()) + @period() }

// A cycle neither stores water nor uses any up: as much reaches the basin as drips from the spouts.
pub fn Cycle.drops(self) -> Int {
  claim result == @again.in_basin - @first.in_basin

  @again.dripped - @first.dripped
}

// A sculpture is never said to repeat while one of its spouts has yet to open.
pub proof fn every_spout_is_open(cycle: Cycle) {
  claim every spout in cycle.first.layout.plan.spouts { spout.opens_ms <= cycle.start() }
}

// Nothing calls this. It proves that a State really is the entire state: from the two ends of a
// cycle, the same things happen after the same times, however long they go on. It would fail if a
// step came to depend on something that a Run kept outside its State.
pub fn goes_on_repeating(cycle: Cycle, ms: Size) -> Bool {
  claim result

  var first = copy cycle.first, again = copy cycle.again
  while first.now < cycle.start() + ms {
    invariant identical(first.layout, again.layout) and identical(first.state, again.state)
    invariant again.now - first.now == cycle.period()

    first.step(cycle.start() + ms)
    again.step(cycle.end() + ms)
    if again.now - first.now != cycle.period()
        or first.state != again.state
        or first.events != again.events {
      return false
    }
  }

  true
}

// Finds the shortest period and its earliest start. If there's no answer, then no state recurs in
// the first `search_ms`.
pub fn find(layout: Frozen<Layout>, search_ms: Int) -> Cycle? {
  require search_ms >= 1
  claim if result is some(cycle) {
    identical(cycle.first.layout, layout) and identical(cycle.again.layout, layout)
  }

  earliest(layout, try find_period(layout, search_ms))
}

// Brent's method, which keeps just one earlier state, and replaces it as the time doubles. A cycle
// that closes within the search has begun before the search's end, and is no longer than it. So the
// last state to be kept is from the end, and it's watched for that long again.
//
// States are only kept and compared at events, since an event within a cycle recurs as an event.
fn find_period(layout: Frozen<Layout>, search_ms: Int) -> Int? {
  var run = Run(layout)
  loop {
    kept = copy run
    is_last = kept.now >= search_ms
    until = if is_last { kept.now + search_ms } else { min(2 * kept.now + 1, search_ms) }
    while run.now < until {
      run.step(Int.max_value())
      if run.state == kept.state { return run.now - kept.now }
    }

    if is_last { return none }
  }
}

// Takes two runs along, one period apart, until they agree. They can only come to agree at an event
// in one of them.
fn earliest(layout: Frozen<Layout>, period: Int) -> Cycle {
  require period >= 1

  var first = Run(layout), again = Run(layout)
  again.skip_to(period)
  while first.state != again.state {
    time = first.next_time(again.next_time(Int.max_value()) - period)
    first.skip_to(time)
    again.skip_to(time + period)
  }

  Cycle { first, again }
}
