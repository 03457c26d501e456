// The changing state of one spout: the drop that's forming on it, or the time until it opens.
import ./plan { Opening, Rate, max_ms }

// In each millisecond a nozzle gathers `rate.drops` parts of water, and `rate.ms` parts make a
// drop. What's left over starts the next drop, so a rate such as 7 a second never drifts.
//
// A shut nozzle is short by all the parts that it will gather until it opens. So `gathered` counts
// up to 0 just as it does, and no state from before then can recur.
pub type Nozzle { pub readonly rate: Rate, pub readonly gathered: Int }
  claim -max_ms * @rate.drops <= @gathered < @rate.ms

pub Nozzle is Equal

// How many whole drops a rate has made by a time. In this file, a time counts from when the spout
// opens, so it's negative until then.
pub spec fn drips_by(time: Int, rate: Rate) -> Int { max(time, 0) * rate.drops / rate.ms }

// Whether the nozzle holds just what those drops have left over.
pub spec fn is_on_time(nozzle: Nozzle, time: Int) -> Bool {
  time * nozzle.rate.drops == drips_by(time, nozzle.rate) * nozzle.rate.ms + nozzle.gathered
}

// How many whole drops the nozzle will make in this much more time.
pub spec fn drips_in(ms: Int, nozzle: Nozzle) -> Int {
  max(nozzle.gathered + ms * nozzle.rate.drops, 0) / nozzle.rate.ms
}

pub proof fn drips_add_up(nozzle: Nozzle, time: Int, ms: Int) {
  require ms >= 0, is_on_time(nozzle, time)

  claim drips_by(time, nozzle.rate) + drips_in(ms, nozzle) == drips_by(time + ms, nozzle.rate)
}

pub fn Nozzle.new(rate: Rate, opens_ms: Opening) -> Nozzle {
  claim result.rate == rate and is_on_time(result, -opens_ms)

  Nozzle { rate, gathered: -opens_ms * rate.drops }
}

pub fn Nozzle.ms_to_drip(self) -> Int {
  claim result >= 1
  claim (result - 1) * @rate.drops < @rate.ms - @gathered <= result * @rate.drops

  (@rate.ms - @gathered).ceil_div(@rate.drops)
}

// How long ago the next drop began to form, which is negative if the spout has yet to open. A drip
// leaves less behind than one millisecond gathers.
pub fn Nozzle.ms_forming(self) -> Int { @gathered / @rate.drops }

// Lets time pass, as far as the next drip at most. Returns whether a drop fell.
pub fn Nozzle.wait(edit self, ms: Int) -> Bool {
  require 1 <= ms <= @ms_to_drip()
  claim result == (ms == (old self).ms_to_drip())
  claim @gathered + (if result { @rate.ms } else { 0 }) == old @gathered + ms * @rate.drops
  claim @rate == old @rate and drips_in(ms, old self) == if result { 1 } else { 0 }
  claim every time: Int {
    if is_on_time(old self, time) {
      is_on_time(self, time + ms)
        and drips_by(time + ms, @rate) == drips_by(time, @rate) + if result { 1 } else { 0 }
    }
  }

  gathered = @gathered + ms * @rate.drops
  drips = gathered >= @rate.ms
  @gathered = if drips { gathered - @rate.ms } else { gathered }
  drips
}

test "seven drops a second take exactly a second" {
  var nozzle = Nozzle(Rate { drops: 7, ms: 1000 }, opens_ms: 0), gaps = List<Int>()
  for _ in 0..7 {
    gaps.push(nozzle.ms_to_drip())
    expect nozzle.wait(nozzle.ms_to_drip())
  }

  expect gaps == [143, 143, 143, 143, 143, 143, 142]
  expect nozzle == Nozzle(nozzle.rate, opens_ms: 0)
}

test "once it has opened, a nozzle is like one that opens at 0" (rate: Rate, opens_ms: Opening) {
  var late = Nozzle(rate, opens_ms)
  prompt = Nozzle(rate, opens_ms: 0)
  expect late.ms_to_drip() == opens_ms + prompt.ms_to_drip() and late.ms_forming() == -opens_ms
  if opens_ms > 0 { expect not late.wait(opens_ms) }
  expect late == prompt
}
