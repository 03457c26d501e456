// The changing state of one spout: the drop that's forming on it.
import ./plan { Rate }

// In each millisecond a nozzle gathers `rate.drops` parts of water, and `rate.ms` parts make a
// drop. What's left over starts the next drop, so a rate such as 7 a second never drifts.
pub type Nozzle { pub readonly rate: Rate, pub readonly gathered: Int }
  claim 0 <= @gathered < @rate.ms

pub Nozzle is Equal

// How many whole drops a rate has made by a time.
pub spec fn drips_by(time: Int, rate: Rate) -> Int { time * rate.drops / rate.ms }

// Whether the nozzle holds just what those drops have left over.
pub spec fn is_on_time(nozzle: Nozzle, time: Int) -> Bool {
  time * nozzle.rate.drops == drips_by(time, nozzle.rate) * nozzle.rate.ms + nozzle.gathered
}

// How many whole drops the nozzle will make in this much more time.
pub spec fn drips_in(ms: Int, nozzle: Nozzle) -> Int {
  (nozzle.gathered + ms * nozzle.rate.drops) / nozzle.rate.ms
}

pub proof fn drips_add_up(nozzle: Nozzle, time: Int, ms: Int) {
  require time >= 0, ms >= 0, is_on_time(nozzle, time)

  claim drips_by(time, nozzle.rate) + drips_in(ms, nozzle) == drips_by(time + ms, nozzle.rate)
}

pub fn Nozzle.new(rate: Rate) -> Nozzle {
  claim result.rate == rate and is_on_time(result, 0)

  Nozzle { rate, gathered: 0 }
}

pub fn Nozzle.ms_to_drip(self) -> Int {
  claim result >= 1
  claim (result - 1) * @rate.drops < @rate.ms - @gathered <= result * @rate.drops

  (@rate.ms - @gathered).ceil_div(@rate.drops)
}

// A drip leaves less behind than one millisecond gathers.
pub fn Nozzle.ms_since_drip(self) -> Int { @gathered / @rate.drops }

// Lets time pass, as far as the next drip at most. Returns whether a drop fell.
pub fn Nozzle.wait(edit self, ms: Int) -> Bool {
  require 1 <= ms <= @ms_to_drip()
  claim result == (ms == (old self).ms_to_drip())
  claim @gathered + (if result { @rate.ms } else { 0 }) == old @gathered + ms * @rate.drops
  claim @rate == old @rate and drips_in(ms, old self) == if result { 1 } else { 0 }
  claim every time: Int {
    if time >= 0 and is_on_time(old self, time) {
      is_on_time(self, time + ms)
        and drips_by(time + ms, @rate) == drips_by(time, @rate) + if result { 1 } else { 0 }
    }
  }

  gathered = @gathered + ms * @rate.drops
  drips = gathered >= @rate.ms
  @gathered = if drips { gathered - @rate.ms } else { gathered }
  drips
}

test "seven drops a second take exactly a second" {
  var nozzle = Nozzle(Rate { drops: 7, ms: 1000 }), gaps = List<Int>()
  for _ in 0..7 {
    gaps.push(nozzle.ms_to_drip())
    expect nozzle.wait(nozzle.ms_to_drip())
  }

  expect gaps == [143, 143, 143, 143, 143, 143, 142]
  expect nozzle == Nozzle(nozzle.rate)
}
