// Lengths, times and rates, as people write them.
import ./plan { Rate, max_ms, micrometres_per_cm }

type Tenths = Decimal(1)
type Thousandths = Decimal(3)

// Reads centimetres, such as "12.5", as micrometres.
pub fn read_length(text: Str) -> Int? {
  (try Tenths.read(text)).units.checked_mul(micrometres_per_cm / 10)
}

// Reads a time, such as "0.4s", "250ms" or "2min", as whole milliseconds.
pub fn read_ms(text: Str) -> Int? {
  for (unit, ms) in [("ms", 1), ("s", 1000), ("min", 60_000), ("h", 3_600_000)] {
    number = text.strip_suffix(unit) else continue
    thousandths = try (try Thousandths.read(number)).units.checked_mul(ms)
    return if thousandths % 1000 == 0 { thousandths / 1000 } else { none }
  }

  none
}

// Reads a rate, such as "2.5/s", "90/min" or "3/7s".
pub fn read_rate(text: Str) -> Rate? {
  (count, rest) = text.cut('/')
  time = try rest
  thousandths = (try Thousandths.read(count)).units
  ms = try read_ms(if time is "ms" | "s" | "min" | "h" { "1{time}" } else { time })
  if not (1 <= ms <= max_ms and 1 <= thousandths <= 1000 * ms) { return none }
  Rate { drops: thousandths, ms: 1000 * ms }
}

// Seconds with all three places, such as "4.200".
pub fn seconds(ms: Int) -> Text { Thousandths.units(ms).text() }

// A length of time for a sentence, such as "4.2 s" or "1 h 6 min 44 s".
pub fn time_span(ms: Int) -> Text {
  require ms >= 0

  var parts = List<Text>()
  if ms >= 3_600_000 { parts.push("{ms / 3_600_000} h") }
  if ms / 60_000 % 60 > 0 { parts.push("{ms / 60_000 % 60} min") }
  if ms % 60_000 > 0 or ms == 0 {
    parts.push("{seconds(ms % 60_000).without_trailing_zeros()} s")
  }

  parts.join(" ")
}
