// Reads the file that describes a sculpture. README.md gives its format.
import ./plan {
  Bucket, Capacity, Delay, Direction, Length, Offset, Opening, Plan, Point, Spout, is_in_box,
  micrometres_per_cm, share_a_point,
}
import ./units

const default_width = 20 * micrometres_per_cm
const default_tip_ms = 400
const default_return_ms = 800

// `line` is none for a mistake in the file as a whole.
pub data Mistake { line: Int?, message: Text }

type BadLine { message: Text }

fn refuse(take message: Text) -> never { fail BadLine { message } }

spec fn are_apart(spouts: [Spout], buckets: [Bucket]) -> Bool {
  every at, bucket in buckets {
    every spout in spouts { not is_in_box(bucket, spout.x, spout.height) }
      and every earlier in buckets[..at] { not share_a_point(bucket, earlier) }
  }
}

pub fn read_plan(text: Str) -> Plan {
  claim if succeeds {
    result.spouts.size >= 1 and are_apart(result.spouts, result.buckets)
  }

  var title: Text? = none, spouts = List<Spout>(), buckets = List<Bucket>(), names = Set<Text>()
  for index, line in text.trim_prefix("\u{feff}").lines() {
    {
      words = words_of(line)
      if words is ["spout" | "bucket", name, ..] and not names.add(name) {
        refuse("the name {name} is already taken")
      }

      match words {
        [] => {}
        ["title", _, ..] if title is not none => refuse("there's already a title")
        ["title", _, ..] => title = words[1..].join(" ")
        ["spout", name, ..] => {
          spout = read_spout(name, words[2..])
          check_clear_of_spout(spout, buckets)
          spouts.push(spout)
        }
        ["bucket", name, ..] => {
          bucket = read_bucket(name, words[2..])
          check_clear_of_bucket(bucket, spouts, buckets)
          buckets.push(bucket)
        }
        else => refuse("expected `spout NAME ...`, `bucket NAME ...` or `title WORDS`")
      }
    } catch bad {
      fail Mistake { line: index + 1, message: bad.message }
    }
  }

  if spouts.is_empty() { fail Mistake { line: none, message: "there's no spout" } }
  Plan { title: title else "Tipping buckets", spouts, buckets }
}

// An editor may start a new line at any of these, so a comment with one could hide part of the
// plan.
fn is_line_break(char: Char) -> Bool {
  char is '\r' | '\u{b}' | '\u{c}' | '\u{85}' | '\u{2028}' | '\u{2029}'
}

fn words_of(line: Str) -> List<Str> {
  (content, _) = line.cut('#')
  if line.chars.any(char => is_line_break(char))
      or content.char_list().any(char => char != '\t' and char.is_unsafe_to_print()) {
    refuse("there's a control character")
  }

  content.words().list()
}

// The words that follow each keyword on a line.
type Settings { by_keyword: Map<Text, List<Text>> }

fn Settings.new(words: [Str], keywords: [Str]) -> Settings {
  var by_keyword = Map<Text, List<Text>>(), at = 0
  while at < words.size {
    keyword = words[at]
    if not keywords.has(keyword) {
      refuse("expected one of {keywords.join(", ")}, but found {keyword}")
    }

    if by_keyword.has(keyword) { refuse("`{keyword}` is given twice") }
    end = at + if keyword == "at" { 3 } else { 2 }
    if end > words.size { refuse("`{keyword}` is missing a value") }
    by_keyword[keyword] = words[at + 1..end].map(word => Text(word))
    at = end
  }

  Settings { by_keyword }
}

fn Settings.has(self, keyword: Str) -> Bool { @by_keyword.has(keyword) }

fn Settings.word(self, keyword: Str, position: Int = 0) -> Str {
  words = @by_keyword.get(keyword) else refuse("`{keyword}` is missing")
  words[position]
}

fn Settings.position(self) -> (Offset, Length) {
  if units.read_length(@word("at", 0)) is some(across)
      and units.read_length(@word("at", 1)) is some(up)
      and Offset.of(across) is some(x)
      and Length.of(up) is some(height) {
    return (x, height)
  }

  refuse(
    "`at` takes how far across and how high above the basin, in cm to one decimal place, up to 10 km"
  )
}

fn Settings.width(self) -> Length {
  if not @has("width") { return default_width }
  if units.read_length(@word("width")) is some(length) and Length.of(length) is some(width) {
    return width
  }

  refuse("`width` takes cm to one decimal place, from 1 mm to 10 km")
}

fn Settings.capacity(self) -> Capacity {
  if @word("holds").to_int() is some(drops) and Capacity.of(drops) is some(capacity) {
    return capacity
  }

  refuse("`holds` takes a whole number of drops, from 1 to a billion")
}

fn Settings.delay(self, keyword: Str, default: Delay) -> Delay {
  if not @has(keyword) { return default }
  if units.read_ms(@word(keyword)) is some(ms) and Delay.of(ms) is some(delay) { return delay }
  refuse("`{keyword}` takes a time such as 0.4s, in whole milliseconds from 1ms to 24h")
}

fn Settings.opening(self) -> Opening {
  if not @has("opens") { return 0 }
  if units.read_ms(@word("opens")) is some(ms) and Opening.of(ms) is some(opening) {
    return opening
  }

  refuse("`opens` takes a time such as 3s, in whole milliseconds from 0s to 24h")
}

fn read_spout(name: Str, words: [Str]) -> Spout {
  settings = Settings(words, ["at", "drips", "opens"])
  (x, height) = settings.position()
  rate = units.read_rate(settings.word("drips"))
    else refuse("`drips` takes a rate such as 2.5/s, 90/min or 3/7s, above 0 and up to 1000/s")
  Spout { name, x, height, rate, opens_ms: settings.opening() }
}

fn read_bucket(name: Str, words: [Str]) -> Bucket {
  settings = Settings(words, ["at", "holds", "pours", "width", "tip", "return"])
  (x, height) = settings.position()
  width = settings.width()
  if height <= width / 4 { refuse("{name} dips into the basin") }
  Bucket {
    name,
    x,
    height,
    width,
    capacity: settings.capacity(),
    pours: Direction.from_name(settings.word("pours")) else refuse("`pours` takes left or right"),
    tip_ms: settings.delay("tip", default_tip_ms),
    return_ms: settings.delay("return", default_return_ms),
  }
}

fn check_clear_of_spout(spout: Spout, buckets: [Bucket]) {
  claim succeeds == every bucket in buckets { not is_in_box(bucket, spout.x, spout.height) }

  for bucket in buckets {
    if bucket.encloses(spout.nozzle()) { refuse("{spout.name} touches {bucket.name}") }
  }
}

fn check_clear_of_bucket(bucket: Bucket, spouts: [Spout], others: [Bucket]) {
  claim succeeds
    == (every spout in spouts { not is_in_box(bucket, spout.x, spout.height) }
      and every other in others { not share_a_point(bucket, other) })

  for spout in spouts {
    if bucket.encloses(spout.nozzle()) { refuse("{bucket.name} touches {spout.name}") }
  }

  for other in others {
    if bucket.touches(other) { refuse("{bucket.name} touches {other.name}") }
  }
}
