// Plays the animations in a piece of SVG as a browser would, from their text alone.
import ./svg_parser { Element, numbers, parse }

fn list(element: Element, name: Str) -> List<List<F64>> {
  text = element.attribute(name) else return []
  text.split(';').map(item => numbers(item))
}

fn milliseconds(element: Element, name: Str) -> Int {
  element.attribute(name)?.trim_suffix("ms").to_int() else panic("no {name} in <{element.tag}>")
}

// The last number in the value that a track's elements give at a time. A later element overrides an
// earlier one.
pub fn value_at(source: Str, time: Int) -> F64 {
  element = parse(source).last_where(it => milliseconds(it, "begin") <= time)
    else panic("nothing is playing")
  (elapsed, duration) = (time - milliseconds(element, "begin"), milliseconds(element, "dur"))
  if elapsed >= duration and element.attribute("repeatCount") != "indefinite" {
    panic("the animation has ended")
  }

  // Key times are rounded, so this looks a moment later, to be sure of passing a key that's due.
  share = (F64(elapsed % duration) + 0.001) / F64(duration)
  times = list(element, "keyTimes").map(item => item[0])
  values = list(element, "values").map(item => item[item.size - 1])
  at = times.find_last_where(key_time => key_time <= share) else panic("the first key is at 0")
  u = (share - times[at]) / (times[at + 1] - times[at])
  progress = match list(element, "keySplines").get(at) {
    some([_, y1, _, y2]) if y1 != 0.0 or y2 != 1.0 =>
      3.0 * (1.0 - u) * u * ((1.0 - u) * y1 + u * y2) + u * u * u
    else => u
  }

  values[at] + (values[at + 1] - values[at]) * progress
}
