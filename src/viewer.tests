// Finds the moving parts in a finished picture, from its text alone. Each animation is kept as the
// text that player.tests can play. Positions are in pixels.

pub data DrawnBucket {
  x: F64,
  y: F64,
  scale_x: F64,
  scale_y: F64,
  tilt: Text,
  counter_tilt: Text,
  level: Text,
  label: Text,
}

// A train of drops, which is hidden once it has fallen further than `visible`. `tops` has the top
// of each drop, measured down from how far the train has fallen.
pub data Train { x: F64, y: F64, visible: F64, drops: Int, tops: List<F64>, fallen: Text }

// A ripple's radius, or the size of a drop that's forming.
pub data Growth { x: F64, y: F64, size: Text }

pub data Sign { text: Text, opacity: Text }

pub data Picture {
  buckets: List<DrawnBucket> = [],
  trains: List<Train> = [],
  ripples: List<Growth> = [],
  forming: List<Growth> = [],
  marks: List<Text> = [],  // the path in each row of the score
  playhead: Text = "",
  signs: List<Sign> = [],
  water_opacity: Text? = none,  // of the group that has all the drops and ripples, if there is one
}

fn between(text: Str, before: Str, after: Str) -> Str {
  (_, some(rest)) = text.cut_text(before) else panic("no {before} in {text}")
  rest.cut_text(after).0
}

fn number(word: Str) -> F64 { word.to_float() else panic("not a number: {word}") }

fn pair(line: Str, transform: Str) -> (F64, F64) {
  (first, some(second)) = between(line, "{transform}(", ")").cut(' ') else panic("no pair: {line}")
  (number(first), number(second))
}

fn animation(line: Str) -> Text {
  line.split('<').filter(part => part.starts_with("animate")).map(part => "<{part}").join("")
}

// The lines of a group, from the one after it opens.
fn members(lines: [Str]) -> [Str] {
  lines[..lines.find("</g>") else panic("a group isn't closed")]
}

fn read_bucket(lines: [Str]) -> DrawnBucket {
  ((x, y), (scale_x, scale_y)) = (pair(lines[0], "translate"), pair(lines[1], "scale"))

  // Its name comes later, in a group that's moved to the same place.
  name_group = lines[1..].find(lines[0]) else panic("no name at {lines[0]}")
  DrawnBucket {
    x,
    y,
    scale_x,
    scale_y,
    tilt: animation(lines[2]),
    counter_tilt: animation(lines[4]),
    level: animation(lines[5]),
    label: between(lines[name_group + 2], ">", "<"),
  }
}

fn read_trains(svg: Str, lines: [Str]) -> List<Train> {
  (x, y) = pair(lines[0], "translate")
  clip = between(svg, "<clipPath id=\"{between(lines[0], "url(#", ")")}\">", "</clipPath>")
  visible = number(between(clip, "height=\"", "\""))
  members(lines[1..]).map(line => {
    outlines = between(line, "<path d=", ">").split('M').list()
    tops = outlines[1..].map(outline => number(between(outline, " ", "q")))
    Train { x, y, visible, drops: tops.size, tops, fallen: animation(line) }
  })
}

fn read_growths(lines: [Str]) -> List<Growth> {
  (x, y) = pair(lines[0], "translate")
  members(lines[1..]).map(line => Growth { x, y, size: animation(line) })
}

// The group that opens at this line holds all the drops and ripples, and nothing else.
fn expect_all_water_in_group(lines: [Str], opens: Int) {
  var depth = 0
  for at, line in lines {
    if at == opens or depth > 0 { depth += line.count("<g") - line.count("</g>") }
    if at == opens or not line.starts_with("<g") { continue }
    expect (depth > 0) == (line.contains("class=\"drops\"") or line.contains("class=\"ripples\""))
  }
}

pub fn Picture.new(svg: Str) -> Picture {
  var picture = Picture {}
  lines = svg.lines()
  for at, line in lines {
    if line.starts_with("<path class=\"hollow\"") {
      picture.buckets.push(read_bucket(lines[at - 3..]))
    } else if line.starts_with("<g class=\"drops\"") and line.contains("clip-path") {
      picture.trains.append(read_trains(svg, lines[at..]))
    } else if line.starts_with("<g class=\"drops\"") {
      picture.forming.append(read_growths(lines[at..]))
    } else if line.starts_with("<g class=\"ripples\"") {
      picture.ripples.append(read_growths(lines[at..]))
    } else if line.starts_with("<path stroke=") {
      picture.marks.push(between(line, " d=\"", "\""))
    } else if line.starts_with("<path class=\"playhead\"") {
      picture.playhead = animation(line)
    } else if line.starts_with("<g class=\"falling\"") {
      expect_all_water_in_group(lines, at)
      picture.water_opacity = animation(line)
    } else if line.contains("<text class=\"sign\"") {
      text = between(between(line, "<text", "</g>"), ">", "<")
      picture.signs.push(Sign { text, opacity: animation(line) })
    }
  }

  picture
}
