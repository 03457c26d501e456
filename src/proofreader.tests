// Finds where each piece of text in a finished picture begins and ends. Positions are in pixels.

// `class` is empty for a spout's name, and `y` is the baseline.
pub data Writing { text: Text, class: Text, size: F64, left: F64, right: F64, y: F64 }

// The width of each character from space to ~, in hundredths of the font's size. It's the most that
// Chromium measures in DejaVu Sans, DejaVu Serif, Liberation Sans and Liberation Serif.
const ascii_widths = [
  32, 41, 46, 84, 64, 96, 90, 28, 40, 40, 50, 84, 32, 37, 32, 34, 64, 64, 64, 64, 64, 64, 64, 64,
  64, 64, 34, 34, 84, 84, 84, 56, 102, 73, 74, 77, 81, 73, 70, 80, 88, 40, 50, 75, 67, 103, 88, 82,
  68, 82, 76, 69, 67, 85, 73, 103, 73, 73, 70, 40, 34, 40, 84, 56, 50, 62, 65, 57, 65, 62, 38, 65,
  65, 32, 32, 61, 32, 98, 65, 62, 65, 65, 48, 53, 41, 65, 60, 86, 60, 60, 53, 64, 34, 64, 84,
]

fn char_width(char: Char) -> Int {
  match char {
    '\u{301}' => 0
    '·' => 32
    'é' => 62
    '水' => 100
    'Ю' => 120
    '😀' => 125
    else => ascii_widths[Int(char) - 32]
  }
}

fn value_in(tag: Str, before: Str, after: Str) -> Str? {
  (try tag.cut_text(before).1).cut_text(after).0
}

fn attribute(tag: Str, name: Str) -> Text? { value_in(tag, " {name}=\"", "\"") }

fn number(word: Str) -> F64 { word.to_float() else panic("not a number: {word}") }

// What style.html says of each class.
table class_size(class: Str) -> Str? {
  "title"   => "26"
  "caption" => "13"
  "tick"    => "11"
  else      => none
}

table class_anchor(class: Str) -> Str {
  "name" or "tick" => "middle"
  "label"          => "end"
  else             => "start"
}

// An element's own style outranks its class, which outranks its attributes.
fn read_writing(tag: Str, content: Str, origin: (F64, F64)) -> Writing {
  text = content
    .replace("&lt;", "<")
    .replace("&gt;", ">")
    .replace("&quot;", "\"")
    .replace("&#39;", "'")
    .replace("&amp;", "&")
  class = attribute(tag, "class") else ""
  size = number(
    value_in(tag, "font-size:", "px")
      else class_size(class)
      else attribute(tag, "font-size")
      else "12"
  )
  width = size * F64(text.char_list().sum(char => char_width(char))) / 100.0
  x = origin.0 + number(attribute(tag, "x") else "0")
  left = match value_in(tag, "text-anchor:", "\"") else class_anchor(class) {
    "start" => x
    "middle" => x - width / 2.0
    "end" => x - width
    else => panic("an unknown anchor in {tag}")
  }

  Writing {
    text,
    class,
    size,
    left,
    right: left + width,
    y: origin.1 + number(attribute(tag, "y") else "0"),
  }
}

// `origin` is where the groups that it's in have moved it to, and `groups` has their tags.
data Element { name: Text, tag: Text, content: Text, origin: (F64, F64), groups: List<Text> }

// The shapes and the text, from back to front. No text is inside a group that's scaled or turned,
// so only translations are followed.
fn elements(svg: Str) -> List<Element> {
  var found = List<Element>(), origins: List<(F64, F64)> = [(0.0, 0.0)], groups = List<Text>()
  for element in svg.split('<') {
    (tag, some(content)) = element.cut('>') else continue
    origin = origins[origins.size - 1]
    name = tag.cut(' ').0
    match name {
      "g" => {
        (x, some(y)) =
          (value_in(tag, "translate(", ")") else "0 0").cut(' ') else panic("no pair: {tag}")
        origins.push((origin.0 + number(x), origin.1 + number(y)))
        groups.push(tag)
      }
      "/g" => _ = (origins.pop(), groups.pop())
      "text" | "path" | "rect" | "circle" | "ellipse" =>
        found.push(Element { name, tag, content, origin, groups })
      else => {}
    }
  }

  found
}

pub fn writings(svg: Str) -> List<Writing> {
  elements(svg)
    .filter(it => it.name == "text")
    .map(it => read_writing(it.tag, it.content, it.origin))
}

// All that's drawn from the basin on, but for the score, which is below it, and the signs.
fn sculpture(svg: Str) -> List<Element> {
  all = elements(svg)
  basin = all.find_where(it => attribute(it.tag, "class") == "basin") else panic("no basin")
  all[basin..].filter(
    it => it.origin.1 <= all[basin].origin.1 and attribute(it.tag, "class") != "sign"
  )
}

// The names in the sculpture that have none of its shapes in front of them.
pub fn names_in_front(svg: Str) -> List<Text> {
  parts = sculpture(svg)
  last_shape = parts.find_last_where(it => it.name != "text") else panic("the basin is a shape")
  parts[last_shape + 1..].map(it => read_writing(it.tag, it.content, it.origin).text)
}

// What the picture's style sheet gives a property, in the rule that has this selector.
fn styled(svg: Str, selector: Str, property: Str) -> Text? {
  rule = try value_in(svg, "\n{selector} \{", " }")
  value_in(rule, " {property}: ", ";")
}

// This and the ratio of 4.5 for readable text are from the Web Content Accessibility Guidelines.
fn contrast(light: Str, dark: Str) -> F64 {
  [high, low] = [light, dark].map(color => {
    [red, green, blue] = [1, 3, 5].map(at => {
      level = F64(color[at..at + 2].parse_digits(16) else panic("not a color: {color}")) / 255.0
      if level <= 0.04045 { level / 12.92 } else { ((level + 0.055) / 1.055).pow(2.4) }
    }) else panic("three levels")

    0.2126 * red + 0.7152 * green + 0.0722 * blue
  }) else panic("two colors")

  (high + 0.05) / (low + 0.05)
}

// Anything may be behind a name, so it needs a dark outline of its own, behind its letters.
fn stands_out(name: Element, svg: Str) -> Bool {
  fill = attribute(name.tag, "fill") else styled(svg, "svg", "fill") else panic("no color")
  name.groups.any(group => {
    selector = ".{attribute(group, "class") else ""} text"
    styled(svg, selector, "paint-order") == "stroke"
      and styled(svg, selector, "stroke-width") is some(width)
      and width.strip_suffix("em") is some(ems)
      and number(ems) >= 0.25
      and styled(svg, selector, "stroke") is some(outline)
      and contrast(fill, outline) >= 4.5
  })
}

// The names in the sculpture that could be lost against a bucket or its water.
pub fn hard_to_read(svg: Str) -> List<Text> {
  sculpture(svg).filter(it => it.name == "text" and not stands_out(it, svg)).map(it => it.content)
}

// The text that isn't wholly on the page, or has no size.
pub fn cut_off(svg: Str) -> List<Text> {
  [width, height] =
    value_in(svg, "viewBox=\"0 0 ", "\"")?.words().map(word => number(word)) else panic("no page")
  writings(svg)
    .filter(it => {
      not (0.0 <= it.left < it.right <= width and it.size <= it.y <= height - it.size)
    })
    .map(it => it.text)
}
