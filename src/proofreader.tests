// Finds where each piece of text in a finished picture begins and ends. Positions are in pixels.
import ./svg_parser { Element, between, number, numbers, parse_page }

// `class` is empty for a spout's name, and `y` is the baseline.
pub data Writing { text: Text, class: Text, size: F64, left: F64, right: F64, y: F64 }

// The width of each character from space to ~, in hundredths of the font's size. It's the most that
// Chromium measures in DejaVu Sans, DejaVu Serif, Liberation Sans and Liberation Serif.
const ascii_widths = [
  32, 41, 46, 84, 64, 96, 90, 28, 40, 40, 50, 84, 32, 37, 32, 34, 64, 64, 64, 64, 64, 64, 64, 64,
  64, 64, 34, 34, 84, 84, 84, 56, 102, 73, 74, 77, 81, 73, 70, 80, 88, 40, 50, 75, 67, 103, 88, 82,
  68, 82, 76, 69, 67, 85, 73, 103, 73, 73, 70, 40, 34, 40, 84, 56, 50, 62, 65, 57, 65, 62, 38, 65,
  65, 32, 32, 61, 32, 98, 65, 62, 65, 65, 48, 53, 41, 65, 60, 86, 60, 60, 53, 64, 34, 64, 84,
]

fn char_width(char: Char) -> Int {
  match char {
    '\u{301}' => 0
    '·' => 32
    'é' => 62
    '水' => 100
    'Ю' => 120
    '😀' => 125
    else => ascii_widths[Int(char) - 32]
  }
}

// What style.html says of each class.
table class_size(class: Str) -> Str? {
  "title"   => "26"
  "caption" => "13"
  "tick"    => "11"
  else      => none
}

table class_anchor(class: Str) -> Str {
  "name" or "tick" => "middle"
  "label"          => "end"
  else             => "start"
}

// A shape or a piece of text. `origin` is where the groups that it's in have moved it to, and
// `groups` has their classes.
data Drawn { element: Element, origin: (F64, F64), groups: List<Str> }

// All that's drawn inside an element, from back to front. No text is inside a group that's scaled
// or turned, so only translations are followed.
fn drawn_in(outer: Element, origin: (F64, F64), groups: List<Str>) -> List<Drawn> {
  var found = List<Drawn>()
  for element in outer.children {
    if element.name is "text" | "path" | "rect" | "circle" | "ellipse" {
      found.push(Drawn { element, origin, groups })
    } else {
      (x, y) = element.transform("translate") else (0.0, 0.0)
      found.append(drawn_in(element, (origin.0 + x, origin.1 + y), groups + [element.class()]))
    }
  }

  found
}

fn all_drawn(svg: Str) -> List<Drawn> { drawn_in(parse_page(svg), (0.0, 0.0), []) }

fn Drawn.is_text(self) -> Bool { @element.name == "text" }

// An element's own style outranks its class, which outranks its attributes.
fn read_writing(drawn: Drawn) -> Writing {
  (element, origin) = (drawn.element, drawn.origin)
  text = element.text
    .replace("&lt;", "<")
    .replace("&gt;", ">")
    .replace("&quot;", "\"")
    .replace("&#39;", "'")
    .replace("&amp;", "&")
  class = element.class()
  size = number(
    between(element.tag, "font-size:", "px")
      else class_size(class)
      else element.attribute("font-size")
      else "12"
  )
  width = size * F64(text.char_list().sum(char => char_width(char))) / 100.0
  x = origin.0 + number(element.attribute("x") else "0")
  left = match between(element.tag, "text-anchor:", "\"") else class_anchor(class) {
    "start" => x
    "middle" => x - width / 2.0
    "end" => x - width
    else => panic("an unknown anchor in <{element.tag}>")
  }

  Writing {
    text,
    class,
    size,
    left,
    right: left + width,
    y: origin.1 + number(element.attribute("y") else "0"),
  }
}

pub fn writings(svg: Str) -> List<Writing> {
  all_drawn(svg).filter(it => it.is_text()).map(it => read_writing(it))
}

// The spouts' names, the buckets' names, and then the names in the score.
pub fn names_in(svg: Str) -> List<Writing> {
  writings(svg)
    .filter(writing => writing.class is "" | "name" | "label" and writing.text != "one cycle")
}

// The times under the score, from left to right.
pub fn ticks_in(svg: Str) -> List<Writing> {
  writings(svg).filter(writing => writing.class == "tick")
}

// All that's drawn from the basin on, but for the score, which is below it, and the signs.
fn sculpture(svg: Str) -> List<Drawn> {
  all = all_drawn(svg)
  basin = all.find_where(it => it.element.class() == "basin") else panic("no basin")
  all[basin..].filter(it => it.origin.1 <= all[basin].origin.1 and it.element.class() != "sign")
}

// The names in the sculpture that have none of its shapes in front of them.
pub fn names_in_front(svg: Str) -> List<Text> {
  parts = sculpture(svg)
  last_shape = parts.find_last_where(it => not it.is_text()) else panic("the basin is a shape")
  parts[last_shape + 1..].map(it => read_writing(it).text)
}

// What the picture's style sheet gives a property, in the rule that has this selector.
fn styled(svg: Str, selector: Str, property: Str) -> Text? {
  rule = try between(svg, "\n{selector} \{", " }")
  between(rule, " {property}: ", ";")
}

// This and the ratio of 4.5 for readable text are from the Web Content Accessibility Guidelines.
fn contrast(light: Str, dark: Str) -> F64 {
  [high, low] = [light, dark].map(color => {
    [red, green, blue] = [1, 3, 5].map(at => {
      level = F64(color[at..at + 2].parse_digits(16) else panic("not a color: {color}")) / 255.0
      if level <= 0.04045 { level / 12.92 } else { ((level + 0.055) / 1.055).pow(2.4) }
    }) else panic("three levels")

    0.2126 * red + 0.7152 * green + 0.0722 * blue
  }) else panic("two colors")

  (high + 0.05) / (low + 0.05)
}

// Anything may be behind a name, so it needs a dark outline of its own, behind its letters.
fn stands_out(name: Drawn, svg: Str) -> Bool {
  fill = name.element.attribute("fill") else styled(svg, "svg", "fill") else panic("no color")
  name.groups.any(class => {
    selector = ".{class} text"
    styled(svg, selector, "paint-order") == "stroke"
      and styled(svg, selector, "stroke-width") is some(width)
      and width.strip_suffix("em") is some(ems)
      and number(ems) >= 0.25
      and styled(svg, selector, "stroke") is some(outline)
      and contrast(fill, outline) >= 4.5
  })
}

// The names in the sculpture that could be lost against a bucket or its water.
pub fn hard_to_read(svg: Str) -> List<Text> {
  sculpture(svg).filter(it => it.is_text() and not stands_out(it, svg)).map(it => it.element.text)
}

// The text that isn't wholly on the page, or has no size.
pub fn cut_off(svg: Str) -> List<Text> {
  box = parse_page(svg).attribute("viewBox")?.strip_prefix("0 0 ") else panic("no page")
  [width, height] = numbers(box) else panic("not a size: {box}")
  writings(svg)
    .filter(it => {
      not (0.0 <= it.left < it.right <= width and it.size <= it.y <= height - it.size)
    })
    .map(it => it.text)
}
