// Finds the moving parts in a finished picture, from its text alone. Each animation is kept as the
// text that player.tests can play. Positions are in pixels.
import ./svg_parser { Element, between, number, parse_page }

pub data Spot { x: F64, y: F64 }

pub data DrawnBucket {
  x: F64,
  y: F64,
  scale_x: F64,
  scale_y: F64,
  tilt: Text,
  counter_tilt: Text,
  level: Text,
  label: Text,
}

// Where a point on a bucket's outline is on the page, when the bucket is tilted by so many degrees.
pub fn DrawnBucket.place(self, point: Spot, tilt: F64) -> Spot {
  (sin, cos) = (tilt.to_radians().sin(), tilt.to_radians().cos())
  Spot {
    x: @x + @scale_x * (point.x * cos - point.y * sin),
    y: @y + @scale_y * (point.x * sin + point.y * cos),
  }
}

// A train of drops, which is hidden once it has fallen further than `visible`. `tops` has the top
// of each drop, measured down from how far the train has fallen.
pub data Train { x: F64, y: F64, visible: F64, tops: List<F64>, fallen: Text }

// A ripple's radius, or the size of a drop that's forming.
pub data Growth { x: F64, y: F64, size: Text }

pub data Sign { text: Text, opacity: Text }

pub data Picture {
  buckets: List<DrawnBucket>,
  trains: List<Train>,
  ripples: List<Growth>,
  forming: List<Growth>,
  marks: List<Text>,  // the path in each row of the score
  playhead: Text,
  signs: List<Sign>,
  water_opacity: Text?,  // of the group that has all the drops and ripples, if there is one
}

pub fn Picture.new(svg: Str) -> Picture {
  page = parse_page(svg)
  all = page.descendants()
  drops = all.filter(it => it.class() == "drops")
  Picture {
    buckets: page.children
      .filter(it => first_of_class(it, "hollow") is not none)
      .map(group => read_bucket(group, all)),
    trains: drops.flat_map(group => read_trains(group, all)),
    ripples: all.filter(it => it.class() == "ripples").flat_map(group => read_growths(group)),
    forming: drops.filter(it => clip_id(it) is none).flat_map(group => read_growths(group)),
    marks: all.filter_map(it => read_marks(it)),
    playhead: animation(first_of_class(page, "playhead") else panic("no playhead")),
    signs: all.filter_map(it => read_sign(it)),
    water_opacity: read_water_opacity(page),
  }
}

fn first_of_class(outer: Element, class: Str) -> Element? {
  outer.descendants().first_where(it => it.class() == class)
}

// The group that a shape of this class is directly in.
fn group_around(outer: Element, class: Str) -> Element {
  outer.descendants().first_where(it => it.children.any(child => child.class() == class))
    else panic("no {class} in <{outer.tag}>")
}

fn position(group: Element) -> (F64, F64) {
  group.transform("translate") else panic("<{group.tag}> isn't moved")
}

fn animation(element: Element) -> Text {
  element.children.filter(it => it.name.starts_with("animate")).map(it => "<{it.tag}>").join("")
}

// A bucket is moved to its place, then scaled, and then tilted. Within that, its water is turned
// back, and then raised to its level.
fn read_bucket(group: Element, all: [Element]) -> DrawnBucket {
  (x, y) = position(group)
  [scaled] = group.children else panic("a bucket is one group")
  (scale_x, scale_y) = scaled.transform("scale") else panic("a bucket is scaled")
  tilted = group_around(scaled, "hollow")
  turned_back = group_around(tilted, "water")
  DrawnBucket {
    x,
    y,
    scale_x,
    scale_y,
    tilt: animation(tilted),
    counter_tilt: animation(turned_back),
    level: animation(first_of_class(turned_back, "water") else panic("no water")),
    label: name_at(x, y, all),
  }
}

// A part's name is drawn apart from it, in a group that's moved to the same place.
fn name_at(x: F64, y: F64, all: [Element]) -> Text {
  names = all.first_where(it => it.class() == "names") else panic("no names")
  [name] = names.children.first_where(it => position(it) == (x, y))?.children
    else panic("no name at {x}, {y}")
  name.text
}

// Drops that are falling are clipped, and those that are forming aren't.
fn clip_id(drops: Element) -> Str? { between(try drops.attribute("clip-path"), "url(#", ")") }

fn read_trains(group: Element, all: [Element]) -> List<Train> {
  id = clip_id(group) else return []
  [clip] = all.first_where(it => it.name == "clipPath" and it.attribute("id") == id)?.children
    else panic("no clip {id}")
  ((x, y), visible) = (position(group), number(clip.attribute("height") else panic("no height")))
  group.children.map(path => Train { x, y, visible, tops: tops(path), fallen: animation(path) })
}

// Each drop's outline begins at its top, as "Mx yq".
fn tops(train: Element) -> List<F64> {
  outlines = train.attribute("d")?.trim_prefix("M") else panic("a train has no outline")
  outlines.split('M').map(drop => number(between(drop, " ", "q") else panic("not a drop: {drop}")))
}

fn read_growths(group: Element) -> List<Growth> {
  (x, y) = position(group)
  group.children.map(shape => Growth { x, y, size: animation(shape) })
}

// A row's marks are the only path with no class and a color of its own.
fn read_marks(element: Element) -> Text? {
  is_row =
    element.name == "path" and element.class() == "" and element.attribute("stroke") is not none
  if is_row { element.attribute("d") } else { none }
}

fn read_sign(group: Element) -> Sign? {
  sign = try group.children.first_where(it => it.class() == "sign")
  Sign { text: sign.text, opacity: animation(group) }
}

// This also checks that the group holds all the drops and ripples, and no other group.
fn read_water_opacity(page: Element) -> Text? {
  group = try first_of_class(page, "falling")
  expect group.descendants().filter(it => it.name == "g")
    == page.descendants().filter(it => it.class() is "drops" | "ripples")
  animation(group)
}
