// Reads the text of an SVG as a tree, for the viewer, the proofreader and the player. It knows just
// as much XML as the pictures use, and shares nothing with the code that writes them.

// `tag` is all that's between < and >. `text` is what follows that, up to the next tag.
pub data Element { name: Str, tag: Str, text: Str, children: List<Element> = [] }

// The outermost elements in a picture, or in a piece of one.
pub fn parse(source: Str) -> List<Element> {
  var outermost = List<Element>(), open = List<Element>()
  for piece in source.split('<') {
    (tag, some(text)) = piece.cut('>') else continue
    if not tag.starts_with("/") {
      open.push(Element { name: tag.cut(' ').0, tag, text })
      if not tag.ends_with("/") { continue }
    }

    closed = open.pop() else panic("<{tag}> closes nothing")
    if open.is_empty() { outermost.push(closed) } else { open[open.size - 1].children.push(closed) }
  }

  if open.last() is some(element) { panic("<{element.tag}> isn't closed") }
  outermost
}

// The <svg> element of a whole picture.
pub fn parse_page(svg: Str) -> Element {
  [page] = parse(svg) else panic("a picture is one element")
  page
}

pub fn between(text: Str, before: Str, after: Str) -> Str? {
  (try text.cut_text(before).1).cut_text(after).0
}

pub fn number(word: Str) -> F64 { word.to_float() else panic("not a number: {word}") }

pub fn numbers(text: Str) -> List<F64> { text.words().map(word => number(word)) }

// Its value may be in either kind of quotes.
pub fn Element.attribute(self, name: Str) -> Str? {
  quoted = try @tag.cut_text(" {name}=").1
  quoted[1..].cut_text(quoted[..1]).0
}

pub fn Element.class(self) -> Str { @attribute("class") else "" }

// The two numbers of one of its transforms, such as "translate" or "scale".
pub fn Element.transform(self, kind: Str) -> (F64, F64)? {
  [x, y] = numbers(try between(try @attribute("transform"), "{kind}(", ")"))
    else panic("no pair in <{@tag}>")
  (x, y)
}

// All that's inside it, at any depth, from back to front.
pub fn Element.descendants(self) -> List<Element> {
  @children.flat_map(child => [child] + child.descendants())
}

test "elements nest, and an attribute may be in either kind of quotes" {
  page =
    parse_page("<svg>\n<g transform=\"translate(1 -2.5)\"><path d='M0'/><text>a</text></g></svg>")
  expect page.descendants().map(element => element.name) == ["g", "path", "text"]
  [group] = page.children else panic("there's one group")
  expect group.transform("translate") == (1.0, -2.5) and group.transform("scale") is none
  expect group.children[0].attribute("d") == "M0" and group.children[1].text == "a"
}
