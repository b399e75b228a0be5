// Reads an SVG back, to tell what a person would see at a point. It calls none of the program's
// code, and doesn't depend on line breaks or the order of attributes.

// A title counts as the attribute `title`. Text is kept as it's written, with its escapes.
pub data Element {
  tag: Text,
  own: Map<Text, Text> = Map(),
  inherited: Map<Text, Text> = Map(),  // from the groups that it's in
  content: Text = "",
  children: List<Element> = [],
}

// Returns the outermost element.
pub fn read_drawing(svg: Str) -> Element {
  var open = List<Element>()
  for part in svg.split('<') {
    (head, some(content)) = part.cut('>') else continue
    if not head.starts_with("/") { open.push(read_element(head, content, open.last())) }
    if head.starts_with("/") or head.ends_with("/") {
      closed = open.pop() else panic("an element is opened before it's closed")
      edit parent = open.last() else return closed
      if closed.tag == "title" {
        parent.own["title"] = closed.content
      } else {
        parent.children.push(closed)
      }
    }
  }

  panic("every element is closed")
}

const quotes = ascii_set("\"'")

fn read_element(head: Str, content: Str, parent: read Element?) -> Element {
  (tag, attributes) = head.cut(' ')
  var element = Element { tag, content: if tag is "text" | "title" { content } else { "" } }
  for pair in (attributes else "").split_in(quotes).chunks(2) {
    if pair is [key, value] { element.own[key.trim().trim_suffix("=")] = value }
  }

  if parent is some(group) and group.tag == "g" {
    element.inherited = group.inherited
    for key, value in group.own { element.inherited[key] = value }
  }

  element
}

// Just what's written in the element itself, to compare with one that's read from a test's text.
pub fn Element.alone(self) -> Element { Element { tag: @tag, own: @own, content: @content } }

// Each layer's panel, top first. The one panel of a board without layers is all that follows the
// legend.
pub fn Element.panels(self) -> List<Element> {
  start = @children.find_where(child => child.is_laminate() or child.has("class", "layer"))
    else panic("there's a panel")
  rest = copy @children[start..]
  if rest[0].is_laminate() { [Element { tag: "g", children: rest }] } else { rest }
}

// The outermost elements of this class inside this one, in order.
pub fn Element.all(self, class: Str) -> List<Element> {
  @children.flat_map(child => if child.own.get("class") == class {
    [child]
  } else {
    child.all(class)
  })
}

// All that's painted inside this element, in order. A tick is one element.
fn Element.painted(self) -> List<Element> {
  if @tag is not "svg" | "g" or @has("class", "tick") { return [self] }
  @children.flat_map(child => child.painted())
}

pub fn Element.texts(self) -> List<Text> {
  @painted().filter(element => element.tag == "text").map(element => element.content)
}

// What's painted over a panel's laminate, in order.
pub fn Element.over_laminate(self) -> List<Element> {
  painted = @painted()
  laminate = painted.find_where(element => element.is_laminate()) else panic("it's a panel")
  copy painted[laminate + 1..]
}

fn Element.is_laminate(self) -> Bool { @tag == "rect" and @has("fill", "#1b252d") }

fn Element.get(self, key: Str) -> read Text? { @own.get(key) else @inherited.get(key) }

pub fn Element.has(self, key: Str, value: Str) -> Bool { @get(key) == value }

pub fn Element.text(self, key: Str) -> Str { @get(key) else panic("the {@tag} has no {key}") }

const delimiters = ascii_set("ML ()")

fn Element.numbers(self, key: Str) -> List<F64> {
  @text(key).split_in(delimiters).filter_map(word => word.to_float())
}

pub fn Element.number(self, key: Str) -> F64 { @numbers(key)[0] }

// The numbers that place and size a piece of copper.
pub fn Element.measures(self) -> List<F64> {
  keys = match @tag {
    "rect" => "x y width height rx"
    "line" => "x1 y1 x2 y2 stroke-width"
    "circle" => "cx cy r stroke-width"
    else => panic("copper isn't drawn as a {@tag}")
  }

  keys.words().map(key => @number(key))
}

pub data Tick { x: F64, y: F64, radius: F64 }

pub fn Element.as_tick(self) -> Tick {
  [x, y, radius] = @numbers("transform") else panic("a tick has a place and a size")
  Tick { x, y, radius }
}

pub fn Element.ticks(self) -> List<Tick> { @all("tick").map(tick => tick.as_tick()) }

pub data Arrowhead { x: F64, y: F64, degrees: F64, scale: F64 }

pub fn Element.is_arrowhead(self) -> Bool { @has("d", "M3 0L-2 2.2V-2.2Z") }

pub fn Element.as_arrowhead(self) -> Arrowhead {
  [x, y, degrees, scale] = @numbers("transform") else panic("an arrowhead is moved and scaled")
  Arrowhead { x, y, degrees, scale }
}

pub fn Element.is_copper(self) -> Bool { @has("class", "net") or @has("class", "via") }

// A stop's dot or a via, with its rim.
pub fn Element.outer_radius(self) -> F64 { @number("r") + @number("stroke-width") / 2.0 }

// How far the point is inside the element's edge, in pixels. It's negative for a point that's
// outside. An arrowhead counts as the circle around it, and a label covers nothing.
pub fn Element.depth(self, x: F64, y: F64) -> F64 {
  match @tag {
    "rect" => {
      corner = if @own.has("rx") { @number("rx") } else { 0.0 }
      (half_width, half_height) = (@number("width") / 2.0, @number("height") / 2.0)
      across = (x - @number("x") - half_width).abs() - half_width + corner
      up = (y - @number("y") - half_height).abs() - half_height + corner
      corner - max(across, 0.0).hypot(max(up, 0.0)) - min(max(across, up), 0.0)
    }
    "circle" => @outer_radius() - (x - @number("cx")).hypot(y - @number("cy"))
    "line" => @number("stroke-width") / 2.0
      - distance(["x1", "y1", "x2", "y2"].map(key => @number(key)), x, y)
    "path" if @is_arrowhead() => {
      head = @as_arrowhead()
      3.0 * head.scale - (x - head.x).hypot(y - head.y)
    }
    "path" => @number("stroke-width") / 2.0 - distance(@numbers("d"), x, y)
    "g" => {
      tick = @as_tick()
      tick.radius - (x - tick.x).hypot(y - tick.y)
    }
    else => -1.0
  }
}

fn distance(ends: [F64], x: F64, y: F64) -> F64 {
  [x1, y1, x2, y2] = ends else panic("a line has two ends")
  (dx, dy) = (x2 - x1, y2 - y1)
  if dx == 0.0 and dy == 0.0 { return (x - x1).hypot(y - y1) }
  share = (((x - x1) * dx + (y - y1) * dy) / (dx * dx + dy * dy)).clamp(0.0, 1.0)
  (x - x1 - share * dx).hypot(y - y1 - share * dy)
}

// The element that's on top at the point.
pub fn shown_at(painted: [Element], x: F64, y: F64) -> read Element? {
  painted.last_where(element => element.depth(x, y) >= 0.0)
}

// The middles of the cells of a 10 by 10 grid over a pad.
pub fn Element.grid(self) -> List<(F64, F64)> {
  List.filled_by(
    100,
    cell => (
      @number("x") + @number("width") * (F64(cell % 10) + 0.5) / 10.0,
      @number("y") + @number("height") * (F64(cell / 10) + 0.5) / 10.0,
    ),
  )
}
