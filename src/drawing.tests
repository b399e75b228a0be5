// Reads a panel's SVG back, to tell what a person would see at a spot. It calls none of the
// program's code.

// An element with its attributes, including those that it inherits. Its own title, or else its
// group's, is the attribute `title`.
pub data Element { tag: Text, attributes: Map<Text, Text> }

// Returns the elements in the order that they're painted. A tick is one element.
pub fn read_drawing(svg: Str) -> List<Element> {
  var groups = List<Element>(), painted = List<Element>(), previous = ""
  for part in svg.split('<') {
    (head, text) = part.cut('>')
    (tag, rest) = head.cut(' ')
    var element = Element { tag, attributes: groups.last()?.attributes else Map() }
    is_in_tick = element.has("class", "tick")
    for pair in (rest else "").split('"').list().chunks(2) {
      if pair is [key, value] { element.attributes[key.trim().trim_suffix("=")] = value }
    }

    match tag {
      "g" => {
        if element.has("class", "tick") { painted.push(element) }
        groups.push(element)
      }
      "/g" => { _ = groups.pop() }
      "title" => {
        edit owners = if previous == "g" { groups } else { painted }
        owners[owners.size - 1].attributes["title"] = text else ""
      }
      "rect" | "line" | "circle" | "path" | "text" => if not is_in_tick { painted.push(element) }
      else => {}
    }

    previous = tag
  }

  painted
}

pub fn Element.has(self, key: Str, value: Str) -> Bool { @attributes.get(key) == value }

pub fn Element.text(self, key: Str) -> Str {
  @attributes.get(key) else panic("the {@tag} has no {key}")
}

const delimiters = ascii_set("ML ()")

pub fn Element.numbers(self, key: Str) -> List<F64> {
  @text(key).split_in(delimiters).filter_map(word => word.to_float())
}

pub fn Element.number(self, key: Str) -> F64 { @numbers(key)[0] }

pub fn Element.is_copper(self) -> Bool { @has("class", "net") or @has("class", "via") }

// A stop's dot or a via, with its rim.
pub fn Element.outer_radius(self) -> F64 { @number("r") + @number("stroke-width") / 2.0 }

// How far the spot is inside the element's edge, in pixels. It's negative for a spot that's
// outside. An arrowhead counts as the circle around it, and a label covers nothing.
pub fn Element.depth(self, x: F64, y: F64) -> F64 {
  match @tag {
    "rect" => {
      corner = if @attributes.has("rx") { @number("rx") } else { 0.0 }
      (half_width, half_height) = (@number("width") / 2.0, @number("height") / 2.0)
      across = (x - @number("x") - half_width).abs() - half_width + corner
      up = (y - @number("y") - half_height).abs() - half_height + corner
      corner - max(across, 0.0).hypot(max(up, 0.0)) - min(max(across, up), 0.0)
    }
    "circle" => @outer_radius() - (x - @number("cx")).hypot(y - @number("cy"))
    "line" => @number("stroke-width") / 2.0
      - distance(["x1", "y1", "x2", "y2"].map(key => @number(key)), x, y)
    "path" if @text("d").starts_with("M3 0L-2") => {
      [at_x, at_y, _, scale] = @numbers("transform") else panic("an arrowhead is moved and scaled")
      3.0 * scale - (x - at_x).hypot(y - at_y)
    }
    "path" => @number("stroke-width") / 2.0 - distance(@numbers("d"), x, y)
    "g" => {
      [at_x, at_y, radius] = @numbers("transform") else panic("a tick has a place and a size")
      radius - (x - at_x).hypot(y - at_y)
    }
    else => -1.0
  }
}

fn distance(ends: [F64], x: F64, y: F64) -> F64 {
  [x1, y1, x2, y2] = ends else panic("a line has two ends")
  (dx, dy) = (x2 - x1, y2 - y1)
  if dx == 0.0 and dy == 0.0 { return (x - x1).hypot(y - y1) }
  share = (((x - x1) * dx + (y - y1) * dy) / (dx * dx + dy * dy)).clamp(0.0, 1.0)
  (x - x1 - share * dx).hypot(y - y1 - share * dy)
}

// The element that's on top at the spot.
pub fn shown_at(painted: [Element], x: F64, y: F64) -> read Element? {
  painted.last_where(element => element.depth(x, y) >= 0.0)
}

// The middles of the cells of a 10 by 10 grid over a pad.
pub fn Element.grid(self) -> List<(F64, F64)> {
  List.filled_by(
    100,
    cell => (
      @number("x") + @number("width") * (F64(cell % 10) + 0.5) / 10.0,
      @number("y") + @number("height") * (F64(cell / 10) + 0.5) / 10.0,
    ),
  )
}
