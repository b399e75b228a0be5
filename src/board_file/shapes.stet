// Reads the shape of a pad, a via or a trace from the words between its names and its ending.
part of board_file

fn read_pad_shape(words: [Str]) -> Shape {
  claim if succeeds {
    match words {
      ["round", x, y, size] => is_oval(result) and has_outline(result, x, y, size, size)
      ["oval", x, y, width, height] => is_oval(result) and has_outline(result, x, y, width, height)
      ["rect", x, y, width, height] =>
        result is :rectangle(_) and has_outline(result, x, y, width, height)
      else => false
    }
  }

  match words {
    ["round", x, y, diameter] => :stroke(oval(read_outline(x, y, diameter, diameter)))
    ["oval", x, y, width, height] => :stroke(oval(read_outline(x, y, width, height)))
    ["rect", x, y, width, height] => :rectangle(read_outline(x, y, width, height))
    else => fail Problem {
      message: "expected round X Y DIAMETER, oval X Y WIDTH HEIGHT or rect X Y WIDTH HEIGHT",
    }
  }
}

fn read_via(words: [Str]) -> Stroke {
  claim if succeeds {
    words is [x, y, size]
      and is_oval(:stroke(result))
      and has_outline(:stroke(result), x, y, size, size)
  }

  [x, y, diameter] = words else fail Problem { message: via_usage }
  oval(read_outline(x, y, diameter, diameter))
}

// The largest shape with round ends that fits in the outline.
fn oval(outline: Rectangle) -> Stroke {
  Rectangle { low, high } = outline
  radius = min(high.x - low.x, high.y - low.y) / 2
  from = Point { x: low.x + radius, y: low.y + radius }
  to = Point { x: high.x - radius, y: high.y - radius }
  Stroke { line: Segment { from, to }, radius }
}

fn read_outline(x: Str, y: Str, width: Str, height: Str) -> Rectangle {
  centre = read_point(x, y)
  half_width = read_half_size(width)
  half_height = read_half_size(height)
  Rectangle {
    low: Point { x: centre.x - half_width, y: centre.y - half_height },
    high: Point { x: centre.x + half_width, y: centre.y + half_height },
  }
}

fn read_strokes(width: Str, numbers: [Str]) -> List<Stroke> {
  // There's a stroke of the given width from each point to the next.
  claim if succeeds { result.size > 0 and numbers.size == 2 * (result.size + 1) }
  claim if succeeds {
    every at, stroke in result {
      2 * stroke.radius == read_length(width)
        and is_point(numbers, at, stroke.line.from)
        and is_point(numbers, at + 1, stroke.line.to)
    }
  }

  if numbers.size < 4 { fail Problem { message: trace_usage } }

  radius = read_half_size(width)
  var points = List<Point>()
  for at in 0..numbers.size.ceil_div(2) {
    invariant points.size == at and 2 * at <= numbers.size
    invariant every index, point in points { is_point(numbers, index, point) }

    y = numbers.get(2 * at + 1) else fail Problem { message: "the trace's last point has no Y" }
    points.push(read_point(numbers[2 * at], y))
  }

  List.filled_by(points.size - 1, i => Stroke {
    line: Segment { from: points[i], to: points[i + 1] },
    radius,
  })
}

fn read_point(x: Str, y: Str) -> Point { Point { x: read_offset(x), y: read_offset(y) } }

fn read_half_size(word: Str) -> Length {
  size = read_length(word)
  if size == 0 { fail Problem { message: "a size must be more than 0" } }
  size / 2
}
