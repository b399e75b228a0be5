// Reads a board from lines such as these. README.md describes them.
//
//     pad R1.1 VCC rect 10 5 1.2 0.8
//     trace VCC 0.25 10 5 14 5 16 7
import ./board { Board }
import ./geometry { Length, Point, Rectangle, Segment, Shape, Stroke }
import ./lines { Problem, read_length, read_offset }

pub fn read_board(text: Str) -> Board {
  var board = Board.new()
  lines.each_line(text, words => match words {
    [] => {}
    ["pad", name, net, _, _, _, _, ..] => {
      if not board.add_pad(name, net, read_pad_shape(words[3..])) {
        fail Problem { message: "there is already a pad {name}" }
      }
    }
    ["pad", ..] => fail Problem { message: "expected pad NAME NET SHAPE X Y SIZE..." }
    ["trace", net, width, _, _, _, _, ..] => {
      for stroke in read_strokes(width, words[3..]) { board.add_trace(net, stroke) }
    }
    ["trace", ..] => fail Problem { message: "expected trace NET WIDTH X Y X Y..." }
    else => fail Problem { message: "expected pad or trace, but found {words[0]}" }
  })

  board
}

fn read_pad_shape(words: [Str]) -> Shape {
  match words {
    ["round", x, y, diameter] => oval(read_outline(x, y, diameter, diameter))
    ["oval", x, y, width, height] => oval(read_outline(x, y, width, height))
    ["rect", x, y, width, height] => :rectangle(read_outline(x, y, width, height))
    else => fail Problem {
      message: "expected round X Y DIAMETER, oval X Y WIDTH HEIGHT or rect X Y WIDTH HEIGHT",
    }
  }
}

// The largest shape with round ends that fits in the outline.
fn oval(outline: Rectangle) -> Shape {
  Rectangle { low, high } = outline
  radius = min(high.x - low.x, high.y - low.y) / 2
  from = Point { x: low.x + radius, y: low.y + radius }
  to = Point { x: high.x - radius, y: high.y - radius }
  :stroke(Stroke { line: Segment { from, to }, radius })
}

fn read_outline(x: Str, y: Str, width: Str, height: Str) -> Rectangle {
  centre = read_point(x, y)
  half_width = read_half_size(width)
  half_height = read_half_size(height)
  Rectangle {
    low: Point { x: centre.x - half_width, y: centre.y - half_height },
    high: Point { x: centre.x + half_width, y: centre.y + half_height },
  }
}

fn read_strokes(width: Str, numbers: [Str]) -> List<Stroke> {
  radius = read_half_size(width)
  var points = List<Point>()
  for pair in numbers.chunks(2) {
    [x, y] = pair else fail Problem { message: "the trace's last point has no Y" }
    points.push(read_point(x, y))
  }

  List.filled_by(points.size - 1, i => Stroke {
    line: Segment { from: points[i], to: points[i + 1] },
    radius,
  })
}

fn read_point(x: Str, y: Str) -> Point { Point { x: read_offset(x), y: read_offset(y) } }

fn read_half_size(word: Str) -> Length {
  size = read_length(word)
  if size == 0 { fail Problem { message: "a size must be more than 0" } }
  size / 2
}
