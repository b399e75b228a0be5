// Reads a board from lines such as these. README.md describes them.
//
//     layers top in1 in2 bottom
//     pad R1.1 VCC rect 10 5 1.2 0.8 on top
//     trace VCC 0.25 10 5 14 5 16 7 on top
//     via VCC 16 7 0.6 on top to in2
//     clearance VCC 2
import ./board { Board, Piece, Track }
import ./geometry { Length, Point, Rectangle, Segment, Shape, Stroke }
import ./layers { Span, Stack, are_named, read_span, read_stack }
import ./lines { BadLine, Problem, read_length, read_offset, lines_of, words_of }
import ./names { Name, read_name }

const trace_usage = "expected trace NET WIDTH X Y X Y..."
const via_usage = "expected via NET X Y DIAMETER"

// A line's shape goes up to the word `on`, which begins its ending. Callers leave out the names
// before the shape, since one of those may be `on` too.
fn shape_of(words: [Str]) -> [Str] { words[..ending_start(words)] }

fn ending_of(words: [Str]) -> [Str] {
  claim shape_of(words) + result == words
  claim result is [] | ["on", ..]

  words[ending_start(words)..]
}

fn ending_start(words: [Str]) -> Size { words.find_where(word => word == "on") else words.size }

spec fn ends_with_span(stack: Stack, words: [Str], span: Span) -> Bool {
  read_span(stack, ending_of(words)) returns given and given == span
}

// The row gives the named net a piece of copper with this shape, on these layers.
spec fn gives(stack: Stack, row: [Str], net: Str, shape: Shape, span: Span) -> Bool {
  match row {
    ["pad", _, named, _, ..] => named == net
      and ends_with_span(stack, row[3..], span)
      and read_pad_shape(shape_of(row[3..])) returns given
      and given == shape
    ["trace", named, width, _, ..] => named == net
      and ends_with_span(stack, row[3..], span)
      and shape is :stroke(stroke)
      and read_strokes(width, shape_of(row[3..])) returns strokes
      and strokes.has(stroke)
    ["via", named, _, ..] => named == net
      and ends_with_span(stack, row[2..], span)
      and read_via(shape_of(row[2..])) returns stroke
      and shape == :stroke(stroke)
    else => false
  }
}

spec fn has_copper(board: Board, net_name: Str, shape: Shape, span: Span) -> Bool {
  board.nets.find(net_name) is some(net) and board.has_piece(Piece { net, shape, span })
}

// The row is blank, a clearance, the board's layers, a trace, a via, or a pad that's on the board
// with its name, net, shape and layers.
spec fn was_read(board: Board, row: [Str]) -> Bool {
  match row {
    [] => true
    ["clearance", _, millimetres] => read_length(millimetres) returns _
    ["layers", _, ..] => are_named(board.stack, row[1..])
    ["pad", name, net, _, ..] => read_pad_shape(shape_of(row[3..])) returns shape
      and read_span(board.stack, ending_of(row[3..])) returns span
      and board.has_pad(name, net, shape, span)
    ["trace", _, width, _, ..] => (read_strokes(width, shape_of(row[3..])) returns _)
      and read_span(board.stack, ending_of(row[3..])) returns _
    ["via", _, _, ..] => (read_via(shape_of(row[2..])) returns _)
      and read_span(board.stack, ending_of(row[2..])) returns _
    else => false
  }
}

spec fn matches_lines(board: Board, file_lines: [Str]) -> Bool {
  opaque
  (every line in file_lines { was_read(board, words_of(line)) }) and every net: Text {
    every shape: Shape {
      every span: Span {
        has_copper(board, net, shape, span)
          == any line in file_lines { gives(board.stack, words_of(line), net, shape, span) }
      }
    }
  }
}

spec fn names_pad(row: [Str], name: Str) -> Bool { row is ["pad", named, ..] and named == name }

// Each pad of the board has a line of its own.
spec fn has_no_other_pads(board: Board, file_lines: [Str]) -> Bool {
  every name: Text {
    if board.pads.find(name) is not none {
      any line in file_lines { names_pad(words_of(line), name) }
    }
  }
}

spec fn gives_clearance(row: [Str], net: Str, clearance: Length) -> Bool {
  row is ["clearance", named, millimetres]
    and named == net
    and read_length(millimetres) returns given
    and given == clearance
}

spec fn has_own_clearance(board: Board, net_name: Str, clearance: Length) -> Bool {
  board.nets.find(net_name) is some(net) and board.own_clearances.get(net) == clearance
}

// A clearance may come before its net's copper, so it's kept by the net's name until the file ends.
data ClearanceLine { number: Int, clearance: Length }
type ClearanceLines = Map<Text, ClearanceLine>

spec fn is_kept(clearances: ClearanceLines, net: Str, clearance: Length) -> Bool {
  clearances.get(net) is some(line) and line.clearance == clearance
}

pub fn read_board(text: Str) -> Board {
  // Each net has just the copper that the file gives it, and each pad has its line's name and net.
  claim if succeeds { matches_lines(result, lines_of(text)) }
  claim if succeeds { has_no_other_pads(result, lines_of(text)) }

  // A net has its own clearance exactly when a line gives it one, and it's the one on that line.
  claim if succeeds {
    every net: Text {
      every clearance: Length {
        has_own_clearance(result, net, clearance)
          == any line in lines_of(text) { gives_clearance(words_of(line), net, clearance) }
      }
    }
  }

  var board = Board.new([]), clearances = Map<Text, ClearanceLine>(), done = 0
  lines.each_line(text, words => {
    // The board matches the lines that have been read, and these words are the next line's.
    invariant 0 <= done <= lines_of(text).size
    invariant matches_lines(board, lines_of(text)[..done])      // It has their copper,
    invariant has_no_other_pads(board, lines_of(text)[..done])  // and no pad that they don't name.
    invariant if is_bare(board) { are_bare(lines_of(text)[..done]) }
    invariant board.own_clearances.size == 0
    invariant every net: Text {
      every clearance: Length {
        is_kept(clearances, net, clearance)
          == any line in lines_of(text)[..done] { gives_clearance(words_of(line), net, clearance) }
      }
    }

    prove done < lines_of(text).size and words == words_of(lines_of(text)[done])
    spec before = board
    add_row(edit board, edit clearances, words, done + 1)
    proof one_more_line_matches(before, board, lines_of(text), done)
    done += 1
  })

  set_clearances(edit board, clearances)
  board
}

// Only a bare board can be given layers, so they never change the meaning of an earlier line.
spec fn is_bare(board: Board) -> Bool { board.stack.size == 0 and board.nets.by_id.size() == 0 }

spec fn is_bare_row(row: [Str]) -> Bool { row is [] | ["clearance", ..] }

spec fn are_bare(file_lines: [Str]) -> Bool {
  every line in file_lines { is_bare_row(words_of(line)) }
}

// The board has what it had before, and just the copper that the row gives.
spec fn has_grown_by_row(board: Board, before: Board, row: [Str]) -> Bool {
  opaque
  was_read(board, row) and keeps_pads(board, before) and every net: Text {
    every shape: Shape {
      every span: Span {
        has_copper(board, net, shape, span)
          == (has_copper(before, net, shape, span) or gives(board.stack, row, net, shape, span))
      }
    }
  }
}

proof fn one_more_line_matches(before: Board, board: Board, file_lines: [Str], done: Int) {
  require 0 <= done < file_lines.size
  require matches_lines(before, file_lines[..done])
  require has_grown_by_row(board, before, words_of(file_lines[done]))
  require identical(board.stack, before.stack) or are_bare(file_lines[..done])
  claim matches_lines(board, file_lines[..done + 1])

  prove every line in file_lines[..done] { was_read(board, words_of(line)) }
  prove every line in file_lines[..done] {
    every net: Text {
      every shape: Shape {
        every span: Span {
          gives(board.stack, words_of(line), net, shape, span)
            == gives(before.stack, words_of(line), net, shape, span)
        }
      }
    }
  }
}

fn add_row(edit board: Board, edit clearances: ClearanceLines, words: [Str], line_number: Int) {
  claim if succeeds { has_grown_by_row(board, old board, words) }
  claim identical(board.stack, (old board).stack) or is_bare(old board)
  claim if succeeds and is_bare(board) { is_bare(old board) and is_bare_row(words) }
  claim if (old board).own_clearances.size == 0 { board.own_clearances.size == 0 }
  claim if succeeds {
    every net: Text {
      every clearance: Length {
        is_kept(clearances, net, clearance)
          == (is_kept(old clearances, net, clearance) or gives_clearance(words, net, clearance))
      }
    }
  }

  claim every name: Text {
    if board.pads.find(name) is not none {
      (old board).pads.find(name) is not none or names_pad(words, name)
    }
  }

  match words {
    [] => {}
    ["layers", ..] => {
      if not board.stack.is_empty() { fail Problem { message: "the layers are already listed" } }
      if board.nets.by_id.size() > 0 {
        fail Problem { message: "the layers must be listed before any copper" }
      }

      board = Board.new(read_stack(words[1..]))
    }
    ["pad", name, net, _, _, _, _, ..] =>
      add_pad(edit board, read_name(name), read_net_name(board, net), words[3..])
    ["pad", ..] => fail Problem { message: "expected pad NAME NET SHAPE X Y SIZE..." }
    ["trace", net, width, _, _, _, _, ..] => add_strokes(
      edit board,
      read_net_name(board, net),
      read_strokes(width, shape_of(words[3..])),
      read_trace_span(board.stack, ending_of(words[3..])),
    )
    ["trace", ..] => fail Problem { message: trace_usage }
    ["via", net, _, ..] => board.add_track(read_net_name(board, net), Track {
      stroke: read_via(shape_of(words[2..])),
      span: read_span(board.stack, ending_of(words[2..])),
      is_via: true,
    })
    ["via", ..] => fail Problem { message: via_usage }
    ["clearance", net, millimetres] => {
      name = read_name(net)
      if clearances.has(name) {
        fail Problem { message: "the net {name} already has a clearance" }
      }

      clearances[name] = ClearanceLine { number: line_number, clearance: read_length(millimetres) }
    }
    ["clearance", ..] => fail Problem { message: "expected clearance NET MM" }
    else => fail Problem {
      message: "expected layers, pad, trace, via or clearance, but found {words[0]}",
    }
  }
}

fn set_clearances(edit board: Board, clearances: ClearanceLines) {
  proved require board.own_clearances.size == 0

  claim identical(board.stack, (old board).stack)
    and identical(board.nets, (old board).nets)
    and identical(board.pads, (old board).pads)
    and identical(board.tracks, (old board).tracks)
    and identical(board.net_pads, (old board).net_pads)
    and identical(board.net_tracks, (old board).net_tracks)
  claim if succeeds {
    every net: Text {
      every clearance: Length {
        has_own_clearance(board, net, clearance) == is_kept(clearances, net, clearance)
      }
    }
  }

  for name, line in clearances {
    net = board.nets.find(name)
      else fail BadLine { number: line.number, message: "the net {name} has no copper" }
    board.set_clearance(net, line.clearance)
  }
}

fn add_pad(edit board: Board, name: Name, net_name: Name, words: [Str]) {
  proved require board.net_spellings.admits(net_name)

  shape = read_pad_shape(shape_of(words))
  span = read_span(board.stack, ending_of(words))
  if not span.can_be_probed(board.stack) {
    fail Problem { message: "a pad must reach the top or the bottom layer" }
  }

  board.pad_spellings.check("pad", name)
  if not board.add_pad(name, net_name, shape, span) {
    fail Problem { message: "there is already a pad {name}" }
  }
}

fn read_trace_span(stack: Stack, ending: [Str]) -> Span {
  if not stack.is_empty() and ending.size != 2 {
    fail Problem { message: "a trace must name its one layer, with on LAYER" }
  }

  read_span(stack, ending)
}

fn read_net_name(board: Board, word: Str) -> Name {
  name = read_name(word)
  board.net_spellings.check("net", name)
  name
}

fn add_strokes(edit board: Board, net_name: Name, strokes: [Stroke], span: Span) {
  proved require board.net_spellings.admits(net_name)

  claim has_grown_by_strokes(board, old board, net_name, strokes, span)
  claim identical(board.pads, (old board).pads)
  claim identical(board.own_clearances, (old board).own_clearances)
  claim if strokes.size > 0 { board.nets.by_id.size() > 0 }

  for index, stroke in strokes {
    invariant has_grown_by_strokes(board, old board, net_name, strokes[..index], span)

    board.add_track(net_name, Track { stroke, span, is_via: false })
  }
}

spec fn has_grown_by_strokes(
  board: Board,
  before: Board,
  net_name: Str,
  strokes: [Stroke],
  added: Span,
) -> Bool {
  board.stack == before.stack and keeps_pads(board, before) and every net: Text {
    every shape: Shape {
      every span: Span {
        has_copper(board, net, shape, span)
          == (has_copper(before, net, shape, span)
            or (net == net_name
              and span == added
              and shape is :stroke(stroke)
              and strokes.has(stroke)))
      }
    }
  }
}

spec fn keeps_pads(board: Board, before: Board) -> Bool {
  every name: Text {
    every net: Text {
      every shape: Shape {
        every span: Span {
          if before.has_pad(name, net, shape, span) { board.has_pad(name, net, shape, span) }
        }
      }
    }
  }
}

// The shape has this centre, width and height.
spec fn has_outline(shape: Shape, x: Str, y: Str, width: Str, height: Str) -> Bool {
  bounds = shape.bounds()
  (read_offset(x) returns centre_x and bounds.left + bounds.right == 2 * centre_x)
    and (read_offset(y) returns centre_y and bounds.bottom + bounds.top == 2 * centre_y)
    and (read_length(width) returns across and bounds.right - bounds.left == across)
    and (read_length(height) returns up and bounds.top - bounds.bottom == up)
}

// A stroke along an axis is the largest shape with round ends that has its bounds.
spec fn is_oval(shape: Shape) -> Bool {
  shape is :stroke(Stroke { line, .. }) and (line.from.x == line.to.x or line.from.y == line.to.y)
}

fn read_pad_shape(words: [Str]) -> Shape {
  claim if succeeds {
    match words {
      ["round", x, y, size] => is_oval(result) and has_outline(result, x, y, size, size)
      ["oval", x, y, width, height] => is_oval(result) and has_outline(result, x, y, width, height)
      ["rect", x, y, width, height] =>
        result is :rectangle(_) and has_outline(result, x, y, width, height)
      else => false
    }
  }

  match words {
    ["round", x, y, diameter] => :stroke(oval(read_outline(x, y, diameter, diameter)))
    ["oval", x, y, width, height] => :stroke(oval(read_outline(x, y, width, height)))
    ["rect", x, y, width, height] => :rectangle(read_outline(x, y, width, height))
    else => fail Problem {
      message: "expected round X Y DIAMETER, oval X Y WIDTH HEIGHT or rect X Y WIDTH HEIGHT",
    }
  }
}

fn read_via(words: [Str]) -> Stroke {
  claim if succeeds {
    words is [x, y, size]
      and is_oval(:stroke(result))
      and has_outline(:stroke(result), x, y, size, size)
  }

  [x, y, diameter] = words else fail Problem { message: via_usage }
  oval(read_outline(x, y, diameter, diameter))
}

// The largest shape with round ends that fits in the outline.
fn oval(outline: Rectangle) -> Stroke {
  Rectangle { low, high } = outline
  radius = min(high.x - low.x, high.y - low.y) / 2
  from = Point { x: low.x + radius, y: low.y + radius }
  to = Point { x: high.x - radius, y: high.y - radius }
  Stroke { line: Segment { from, to }, radius }
}

fn read_outline(x: Str, y: Str, width: Str, height: Str) -> Rectangle {
  centre = read_point(x, y)
  half_width = read_half_size(width)
  half_height = read_half_size(height)
  Rectangle {
    low: Point { x: centre.x - half_width, y: centre.y - half_height },
    high: Point { x: centre.x + half_width, y: centre.y + half_height },
  }
}

fn read_strokes(width: Str, numbers: [Str]) -> List<Stroke> {
  // There's a stroke of the given width from each point to the next.
  claim if succeeds { result.size > 0 and numbers.size == 2 * (result.size + 1) }
  claim if succeeds {
    every at, stroke in result {
      2 * stroke.radius == read_length(width)
        and is_point(numbers, at, stroke.line.from)
        and is_point(numbers, at + 1, stroke.line.to)
    }
  }

  if numbers.size < 4 { fail Problem { message: trace_usage } }

  radius = read_half_size(width)
  var points = List<Point>()
  for at in 0..numbers.size.ceil_div(2) {
    invariant points.size == at and 2 * at <= numbers.size
    invariant every index, point in points { is_point(numbers, index, point) }

    y = numbers.get(2 * at + 1) else fail Problem { message: "the trace's last point has no Y" }
    points.push(read_point(numbers[2 * at], y))
  }

  List.filled_by(points.size - 1, i => Stroke {
    line: Segment { from: points[i], to: points[i + 1] },
    radius,
  })
}

spec fn is_point(numbers: [Str], at: Int, point: Point) -> Bool {
  0 <= at
    and 2 * at + 1 < numbers.size
    and (read_offset(numbers[2 * at]) returns x and x == point.x)
    and (read_offset(numbers[2 * at + 1]) returns y and y == point.y)
}

fn read_point(x: Str, y: Str) -> Point { Point { x: read_offset(x), y: read_offset(y) } }

fn read_half_size(word: Str) -> Length {
  size = read_length(word)
  if size == 0 { fail Problem { message: "a size must be more than 0" } }
  size / 2
}
