// What a board's file means. These are the terms of the readers' claims, and none of them runs.
// A row is the words of one line.
part of board_file

spec fn ends_with_span(stack: Stack, words: [Str], span: Span) -> Bool {
  read_span(stack, ending_of(words)) returns given and given == span
}

// The row gives the named net a piece of copper with this shape, on these layers.
spec fn gives(stack: Stack, row: [Str], net: Str, shape: Shape, span: Span) -> Bool {
  match row {
    ["pad", _, named, _, ..] => named == net
      and ends_with_span(stack, row[3..], span)
      and read_pad_shape(before_ending(row[3..])) returns given
      and given == shape
    ["trace", named, width, _, ..] => named == net
      and ends_with_span(stack, row[3..], span)
      and shape is :stroke(stroke)
      and read_strokes(width, before_ending(row[3..])) returns strokes
      and strokes.has(stroke)
    ["via", named, _, ..] => named == net
      and ends_with_span(stack, row[2..], span)
      and read_via(before_ending(row[2..])) returns stroke
      and shape == :stroke(stroke)
    else => false
  }
}

spec fn has_copper(board: Board, net_name: Str, shape: Shape, span: Span) -> Bool {
  board.nets.find(net_name) is some(net) and board.has_piece(Piece { net, shape, span })
}

// The row is blank, a clearance, the board's layers, a trace, a via, or a pad that's on the board
// with its name, net, shape and layers.
spec fn was_read(board: Board, row: [Str]) -> Bool {
  match row {
    [] => true
    ["clearance", _, millimetres] => read_length(millimetres) returns _
    ["layers", _, ..] => are_named(board.stack, row[1..])
    ["pad", name, net, _, ..] => read_pad_shape(before_ending(row[3..])) returns shape
      and read_span(board.stack, ending_of(row[3..])) returns span
      and board.has_pad(name, net, shape, span)
    ["trace", _, width, _, ..] => (read_strokes(width, before_ending(row[3..])) returns _)
      and read_span(board.stack, ending_of(row[3..])) returns _
    ["via", _, _, ..] => (read_via(before_ending(row[2..])) returns _)
      and read_span(board.stack, ending_of(row[2..])) returns _
    else => false
  }
}

spec fn matches_lines(board: Board, file_lines: [Str]) -> Bool {
  opaque
  (every line in file_lines { was_read(board, words_of(line)) }) and every net: Text {
    every shape: Shape {
      every span: Span {
        has_copper(board, net, shape, span)
          == any line in file_lines { gives(board.stack, words_of(line), net, shape, span) }
      }
    }
  }
}

spec fn names_pad(row: [Str], name: Str) -> Bool { row is ["pad", named, ..] and named == name }

// Each pad of the board has a line of its own.
spec fn has_no_other_pads(board: Board, file_lines: [Str]) -> Bool {
  every name: Text {
    if board.pads.find(name) is not none {
      any line in file_lines { names_pad(words_of(line), name) }
    }
  }
}

spec fn gives_clearance(row: [Str], net: Str, clearance: Length) -> Bool {
  row is ["clearance", named, millimetres]
    and named == net
    and read_length(millimetres) returns given
    and given == clearance
}

spec fn has_own_clearance(board: Board, net_name: Str, clearance: Length) -> Bool {
  board.nets.find(net_name) is some(net) and board.own_clearances.get(net) == clearance
}

spec fn matches_clearances(board: Board, file_lines: [Str]) -> Bool {
  every net: Text {
    every clearance: Length {
      has_own_clearance(board, net, clearance)
        == any line in file_lines { gives_clearance(words_of(line), net, clearance) }
    }
  }
}

// The shape has this centre, width and height.
spec fn has_outline(shape: Shape, x: Str, y: Str, width: Str, height: Str) -> Bool {
  bounds = shape.bounds()
  (read_offset(x) returns centre_x and bounds.left + bounds.right == 2 * centre_x)
    and (read_offset(y) returns centre_y and bounds.bottom + bounds.top == 2 * centre_y)
    and (read_length(width) returns across and bounds.right - bounds.left == across)
    and (read_length(height) returns up and bounds.top - bounds.bottom == up)
}

// A stroke along an axis is the largest shape with round ends that has its bounds.
spec fn is_oval(shape: Shape) -> Bool {
  shape is :stroke(Stroke { line, .. }) and (line.from.x == line.to.x or line.from.y == line.to.y)
}

spec fn is_point(numbers: [Str], at: Int, point: Point) -> Bool {
  0 <= at
    and 2 * at + 1 < numbers.size
    and (read_offset(numbers[2 * at]) returns x and x == point.x)
    and (read_offset(numbers[2 * at + 1]) returns y and y == point.y)
}
