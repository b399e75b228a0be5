// Reads a board from lines such as these. README.md describes them.
//
//     layers top in1 in2 bottom
//     pad R1.1 VCC rect 10 5 1.2 0.8 on top
//     trace VCC 0.25 10 5 14 5 16 7 on top
//     via VCC 16 7 0.6 on top to in2
//     clearance VCC 2
//
// This file reads each kind of line, and shapes.stet reads the numbers in it. meaning.stet says
// what the lines mean, for the claims, and proving.stet has the steps that prove those.
part board_file/shapes, board_file/meaning, board_file/proving

import ./board { Board, Piece, Track }
import ./geometry { Length, Point, Rectangle, Segment, Shape, Stroke }
import ./layers { Span, Stack, are_named, read_span, read_stack }
import ./lines { BadLine, Problem, read_length, read_offset, lines_of, words_of }
import ./names { Name, read_name }

const trace_usage = "expected trace NET WIDTH X Y X Y..."
const via_usage = "expected via NET X Y DIAMETER"

// A clearance may come before its net's copper, so it's kept by the net's name until the file ends.
data ClearanceLine { number: Int, clearance: Length }
type ClearanceLines = Map<Text, ClearanceLine>

pub fn read_board(text: Str) -> Board {
  // Each net has just the copper that the file gives it, and each pad has its line's name and net.
  claim if succeeds { matches_lines(result, lines_of(text)) }
  claim if succeeds { has_no_other_pads(result, lines_of(text)) }

  // A net has its own clearance exactly when a line gives it one, and it's the one on that line.
  claim if succeeds { matches_clearances(result, lines_of(text)) }

  var board = Board.new([]), clearances = Map<Text, ClearanceLine>(), done = 0
  lines.each_line(text, row => {
    // The board matches the lines that have been read, and this row is the next line's.
    invariant 0 <= done <= lines_of(text).size
    invariant has_taken_in(board, clearances, lines_of(text)[..done])

    prove done < lines_of(text).size and row == words_of(lines_of(text)[done])
    spec before = board
    add_row(edit board, edit clearances, row, done + 1)
    proof one_more_line_matches(before, board, lines_of(text), done)
    done += 1
  })

  set_clearances(edit board, clearances)
  board
}

// A row is the words of one line, starting with its kind. Each kind's reader stops at the first
// fault, so the order of its checks decides which message a line with two faults gets.
fn add_row(edit board: Board, edit clearances: ClearanceLines, row: [Str], line_number: Int) {
  claim if succeeds { has_grown_by_row(board, old board, row) }
  claim if succeeds { keeps_clearance_of_row(clearances, old clearances, row) }
  claim if succeeds and is_bare(board) { is_bare(old board) and is_bare_row(row) }
  claim changes_nothing_else(board, old board, row)

  match row {
    [] => {}
    ["layers", ..] => add_layers(edit board, row)
    ["pad", ..] => add_pad(edit board, row)
    ["trace", ..] => add_trace(edit board, row)
    ["via", ..] => add_via(edit board, row)
    ["clearance", ..] => add_clearance(edit clearances, row, line_number)
    else => fail Problem {
      message: "expected layers, pad, trace, via or clearance, but found {row[0]}",
    }
  }
}

// layers NAME...
fn add_layers(edit board: Board, row: [Str]) {
  if not board.stack.is_empty() { fail Problem { message: "the layers are already listed" } }
  if board.nets.by_id.size() > 0 {
    fail Problem { message: "the layers must be listed before any copper" }
  }

  board = Board.new(read_stack(row[1..]))
}

// pad NAME NET SHAPE X Y SIZE... ENDING
fn add_pad(edit board: Board, row: [Str]) {
  claim if succeeds and row is ["pad", ..] { has_grown_by_row(board, old board, row) }

  // The shortest is a round pad, which has one size.
  if row.size < 7 {
    fail Problem { message: "expected pad NAME NET SHAPE X Y SIZE..." }
  }

  name = read_name(row[1])
  net_name = read_net_name(board, row[2])
  shape = read_pad_shape(before_ending(row[3..]))
  span = read_span(board.stack, ending_of(row[3..]))
  if not span.can_be_probed(board.stack) {
    fail Problem { message: "a pad must reach the top or the bottom layer" }
  }

  board.pad_spellings.check("pad", name)
  if not board.add_pad(name, net_name, shape, span) {
    fail Problem { message: "there is already a pad {name}" }
  }
}

// trace NET WIDTH X Y X Y... ENDING
fn add_trace(edit board: Board, row: [Str]) {
  claim if succeeds and row is ["trace", ..] { has_grown_by_row(board, old board, row) }

  // The shortest has two points.
  if row.size < 7 { fail Problem { message: trace_usage } }

  net_name = read_net_name(board, row[1])
  strokes = read_strokes(row[2], before_ending(row[3..]))
  span = read_trace_span(board.stack, ending_of(row[3..]))
  add_strokes(edit board, net_name, strokes, span)
}

// via NET X Y DIAMETER ENDING
fn add_via(edit board: Board, row: [Str]) {
  claim if succeeds and row is ["via", ..] { has_grown_by_row(board, old board, row) }

  // Once anything follows the net, its name is checked before `read_via` counts the numbers.
  if row.size < 3 { fail Problem { message: via_usage } }

  net_name = read_net_name(board, row[1])
  stroke = read_via(before_ending(row[2..]))
  span = read_span(board.stack, ending_of(row[2..]))
  board.add_track(net_name, Track { stroke, span, is_via: true })
}

// clearance NET MM
fn add_clearance(edit clearances: ClearanceLines, row: [Str], line_number: Int) {
  if row.size != 3 { fail Problem { message: "expected clearance NET MM" } }

  name = read_name(row[1])
  if clearances.has(name) {
    fail Problem { message: "the net {name} already has a clearance" }
  }

  clearances[name] = ClearanceLine { number: line_number, clearance: read_length(row[2]) }
}

fn set_clearances(edit board: Board, clearances: ClearanceLines) {
  proved require board.own_clearances.size == 0

  claim differs_only_in_clearances(board, old board)
  claim if succeeds { has_just_the_kept_clearances(board, clearances) }

  for name, line in clearances {
    invariant every net: Text {
      every clearance: Length {
        has_own_clearance(board, net, clearance)
          == (is_kept(clearances, net, clearance) and not _rest.has(net))
      }
    }

    net = board.nets.find(name)
      else fail BadLine { number: line.number, message: "the net {name} has no copper" }
    board.set_clearance(net, line.clearance)
  }
}

fn read_trace_span(stack: Stack, ending: [Str]) -> Span {
  if not stack.is_empty() and ending.size != 2 {
    fail Problem { message: "a trace must name its one layer, with on LAYER" }
  }

  read_span(stack, ending)
}

fn read_net_name(board: Board, word: Str) -> Name {
  name = read_name(word)
  board.net_spellings.check("net", name)
  name
}

fn add_strokes(edit board: Board, net_name: Name, strokes: [Stroke], span: Span) {
  proved require board.net_spellings.admits(net_name)

  claim has_grown_by_strokes(board, old board, net_name, strokes, span)
  claim identical(board.pads, (old board).pads)
  claim identical(board.own_clearances, (old board).own_clearances)
  claim if strokes.size > 0 { board.nets.by_id.size() > 0 }

  for index, stroke in strokes {
    invariant has_grown_by_strokes(board, old board, net_name, strokes[..index], span)

    board.add_track(net_name, Track { stroke, span, is_via: false })
  }
}

// The word `on` begins a line's ending, which names its layers. Callers leave out the names at the
// start of the line, since one of those may be `on` too.
fn before_ending(words: [Str]) -> [Str] { words[..ending_start(words)] }

fn ending_of(words: [Str]) -> [Str] {
  claim before_ending(words) + result == words
  claim result is [] | ["on", ..]

  words[ending_start(words)..]
}

fn ending_start(words: [Str]) -> Size { words.find_where(word => word == "on") else words.size }
