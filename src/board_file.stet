// Reads a board from lines such as these. README.md describes them.
//
//     layers top in1 in2 bottom
//     pad R1.1 VCC rect 10 5 1.2 0.8 on top
//     trace VCC 0.25 10 5 14 5 16 7 on top
//     via VCC 16 7 0.6 on top to in2
//     clearance VCC 2
//
// This file reads each kind of line, and shapes.stet reads the numbers in it. meaning.stet says
// what the lines mean, for the claims, and proving.stet has the steps that prove those.
part board_file/shapes, board_file/meaning, board_file/proving

import ./board { Board, Piece, Track }
import ./geometry { Length, Point, Rectangle, Segment, Shape, Stroke }
import ./layers { Span, Stack, are_named, read_span, read_stack }
import ./lines { BadLine, Problem, read_length, read_offset, lines_of, words_of }
import ./names { Name, read_name }

const trace_usage = "expected trace NET WIDTH X Y X Y..."
const via_usage = "expected via NET X Y DIAMETER"

// A clearance may come before its net's copper, so it's kept by the net's name until the file ends.
data ClearanceLine { number: Int, clearance: Length }
type ClearanceLines = Map<Text, ClearanceLine>

pub fn read_board(text: Str) -> Board {
  // Each net has just the copper that the file gives it, and each pad has its line's name and net.
  claim if succeeds { matches_lines(result, lines_of(text)) }
  claim if succeeds { has_no_other_pads(result, lines_of(text)) }

  // A net has its own clearance exactly when a line gives it one, and it's the one on that line.
  claim if succeeds {
    every net: Text {
      every clearance: Length {
        has_own_clearance(result, net, clearance)
          == any line in lines_of(text) { gives_clearance(words_of(line), net, clearance) }
      }
    }
  }

  var board = Board.new([]), clearances = Map<Text, ClearanceLine>(), done = 0
  lines.each_line(text, words => {
    // The board matches the lines that have been read, and these words are the next line's.
    invariant 0 <= done <= lines_of(text).size
    invariant matches_lines(board, lines_of(text)[..done])      // It has their copper,
    invariant has_no_other_pads(board, lines_of(text)[..done])  // and no pad that they don't name.
    invariant if is_bare(board) { are_bare(lines_of(text)[..done]) }
    invariant board.own_clearances.size == 0
    invariant every net: Text {
      every clearance: Length {
        is_kept(clearances, net, clearance)
          == any line in lines_of(text)[..done] { gives_clearance(words_of(line), net, clearance) }
      }
    }

    prove done < lines_of(text).size and words == words_of(lines_of(text)[done])
    spec before = board
    add_row(edit board, edit clearances, words, done + 1)
    proof one_more_line_matches(before, board, lines_of(text), done)
    done += 1
  })

  set_clearances(edit board, clearances)
  board
}

fn add_row(edit board: Board, edit clearances: ClearanceLines, words: [Str], line_number: Int) {
  claim if succeeds { has_grown_by_row(board, old board, words) }
  claim identical(board.stack, (old board).stack) or is_bare(old board)
  claim if succeeds and is_bare(board) { is_bare(old board) and is_bare_row(words) }
  claim if (old board).own_clearances.size == 0 { board.own_clearances.size == 0 }
  claim if succeeds {
    every net: Text {
      every clearance: Length {
        is_kept(clearances, net, clearance)
          == (is_kept(old clearances, net, clearance) or gives_clearance(words, net, clearance))
      }
    }
  }

  claim every name: Text {
    if board.pads.find(name) is not none {
      (old board).pads.find(name) is not none or names_pad(words, name)
    }
  }

  match words {
    [] => {}
    ["layers", ..] => {
      if not board.stack.is_empty() { fail Problem { message: "the layers are already listed" } }
      if board.nets.by_id.size() > 0 {
        fail Problem { message: "the layers must be listed before any copper" }
      }

      board = Board.new(read_stack(words[1..]))
    }
    ["pad", name, net, _, _, _, _, ..] =>
      add_pad(edit board, read_name(name), read_net_name(board, net), words[3..])
    ["pad", ..] => fail Problem { message: "expected pad NAME NET SHAPE X Y SIZE..." }
    ["trace", net, width, _, _, _, _, ..] => add_strokes(
      edit board,
      read_net_name(board, net),
      read_strokes(width, shape_of(words[3..])),
      read_trace_span(board.stack, ending_of(words[3..])),
    )
    ["trace", ..] => fail Problem { message: trace_usage }
    ["via", net, _, ..] => board.add_track(read_net_name(board, net), Track {
      stroke: read_via(shape_of(words[2..])),
      span: read_span(board.stack, ending_of(words[2..])),
      is_via: true,
    })
    ["via", ..] => fail Problem { message: via_usage }
    ["clearance", net, millimetres] => {
      name = read_name(net)
      if clearances.has(name) {
        fail Problem { message: "the net {name} already has a clearance" }
      }

      clearances[name] = ClearanceLine { number: line_number, clearance: read_length(millimetres) }
    }
    ["clearance", ..] => fail Problem { message: "expected clearance NET MM" }
    else => fail Problem {
      message: "expected layers, pad, trace, via or clearance, but found {words[0]}",
    }
  }
}

fn set_clearances(edit board: Board, clearances: ClearanceLines) {
  proved require board.own_clearances.size == 0

  claim identical(board.stack, (old board).stack)
    and identical(board.nets, (old board).nets)
    and identical(board.pads, (old board).pads)
    and identical(board.tracks, (old board).tracks)
    and identical(board.net_pads, (old board).net_pads)
    and identical(board.net_tracks, (old board).net_tracks)
  claim if succeeds {
    every net: Text {
      every clearance: Length {
        has_own_clearance(board, net, clearance) == is_kept(clearances, net, clearance)
      }
    }
  }

  for name, line in clearances {
    net = board.nets.find(name)
      else fail BadLine { number: line.number, message: "the net {name} has no copper" }
    board.set_clearance(net, line.clearance)
  }
}

fn add_pad(edit board: Board, name: Name, net_name: Name, words: [Str]) {
  proved require board.net_spellings.admits(net_name)

  shape = read_pad_shape(shape_of(words))
  span = read_span(board.stack, ending_of(words))
  if not span.can_be_probed(board.stack) {
    fail Problem { message: "a pad must reach the top or the bottom layer" }
  }

  board.pad_spellings.check("pad", name)
  if not board.add_pad(name, net_name, shape, span) {
    fail Problem { message: "there is already a pad {name}" }
  }
}

fn read_trace_span(stack: Stack, ending: [Str]) -> Span {
  if not stack.is_empty() and ending.size != 2 {
    fail Problem { message: "a trace must name its one layer, with on LAYER" }
  }

  read_span(stack, ending)
}

fn read_net_name(board: Board, word: Str) -> Name {
  name = read_name(word)
  board.net_spellings.check("net", name)
  name
}

fn add_strokes(edit board: Board, net_name: Name, strokes: [Stroke], span: Span) {
  proved require board.net_spellings.admits(net_name)

  claim has_grown_by_strokes(board, old board, net_name, strokes, span)
  claim identical(board.pads, (old board).pads)
  claim identical(board.own_clearances, (old board).own_clearances)
  claim if strokes.size > 0 { board.nets.by_id.size() > 0 }

  for index, stroke in strokes {
    invariant has_grown_by_strokes(board, old board, net_name, strokes[..index], span)

    board.add_track(net_name, Track { stroke, span, is_via: false })
  }
}

// A line's shape goes up to the word `on`, which begins its ending. Callers leave out the names
// before the shape, since one of those may be `on` too.
fn shape_of(words: [Str]) -> [Str] { words[..ending_start(words)] }

fn ending_of(words: [Str]) -> [Str] {
  claim shape_of(words) + result == words
  claim result is [] | ["on", ..]

  words[ending_start(words)..]
}

fn ending_start(words: [Str]) -> Size { words.find_where(word => word == "on") else words.size }
